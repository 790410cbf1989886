// The shapes that can be fitted to a mirror, and the circle that they're drawn on.

import ./least_squares { Terms, term_count }

// What a fit finds an amount of. Each `Terms` has a number for each of these, in this order.
pub type Term =
  | tilt_x
  | tilt_y
  | focus
  | astigmatism_0
  | astigmatism_45
  | coma_x
  | coma_y
  | spherical

// Returns this term's number.
pub fn Term.pick(self, terms: Terms) -> F64 { terms[Int(self)] }

// In pixels, which may have fractions. The center is within 1e9 of 0 each way, and the radius is
// from 1 to 1e9.
pub data Circle { center_x: F64, center_y: F64, radius: F64 }

pub fn Circle.is_in_range(self) -> Bool {
  @center_x.abs() <= 1e9 and @center_y.abs() <= 1e9 and 1.0 <= @radius <= 1e9
}

// Whether a point is inside the circle or on it. A float can't hold a fraction such as 0.1, so the
// point may miss by as much as that rounding could move the circle.
pub fn Circle.holds(self, x: F64, y: F64) -> Bool {
  (across, down) = (x - @center_x, y - @center_y)
  reach = @radius + 1e-15 * (@radius + @center_x.abs() + @center_y.abs())
  across * across + down * down <= reach * reach
}

// Returns each term's value at a point.
pub fn Circle.terms_at(self, x: F64, y: F64) -> Terms {
  (u, v) = ((x - @center_x) / @radius, (y - @center_y) / @radius)
  q = u * u + v * v
  coma = 3.0 * q - 2.0

  var terms = [0.0; term_count]
  terms[Int(Term.tilt_x)] = u
  terms[Int(Term.tilt_y)] = v
  terms[Int(Term.focus)] = 2.0 * q - 1.0
  terms[Int(Term.astigmatism_0)] = u * u - v * v
  terms[Int(Term.astigmatism_45)] = 2.0 * u * v
  terms[Int(Term.coma_x)] = coma * u
  terms[Int(Term.coma_y)] = coma * v
  terms[Int(Term.spherical)] = 6.0 * q * q - 6.0 * q + 1.0
  terms
}

// Which shapes to fit. Tilt is always fitted too.
pub data Shapes {
  focus: Bool = false,
  astigmatism: Bool = false,
  coma: Bool = false,
  spherical: Bool = false,
}

fn Shapes.fits(self, term: Term) -> Bool {
  match term {
    :tilt_x | :tilt_y => true
    :focus => @focus
    :astigmatism_0 | :astigmatism_45 => @astigmatism
    :coma_x | :coma_y => @coma
    :spherical => @spherical
  }
}

pub fn Shapes.fitted_terms(self) -> [Bool; term_count] {
  var is_fitted = [false; term_count]
  for term in Term.all { is_fitted[Int(term)] = @fits(term) }
  is_fitted
}

// How much of each term was removed, or none if its shape wasn't chosen. At pixel (x, y),
// u = (x - center_x) / radius, v = (y - center_y) / radius and q = u * u + v * v.
pub data Amounts {
  // 2q - 1
  focus_nm: F64?,
  // u * u - v * v
  astigmatism_0_nm: F64?,
  // 2uv
  astigmatism_45_nm: F64?,
  // (3q - 2)u
  coma_x_nm: F64?,
  // (3q - 2)v
  coma_y_nm: F64?,
  // 6q * q - 6q + 1
  spherical_nm: F64?,
}

pub spec fn Amounts.are_just_for(self, shapes: Shapes) -> Bool {
  (@focus_nm is not none) == shapes.focus
    and (@astigmatism_0_nm is not none) == shapes.astigmatism
    and (@astigmatism_45_nm is not none) == shapes.astigmatism
    and (@coma_x_nm is not none) == shapes.coma
    and (@coma_y_nm is not none) == shapes.coma
    and (@spherical_nm is not none) == shapes.spherical
}

// The height that these amounts stand for at a point.
pub spec fn Amounts.shape_at(self, circle: Circle, x: F64, y: F64) -> F64 {
  (u, v) = ((x - circle.center_x) / circle.radius, (y - circle.center_y) / circle.radius)
  q = u * u + v * v
  (@focus_nm else 0.0) * (2.0 * q - 1.0)
    + (@astigmatism_0_nm else 0.0) * (u * u - v * v)
    + (@astigmatism_45_nm else 0.0) * (2.0 * u * v)
    + (@coma_x_nm else 0.0) * ((3.0 * q - 2.0) * u)
    + (@coma_y_nm else 0.0) * ((3.0 * q - 2.0) * v)
    + (@spherical_nm else 0.0) * (6.0 * q * q - 6.0 * q + 1.0)
}

pub fn Amounts.new(shapes: Shapes, fitted: Terms) -> Amounts {
  Amounts {
    focus_nm: amount_of(:focus, shapes, fitted),
    astigmatism_0_nm: amount_of(:astigmatism_0, shapes, fitted),
    astigmatism_45_nm: amount_of(:astigmatism_45, shapes, fitted),
    coma_x_nm: amount_of(:coma_x, shapes, fitted),
    coma_y_nm: amount_of(:coma_y, shapes, fitted),
    spherical_nm: amount_of(:spherical, shapes, fitted),
  }
}

fn amount_of(term: Term, shapes: Shapes, fitted: Terms) -> F64? {
  if shapes.fits(term) { term.pick(fitted) } else { none }
}

// Returns the height of these shapes where the terms have these values. It's worked out from the
// amounts as they're reported, so that nothing else can be removed.
pub fn Amounts.height(self, terms: Terms) -> F64 {
  (@focus_nm else 0.0) * Term.focus.pick(terms)
    + (@astigmatism_0_nm else 0.0) * Term.astigmatism_0.pick(terms)
    + (@astigmatism_45_nm else 0.0) * Term.astigmatism_45.pick(terms)
    + (@coma_x_nm else 0.0) * Term.coma_x.pick(terms)
    + (@coma_y_nm else 0.0) * Term.coma_y.pick(terms)
    + (@spherical_nm else 0.0) * Term.spherical.pick(terms)
}
