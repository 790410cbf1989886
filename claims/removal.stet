// What a fit should give, as terms for claims. None of this is built.

part of removal

pub spec fn is_used(map: HeightMap, labels: [Int], circle: Circle, at: Int) -> Bool {
  0 <= at < map.pixels.size
    and map.pixels[at].mark is :measured
    and labels.has(map.pixels[at].island)
    and circle.holds(F64(at % map.width), F64(at / map.width))
}

// Whether the new map has the given one's phases at just the used pixels, and its other marks.
pub spec fn is_cut_from(left: HeightMap, given: HeightMap, labels: [Int], circle: Circle) -> Bool {
  left.width == given.width and left.height == given.height and every at, pixel in left.pixels {
    before = given.pixels[at]
    if is_used(given, labels, circle, at) {
      pixel.mark is :measured
        and pixel.wrapped_phase == before.wrapped_phase
        and pixel.unwrapped_phase == before.unwrapped_phase
    } else {
      pixel.is_blank()
        and pixel.mark == if before.mark is :measured { :left_out } else { before.mark }
    }
  }
}

// Whether any two pixels of a new island have their old difference and the old tilt, less the
// reported tilt and shapes.
pub spec fn Fit.accounts_for(self, given: HeightMap, circle: Circle) -> Bool {
  @map.pixels.size == given.pixels.size and every a, here in @map.pixels {
    every b, there in @map.pixels {
      if here.island > 0 and here.island == there.island {
        adds_up(@change_at(given, circle, a), @change_at(given, circle, b), @tilts(given), circle)
      }
    }
  }
}

// A pixel's place, its heights in the given map and the new one, and the reported shapes' height.
pub spec data Change { x: F64, y: F64, before: F64, after: F64, shapes: F64 }

pub spec fn Fit.change_at(self, given: HeightMap, circle: Circle, at: Int) -> Change {
  require 0 <= at < given.pixels.size, at < @map.pixels.size

  (x, y) = (F64(at % given.width), F64(at / given.width))
  Change {
    x,
    y,
    before: given.pixels[at].height_nm,
    after: @map.pixels[at].height_nm,
    shapes: @amounts.shape_at(circle, x, y),
  }
}

pub spec data Tilts { old_x: F64, old_y: F64, new_x: F64, new_y: F64 }

pub spec fn Fit.tilts(self, given: HeightMap) -> Tilts {
  Tilts {
    old_x: given.tilt_x_nm,
    old_y: given.tilt_y_nm,
    new_x: @map.tilt_x_nm,
    new_y: @map.tilt_y_nm,
  }
}

// This is to within a picometer. Rounding grows with the numbers, so it's for ordinary ones.
pub spec fn adds_up(a: Change, b: Change, tilts: Tilts, circle: Circle) -> Bool {
  opaque

  (across, down) = (a.x - b.x, a.y - b.y)
  now = a.after - b.after + tilts.new_x * across + tilts.new_y * down + a.shapes - b.shapes
  before = a.before - b.before + tilts.old_x * across + tilts.old_y * down
  if a.is_ordinary() and b.is_ordinary() and are_ordinary(tilts, circle) {
    (now - before).abs() <= 0.001
  }
}

pub spec fn Change.is_ordinary(self) -> Bool {
  @x.abs() <= 1e5
    and @y.abs() <= 1e5
    and @before.abs() <= 1e9
    and @after.abs() <= 1e9
    and @shapes.abs() <= 1e9
}

pub spec fn are_ordinary(tilts: Tilts, circle: Circle) -> Bool {
  circle.center_x.abs() <= 1e5
    and circle.center_y.abs() <= 1e5
    and tilts.old_x.abs() <= 1e4
    and tilts.old_y.abs() <= 1e4
    and tilts.new_x.abs() <= 1e4
    and tilts.new_y.abs() <= 1e4
}
