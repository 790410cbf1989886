// The lemmas that show that a fit reports all that it removes.

part of removal

// Whether a pixel's new height was worked out as the code does, from this mean of its island.
spec fn is_worked_out(change: Change, tilts: Tilts, circle: Circle, mean: F64) -> Bool {
  identical(change.after, remainder(change, tilts, circle) - mean)
}

spec fn remainder(change: Change, tilts: Tilts, circle: Circle) -> F64 {
  change.before
    + (tilts.old_x - tilts.new_x) * (change.x - circle.center_x)
    + (tilts.old_y - tilts.new_y) * (change.y - circle.center_y)
    - change.shapes
}

proof fn all_is_reported(given: HeightMap, circle: Circle, fit: Fit, means: [F64]) {
  require fit.map.pixels.size == given.pixels.size
  require every at, pixel in fit.map.pixels {
    if pixel.island > 0 {
      pixel.island <= means.size
        and is_worked_out(
          fit.change_at(given, circle, at),
          fit.tilts(given),
          circle,
          means[pixel.island - 1],
        )
    }
  }

  claim fit.accounts_for(given, circle)

  prove every a, here in fit.map.pixels {
    every b, there in fit.map.pixels {
      if here.island > 0 and here.island == there.island {
        adds_up(
          fit.change_at(given, circle, a),
          fit.change_at(given, circle, b),
          fit.tilts(given),
          circle,
        )
      }
    }
  } by {
    mean_cancels(
      fit.change_at(given, circle, a),
      fit.change_at(given, circle, b),
      fit.tilts(given),
      circle,
      means[here.island - 1],
    )
  }
}

proof fn mean_cancels(a: Change, b: Change, tilts: Tilts, circle: Circle, mean: F64) {
  require is_worked_out(a, tilts, circle, mean), is_worked_out(b, tilts, circle, mean)
  claim adds_up(a, b, tilts, circle)
}
