// Ranks the middle pixel of a steep plane, three pixels each way, after an edit.
fn middle_level(change: fn(edit List<Reading>)) -> Level {
  var readings = List.filled_by(9, pixel => {
    height = pixel % 3 * 25_000 + pixel / 3 * 20_000
    Reading { mark: :measured, phase: u16(height % cycle), amplitude: 100.0 }
  })

  change(edit readings)
  rank(Grid { width: 3, height: 3 }, readings)[4]
}

fn plain_level() -> Level {
  middle_level((edit _) => {})
}

test "a slope that wraps is as reliable as a flat" {
  expect plain_level() == middle_level((edit readings) => {
    for edit reading in readings { reading.phase = 0 }
  })
}

test "weak fringes are less reliable" {
  expect middle_level((edit readings) => { readings[4].amplitude = 50.0 }) < plain_level()
}

test "a bend in either direction is less reliable" {
  neighbor = each(1, 3, 5, 7)
  expect middle_level((edit readings) => { readings[neighbor].phase += 500 }) < plain_level()
}

test "an unusable neighbor lowers the level by the same amount, whatever its phase" (junk: u16) {
  neighbor = each(1, 3, 5, 7)
  level =
    middle_level((edit readings) => { readings[neighbor] = Reading { mark: :masked, phase: junk } })
  expect level < plain_level()
  expect level == middle_level((edit readings) => { readings[neighbor].mark = :low_contrast })
}

test level_of {
  0.0            => 255
  1.0            => 243
  65_535.5       => 63
  F64.infinity() => 0
}
