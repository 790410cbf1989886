fn places_of(start: (Int, Int), end: (Int, Int)) -> List<(Int, Int)> {
  line = Line {
    grid: Grid { width: 7, height: 7 },
    start: Place { column: start.0, row: start.1 },
    end: Place { column: end.0, row: end.1 },
  }

  List.filled_by(line.steps() + 1, step => line.place(step)).map(place => (place.column, place.row))
}

test "a half goes to the larger column or row, whichever way the line runs" {
  expect places_of((0, 0), (4, 2)) == [(0, 0), (1, 1), (2, 1), (3, 2), (4, 2)]
  expect places_of((4, 2), (0, 0)) == [(4, 2), (3, 2), (2, 1), (1, 1), (0, 0)]
  expect places_of((1, 4), (2, 0)) == [(1, 4), (1, 3), (2, 2), (2, 1), (2, 0)]
}

test "a line that ends where it starts has one pixel" {
  expect places_of((3, 2), (3, 2)) == [(3, 2)]
}

// Tries each column or row, from the largest down, for the nearest to i / n of the way.
fn nearest(from: Int, to: Int, i: Int, n: Int) -> Int {
  if n == 0 { return from }
  [6, 5, 4, 3, 2, 1, 0].min_by(whole => ((whole - from) * n - (to - from) * i).abs())
    else panic("there are seven")
}

test "every line in a small picture has the nearest pixels, from either end" {
  for a in 0..49 {
    for b in 0..49 {
      start = (a % 7, a / 7)
      end = (b % 7, b / 7)
      n = max((end.0 - start.0).abs(), (end.1 - start.1).abs())
      expected =
        List.filled_by(n + 1, i => (nearest(start.0, end.0, i, n), nearest(start.1, end.1, i, n)))
      expect places_of(start, end) == expected and places_of(end, start) == expected.reversed()
    }
  }
}

test "a line across the widest picture doesn't overflow" {
  width = max_pixels / 2
  (start, end) = (Place { column: width - 2, row: 1 }, Place { column: 0, row: 0 })
  line = Line { grid: Grid { width, height: 2 }, start, end }
  half = line.steps() / 2
  expect line.place(half) == Place { column: half, row: 1 }
  expect line.place(half + 1) == Place { column: half - 1, row: 0 }
  expect line.place(line.steps()) == end
}
