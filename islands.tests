// Draws the labels of a picture in which each # is a measured pixel.
fn labeled(rows: [Str]) -> List<Text> {
  grid = Grid { width: rows[0].size, height: rows.size }
  marks = rows.flat_map(row => row.bytes.map(c => if c == '#' { Mark.measured } else { :masked }))
  labels = find(grid, marks).labels.map(label => if label == 0 { Text(".") } else { "{label}" })
  labels.chunks(grid.width).map(row => row.join(""))
}

expect labeled(["#.#", "#.#", "###"]) == ["1.1", "1.1", "111"]
expect labeled(["#.", ".#"]) == ["1.", ".2"]
expect labeled(["..#", "#.."]) == ["..1", "2.."]
expect labeled(["..", ".."]) == ["..", ".."]

test "an island inside a ring has its own label" {
  expect labeled(["#####", "#...#", "#.#.#", "#...#", "#####"])
    == ["11111", "1...1", "1.2.1", "1...1", "11111"]
}

test "labels match a slow search for paths" (is_open: [Bool; 20]) {
  width = each(1, 4, 5, 20)
  marks = is_open.map(open => if open { Mark.measured } else { :low_contrast })
  found = find(Grid { width, height: 20 / width }, marks)

  // Each pixel ends up with the lowest number that it can reach.
  var lowest = List.filled_by(20, pixel => pixel)
  for _ in 0..20 {
    for a in 0..20 {
      for b in 0..20 {
        distance = (a % width - b % width).abs() + (a / width - b / width).abs()
        if distance == 1 and is_open[a] and is_open[b] { lowest[a] = min(lowest[a], lowest[b]) }
      }
    }
  }

  firsts = List.filled_by(20, a => a).filter(a => is_open[a] and lowest[a] == a)
  expect found.firsts == firsts
  for a in 0..20 {
    expect found.labels[a] == (firsts.find(lowest[a]) else -1) + 1
  }
}
