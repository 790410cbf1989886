const square = Grid { width: 2, height: 2 }
const row = Grid { width: 4, height: 1 }
const four: [Mark; 4] = [:measured; 4]

test "a square that winds a whole cycle either way is a residue" {
  wrapped: [Wrapped; 4] = each([0, 16_384, 49_152, 32_768], [0, 49_152, 16_384, 32_768])
  expect mark_residues(square, four, wrapped) == [:residue, :residue, :residue, :residue]
}

test "a slope that wraps isn't a residue" {
  expect mark_residues(square, four, [60_000, 20_000, 10_000, 35_536]) == four
}

test "a square with an unusable corner isn't judged" {
  var marks = four
  marks[each(0..4)] = :low_contrast
  expect mark_residues(square, marks, [0, 16_384, 49_152, 32_768]) == marks
}

test "residues that share a side are both found" {
  wrapped: [Wrapped; 8] = [0, 16_384, 0, 0, 49_152, 32_768, 49_152, 49_152]
  marks = mark_residues(Grid { width: 4, height: 2 }, [:measured; 8], wrapped)
  for pixel, mark in marks {
    expect mark == if pixel % 4 < 3 { :residue } else { :measured }
  }
}

test "a step is too steep from the limit on" {
  expect mark_steep(row, four, [0, 16_383, 32_767, 32_767], 0.25)
    == [:measured, :too_steep, :too_steep, :measured]
  expect mark_steep(row, four, [0, 32_767, 65_535, 0], 0.5)
    == [:measured, :too_steep, :too_steep, :measured]
}

test "both sides of a tear are marked, and an unusable pixel tears nothing" {
  expect mark_tears(row, four, [0, 32_767, 65_535, 65_536]) == [:measured, :torn, :torn, :measured]

  marks: [Mark; 4] = [:measured, :masked, :measured, :measured]
  expect mark_tears(row, marks, [0, 900_000, 0, 0]) == marks
}
