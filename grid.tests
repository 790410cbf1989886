test "neighbors stop at the picture's edges" {
  grid = Grid { width: 3, height: 3 }
  expect grid.neighbors(4) == [some(1), some(7), some(3), some(5)]
  expect grid.neighbors(2) == [none, some(5), some(1), none]
  expect grid.neighbors(6) == [some(3), none, none, some(7)]
  expect Grid { width: 1, height: 1 }.neighbors(0) == [none, none, none, none]
}
