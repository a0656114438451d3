test "a wall that leaves a tower isn't thick" {
  expect thick_blocks(CellSet.drawn(["####", "##.."])) == CellSet.drawn(["##", "##"])
}

test "only a full rectangle that's two wide is an oblong" {
  expect oblong_length(CellSet.drawn(["###", "###"]).cells()) == 3
  expect oblong_length(CellSet.drawn(["###", "##."]).cells()) is none
  expect oblong_length(CellSet.drawn(["###", "###", "###"]).cells()) is none
}

test "a gate is one or two cells wide, level and clear" {
  tower = square_from(0, 2)
  expect gates_between([tower, square_from(4, 2)], CellSet()).map(gate => gate.opening)
    == [square_from(2, 2)]
  expect gates_between([tower, square_from(5, 2)], CellSet()).is_empty()
  expect gates_between([tower, square_from(side + 3, 2)], CellSet()).is_empty()
  expect gates_between([tower, square_from(4, 2)], CellSet.of([side + 3])).is_empty()
}

test "a staircase has no corners" {
  stairs = CellSet.drawn(["##..", ".##.", "..##"])
  expect not stairs.cells().any(cell => is_corner(cell, stairs))
  expect is_corner(0, CellSet.drawn(["###", "#", "#"]))
}

test "a cross with anything stuck to it is no cross" {
  cross = CellSet.drawn([".#..", "####", ".#.."])
  expect cross_stem(cross.cells(), cross) == 2
  hooked = CellSet.drawn([".#.#", "####", ".#.."])
  expect cross_stem(hooked.cells(), hooked) is none
}
