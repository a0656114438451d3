test "a step never wraps round to the far shore" {
  expect step(side - 1, 1, 0) is none
  expect step(side, -1, 0) is none
  expect step(0, 2, 1) == side + 2
}

test "a corner has two cells beside it" { expect beside(0) == [1, side] }

test "a line joins its ends without a diagonal gap" (from: Cell, to: Cell) {
  cells = line(from, to)
  expect cells.first() == from and cells.last() == to
  for i in 1..cells.size { expect shares_side(cells[i - 1], cells[i]) }
}

test "a drawing is read from its corner" {
  expect CellSet.drawn(["#.", ".#"], left: 3, top: 1).cells() == [side + 3, 2 * side + 4]
}

test "a line keeps to the cells that the straight way between its ends meets" (
  from: Cell,
  to: Cell,
) {
  (dx, dy) = (column(to) - column(from), row(to) - row(from))
  for cell in line(from, to) {
    drift = (column(cell) - column(from)) * dy - (row(cell) - row(from)) * dx
    expect 2 * drift.abs() <= dx.abs() + dy.abs()
  }
}
