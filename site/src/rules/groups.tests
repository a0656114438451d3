import ./grid { side, touches }

test "cells that meet at a corner are one group only if corners count" {
  cells = CellSet.drawn(["##.#", "..#."])
  expect groups(cells, :sides) == [[0, 1], [3], [side + 2]]
  expect groups(cells, :corners_too) == [[0, 1, 3, side + 2]]
}

test "an area that hangs over the shore isn't within anything" {
  everything = CellSet.matching(_ => true)
  expect square_from(side - 2, 2).is_within(everything)
  expect not square_from(side - 1, 2).is_within(everything)
}

test "the area round some cells is as tight as it can be" {
  expect Area.around([side + 4, 3 * side + 1]) == Area { x: 1, y: 1, width: 4, depth: 3 }
}

test "the largest area of an L is its longer arm, unless that's too narrow" {
  cells = CellSet.drawn(["#######", "##", "##"]).cells()
  expect largest_area(cells) == Area { x: 0, y: 0, width: 7, depth: 1 }
  expect largest_area(cells, least_side: 2) == Area { x: 0, y: 0, width: 2, depth: 3 }
  expect largest_area(cells, least_side: 3) is none
}
