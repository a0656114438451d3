import ./chance
import ./grid { side, touches }

test "cells that meet at a corner are one group only if corners count" {
  cells = CellSet.drawn(["##.#", "..#."])
  expect groups(cells, :sides) == [[0, 1], [3], [side + 2]]
  expect groups(cells, :corners_too) == [[0, 1, 3, side + 2]]
}

// In this slow model, each cell takes the lowest label of its neighbors until nothing changes.
test "the groups are those of a plain model" {
  (seed, joint) = (each(0..4), each(Joint.sides, Joint.corners_too))
  cells = CellSet.matching(cell => cell < 8 * side and chance.scramble(cell, seed) % 5 < 2)
  var labels = Map.of(cells.cells(), cell => (cell, cell))
  loop {
    before = copy labels
    for a, _ in before {
      joined = before.keys().filter(
        b => touches(a, b) and (joint == :corners_too or row(a) == row(b) or column(a) == column(b))
      )
      labels[a] = joined.filter_map(b => before.get(b)).min() else a
    }

    if labels == before { break }
  }

  for group in groups(cells, joint) { expect group.all(cell => labels.get(cell) == group[0]) }
}

test "each cell is given what was found of its own group" {
  by_cell = spread([[0, 1], [3]], [10, 20])
  expect [0, 1, 2, 3].map(cell => by_cell.get(cell)) == [some(10), some(10), none, some(20)]
}

test "an area that hangs over the shore isn't within anything" {
  everything = CellSet.matching(_ => true)
  expect square_from(side - 2, 2).is_within(everything)
  expect not square_from(side - 1, 2).is_within(everything)
}

test "the area round some cells is as tight as it can be" {
  expect Area.around([side + 4, 3 * side + 1]) == Area { x: 1, y: 1, width: 4, depth: 3 }
}

test "the largest area of an L is its longer arm, unless that's too narrow" {
  cells = CellSet.drawn(["#######", "##", "##"]).cells()
  expect largest_area(cells) == Area { x: 0, y: 0, width: 7, depth: 1 }
  expect largest_area(cells, least_side: 2) == Area { x: 0, y: 0, width: 2, depth: 3 }
  expect largest_area(cells, least_side: 3) is none
}
