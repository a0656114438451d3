// The names that go by the compass, and the walls that they're reckoned within.
import ./castle { Castle }
import ./grid { CellSet, side }
import ./islands { drawn, fort, three_posterns }
import ./names { part_names }
import ./samples { Sample }

fn names_at(stones: CellSet, squares: [(Int, Int)]) -> Text {
  castle = Castle.of(stones)
  names = part_names(castle)
  squares.map(((x, y)) => names[castle.part_at(y * side + x) else panic("no part")]).join(", ")
}

test "a postern leaves the turrets and the other ramparts their names" {
  var stones = drawn(fort)
  others = [(5, 5), (11, 5), (5, 7), (11, 7)]
  kept = "North-west turret, North-east turret, West rampart, East rampart"
  expect names_at(stones, others) == kept
  stones.set(5 * side + 8, false)
  expect names_at(stones, others) == kept
  expect names_at(stones, [(6, 5), (8, 5), (9, 5)])
    == "North-west rampart, North postern, North-east rampart"
}

test "ramparts between posterns are named for their places in the whole ring" {
  stones = drawn(three_posterns)
  expect names_at(stones, [(6, 5), (9, 5)]) == "North rampart, North rampart II"
  expect names_at(stones, [(5, 6), (11, 6)]) == "North-west rampart, North-east rampart"
  expect names_at(stones, [(5, 9), (11, 9)]) == "West rampart, East rampart"
  expect names_at(stones, [(5, 5), (11, 5), (5, 11), (11, 11)])
    == "North-west turret, North-east turret, South-west turret, South-east turret"
  expect names_at(stones, [(8, 5), (5, 8), (11, 8), (8, 11)])
    == "North postern, West postern, East postern, South gatehouse"
}

test "two gates don't cut a ring in two" {
  stones = CellSet.drawn(
    [
      ".......##.##.......",
      "#####.###.###.#####",
      "#.................#",
      "#.................#",
      "#.................#",
      "#########.#########",
      ".......##.##.......",
    ],
    left: 1,
    top: 5,
  )
  expect names_at(stones, [(10, 6), (10, 10)]) == "North gatehouse, South gatehouse"
  expect names_at(stones, [(6, 6), (14, 6)]) == "North-west postern, North-east postern"
}

test "the wall between two north gates is the north one" {
  stones = drawn(
    "..##.##...##.##.. ####.#######.#### #...............# #...............# #...............# "
      + "#################"
  )
  expect names_at(stones, [(12, 6), (6, 10)]) == "North rampart, South rampart"
  expect names_at(Sample.royal_seat.stones(), [(17, 19)]) == "South-east rampart II"
}

test "walls that stand apart are each named within themselves" {
  expect part_names(Castle.of(drawn("##.## . ##.##"))) == [
    "West rampart", "East rampart", "West rampart II", "East rampart II", "Middle postern",
    "Middle postern II",
  ]
}
