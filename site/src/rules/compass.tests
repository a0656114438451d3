// The names that go by the compass, and the walls that they're reckoned within.
import ./castle { Castle, Part }
import ./chance
import ./grid { Cell, CellSet, beside, column, row, side }
import ./islands { breached, citadel, doodle, drawn, fort, thick_walls, three_posterns, wards }
import ./listings { names_at, names_in }
import ./names { part_names }
import ./samples { Sample }

test "walls and turrets are named by the compass" {
  names = part_names(Castle.of(drawn("#### #..# #..# ####")))
  expect names[..4].join(", ")
    == "North-west turret, North-east turret, South-west turret, South-east turret"
  expect names[4..8].join(", ") == "North rampart, West rampart, East rampart, South rampart"
  expect names[8].ends_with(" courtyard")
}

test "a distant block doesn't change which wall is the north one" {
  names = part_names(Castle.of(drawn("####..........# #..# #..# ####")))
  expect names[4..8].join(", ") == "North rampart, West rampart, East rampart, South rampart"
}

test "great gatehouses and curtain walls are named by the compass, and great towers aren't" {
  expect names_in(drawn(thick_walls))[..10] == [
    "South great gatehouse 18+3",
    "Bramble great tower 9",
    "Lantern great tower 9",
    "Juniper great tower 9",
    "Lantern great tower II 9",
    "North curtain wall 22",
    "West curtain wall 6",
    "East curtain wall 6",
    "South-west curtain wall 4",
    "South-east curtain wall 4",
  ]
}

fn posterns_in(rows: Str) -> Text {
  part_names(Castle.of(drawn(rows))).filter(name => name.contains(" postern")).join(", ")
}

test posterns_in {
  "###.### #.....# #.....# #.....# ###.### .##.##." => "North postern"
  "###.### #.....# #.....# ....... #.....# #.....# ###.### .##.##." => "North postern, West postern, East postern"
  ".##.##. ###.### #.....# #.....# ......# #.....# #.....# ###.### .##.##." => "West postern"
  "##.##"         => "Middle postern"
  "##.##.##"      => "West postern, East postern"
  "##.## . ##.##" => "Middle postern, Middle postern II"
}

test "a distant block doesn't change which postern is the north one" {
  expect posterns_in("##.##..........# #...# #####") == "North postern"
}

test "a postern leaves the turrets and the other ramparts their names" {
  var stones = drawn(fort)
  others = [(5, 5), (11, 5), (5, 7), (11, 7)]
  kept = "North-west turret, North-east turret, West rampart, East rampart"
  expect names_at(stones, others) == kept
  stones.set(5 * side + 8, false)
  expect names_at(stones, others) == kept
  expect names_at(stones, [(6, 5), (8, 5), (9, 5)])
    == "North-west rampart, North postern, North-east rampart"
}

test "ramparts between posterns are named for their places in the whole ring" {
  stones = drawn(three_posterns)
  expect names_at(stones, [(6, 5), (9, 5)]) == "North rampart, North rampart II"
  expect names_at(stones, [(5, 6), (11, 6)]) == "North-west rampart, North-east rampart"
  expect names_at(stones, [(5, 9), (11, 9)]) == "West rampart, East rampart"
  expect names_at(stones, [(5, 5), (11, 5), (5, 11), (11, 11)])
    == "North-west turret, North-east turret, South-west turret, South-east turret"
  expect names_at(stones, [(8, 5), (5, 8), (11, 8), (8, 11)])
    == "North postern, West postern, East postern, South gatehouse"
}

test "two gates don't cut a ring in two" {
  stones = CellSet.drawn(
    [
      ".......##.##.......",
      "#####.###.###.#####",
      "#.................#",
      "#.................#",
      "#.................#",
      "#########.#########",
      ".......##.##.......",
    ],
    left: 1,
    top: 5,
  )
  expect names_at(stones, [(10, 6), (10, 10)]) == "North gatehouse, South gatehouse"
  expect names_at(stones, [(6, 6), (14, 6)]) == "North-west postern, North-east postern"
}

test "the wall between two north gates is the north one" {
  stones = drawn(
    "..##.##...##.##.. ####.#######.#### #...............# #...............# #...............# "
      + "#################"
  )
  expect names_at(stones, [(12, 6), (6, 10)]) == "North rampart, South rampart"
  expect names_at(Sample.royal_seat.stones(), [(17, 19)]) == "South-east rampart II"
}

test "walls that stand apart are each named within themselves" {
  expect part_names(Castle.of(drawn("##.## . ##.##"))) == [
    "West rampart", "East rampart", "West rampart II", "East rampart II", "Middle postern",
    "Middle postern II",
  ]
}

fn first_word(name: Str) -> Text { "{name.cut(' ').0}" }

fn goes_by_compass(part: Part) -> Bool {
  part.form is :rampart | :postern | :turret | :gatehouse | :great_gatehouse | :curtain_wall
}

// The part, and all that's joined to it by sides, through stone, posterns and gates' openings.
fn plain_walls(castle: Castle, part: Part) -> List<Cell> {
  openings = CellSet.of(castle.gates.flat_map(gate => gate.opening.cells()))
  var walls = copy part.cells, seen = CellSet.of(part.cells), done = 0
  while walls.get(done) is some(cell) {
    for next in beside(cell) {
      is_wall =
        castle.stones.has(next) or openings.has(next) or castle.form_at(next) is some(:postern)
      if is_wall and not seen.has(next) {
        seen.set(next, true)
        walls.push(next)
      }
    }

    done += 1
  }

  walls
}

fn middle(numbers: [Int]) -> F64 {
  sorted = numbers.sorted()
  F64(sorted[0] + sorted[sorted.size - 1]) / 2.0
}

// A direction is in the word unless the part lies over twice as far out in the other one.
fn plain_word(castle: Castle, part: Part) -> Str {
  walls = plain_walls(castle, part)
  whole = if walls.size == part.cells.size { castle.stones.cells() } else { walls }
  east = middle(part.cells.map(column)) - middle(whole.map(column))
  south = middle(part.cells.map(row)) - middle(whole.map(row))
  x = if east == 0.0 or south.abs() > 2.0 * east.abs() { 1 } else if east < 0.0 { 0 } else { 2 }
  y = if south == 0.0 or east.abs() > 2.0 * south.abs() { 1 } else if south < 0.0 { 0 } else { 2 }
  rose = [
    ["North-west", "North", "North-east"],
    ["West", "Middle", "East"],
    ["South-west", "South", "South-east"],
  ]
  rose[y][x]
}

fn islands_of(seed: Int) -> List<CellSet> {
  [doodle(u32(seed)), wards(u32(seed)), citadel(u32(seed))]
}

test "on drawn islands, each part is named for its place in its walls" {
  set_time_limit(120s)
  var words = Set<Text>()
  for seed in 0..150 {
    for stones in islands_of(seed).flat_map(it => [it, breached(it, seed)]) {
      castle = Castle.of(stones)
      names = part_names(castle)
      for i, part in castle.parts {
        if not goes_by_compass(part) { continue }
        expect (seed, first_word(names[i])) == (seed, "{plain_word(castle, part)}")
        words.add(first_word(names[i]))
      }
    }
  }

  expect words.size == 9
}

fn words_of(castle: Castle) -> Map<Part, Text> {
  names = part_names(castle)
  Map.of(List.filled_by(names.size, i => i), i => (castle.parts[i], first_word(names[i])))
}

test "cutting a postern changes the first word of no part that keeps its form and squares" {
  set_time_limit(120s)
  var cuts = 0
  for seed in 0..60 {
    for whole in islands_of(seed) {
      var stones = copy whole, before = words_of(Castle.of(whole))
      for cell in whole.cells()
          .sorted_by(it => chance.scramble(it, seed))[..min(whole.cells().size, 12)] {
        cut = Castle.of(CellSet.matching(it => it != cell and stones.has(it)))
        if cut.form_at(cell) is not some(:postern) { continue }
        after = words_of(cut)
        for part, word in before {
          if after.get(part) is some(now) { expect (seed, now) == (seed, word) }
        }

        stones = cut.stones
        before = after
        cuts += 1
      }
    }
  }

  expect cuts >= 200
}
