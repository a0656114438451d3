// Draws islands for the tests. Scattered blocks seldom make a gate or a ring, so these are doodled
// as a person would, with shapes that overlap, nest and run off the shore.
import random
import ./forms { Form }
import ./grid { Cell, CellSet, cell_at, column, is_on_shore, row, side, touching }
import ./guide { example }

// Reads a drawing that has a space between its rows, and puts its first character at (left, top).
pub fn drawn(rows: Str, left: Int = 5, top: Int = 5) -> CellSet {
  CellSet.drawn(rows.words().list().map(it => "{it}"), left: left, top: top)
}

pub const two_courtyards =
  "######### #.......# #.......# #.##.##.# ######### #.......# #.......# #########"

pub const fort = "####### #.....# #.....# #.....# ###.### .##.##."

pub const three_posterns = "###.### #.....# #.....# ....... #.....# #.....# ###.### .##.##."

pub const big_towers = "###...........### ################# ###...........### .#.............#. "
  + ".#.....###.....#. .#.....###.....#. .#.....###.....#. .#.............#. .#.............#. "
  + "###..###.###..### ########.######## ###..###.###..###"

pub const thick_walls = "###...........### ################# ################# .##...........##. "
  + ".##...........##. .##...........##. ########.######## ########.######## ###..###.###..###"

pub fn doodle(seed: u32) -> CellSet {
  var rng = random.new(seed)
  var stones = CellSet()
  for _ in 0..rng.below(4) {
    (width, depth) = (3 + rng.below(side - 2), 3 + rng.below(side - 2))
    (left, top) = (rng.below(side - width + 1), rng.below(side - depth + 1))
    thickness = 1 + rng.below(2)
    for y in 0..depth {
      for x in 0..width {
        if min(min(x, width - 1 - x), min(y, depth - 1 - y)) < thickness {
          lay(edit stones, left + x, top + y)
        }
      }
    }
  }

  for _ in 0..1 + rng.below(7) {
    cells = example(Form.all[rng.below(Form.all.size)]).cells()
    (left, top, is_turned) = (rng.below(side - 2), rng.below(side - 2), rng.below(2) == 0)
    for cell in cells {
      (x, y) = (column(cell) - column(cells[0]), row(cell) - row(cells[0]))
      (dx, dy) = if is_turned { (y, x) } else { (x, y) }
      lay(edit stones, left + dx, top + dy)
    }
  }

  // Stray clicks make the shapes that only just miss being a form.
  for _ in 0..rng.below(16) {
    cell = rng.below(side * side)
    stones.set(cell, not stones.has(cell))
  }

  stones
}

// A doodle seldom has a gate that's shut off from the shore. So this walls the island round,
// divides it, and puts gatehouses in those walls, beside them and in the open.
pub fn wards(seed: u32) -> CellSet {
  var rng = random.new(seed)
  lines = List.filled_by(2 + rng.below(3), _ => 3 + rng.below(side - 6))
  var stones = CellSet.matching(is_on_shore)
  for i, line in lines {
    for along in 0..side { put(edit stones, along, line, i % 2 == 0, is_stone: true) }
  }

  for _ in 0..1 + rng.below(6) {
    i = rng.below(lines.size)
    (start, line, gap) = (rng.below(side - 5), lines[i] - 3 + rng.below(6), 1 + rng.below(2))
    for along in 0..4 + gap {
      for across in line..line + 2 {
        put(edit stones, start + along, across, i % 2 == 0, is_stone: not (2 <= along < 2 + gap))
      }
    }
  }

  for _ in 0..rng.below(8) {
    cell = rng.below(side * side)
    stones.set(cell, not stones.has(cell))
  }

  stones
}

// With no block in it, this cell is a postern.
pub fn is_in_straight_wall(stones: CellSet, cell: Cell) -> Bool {
  touching(cell).count(other => other != cell and stones.has(other)) == 2
    and ([-2, -1, 1, 2].all(far => stones.has_step(cell, far, 0))
      or [-2, -1, 1, 2].all(far => stones.has_step(cell, 0, far)))
}

// Fills in every postern.
pub fn walled_up(stones: CellSet) -> CellSet {
  CellSet.matching(cell => stones.has(cell) or is_in_straight_wall(stones, cell))
}

// Takes out blocks that lie five apart along the rows and the columns. In a thin wall, most of
// those leave posterns.
pub fn breached(stones: CellSet, seed: Int) -> CellSet {
  CellSet.matching(cell => stones.has(cell) and (column(cell) + row(cell) + seed) % 5 != 0)
}

// A doodle seldom has cores that are square, level or joined. So this stands towers of every
// size on a lattice, and joins them with thin walls, thick walls and gaps.
pub fn citadel(seed: u32) -> CellSet {
  var rng = random.new(seed)
  var stones = CellSet()
  (usual, start) = (3 + rng.below(2), rng.below(3))
  spacing = usual + 1 + rng.below(6)
  for y in start..side by spacing {
    for x in start..side by spacing {
      size = [usual, usual, usual, 0, 2, 3, 4, 5][rng.below(8)]
      lay_oblong(edit stones, x, y, size + Int(rng.below(12) == 0), size)
      lay_oblong(edit stones, x, y + rng.below(2), spacing, rng.below(3))
      lay_oblong(edit stones, x + rng.below(2), y, rng.below(3), spacing)
    }
  }

  for _ in 0..rng.below(8) {
    cell = rng.below(side * side)
    stones.set(cell, not stones.has(cell))
  }

  stones
}

fn lay_oblong(edit stones: CellSet, left: Int, top: Int, width: Int, depth: Int) {
  for y in top..top + depth {
    for x in left..left + width { lay(edit stones, x, y) }
  }
}

fn put(edit stones: CellSet, along: Int, across: Int, runs_east: Bool, is_stone: Bool) {
  place = if runs_east { cell_at(along, across) } else { cell_at(across, along) }
  if place is some(cell) { stones.set(cell, is_stone) }
}

fn lay(edit stones: CellSet, x: Int, y: Int) {
  if cell_at(x, y) is some(cell) { stones.set(cell, true) }
}
