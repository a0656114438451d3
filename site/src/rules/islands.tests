// Draws islands for the tests. Scattered blocks seldom make a gate or a ring, so these are doodled
// as a person would, with shapes that overlap, nest and run off the shore.
import random
import ./forms { Form }
import ./grid { CellSet, cell_at, column, row, side }
import ./guide { example }

// Reads a drawing that has a space between its rows, and puts it at column 5, row 5.
pub fn drawn(rows: Str) -> CellSet {
  CellSet.drawn(rows.words().list().map(it => "{it}"), left: 5, top: 5)
}

pub const two_courtyards =
  "######### #.......# #.......# #.##.##.# ######### #.......# #.......# #########"

pub fn doodle(seed: u32) -> CellSet {
  var rng = random.new(seed)
  var stones = CellSet()
  for _ in 0..rng.below(4) {
    (width, depth) = (3 + rng.below(side - 2), 3 + rng.below(side - 2))
    (left, top) = (rng.below(side - width + 1), rng.below(side - depth + 1))
    thickness = 1 + rng.below(2)
    for y in 0..depth {
      for x in 0..width {
        if min(min(x, width - 1 - x), min(y, depth - 1 - y)) < thickness {
          lay(edit stones, left + x, top + y)
        }
      }
    }
  }

  for _ in 0..1 + rng.below(7) {
    cells = example(Form.all[rng.below(Form.all.size)]).cells()
    (left, top, is_turned) = (rng.below(side - 2), rng.below(side - 2), rng.below(2) == 0)
    for cell in cells {
      (x, y) = (column(cell) - column(cells[0]), row(cell) - row(cells[0]))
      (dx, dy) = if is_turned { (y, x) } else { (x, y) }
      lay(edit stones, left + dx, top + dy)
    }
  }

  // Stray clicks make the shapes that only just miss being a form.
  for _ in 0..rng.below(16) {
    cell = rng.below(side * side)
    stones.set(cell, not stones.has(cell))
  }

  stones
}

fn lay(edit stones: CellSet, x: Int, y: Int) {
  if cell_at(x, y) is some(cell) { stones.set(cell, true) }
}
