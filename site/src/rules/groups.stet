// Splits a set of cells into its connected groups, and measures them.
import ./grid { Cell, CellSet, cell_at, cell_count, column, row, shares_side, touching }

pub type Joint = sides | corners_too

// The groups come in the order of their first cells, and each is sorted.
pub fn groups(cells: CellSet, joint: Joint) -> List<List<Cell>> {
  claim every cell: Cell {
    result.count(group => group.has(cell)) == if cells.has(cell) { 1 } else { 0 }
  }

  var left = copy cells
  var found = List<List<Cell>>()
  for start in 0..cell_count {
    invariant every cell: Cell {
      if left.has(cell) { cells.has(cell) and cell >= start }
    }

    invariant every cell: Cell {
      found.count(group => group.has(cell))
        == if cells.has(cell) and not left.has(cell) { 1 } else { 0 }
    }

    if left.has(start) { found.push(take_group(edit left, start, joint)) }
  }

  found
}

// Removes all the cells that are joined to `start`, and returns them.
fn take_group(edit left: CellSet, start: Cell, joint: Joint) -> List<Cell> {
  require left.has(start)

  claim not left.has(start)
  claim is_split(old left, left, result)

  var group: List<Cell> = [start]
  left.set(start, false)
  var done = 0
  while group.get(done) is some(cell) {
    invariant not left.has(start) and is_split(old left, left, group)

    for other in touching(cell) {
      if left.has(other) and (joint == :corners_too or shares_side(cell, other)) {
        left.set(other, false)
        group.push(other)
      }
    }

    done += 1
  }

  group.sorted()
}

spec fn is_split(whole: CellSet, left: CellSet, taken: [Cell]) -> Bool {
  every cell: Cell {
    whole.has(cell) == (left.has(cell) or taken.has(cell))
      and not (left.has(cell) and taken.has(cell))
  }
}

pub data Area { x: Int, y: Int, width: Int, depth: Int }

// The smallest rectangle that holds all these cells.
pub fn Area.around(cells: [Cell]) -> Area {
  (columns, rows) = (cells.map(column), cells.map(row))
  (x, y) = (columns.min() else 0, rows.min() else 0)
  Area { x, y, width: (columns.max() else -1) - x + 1, depth: (rows.max() else -1) - y + 1 }
}

pub fn Area.cells(self) -> List<Cell> {
  var found = List<Cell>()
  for y in @y..@y + @depth {
    for x in @x..@x + @width {
      if cell_at(x, y) is some(cell) { found.push(cell) }
    }
  }

  found
}

pub fn Area.is_within(self, cells: CellSet) -> Bool {
  for y in @y..@y + @depth {
    for x in @x..@x + @width {
      if not (cell_at(x, y) is some(cell) and cells.has(cell)) { return false }
    }
  }

  true
}

pub fn square_from(corner: Cell, size: Int) -> Area {
  Area { x: column(corner), y: row(corner), width: size, depth: size }
}

// The largest rectangle among these cells, of those whose sides are long enough.
pub fn largest_area(cells: [Cell], least_side: Int = 1) -> Area? {
  within = CellSet.of(cells)
  var best: Area? = none
  var most = 0
  for corner in cells {
    var width = grid.side, depth = 0
    while within.has_step(corner, 0, depth) {
      var run = 1
      while run < width and within.has_step(corner, run, depth) { run += 1 }
      width = run
      depth += 1
      if width * depth > most and min(width, depth) >= least_side {
        most = width * depth
        best = Area { x: column(corner), y: row(corner), width, depth }
      }
    }
  }

  best
}
