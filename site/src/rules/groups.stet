// Splits a set of cells into its connected groups, and measures them.
import ./grid { Cell, CellSet, cell_at, cell_count, column, row, shares_side, touches, touching }

part proofs/groups

pub type Joint = sides | corners_too

pub spec fn are_joined(a: Cell, b: Cell, joint: Joint) -> Bool {
  touches(a, b) and (joint == :corners_too or shares_side(a, b))
}

// Nothing joins a cell of the group that's in `half` to one that isn't.
pub spec fn splits_cleanly(group: [Cell], half: CellSet, joint: Joint) -> Bool {
  every a in group {
    every b in group {
      if are_joined(a, b, joint) { half.has(a) == half.has(b) }
    }
  }
}

// The group can't be split in two without breaking a joint.
pub spec fn is_one_piece(group: [Cell], joint: Joint) -> Bool {
  opaque

  every half: CellSet {
    if splits_cleanly(group, half, joint) {
      every cell in group { half.has(cell) == half.has(group[0]) }
    }
  }
}

// The group is one piece of `cells`, which lists no cell twice and leaves out none that's joined to
// it.
pub spec fn is_group(group: [Cell], cells: CellSet, joint: Joint) -> Bool {
  0 < group.size <= cell_count
    and group.all_distinct(cell => cell)
    and is_one_piece(group, joint)
    and every cell in group { cells.has(cell) and has_neighbors(group, cell, cells, joint) }
}

pub spec fn has_neighbors(group: [Cell], cell: Cell, cells: CellSet, joint: Joint) -> Bool {
  every other: Cell {
    if cells.has(other) and are_joined(cell, other, joint) { group.has(other) }
  }
}

// The groups come in the order of their first cells, and each is sorted.
pub fn groups(cells: CellSet, joint: Joint) -> List<List<Cell>> {
  claim never panics
  claim terminates
  claim every group in result { is_group(group, cells, joint) }
  claim every cell: Cell {
    result.count(group => group.has(cell)) == if cells.has(cell) { 1 } else { 0 }
  }

  var left = copy cells
  var found = List<List<Cell>>()
  for start in 0..cell_count {
    invariant every cell: Cell {
      if left.has(cell) { cells.has(cell) and cell >= start }
    }

    invariant every cell: Cell {
      found.count(group => group.has(cell))
        == if cells.has(cell) and not left.has(cell) { 1 } else { 0 }
    }

    invariant is_apart(left, cells, joint)

    if left.has(start) { found.push(take_group(edit left, start, joint)) }
  }

  found
}

// Removes all the cells that are joined to `start`, and returns them.
fn take_group(edit left: CellSet, start: Cell, joint: Joint) -> List<Cell> {
  require left.has(start)

  claim not left.has(start)
  claim is_split(old left, left, result)
  claim is_group(result, old left, joint)
  claim never panics
  claim terminates

  var group: List<Cell> = [start]
  left.set(start, false)
  var done = 0
  while group.get(done) is some(cell) {
    invariant not left.has(start) and is_split(old left, left, group)
    invariant 0 <= done <= group.size <= cell_count
      and group.all_distinct(it => it)
      and has_grown(group, joint)
    invariant every i in 0..done { has_neighbors(group, group[i], old left, joint) }
    decreases cell_count - done

    around = touching(cell)
    for tried, other in around {
      invariant not left.has(start) and is_split(old left, left, group)
      invariant every it in around[..tried] { not (left.has(it) and are_joined(cell, it, joint)) }

      if left.has(other) and (joint == :corners_too or shares_side(cell, other)) {
        left.set(other, false)
        group.push(other)
      }
    }

    proof pigeonhole_in_range(group, it => it, 0, cell_count)
    done += 1
  }

  spec grown = group
  sorted = group.sorted()
  proof permutation_distinct(grown, sorted, it => it)
  proof what_has_grown_is_one_piece(grown, sorted, joint)
  sorted
}

// Gives what was found of each group to every cell of it.
pub fn spread<T: Copy>(all: [List<Cell>], findings: [T]) -> Map<Cell, T> {
  proved require findings.size == all.size

  claim never panics
  claim every group in all {
    every cell in group { result.has(cell) }
  }

  claim every cell: Cell {
    if result.get(cell) is some(found) {
      any i in 0..all.size { all[i].has(cell) and identical(found, findings[i]) }
    }
  }

  var by_cell = Map<Cell, T>()
  for i, group in all {
    for cell in group { by_cell[cell] = findings[i] }
  }

  by_cell
}

pub data Area { x: Int, y: Int, width: Int, depth: Int }

pub spec fn Area.is_on_island(self) -> Bool {
  0 <= @x <= @x + @width <= grid.side and 0 <= @y <= @y + @depth <= grid.side
}

pub spec fn Area.has(self, cell: Cell) -> Bool {
  @x <= column(cell) < @x + @width and @y <= row(cell) < @y + @depth
}

// The smallest rectangle that holds all these cells.
pub fn Area.around(cells: [Cell]) -> Area {
  claim never panics
  claim result.is_on_island()
  claim every cell in cells { result.has(cell) }
  claim if not cells.is_empty() {
    (any cell in cells { column(cell) == result.x })
      and (any cell in cells { column(cell) == result.x + result.width - 1 })
      and (any cell in cells { row(cell) == result.y })
      and (any cell in cells { row(cell) == result.y + result.depth - 1 })
  }

  (columns, rows) = (cells.map(column), cells.map(row))
  (x, y) = (columns.min() else 0, rows.min() else 0)
  Area { x, y, width: (columns.max() else -1) - x + 1, depth: (rows.max() else -1) - y + 1 }
}

pub fn Area.cells(self) -> List<Cell> {
  claim every cell: Cell { result.has(cell) == @has(cell) }

  var found = List<Cell>()
  for y in @y..@y + @depth {
    invariant every cell: Cell { found.has(cell) == (@has(cell) and row(cell) < y) }

    for x in @x..@x + @width {
      invariant every cell: Cell {
        found.has(cell) == (@has(cell) and (row(cell) < y or (row(cell) == y and column(cell) < x)))
      }

      if cell_at(x, y) is some(cell) { found.push(cell) }
    }
  }

  found
}

pub fn cells_of(areas: [Area]) -> CellSet {
  proved require every area in areas { area.is_on_island() }

  claim never panics
  claim every cell: Cell {
    result.has(cell) == any area in areas { area.has(cell) }
  }

  CellSet.of(areas.flat_map(area => area.cells()))
}

pub fn Area.is_within(self, cells: CellSet) -> Bool {
  claim result == every y in @y..@y + @depth {
    every x in @x..@x + @width { cells.has_at(x, y) }
  }

  for y in @y..@y + @depth {
    for x in @x..@x + @width {
      if not (cell_at(x, y) is some(cell) and cells.has(cell)) { return false }
    }
  }

  true
}

pub fn square_from(corner: Cell, size: Int) -> Area {
  Area { x: column(corner), y: row(corner), width: size, depth: size }
}

// The largest rectangle among these cells, of those whose sides are long enough.
pub fn largest_area(cells: [Cell], least_side: Int = 1) -> Area? {
  within = CellSet.of(cells)
  var best: Area? = none
  var most = 0
  for corner in cells {
    var width = grid.side, depth = 0
    while within.has_step(corner, 0, depth) {
      var run = 1
      while run < width and within.has_step(corner, run, depth) { run += 1 }
      width = run
      depth += 1
      if width * depth > most and min(width, depth) >= least_side {
        most = width * depth
        best = Area { x: column(corner), y: row(corner), width, depth }
      }
    }
  }

  best
}
