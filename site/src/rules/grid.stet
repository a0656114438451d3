// The island is a square grid. Its cells are numbered row by row, from the north-west corner.

pub const side = 22
pub const cell_count = side * side

pub type Cell = Int where 0 <= it < cell_count

// These are the steps to the north, east, south and west.
pub const directions: List<(Int, Int)> = [(0, -1), (1, 0), (0, 1), (-1, 0)]

pub fn column(cell: Cell) -> Int { cell % side }

pub fn row(cell: Cell) -> Int { cell / side }

pub fn cell_at(x: Int, y: Int) -> Cell? {
  if 0 <= x < side and 0 <= y < side { y * side + x } else { none }
}

// The cell that has this point in it, or for a point off the grid, the closest on the shore.
pub fn nearest_cell(x: F64, y: F64) -> Cell {
  y.floor().to_int_clamped(0, side - 1) * side + x.floor().to_int_clamped(0, side - 1)
}

pub fn step(cell: Cell, dx: Int, dy: Int) -> Cell? { cell_at(column(cell) + dx, row(cell) + dy) }

pub fn is_on_shore(cell: Cell) -> Bool {
  column(cell) == 0 or row(cell) == 0 or column(cell) == side - 1 or row(cell) == side - 1
}

// A cell touches itself, and those that share a side or a corner with it.
pub fn touches(a: Cell, b: Cell) -> Bool {
  -1 <= column(a) - column(b) <= 1 and -1 <= row(a) - row(b) <= 1
}

pub fn shares_side(a: Cell, b: Cell) -> Bool {
  (column(a) - column(b)).abs() + (row(a) - row(b)).abs() == 1
}

pub fn touching(cell: Cell) -> List<Cell> {
  claim result.size <= 9
  claim every other: Cell { result.has(other) == touches(cell, other) }

  var found = List<Cell>()
  for y in max(row(cell) - 1, 0)..min(row(cell) + 2, side) {
    for x in max(column(cell) - 1, 0)..min(column(cell) + 2, side) { found.push(y * side + x) }
  }

  found
}

pub fn beside(cell: Cell) -> List<Cell> {
  claim every other: Cell { result.has(other) == shares_side(cell, other) }

  touching(cell).filter(other => shares_side(cell, other))
}

// Each cell of a line shares a side with the one before, so a wall along it has no gaps.
pub fn line(from: Cell, to: Cell) -> List<Cell> {
  claim never panics
  claim result.first() == from and result.last() == to
  claim every i in 1..result.size { shares_side(result[i - 1], result[i]) }

  // It takes no detour.
  claim result.size == (column(to) - column(from)).abs() + (row(to) - row(from)).abs() + 1

  (dx, dy) = (column(to) - column(from), row(to) - row(from))
  var cells: List<Cell> = [from]
  var at: Int = from, across = 0, down = 0
  for done in 0..dx.abs() + dy.abs() {
    invariant 0 <= across <= dx.abs() and 0 <= down <= dy.abs() and across + down == done
    invariant 0 <= at < cell_count and cells.last() == at
    invariant column(at) == column(from) + if dx < 0 { -across } else { across }
    invariant row(at) == row(from) + if dy < 0 { -down } else { down }

    if (2 * across + 1) * dy.abs() < (2 * down + 1) * dx.abs() {
      prove across < dx.abs()
      across += 1
      at += dx.clamp(-1, 1)
    } else {
      prove down < dy.abs()
      down += 1
      at += dy.clamp(-1, 1) * side
    }

    cells.push(at)
  }

  cells
}

// A set of cells has one flag for each, so it can't remember the order that they came in.
pub type CellSet { flags: List<Bool> }
  claim @flags.size == cell_count

pub fn CellSet.new() -> CellSet { CellSet { flags: List.filled(cell_count, false) } }

pub fn CellSet.has(self, cell: Cell) -> Bool { @flags[cell] }

pub spec fn CellSet.has_at(self, x: Int, y: Int) -> Bool {
  0 <= x < side and 0 <= y < side and @has(y * side + x)
}

pub spec fn CellSet.size(self) -> Int { @flags.count(flag => flag) }

// This is false for a step that leaves the island.
pub fn CellSet.has_step(self, cell: Cell, dx: Int, dy: Int) -> Bool {
  step(cell, dx, dy) is some(other) and @has(other)
}

pub fn CellSet.set(edit self, cell: Cell, is_in: Bool) {
  claim every other: Cell {
    @has(other) == if other == cell { is_in } else { (old self).has(other) }
  }

  claim @size() == (old self).size() + Int(is_in) - Int((old self).has(cell))

  @flags[cell] = is_in
}

pub fn CellSet.of(cells: [Cell]) -> CellSet {
  claim every cell: Cell { result.has(cell) == cells.has(cell) }

  var found = CellSet()
  for cell in cells { found.set(cell, true) }
  found
}

pub fn CellSet.matching(is_in: fn(Cell) -> Bool) -> CellSet {
  CellSet { flags: List.filled_by(cell_count, cell => is_in(cell)) }
}

pub fn CellSet.cells(self) -> List<Cell> {
  claim result.size <= cell_count
  claim every cell: Cell { result.has(cell) == @has(cell) }

  var found = List<Cell>()
  for cell in 0..cell_count {
    if @has(cell) { found.push(cell) }
  }

  found
}

pub fn CellSet.is_empty(self) -> Bool { not @flags.has(true) }

pub proof fn same_cells_make_same_set(a: CellSet, b: CellSet) {
  require every cell: Cell { a.has(cell) == b.has(cell) }

  claim identical(a, b)
}

// Reads a drawing in which # is stone, and puts its top left corner at (left, top).
pub fn CellSet.drawn(rows: [Text], left: Int = 0, top: Int = 0) -> CellSet {
  CellSet.matching(cell => rows.get(row(cell) - top)?.bytes.get(column(cell) - left) == '#')
}
