// Finds the shapes that forms are made of: squares, gates, posterns, corners, crosses and circles.
import ./grid { Cell, CellSet, beside, cell_count, column, directions, row, shares_side, side }
import ./enclosure { enclosed_by }
import ./groups { Area, cells_of, groups, square_from }
import ./meanings {
  is_alone, is_clear, is_flanked, is_gate, is_in_core, is_postern, is_solid, is_square_core,
  is_thick,
}

const most_cloistered = 36

// The blocks that are in some two-by-two square of stone.
pub fn thick_blocks(stones: CellSet) -> CellSet {
  claim never panics
  claim every cell: Cell {
    result.has(cell) == is_thick(stones, column(cell), row(cell))
  }

  CellSet.matching(
    cell => stones.has(cell)
      and (fills_corner(cell, stones, -1, -1)
        or fills_corner(cell, stones, 1, -1)
        or fills_corner(cell, stones, 1, 1)
        or fills_corner(cell, stones, -1, 1))
  )
}

// Whether the other three cells round one of this cell's corners are stone.
fn fills_corner(cell: Cell, stones: CellSet, dx: Int, dy: Int) -> Bool {
  stones.has_step(cell, dx, 0) and stones.has_step(cell, 0, dy) and stones.has_step(cell, dx, dy)
}

// The blocks that are in some three-by-three square of stone.
pub fn core_blocks(stones: CellSet) -> CellSet {
  claim never panics
  claim every cell: Cell { result.has(cell) == is_in_core(stones, cell) }

  cells_of(solid_squares(stones, 3))
}

fn solid_squares(stones: CellSet, size: Int) -> List<Area> {
  proved require 3 <= size <= 4

  claim never panics
  claim result.size <= cell_count
  claim every area in result { area.is_on_island() }
  claim every area: Area {
    result.has(area) == (area.width == size and area.depth == size and is_solid(stones, area))
  }

  var found = List<Area>()
  for corner in 0..cell_count {
    invariant every area: Area {
      found.has(area)
        == (area.width == size
          and area.depth == size
          and is_solid(stones, area)
          and area.y * side + area.x < corner)
    }

    square = square_from(corner, size)
    if square.is_within(stones) { found.push(square) }
  }

  found
}

pub fn square_cores(cores: CellSet, stones: CellSet) -> List<Area> {
  proved require every cell: Cell { cores.has(cell) == is_in_core(stones, cell) }

  claim never panics
  claim result.size <= 2 * cell_count
  claim every area in result { area.is_on_island() }
  claim every area: Area { result.has(area) == is_square_core(stones, area) }

  (solid_squares(stones, 3) + solid_squares(stones, 4)).filter(it => stands_apart(it, cores))
}

// None of these blocks is against the area's sides.
fn stands_apart(area: Area, blocks: CellSet) -> Bool {
  proved require area.is_on_island()

  claim never panics
  claim result == every cell: Cell {
    every other: Cell {
      if area.has(cell) and shares_side(cell, other) and blocks.has(other) { area.has(other) }
    }
  }

  own = area.cells()
  own.all(cell => beside(cell).all(other => own.has(other) or not blocks.has(other)))
}

// The square cores that are joined, through any stone, to another core with as many blocks or more.
pub fn with_rivals(squares: [Area], cores: CellSet, stones: CellSet) -> List<Area> {
  proved require every square in squares { square.is_on_island() }

  claim never panics
  claim every square in result { squares.has(square) }

  if squares.is_empty() { return [] }
  (buildings, rivals) = (groups(stones, :sides), groups(cores, :sides))
  squares.filter(square => {
    own = square.cells()
    buildings.any(
      building => own.all(cell => building.has(cell)) and has_rival(own, building, rivals)
    )
  })
}

fn has_rival(own: [Cell], building: [Cell], cores: [List<Cell>]) -> Bool {
  cores.any(
    core => core.size >= own.size and core.all(cell => building.has(cell) and not own.has(cell))
  )
}

// The blocks of each joined group of thick blocks that rings a few squares, built on or not, and
// has none of a great tower's or a great gatehouse's.
pub fn cloister_blocks(thick: CellSet, great: CellSet) -> CellSet {
  CellSet.of(
    groups(thick, :sides)
      .filter(cells => not cells.any(cell => great.has(cell)) and is_small_ring(cells))
      .flat_map(cells => cells)
  )
}

fn is_small_ring(cells: [Cell]) -> Bool {
  area = Area.around(cells)
  area.width * area.depth > cells.size
    and 1 <= enclosed_by(CellSet.of(cells)).cells().size <= most_cloistered
}

pub fn oblong_length(mass: [Cell]) -> Int? {
  area = Area.around(mass)
  if min(area.width, area.depth) != 2 or area.width * area.depth != mass.size { return none }
  max(area.width, area.depth)
}

// An opening between two towers, or two square cores. The road through it runs north, or else east.
pub data Gate { opening: Area, runs_north: Bool, towers: (Area, Area) }

pub fn Gate.is_great(self) -> Bool { @towers.0.width > 2 }

pub fn great_gates(gates: [Gate], stones: CellSet) -> List<Gate> {
  proved require every gate in gates { is_gate(stones, gate) }

  claim never panics
  claim every gate: Gate {
    result.has(gate) == (gates.has(gate) and is_square_core(stones, gate.towers.0))
  }

  gates.filter(gate => gate.is_great())
}

pub fn gates_between(towers: [Area], stones: CellSet) -> List<Gate> {
  proved require every tower in towers { tower.is_on_island() and tower.width == tower.depth }

  claim never panics
  claim every gate in result { gate.opening.is_on_island() }
  claim every gate: Gate { result.has(gate) == spans(gate, towers, towers, stones) }

  var gates = List<Gate>()
  for i, first in towers {
    for j, second in towers {
      invariant every gate: Gate {
        gates.has(gate)
          == (spans(gate, towers[..i], towers, stones) or spans(gate, [first], towers[..j], stones))
      }

      if gate_between(first, second, stones) is some(gate) { gates.push(gate) }
    }
  }

  gates
}

// The gate's opening is clear, and lies between one of `firsts` and one of `seconds`.
pub spec fn spans(gate: Gate, firsts: [Area], seconds: [Area], stones: CellSet) -> Bool {
  firsts.has(gate.towers.0)
    and seconds.has(gate.towers.1)
    and is_flanked(gate)
    and is_clear(stones, gate.opening)
}

fn gate_between(first: Area, second: Area, stones: CellSet) -> Gate? {
  proved require first.is_on_island() and second.is_on_island()
  proved require first.width == first.depth

  claim never panics
  claim every gate: Gate {
    (result == gate)
      == (gate.towers == (first, second) and is_flanked(gate) and is_clear(stones, gate.opening))
  }

  gap = try gap_between(first, second)
  if gap.opening.cells().any(cell => stones.has(cell)) { none } else { gap }
}

// The second tower has to be like the first, level with it, and a little to its east or south.
fn gap_between(first: Area, second: Area) -> Gate? {
  towers = (first, second)
  size = first.width
  if second.width != size { return none }
  widest = if size == 2 { 2 } else { 3 }
  (dx, dy) = (second.x - first.x, second.y - first.y)
  if dy == 0 and 1 <= dx - size <= widest {
    Gate {
      opening: Area { ..first, x: first.x + size, width: dx - size },
      runs_north: true,
      towers,
    }
  } else if dx == 0 and 1 <= dy - size <= widest {
    Gate {
      opening: Area { ..first, y: first.y + size, depth: dy - size },
      runs_north: false,
      towers,
    }
  } else {
    none
  }
}

pub fn posterns(stones: CellSet) -> CellSet {
  claim never panics
  claim every cell: Cell { result.has(cell) == is_postern(stones, cell) }

  CellSet.matching(
    cell => not stones.has(cell)
      and (interrupts_wall(cell, stones, 1, 0) or interrupts_wall(cell, stones, 0, 1))
  )
}

// Whether a wall runs on both ways from this cell, and has no other stone round it.
fn interrupts_wall(cell: Cell, stones: CellSet, dx: Int, dy: Int) -> Bool {
  meets_wall_end(cell, stones, dx, dy)
    and meets_wall_end(cell, stones, -dx, -dy)
    and not (stones.has_step(cell, dy, dx) or stones.has_step(cell, -dy, -dx))
}

// Two blocks lie in line this way, and the nearer has none on either hand.
fn meets_wall_end(cell: Cell, stones: CellSet, dx: Int, dy: Int) -> Bool {
  stones.has_step(cell, dx, dy)
    and stones.has_step(cell, 2 * dx, 2 * dy)
    and not (stones.has_step(cell, dx + dy, dy + dx) or stones.has_step(cell, dx - dy, dy - dx))
}

pub fn is_lone(cell: Cell, stones: CellSet) -> Bool {
  claim result == is_alone(stones, column(cell), row(cell))

  stones.has(cell) and not beside(cell).any(other => stones.has(other))
}

// How far the stone runs from this cell to the north, east, south and west.
pub fn arms(cell: Cell, stones: CellSet) -> List<Int> {
  claim never panics
  claim terminates

  directions.map(((dx, dy)) => {
    var length = 0
    while stones.has_step(cell, dx * (length + 1), dy * (length + 1)) {
      decreases side - length

      length += 1
    }

    length
  })
}

// Both arms need two blocks, or else every step of a slanting wall would be a corner.
pub fn is_corner(cell: Cell, stones: CellSet) -> Bool {
  lengths = arms(cell, stones)
  max(lengths[0], lengths[2]) >= 2 and max(lengths[1], lengths[3]) >= 2
}

// If these blocks are a cross with three arms of one block, this is the length of the fourth.
pub fn cross_stem(blocks: [Cell], stones: CellSet) -> Int? {
  stem = blocks.size - 4
  if blocks.any(cell => arms(cell, stones).sorted() == [1, 1, 1, stem]) { stem } else { none }
}

// A circle is four lone blocks round one empty cell.
pub fn is_in_circle(cell: Cell, stones: CellSet) -> Bool {
  beside(cell).any(middle => beside(middle).count(other => is_lone(other, stones)) == 4)
}
