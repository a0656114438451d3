// What the brief's words mean, in terms of nothing but where the stones are. The claims are written
// in these words, which never run and don't call the survey's code.
import ./grid { Cell, CellSet, column, is_on_shore, row, shares_side, touches }
import ./groups { Area }
import ./shapes { Gate }

// There's a two-by-two square of stone, with its north-west block here.
pub spec fn is_square(stones: CellSet, x: Int, y: Int) -> Bool {
  stones.has_at(x, y)
    and stones.has_at(x + 1, y)
    and stones.has_at(x, y + 1)
    and stones.has_at(x + 1, y + 1)
}

pub spec fn is_thick(stones: CellSet, x: Int, y: Int) -> Bool {
  is_square(stones, x, y)
    or is_square(stones, x - 1, y)
    or is_square(stones, x, y - 1)
    or is_square(stones, x - 1, y - 1)
}

pub spec fn is_solid(stones: CellSet, area: Area) -> Bool {
  every y in area.y..area.y + area.depth {
    every x in area.x..area.x + area.width { stones.has_at(x, y) }
  }
}

// The block lies in some three-by-three square of stone.
pub spec fn is_in_core(stones: CellSet, cell: Cell) -> Bool {
  opaque

  any area: Area {
    area.width == 3 and area.depth == 3 and is_solid(stones, area) and area.has(cell)
  }
}

pub spec fn is_alone(stones: CellSet, x: Int, y: Int) -> Bool {
  stones.has_at(x, y)
    and not (stones.has_at(x - 1, y) or stones.has_at(x + 1, y))
    and not (stones.has_at(x, y - 1) or stones.has_at(x, y + 1))
}

pub spec fn is_thin(stones: CellSet, x: Int, y: Int) -> Bool {
  stones.has_at(x, y) and not is_thick(stones, x, y) and not is_alone(stones, x, y)
}

// A tower is a two-by-two square of stone, with no other thick block against its sides.
pub spec fn is_tower(stones: CellSet, area: Area) -> Bool {
  opaque

  (x, y) = (area.x, area.y)
  area.width == 2
    and area.depth == 2
    and is_square(stones, x, y)
    and not (is_thick(stones, x, y - 1) or is_thick(stones, x + 1, y - 1))
    and not (is_thick(stones, x, y + 2) or is_thick(stones, x + 1, y + 2))
    and not (is_thick(stones, x - 1, y) or is_thick(stones, x - 1, y + 1))
    and not (is_thick(stones, x + 2, y) or is_thick(stones, x + 2, y + 1))
}

pub spec fn is_in_tower(stones: CellSet, cell: Cell) -> Bool {
  any area: Area { is_tower(stones, area) and area.has(cell) }
}

// This is a whole core, with no more of it against its sides, and is three by three or four by
// four.
pub spec fn is_square_core(stones: CellSet, area: Area) -> Bool {
  opaque

  area.width == area.depth
    and 3 <= area.width <= 4
    and is_solid(stones, area)
    and every cell: Cell {
      every other: Cell {
        if area.has(cell) and shares_side(cell, other) and is_in_core(stones, other) {
          area.has(other)
        }
      }
    }
}

pub spec fn is_in_square_core(stones: CellSet, cell: Cell) -> Bool {
  any area: Area { is_square_core(stones, area) and area.has(cell) }
}

// Two towers, or two square cores, flank an opening that has no stone in it.
pub spec fn is_gate(stones: CellSet, gate: Gate) -> Bool {
  can_flank(stones, gate.towers.0)
    and can_flank(stones, gate.towers.1)
    and is_flanked(gate)
    and is_clear(stones, gate.opening)
}

pub spec fn can_flank(stones: CellSet, area: Area) -> Bool {
  is_tower(stones, area) or is_square_core(stones, area)
}

// The two are level and of one size. Towers are one or two cells apart, and cores one to three.
pub spec fn is_flanked(gate: Gate) -> Bool {
  (first, opening, second) = (gate.towers.0, gate.opening, gate.towers.1)
  (size, widest) = (first.width, if first.width == 2 { 2 } else { 3 })
  second.width == size
    and if gate.runs_north {
      first.y == opening.y
        and opening.y == second.y
        and opening.depth == size
        and first.x + size == opening.x
        and opening.x + opening.width == second.x
        and 1 <= opening.width <= widest
    } else {
      first.x == opening.x
        and opening.x == second.x
        and opening.width == size
        and first.y + size == opening.y
        and opening.y + opening.depth == second.y
        and 1 <= opening.depth <= widest
    }
}

pub spec fn is_clear(stones: CellSet, area: Area) -> Bool {
  every cell: Cell { not (area.has(cell) and stones.has(cell)) }
}

pub spec fn is_gateway(stones: CellSet, cell: Cell) -> Bool {
  any gate: Gate { is_gate(stones, gate) and gate.opening.has(cell) }
}

pub spec fn is_great_gateway(stones: CellSet, cell: Cell) -> Bool {
  any gate: Gate {
    is_gate(stones, gate) and is_square_core(stones, gate.towers.0) and gate.opening.has(cell)
  }
}

pub spec fn is_small_gateway(stones: CellSet, cell: Cell) -> Bool {
  any gate: Gate {
    is_gate(stones, gate) and is_tower(stones, gate.towers.0) and gate.opening.has(cell)
  }
}

// The block is in one of the two towers that flank a gate.
pub spec fn is_in_gate_tower(stones: CellSet, cell: Cell) -> Bool {
  any gate: Gate {
    is_gate(stones, gate)
      and is_tower(stones, gate.towers.0)
      and (gate.towers.0.has(cell) or gate.towers.1.has(cell))
  }
}

// The block is in one of the two square cores that flank a gate.
pub spec fn is_in_gate_core(stones: CellSet, cell: Cell) -> Bool {
  any gate: Gate {
    is_gate(stones, gate)
      and is_square_core(stones, gate.towers.0)
      and (gate.towers.0.has(cell) or gate.towers.1.has(cell))
  }
}

// An empty square in a straight wall, which runs east or south.
pub spec fn is_postern(stones: CellSet, cell: Cell) -> Bool {
  opaque

  (x, y) = (column(cell), row(cell))
  not stones.has(cell) and (is_in_wall(stones, x, y, 1, 0) or is_in_wall(stones, x, y, 0, 1))
}

// There are two blocks in line on each of two opposite sides, and none in the other six squares.
pub spec fn is_in_wall(stones: CellSet, x: Int, y: Int, dx: Int, dy: Int) -> Bool {
  stones.has_at(x + dx, y + dy)
    and stones.has_at(x + 2 * dx, y + 2 * dy)
    and stones.has_at(x - dx, y - dy)
    and stones.has_at(x - 2 * dx, y - 2 * dy)
    and not (stones.has_at(x + dy, y + dx) or stones.has_at(x - dy, y - dx))
    and not (stones.has_at(x - 1, y - 1) or stones.has_at(x + 1, y - 1))
    and not (stones.has_at(x - 1, y + 1) or stones.has_at(x + 1, y + 1))
}

// Nobody can leave this ground without crossing stone, or going through a gate or a postern.
pub spec fn is_shut_in(stones: CellSet, ground: CellSet) -> Bool {
  every cell: Cell {
    if ground.has(cell) {
      not is_barred(stones, cell) and not is_on_shore(cell) and every other: Cell {
        if touches(cell, other) { ground.has(other) or is_barred(stones, other) }
      }
    }
  }
}

// A block bars the way, and so does a gate or a postern that's shut.
pub spec fn is_barred(stones: CellSet, cell: Cell) -> Bool {
  stones.has(cell) or is_gateway(stones, cell) or is_postern(stones, cell)
}

// The square is in a yard.
pub spec fn is_inside(stones: CellSet, cell: Cell) -> Bool {
  any ground: CellSet { is_shut_in(stones, ground) and ground.has(cell) }
}

// The doors are the gates and the posterns. For a walk, they're all open or all shut.
pub type Doors = open | shut

pub spec fn is_passable(stones: CellSet, cell: Cell, doors: Doors) -> Bool {
  if doors == :open { not stones.has(cell) } else { not is_barred(stones, cell) }
}

// Unlike a List, this has no limit on its length.
pub spec data Walk { cells: [Cell] }

// A walk crosses no stone, but it can slip between two blocks that only meet at a corner.
pub spec fn is_walk(stones: CellSet, cells: [Cell], from: Cell, to: Cell, doors: Doors) -> Bool {
  cells.first() == from
    and cells.last() == to
    and (every cell in cells { is_passable(stones, cell, doors) })
    and every i in 1..cells.size { touches(cells[i - 1], cells[i]) }
}

pub spec fn can_walk(stones: CellSet, from: Cell, to: Cell, doors: Doors) -> Bool {
  opaque

  any walk: Walk { is_walk(stones, walk.cells, from, to, doors) }
}

// Someone can walk from here to the shore, or to another yard, which is one that they couldn't
// reach with the doors shut.
pub spec fn leads_out(stones: CellSet, cell: Cell) -> Bool {
  opaque

  any end: Cell {
    can_walk(stones, cell, end, :open)
      and (is_on_shore(end) or (is_inside(stones, end) and not can_walk(stones, cell, end, :shut)))
  }
}
