// What follows from the meaning of a core: that it's never a tower, and that its gates are its own.
import ../grid { Cell, CellSet, column, row, shares_side, side }
import ../groups { Area, square_from }
import ../meanings {
  is_gate, is_great_gateway, is_in_core, is_in_gate_core, is_in_tower, is_small_gateway, is_solid,
  is_square_core, is_thick, is_tower,
}
import ../shapes { Gate }

// Solid stone lies on the island, so a square of it can be found from its north-west block.
pub proof fn a_square_has_a_corner(stones: CellSet, area: Area) {
  require area.width == area.depth and area.width > 0 and is_solid(stones, area)

  claim area.is_on_island()
  claim any corner: Cell {
    stones.has(corner) and area.has(corner) and square_from(corner, area.width) == area
  }

  prove stones.has_at(area.x, area.y)
  prove stones.has_at(area.x + area.width - 1, area.y + area.depth - 1)

  corner: Cell = area.y * side + area.x
  prove stones.has(corner) and area.has(corner) and square_from(corner, area.width) == area
}

pub proof fn a_square_core_is_all_core(stones: CellSet, area: Area, cell: Cell) {
  require is_square_core(stones, area) and area.has(cell)

  claim is_in_core(stones, cell)

  unfold is_square_core(stones, area)
  a_square_has_a_corner(stones, area)
  x = if column(cell) == area.x { area.x } else { area.x + area.width - 3 }
  y = if row(cell) == area.y { area.y } else { area.y + area.depth - 3 }
  here_is_a_core(stones, Area { x, y, width: 3, depth: 3 }, cell)
}

proof fn here_is_a_core(stones: CellSet, area: Area, cell: Cell) {
  require area.width == 3 and area.depth == 3 and is_solid(stones, area) and area.has(cell)

  claim is_in_core(stones, cell)
}

pub proof fn a_gate_core_is_core(stones: CellSet, cell: Cell) {
  claim if is_in_gate_core(stones, cell) { is_in_core(stones, cell) }

  prove every gate: Gate {
    if is_gate(stones, gate)
        and is_square_core(stones, gate.towers.0)
        and (gate.towers.0.has(cell) or gate.towers.1.has(cell)) {
      is_in_core(stones, cell)
    }
  } by {
    gates_are_of_two_kinds(stones, gate)
    a_square_core_is_all_core(
      stones,
      if gate.towers.0.has(cell) { gate.towers.0 } else { gate.towers.1 },
      cell,
    )
  }
}

pub proof fn gates_are_of_two_kinds(stones: CellSet, gate: Gate) {
  require is_gate(stones, gate)

  claim is_square_core(stones, gate.towers.0) == gate.is_great()
  claim is_square_core(stones, gate.towers.1) == gate.is_great()
  claim is_tower(stones, gate.towers.0) != gate.is_great()
  claim is_tower(stones, gate.towers.1) != gate.is_great()
}

// A three-by-three square that had a tower's block would have a thick block against that tower.
pub proof fn a_core_is_thick_and_no_tower(stones: CellSet, cell: Cell) {
  claim if is_in_core(stones, cell) {
    is_thick(stones, column(cell), row(cell)) and not is_in_tower(stones, cell)
  }

  prove every square: Area {
    if square.width == 3 and square.depth == 3 and is_solid(stones, square) and square.has(cell) {
      is_thick(stones, column(cell), row(cell)) and not is_in_tower(stones, cell)
    }
  } by {
    (x, y) = (square.x, square.y)
    prove stones.has_at(x, y) and stones.has_at(x + 1, y) and stones.has_at(x + 2, y)
    prove stones.has_at(x, y + 1) and stones.has_at(x + 1, y + 1) and stones.has_at(x + 2, y + 1)
    prove stones.has_at(x, y + 2) and stones.has_at(x + 1, y + 2) and stones.has_at(x + 2, y + 2)
    prove is_thick(stones, x, row(cell))
      and is_thick(stones, x + 1, row(cell))
      and is_thick(stones, x + 2, row(cell))
    prove every tower: Area {
      if tower.has(cell) { not is_tower(stones, tower) }
    } by {
      unfold is_tower(stones, tower)
    }
  }
}

// A great gate's opening is too deep to lie between two towers.
pub proof fn no_gateway_is_both(stones: CellSet, cell: Cell) {
  claim not (is_small_gateway(stones, cell) and is_great_gateway(stones, cell))

  prove every small: Gate {
    every great: Gate {
      if is_gate(stones, small)
          and is_tower(stones, small.towers.0)
          and small.opening.has(cell)
          and is_gate(stones, great)
          and is_square_core(stones, great.towers.0) {
        not great.opening.has(cell)
      }
    }
  } by {
    openings_are_apart(stones, small, great, cell)
  }
}

proof fn openings_are_apart(stones: CellSet, small: Gate, great: Gate, cell: Cell) {
  require is_gate(stones, small) and is_tower(stones, small.towers.0) and small.opening.has(cell)
  require is_gate(stones, great) and is_square_core(stones, great.towers.0)

  claim not great.opening.has(cell)

  gates_are_of_two_kinds(stones, small)
  gates_are_of_two_kinds(stones, great)
  unfold is_tower(stones, small.towers.0)
  unfold is_tower(stones, small.towers.1)
  if great.opening.has(cell) {
    (x, y, gap) = (column(cell), row(cell), small.opening)
    if small.runs_north {
      is_outside(stones, great, gap.x - 1, y)
      is_outside(stones, great, gap.x + gap.width, y)
      prove great.runs_north
      share_no_block(stones, small.towers.0, great.towers.0, y * side + gap.x - 1)
    } else {
      is_outside(stones, great, x, gap.y - 1)
      is_outside(stones, great, x, gap.y + gap.depth)
      prove not great.runs_north
      share_no_block(stones, small.towers.0, great.towers.0, (gap.y - 1) * side + x)
    }
  }
}

proof fn is_outside(stones: CellSet, gate: Gate, x: Int, y: Int) {
  require is_gate(stones, gate) and stones.has_at(x, y)

  spec gap = gate.opening
  claim not (gap.x <= x < gap.x + gap.width and gap.y <= y < gap.y + gap.depth)

  block: Cell = y * side + x
  prove column(block) == x and row(block) == y and not gap.has(block)
}

proof fn share_no_block(stones: CellSet, tower: Area, core: Area, block: Cell) {
  require is_tower(stones, tower) and is_square_core(stones, core)

  claim not (tower.has(block) and core.has(block))

  if core.has(block) {
    a_square_core_is_all_core(stones, core, block)
    a_core_is_thick_and_no_tower(stones, block)
  }
}
