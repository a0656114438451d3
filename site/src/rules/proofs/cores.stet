// What follows from the meaning of a core: that it's never a tower, and that its gates are its own.
import ../grid { Cell, CellSet, column, row }
import ../groups { Area, square_from }
import ../meanings {
  is_gate, is_great_gateway, is_in_core, is_in_gate_core, is_in_tower, is_small_gateway, is_solid,
  is_square_core, is_thick,
}
import ../shapes { Gate }

// Solid stone lies on the island, so a square of it can be found from its north-west block.
proof fn a_square_has_a_corner(stones: CellSet, area: Area) {
  require area.width == area.depth and area.width > 0 and is_solid(stones, area)

  claim area.is_on_island()
  claim any corner: Cell {
    stones.has(corner) and area.has(corner) and square_from(corner, area.width) == area
  }
}

proof fn a_square_core_is_all_core(stones: CellSet, area: Area, cell: Cell) {
  require is_square_core(stones, area) and area.has(cell)

  claim is_in_core(stones, cell)

  unfold is_square_core(stones, area)
  a_square_has_a_corner(stones, area)
  x = if column(cell) == area.x { area.x } else { area.x + area.width - 3 }
  y = if row(cell) == area.y { area.y } else { area.y + area.depth - 3 }
  here_is_a_core(stones, Area { x, y, width: 3, depth: 3 }, cell)
}

proof fn here_is_a_core(stones: CellSet, area: Area, cell: Cell) {
  require area.width == 3 and area.depth == 3 and is_solid(stones, area) and area.has(cell)

  claim is_in_core(stones, cell)
}

pub proof fn a_gate_core_is_core(stones: CellSet, cell: Cell) {
  claim if is_in_gate_core(stones, cell) { is_in_core(stones, cell) }

  prove every gate: Gate {
    if is_gate(stones, gate)
        and is_square_core(stones, gate.towers.0)
        and (gate.towers.0.has(cell) or gate.towers.1.has(cell)) {
      is_in_core(stones, cell)
    }
  } by {
    a_square_core_is_all_core(
      stones,
      if gate.towers.0.has(cell) { gate.towers.0 } else { gate.towers.1 },
      cell,
    )
  }
}

// A three-by-three square that had a tower's block would have a thick block against that tower.
pub proof fn a_core_is_thick_and_no_tower(stones: CellSet, cell: Cell) {
  claim if is_in_core(stones, cell) {
    is_thick(stones, column(cell), row(cell)) and not is_in_tower(stones, cell)
  }
}

// A great gate's opening is too deep to lie between two towers.
pub proof fn no_gateway_is_both(stones: CellSet, cell: Cell) {
  claim not (is_small_gateway(stones, cell) and is_great_gateway(stones, cell))
}
