// What follows from the meaning of a postern: that it stands apart from gates and other posterns,
// and that cutting one bars just the squares that were barred before.
import ../grid { Cell, CellSet, column, row, shares_side }
import ../groups { Area, is_one_piece, splits_cleanly }
import ../meanings {
  Gates, Walk, can_walk, is_barred, is_gate, is_gateway, is_in_core, is_inside, is_postern,
  is_shut_in, is_solid, is_square, is_square_core, is_tower, is_walk, leads_out,
}
import ../shapes { Gate }

// `cut` is `whole` with one block taken out, which has left a postern.
pub spec fn is_cut(whole: CellSet, cut: CellSet, door: Cell) -> Bool {
  is_postern(cut, door) and every cell: Cell { whole.has(cell) == (cut.has(cell) or cell == door) }
}

// Only towers could give a square of an opening stone on two opposite sides, and those are thick.
pub proof fn no_postern_is_a_gateway(stones: CellSet, cell: Cell) {
  claim not (is_postern(stones, cell) and is_gateway(stones, cell))

  prove every gate: Gate {
    if is_postern(stones, cell) and is_gate(stones, gate) { not gate.opening.has(cell) }
  } by {
    no_opening_has_a_postern(stones, gate, cell)
  }
}

proof fn no_opening_has_a_postern(stones: CellSet, gate: Gate, cell: Cell) {
  require is_postern(stones, cell) and is_gate(stones, gate)

  claim not gate.opening.has(cell)

  unfold is_postern(stones, cell)
  unfold is_tower(stones, gate.towers.0)
  unfold is_tower(stones, gate.towers.1)
  unfold is_square_core(stones, gate.towers.0)
  unfold is_square_core(stones, gate.towers.1)
}

proof fn the_door_was_in_no_square(whole: CellSet, cut: CellSet, door: Cell, x: Int, y: Int) {
  require is_cut(whole, cut, door)

  claim is_square(whole, x, y) == is_square(cut, x, y)

  unfold is_postern(cut, door)
}

proof fn solid_stone_stays(whole: CellSet, cut: CellSet, door: Cell, area: Area) {
  require is_cut(whole, cut, door) and area.width >= 2 and area.depth >= 2

  claim is_solid(whole, area) == is_solid(cut, area)

  unfold is_postern(cut, door)
  if is_solid(whole, area) and area.has(door) {
    x = if column(door) == area.x { area.x + 1 } else { column(door) - 1 }
    y = if row(door) == area.y { area.y + 1 } else { row(door) - 1 }
    prove whole.has_at(x, y)
  }
}

proof fn cores_stay(whole: CellSet, cut: CellSet, door: Cell, cell: Cell) {
  require is_cut(whole, cut, door)

  claim is_in_core(whole, cell) == is_in_core(cut, cell)

  prove every area: Area {
    if area.width == 3 and area.depth == 3 { is_solid(whole, area) == is_solid(cut, area) }
  } by {
    solid_stone_stays(whole, cut, door, area)
  }
}

proof fn towers_stay(whole: CellSet, cut: CellSet, door: Cell, area: Area) {
  require is_cut(whole, cut, door)

  claim is_tower(whole, area) == is_tower(cut, area)

  prove every x: Int {
    every y: Int { is_square(whole, x, y) == is_square(cut, x, y) }
  } by {
    the_door_was_in_no_square(whole, cut, door, x, y)
  }

  unfold is_tower(whole, area)
  unfold is_tower(cut, area)
}

proof fn square_cores_stay(whole: CellSet, cut: CellSet, door: Cell, area: Area) {
  require is_cut(whole, cut, door)

  claim is_square_core(whole, area) == is_square_core(cut, area)

  prove every cell: Cell { is_in_core(whole, cell) == is_in_core(cut, cell) } by {
    cores_stay(whole, cut, door, cell)
  }

  if area.width >= 2 and area.depth >= 2 { solid_stone_stays(whole, cut, door, area) }
  unfold is_square_core(whole, area)
  unfold is_square_core(cut, area)
}

proof fn gates_stay(whole: CellSet, cut: CellSet, door: Cell, gate: Gate) {
  require is_cut(whole, cut, door)

  claim is_gate(whole, gate) == is_gate(cut, gate)

  towers_stay(whole, cut, door, gate.towers.0)
  towers_stay(whole, cut, door, gate.towers.1)
  square_cores_stay(whole, cut, door, gate.towers.0)
  square_cores_stay(whole, cut, door, gate.towers.1)
  if is_gate(cut, gate) { no_opening_has_a_postern(cut, gate, door) }
}

proof fn other_posterns_stay(whole: CellSet, cut: CellSet, door: Cell, cell: Cell) {
  require is_cut(whole, cut, door) and cell != door

  claim is_postern(whole, cell) == is_postern(cut, cell)

  unfold is_postern(cut, door)
  unfold is_postern(whole, cell)
  unfold is_postern(cut, cell)
}

proof fn bars_stay(whole: CellSet, cut: CellSet, door: Cell, cell: Cell) {
  require is_cut(whole, cut, door)

  claim is_barred(whole, cell) == is_barred(cut, cell)

  prove every gate: Gate { is_gate(whole, gate) == is_gate(cut, gate) } by {
    gates_stay(whole, cut, door, gate)
  }

  if cell != door { other_posterns_stay(whole, cut, door, cell) }
}

pub proof fn yards_stay(whole: CellSet, cut: CellSet, door: Cell) {
  require is_cut(whole, cut, door)

  claim every cell: Cell { is_inside(whole, cell) == is_inside(cut, cell) }
  claim every cell: Cell {
    if leads_out(whole, cell) { leads_out(cut, cell) }
  }

  prove every cell: Cell { is_barred(whole, cell) == is_barred(cut, cell) } by {
    bars_stay(whole, cut, door, cell)
  }

  prove every ground: CellSet { is_shut_in(whole, ground) == is_shut_in(cut, ground) }
  prove every cell: Cell { is_inside(whole, cell) == is_inside(cut, cell) }
  prove every from: Cell {
    every to: Cell {
      if can_walk(whole, from, to, :open) { can_walk(cut, from, to, :open) }
    }
  }

  prove every from: Cell {
    every to: Cell {
      can_walk(whole, from, to, :shut) == can_walk(cut, from, to, :shut)
    }
  }
}

pub proof fn a_piece_of_posterns_is_one_square(stones: CellSet, piece: [Cell]) {
  require is_one_piece(piece, :sides) and piece.size > 0
  require every cell in piece { is_postern(stones, cell) }

  claim every cell in piece { cell == piece[0] }

  prove every a in piece {
    every b in piece { not shares_side(a, b) }
  } by {
    unfold is_postern(stones, a)
    unfold is_postern(stones, b)
  }

  first = piece[0]
  half = CellSet.matching(cell => cell == first)
  prove splits_cleanly(piece, half, :sides)
}
