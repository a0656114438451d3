// What follows from the meaning of a postern: that it stands apart from gates and other posterns,
// and that cutting one leaves the yards as they were.
import ../castle { Castle, Part }
import ../grid { Cell, CellSet, column, row, shares_side }
import ../groups { Area, is_one_piece, splits_cleanly }
import ../meanings {
  can_walk, is_barred, is_gate, is_gateway, is_inside, is_postern, is_solid, is_square,
  is_square_core, is_tower, leads_out,
}
import ../shapes { Gate }

// `cut` is `whole` with one block taken out, which has left a postern.
pub spec fn is_cut(whole: CellSet, cut: CellSet, door: Cell) -> Bool {
  is_postern(cut, door) and every cell: Cell { whole.has(cell) == (cut.has(cell) or cell == door) }
}

pub proof fn a_postern_is_one_square(castle: Castle, part: Part) {
  require castle.parts.has(part) and part.form == :postern

  claim every cell in part.cells { cell == part.cells[0] }

  a_piece_of_posterns_is_one_square(castle.stones, part.cells)
}

// Taking out a block for a postern costs no yard a square, and gives it none. What was a bailey or
// a market is still one of those.
pub proof fn cutting_a_postern_keeps_the_yards(whole: CellSet, cut: CellSet, door: Cell) {
  require is_cut(whole, cut, door)

  spec before = Castle.of(whole)
  spec after = Castle.of(cut)
  claim every cell: Cell {
    (before.form_at(cell) is some(form) and form.is_yard())
      == (after.form_at(cell) is some(form) and form.is_yard())
  }

  claim every cell: Cell {
    if before.form_at(cell) is some(:bailey | :market) {
      after.form_at(cell) is some(:bailey | :market)
    }
  }

  yards_stay(whole, cut, door)
}

// If a square of an opening has stone on two opposite sides, it has stone at a corner too.
pub proof fn no_postern_is_a_gateway(stones: CellSet, cell: Cell) {
  claim not (is_postern(stones, cell) and is_gateway(stones, cell))
}

// A block of solid stone has another at one of its corners, and a postern has none.
proof fn solid_stone_stays(whole: CellSet, cut: CellSet, door: Cell, area: Area) {
  require is_cut(whole, cut, door) and area.width >= 2 and area.depth >= 2

  claim is_solid(whole, area) == is_solid(cut, area)

  if is_solid(whole, area) and area.has(door) {
    x = if column(door) == area.x { area.x + 1 } else { column(door) - 1 }
    y = if row(door) == area.y { area.y + 1 } else { row(door) - 1 }
    prove whole.has_at(x, y)
  }
}

proof fn towers_stay(whole: CellSet, cut: CellSet, door: Cell, area: Area) {
  require is_cut(whole, cut, door)

  claim is_tower(whole, area) == is_tower(cut, area)

  prove every x: Int {
    every y: Int { is_square(whole, x, y) == is_square(cut, x, y) }
  }
}

proof fn square_cores_stay(whole: CellSet, cut: CellSet, door: Cell, area: Area) {
  require is_cut(whole, cut, door)

  claim is_square_core(whole, area) == is_square_core(cut, area)

  if area.width >= 2 and area.depth >= 2 { solid_stone_stays(whole, cut, door, area) }
}

proof fn gates_stay(whole: CellSet, cut: CellSet, door: Cell, gate: Gate) {
  require is_cut(whole, cut, door)

  claim is_gate(whole, gate) == is_gate(cut, gate)

  towers_stay(whole, cut, door, gate.towers.0)
  square_cores_stay(whole, cut, door, gate.towers.0)

  // The block can't have been all that stood in some gate's opening.
  no_postern_is_a_gateway(cut, door)
}

pub proof fn bars_stay(whole: CellSet, cut: CellSet, door: Cell, cell: Cell) {
  require is_cut(whole, cut, door)

  claim is_barred(whole, cell) == is_barred(cut, cell)

  prove every gate: Gate { is_gate(whole, gate) == is_gate(cut, gate) } by {
    gates_stay(whole, cut, door, gate)
  }
}

proof fn yards_stay(whole: CellSet, cut: CellSet, door: Cell) {
  require is_cut(whole, cut, door)

  claim every cell: Cell { is_inside(whole, cell) == is_inside(cut, cell) }
  claim every cell: Cell {
    if leads_out(whole, cell) { leads_out(cut, cell) }
  }

  prove every cell: Cell { is_barred(whole, cell) == is_barred(cut, cell) } by {
    bars_stay(whole, cut, door, cell)
  }

  prove every from: Cell {
    every to: Cell {
      can_walk(whole, from, to, :shut) == can_walk(cut, from, to, :shut)
    }
  }
}

proof fn a_piece_of_posterns_is_one_square(stones: CellSet, piece: [Cell]) {
  require is_one_piece(piece, :sides) and piece.size > 0
  require every cell in piece { is_postern(stones, cell) }

  claim every cell in piece { cell == piece[0] }

  prove every a in piece {
    every b in piece { not shares_side(a, b) }
  } by {
    unfold is_postern(stones, a)
    unfold is_postern(stones, b)
  }

  first = piece[0]
  half = CellSet.matching(cell => cell == first)
  prove splits_cleanly(piece, half, :sides)
}
