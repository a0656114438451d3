part of castle

// The survey gives each cell one reading, so it can only be faithful to shapes that agree.
proof fn the_shapes_agree(stones: CellSet) {
  claim every cell: Cell {
    if is_in_gate_core(stones, cell) { is_in_core(stones, cell) }
  } by {
    a_gate_core_is_core(stones, cell)
  }

  claim every cell: Cell {
    not (is_small_gateway(stones, cell) and is_great_gateway(stones, cell))
  } by {
    // The survey reads an opening as one or the other.
    no_gateway_is_both(stones, cell)
  }

  claim every cell: Cell { not (is_postern(stones, cell) and is_gateway(stones, cell)) } by {
    no_postern_is_a_gateway(stones, cell)
  }
}

// It follows from rule 3 that a yard which needs a gate or a postern to shut it off from the shore
// is a bailey, and never a courtyard.
proof fn no_courtyard_needs_a_door(stones: CellSet, cell: Cell) {
  spec castle = Castle.of(stones)
  claim if castle.is_courtyard(cell) {
    not is_open_country(cell, stones) and not is_gateway(stones, cell)
  }

  claim if is_inside(stones, cell) and is_open_country(cell, stones) {
    castle.form_at(cell) is some(form) and form.is_a(:bailey)
  }

  walks.what_is_not_enclosed_leads_out(
    stones,
    CellSet.matching(it => not is_open_country(it, stones)),
  )
}
