// Sorts the thick blocks into cores and masses, and finds the gates that they flank.
import ./forms { Core, Mass }
import ./grid { Cell, CellSet, beside, column, is_on_shore, row, shares_side, side }
import ./groups { Area, are_joined, cells_of, groups, is_group, splits_cleanly }
import ./meanings {
  is_gate, is_in_core, is_in_gate_core, is_in_gate_tower, is_in_square_core, is_in_tower, is_square,
  is_thick, is_tower,
}
import ./proofs/cores { a_core_is_thick_and_no_tower }
import ./shapes { Gate }

part proofs/thick_stone

pub type ThickStone {
  pub readonly stones: CellSet,
  pub readonly cores: CellSet,
  pub readonly remainder: CellSet,  // These are the thick blocks that are in no core.
  pub readonly cloisters: CellSet,
  pub readonly gates: List<Gate>,
  gate_cores: CellSet,
  rivaled: CellSet,  // These are the square cores that are joined to one that's at least as large.
  great: CellSet,    // These are the blocks of the great gatehouses and the great towers.
}
  claim every gate in @gates { gate.opening.is_on_island() }
  claim every gate: Gate { @gates.has(gate) == is_gate(@stones, gate) }
  claim every cell: Cell { @cores.has(cell) == is_in_core(@stones, cell) }
  claim every cell: Cell {
    @remainder.has(cell) == (is_thick(@stones, column(cell), row(cell)) and not @cores.has(cell))
  }
  claim every cell: Cell { @gate_cores.has(cell) == is_in_gate_core(@stones, cell) }
  claim every cell: Cell {
    if @rivaled.has(cell) { is_in_square_core(@stones, cell) }
  }

pub fn ThickStone.of(stones: CellSet) -> ThickStone {
  claim never panics
  claim identical(result.stones, stones)

  thick = shapes.thick_blocks(stones)
  cores = shapes.core_blocks(stones)
  remainder = CellSet.matching(cell => thick.has(cell) and not cores.has(cell))
  squares = shapes.square_cores(cores, stones)
  gates = shapes.gates_between(towers_among(thick, stones) + squares, stones)
  gate_cores = gate_cores_of(gates, stones)
  rivaled = cells_of(shapes.with_rivals(squares, cores, stones))
  great = CellSet.matching(cell => gate_cores.has(cell) or rivaled.has(cell))
  cloisters = shapes.cloister_blocks(thick, great)
  ThickStone { stones, cores, remainder, cloisters, gates, gate_cores, rivaled, great }
}

fn towers_among(thick: CellSet, stones: CellSet) -> List<Area> {
  proved require are_thick(thick, stones)

  claim never panics
  claim every tower in result { tower.is_on_island() and is_tower(stones, tower) }
  claim every area: Area {
    if is_tower(stones, area) { result.has(area) }
  }

  masses = groups(thick, :sides)
  prove every mass in masses {
    if mass.size == 4 { is_tower(stones, Area.around(mass)) }
  } by {
    a_mass_of_four_is_a_tower(mass, thick, stones)
  }

  prove every area: Area {
    if is_tower(stones, area) {
      any mass in masses { mass.size == 4 and Area.around(mass) == area }
    }
  } by {
    some_mass_is_the_tower(masses, thick, stones, area)
  }

  masses.filter(mass => mass.size == 4).map(mass => Area.around(mass))
}

fn gate_cores_of(gates: [Gate], stones: CellSet) -> CellSet {
  proved require every gate: Gate { gates.has(gate) == is_gate(stones, gate) }
  proved require every gate in gates {
    gate.towers.0.is_on_island() and gate.towers.1.is_on_island()
  }

  claim never panics
  claim every cell: Cell { result.has(cell) == is_in_gate_core(stones, cell) }

  great = shapes.great_gates(gates, stones)
  (firsts, seconds) =
    (cells_of(great.map(gate => gate.towers.0)), cells_of(great.map(gate => gate.towers.1)))
  CellSet.matching(cell => firsts.has(cell) or seconds.has(cell))
}

pub fn ThickStone.core(self, cell: Cell, is_sheltered: Bool) -> Core {
  proved require @cores.has(cell)

  claim never panics
  claim is_thick(@stones, column(cell), row(cell)) and describes_core(result, @stones, cell)

  // This is why a core needn't be tested for being a tower.
  proof a_core_is_thick_and_no_tower(@stones, cell)
  Core {
    flanks_gate: @gate_cores.has(cell),
    has_rival: @rivaled.has(cell),
    is_in_cloister: @cloisters.has(cell),
    is_sheltered,
  }
}

pub fn ThickStone.mass(self, cells: [Cell], stands_free: Bool, is_sheltered: Bool) -> Mass {
  proved require is_group(cells, @remainder, :sides)

  claim never panics
  claim every cell in cells { describes_mass(result, @stones, cell) }

  abuts_core = abuts(cells, @cores)
  proof only_a_mass_clear_of_cores_is_a_tower(self, cells, abuts_core)
  area = Area.around(cells)
  flanks_gate = @gates.any(gate => gate.towers.0 == area or gate.towers.1 == area)
  prove every cell in cells {
    (is_in_tower(@stones, cell) and flanks_gate) == is_in_gate_tower(@stones, cell)
  } by {
    only_its_own_tower_flanks_a_gate(@stones, @gates, area, cell)
  }

  Mass {
    size: cells.size,
    span: max(area.width, area.depth),
    oblong_length: shapes.oblong_length(cells),
    is_in_cloister: @cloisters.has(cells[0]),
    abuts_core,
    abuts_great_core: abuts(cells, @great),
    flanks_gate,
    stands_free,
    is_sheltered,
    is_on_shore: cells.any(is_on_shore),
  }
}

fn abuts(cells: [Cell], blocks: CellSet) -> Bool {
  claim result == any cell in cells {
    any other: Cell { shares_side(cell, other) and blocks.has(other) }
  }

  cells.any(cell => beside(cell).any(other => blocks.has(other)))
}

pub spec fn describes_core(core: Core, stones: CellSet, cell: Cell) -> Bool {
  not is_in_tower(stones, cell)
    and core.flanks_gate == is_in_gate_core(stones, cell)
    and (is_in_square_core(stones, cell) or not core.has_rival)
}

pub spec fn describes_mass(mass: Mass, stones: CellSet, cell: Cell) -> Bool {
  mass.is_tower() == is_in_tower(stones, cell)
    and (mass.is_tower() and mass.flanks_gate) == is_in_gate_tower(stones, cell)
}
