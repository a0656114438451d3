// Sorts the squares that have no stone into gates' openings, posterns, yards and the open country.
import ./enclosure { enclosed_by, is_sealed }
import ./grid { Cell, CellSet, is_on_shore, touching }
import ./meanings { is_barred, is_gate, is_gateway, is_great_gateway, is_inside, is_postern }
import ./shapes { Gate }

pub type Ground {
  pub readonly stones: CellSet,
  pub readonly gates: List<Gate>,
  pub readonly gateways: CellSet,
  pub readonly great_gateways: CellSet,
  pub readonly posterns: CellSet,
  pub readonly yards: CellSet,  // These squares are shut in once the gates and the posterns are.
  pub readonly open_country: CellSet,  // These are the rest.
}
  claim every gate in @gates { gate.opening.is_on_island() }
  claim every cell: Cell { @gateways.has(cell) == is_gateway(@stones, cell) }
  claim every cell: Cell { @great_gateways.has(cell) == is_great_gateway(@stones, cell) }
  claim every cell: Cell { @posterns.has(cell) == is_postern(@stones, cell) }
  claim every cell: Cell { @yards.has(cell) == is_inside(@stones, cell) }
  claim every cell: Cell {
    @open_country.has(cell) == not (is_barred(@stones, cell) or is_inside(@stones, cell))
  }

pub fn Ground.of(stones: CellSet, gates: [Gate]) -> Ground {
  proved require every gate in gates { gate.opening.is_on_island() }
  proved require every gate: Gate { gates.has(gate) == is_gate(stones, gate) }

  claim never panics
  claim identical(result.stones, stones)

  (gateways, posterns) = (gateways_of(gates), shapes.posterns(stones))
  barred = CellSet.matching(cell => stones.has(cell) or gateways.has(cell) or posterns.has(cell))
  yards = enclosed_by(barred)
  proof shut_doors_are_walls(stones, barred, yards)
  Ground {
    stones,
    gates,
    gateways,
    great_gateways: gateways_of(shapes.great_gates(gates, stones)),
    posterns,
    yards,
    open_country: CellSet.matching(cell => not barred.has(cell) and not yards.has(cell)),
  }
}

// A building is sheltered if no part of it can be reached from the open country.
pub fn Ground.shelters(self, building: [Cell]) -> Bool {
  building.all(
    cell => not is_on_shore(cell) and not touching(cell).any(other => @open_country.has(other))
  )
}

fn gateways_of(gates: [Gate]) -> CellSet {
  proved require every gate in gates { gate.opening.is_on_island() }

  claim never panics
  claim every cell: Cell {
    result.has(cell) == any gate in gates { gate.opening.has(cell) }
  }

  CellSet.of(gates.flat_map(gate => gate.opening.cells()))
}

proof fn shut_doors_are_walls(stones: CellSet, barred: CellSet, yards: CellSet) {
  require every cell: Cell { barred.has(cell) == is_barred(stones, cell) }
  require is_sealed(yards, barred)
  require every cell: Cell {
    yards.has(cell) or barred.has(cell) or enclosure.is_open_country(cell, barred)
  }

  claim every cell: Cell { yards.has(cell) == is_inside(stones, cell) }
}
