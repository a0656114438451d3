// Studies the stones, and reports what it finds at each cell. It sees nothing but the stones.
import ./blocks { Block, describes_block, read_blocks }
import ./enclosure { enclosed_by }
import ./forms { Form, Reading, Yard, best_form }
import ./grid { Cell, CellSet, cell_count, touching }
import ./ground { Ground }
import ./groups { groups, is_group }
import ./meanings {
  is_barred, is_gate, is_great_gateway, is_inside, is_postern, is_small_gateway, leads_out,
}
import ./proofs/walks
import ./shapes { Gate }
import ./thick_stone { ThickStone }

const shortest_moat = 6

pub data Survey { readings: List<Reading>, gates: List<Gate> }

pub fn survey(stones: CellSet) -> Survey {
  claim never panics
  claim terminates
  claim result.readings.size == cell_count
  claim every cell: Cell {
    is_faithful(result.readings[cell], stones, cell, enclosed_by(stones).has(cell))
  }

  claim every gate: Gate { result.gates.has(gate) == is_gate(stones, gate) }

  thick = ThickStone.of(stones)
  ground = Ground.of(stones, thick.gates)
  blocks = read_blocks(thick, ground)
  yards = read_yards(ground, blocks, thick.cloisters)
  readings = List.filled_by(cell_count, cell => {
    if stones.has(cell) {
      return (blocks.get(cell) else panic("a block was missed")).reading
    }

    if ground.posterns.has(cell) { return Reading.postern }
    if ground.great_gateways.has(cell) { return Reading.great_gateway }
    if ground.gateways.has(cell) { return Reading.gateway }
    if ground.open_country.has(cell) { return Reading.open_country }
    Reading.yard(yards.get(cell) else panic("a yard was missed"))
  })

  Survey { readings, gates: thick.gates }
}

// Stone is read as stone, and a yard as walled unless a walk leads out of it.
pub spec fn is_faithful(reading: Reading, stones: CellSet, cell: Cell, is_enclosed: Bool) -> Bool {
  is_bare = not is_barred(stones, cell)
  match reading {
    :core(_) | :thick(_) | :thin(_) | :lone(_) =>
      stones.has(cell) and describes_block(reading, stones, cell)
    :gateway => is_small_gateway(stones, cell) and not is_great_gateway(stones, cell)
    :great_gateway => is_great_gateway(stones, cell)
    :postern => is_postern(stones, cell)
    :yard(yard) => is_bare
      and is_inside(stones, cell)
      and yard.is_walled != leads_out(stones, cell)
      and (is_enclosed or not yard.is_walled)
    :open_country => is_bare and not is_inside(stones, cell) and not is_enclosed
  }
}

fn read_yards(ground: Ground, blocks: Map<Cell, Block>, cloisters: CellSet) -> Map<Cell, Yard> {
  claim never panics
  claim every cell: Cell {
    if ground.yards.has(cell) { result.has(cell) }
  }

  claim every cell: Cell {
    if result.get(cell) is some(yard) { yard.is_walled != leads_out(ground.stones, cell) }
  }

  enclosed = enclosed_by(ground.stones)
  enclosures = groups(enclosed, :corners_too)
  locked = CellSet.matching(cell => ground.stones.has(cell) or ground.posterns.has(cell))
  locked_enclosures: read List<List<Cell>> = if ground.posterns.is_empty() {
    enclosures
  } else {
    groups(enclosed_by(locked), :corners_too)
  }

  cloistered = enclosed_by(cloisters)
  var yards = Map<Cell, Yard>()
  grounds = groups(ground.yards, :corners_too)
  for done, cells in grounds {
    invariant every earlier in grounds[..done] {
      every cell in earlier { yards.has(cell) }
    }

    border = CellSet.of(cells.flat_map(touching))
    walls = border.cells().filter_map(cell => blocks.get(cell))
    neighbors = walls.filter_map(block => best_form(block.reading))
    yard = Yard {
      is_walled: is_walled(ground, enclosed, cells, enclosures),
      is_locked_in: has_own_enclosure(ground, cells, locked_enclosures),
      is_cloistered: cloistered.has(cells[0]),
      is_sheltered: walls.all(block => block.building.is_sheltered),
      is_channel: cells.size >= shortest_moat
        and not neighbors.has(Form.well)
        and shapes.thick_blocks(CellSet.of(cells)).is_empty(),
      gate_count: ground.gates.count(gate => gate.opening.cells().any(cell => border.has(cell))),
      has_stables: neighbors.has(Form.stables),
      has_chapel: neighbors.has(Form.chapel),
    }

    for cell in cells { yards[cell] = yard }
  }

  yards
}

// An enclosure is all the ground that's joined within stone, through any gates and posterns. A yard
// is walled if it has an enclosure to itself.
fn is_walled(ground: Ground, enclosed: CellSet, yard: [Cell], enclosures: [List<Cell>]) -> Bool {
  proved require is_group(yard, ground.yards, :corners_too)
  proved require every cells in enclosures { is_group(cells, enclosed, :corners_too) }
  proved require every cell: Cell {
    if enclosed.has(cell) {
      any cells in enclosures { cells.has(cell) }
    }
  }

  claim never panics
  claim every cell in yard { result != leads_out(ground.stones, cell) }

  proof walks.a_yard_is_enclosed_or_not(ground.stones, ground.yards, enclosed, yard)
  prove every it in enclosures {
    every cell in yard {
      if it.has(yard[0]) {
        leads_out(ground.stones, cell) == any end in it { ground.yards.has(end) and not yard.has(end) }
      }
    }
  } by {
    walks.an_enclosure_leads_only_to_its_yards(ground.stones, ground.yards, enclosed, yard, it)
  }

  has_own_enclosure(ground, yard, enclosures)
}

fn has_own_enclosure(ground: Ground, yard: [Cell], enclosures: [List<Cell>]) -> Bool {
  own_enclosure = enclosures.first_where(cells => cells.has(yard[0])) else return false
  own = CellSet.of(yard)
  own_enclosure.all(cell => own.has(cell) or not ground.yards.has(cell))
}
