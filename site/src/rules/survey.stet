// Studies the stones, and reports what it finds at each cell. It sees nothing but the stones.
import ./enclosure { enclosed_by }
import ./forms { Core, Form, Lone, Mass, Reading, Run, Yard, best_form }
import ./grid { Cell, CellSet, cell_count, column, row, side, touching }
import ./ground { Ground }
import ./groups { are_joined, groups, is_group, splits_cleanly }
import ./meanings {
  is_alone, is_barred, is_gate, is_great_gateway, is_in_core, is_inside, is_postern,
  is_small_gateway, is_thick, is_thin, leads_out,
}
import ./proofs/walks
import ./shapes { Gate }
import ./thick_stone { ThickStone, describes_core, describes_mass }

part proofs/survey

const shortest_moat = 6

pub data Survey { readings: List<Reading>, gates: List<Gate> }

// A block can only be read in these ways, so it can never be mistaken for ground.
type Block = core(Core) | thick(Mass) | thin(Run) | lone(Lone)

pub fn survey(stones: CellSet) -> Survey {
  claim never panics
  claim terminates
  claim result.readings.size == cell_count
  claim every cell: Cell {
    is_faithful(result.readings[cell], stones, cell, enclosed_by(stones).has(cell))
  }

  claim every gate: Gate { result.gates.has(gate) == is_gate(stones, gate) }

  thick = ThickStone.of(stones)
  ground = Ground.of(stones, thick.gates)
  blocks = read_blocks(thick, ground)
  yards = read_yards(ground, blocks, thick.cloisters)
  readings = List.filled_by(cell_count, cell => {
    if stones.has(cell) {
      return (blocks.get(cell) else panic("a block was missed")).reading()
    }

    if ground.posterns.has(cell) { return Reading.postern }
    if ground.great_gateways.has(cell) { return Reading.great_gateway }
    if ground.gateways.has(cell) { return Reading.gateway }
    if ground.open_country.has(cell) { return Reading.open_country }
    Reading.yard(yards.get(cell) else panic("a yard was missed"))
  })

  Survey { readings, gates: thick.gates }
}

// Stone is read as stone, and a yard as walled unless a walk leads out of it.
pub spec fn is_faithful(reading: Reading, stones: CellSet, cell: Cell, is_enclosed: Bool) -> Bool {
  is_bare = not is_barred(stones, cell)
  match reading {
    :core(_) | :thick(_) | :thin(_) | :lone(_) =>
      stones.has(cell) and describes_block(reading, stones, cell)
    :gateway => is_small_gateway(stones, cell) and not is_great_gateway(stones, cell)
    :great_gateway => is_great_gateway(stones, cell)
    :postern => is_postern(stones, cell)
    :yard(yard) => is_bare
      and is_inside(stones, cell)
      and yard.is_walled != leads_out(stones, cell)
      and (is_enclosed or not yard.is_walled)
    :open_country => is_bare and not is_inside(stones, cell) and not is_enclosed
  }
}

pub spec fn describes_block(reading: Reading, stones: CellSet, cell: Cell) -> Bool {
  (reading is :core(_)) == is_in_core(stones, cell) and match reading {
    :core(core) => is_thick(stones, column(cell), row(cell)) and describes_core(core, stones, cell)
    :thick(mass) => is_thick(stones, column(cell), row(cell)) and describes_mass(mass, stones, cell)
    :thin(_) => is_thin(stones, column(cell), row(cell))
    :lone(_) => is_alone(stones, column(cell), row(cell))
    else => false
  }
}

fn Block.reading(self) -> Reading {
  match self {
    :core(core) => :core(core)
    :thick(mass) => :thick(mass)
    :thin(run) => :thin(run)
    :lone(lone) => :lone(lone)
  }
}

// A building is all the blocks that are joined by their sides.
fn read_blocks(thick: ThickStone, ground: Ground) -> Map<Cell, Block> {
  claim never panics
  claim every cell: Cell {
    if thick.stones.has(cell) { result.has(cell) }
  }

  claim describes(thick.stones, result)

  var blocks = Map<Cell, Block>()
  buildings = groups(thick.stones, :sides)
  for done, building in buildings {
    invariant every earlier in buildings[..done] {
      every cell in earlier { blocks.has(cell) }
    }

    add_building(thick, ground, building, edit blocks)
  }

  blocks
}

spec fn describes(stones: CellSet, blocks: Map<Cell, Block>) -> Bool {
  every cell: Cell {
    if blocks.get(cell) is some(block) { describes_block(block.reading(), stones, cell) }
  }
}

fn add_building(thick: ThickStone, ground: Ground, building: [Cell], edit blocks: Map<Cell, Block>) {
  proved require is_group(building, thick.stones, :sides) and describes(thick.stones, blocks)

  claim never panics
  claim describes(thick.stones, blocks)
  claim every cell: Cell {
    if building.has(cell) or (old blocks).has(cell) { blocks.has(cell) }
  }

  is_sheltered = ground.shelters(building)
  cross_stem = shapes.cross_stem(building, thick.stones)
  for cell in building {
    invariant describes(thick.stones, blocks)

    if thick.remainder.has(cell) { continue }
    proof one_block_is_alone(building, thick.stones, cell)
    blocks[cell] = if thick.cores.has(cell) {
      :core(thick.core(cell, is_sheltered))
    } else if building.size == 1 {
      :lone(Lone { is_in_circle: shapes.is_in_circle(cell, thick.stones), is_sheltered })
    } else {
      :thin(Run { is_corner: shapes.is_corner(cell, thick.stones), cross_stem })
    }
  }

  masses = masses_in(thick, building)
  for done, cells in masses {
    invariant describes(thick.stones, blocks)
    invariant every other: Cell {
      if (old blocks).has(other) { blocks.has(other) }
    }

    invariant every other in building { thick.remainder.has(other) or blocks.has(other) }
    invariant every earlier in masses[..done] {
      every cell in earlier { blocks.has(cell) }
    }

    mass = thick.mass(cells, stands_free: cells.size == building.size, is_sheltered: is_sheltered)
    for cell in cells { blocks[cell] = :thick(mass) }
  }
}

fn masses_in(thick: ThickStone, building: [Cell]) -> List<List<Cell>> {
  proved require is_group(building, thick.stones, :sides)

  claim never panics
  claim every mass in result { is_group(mass, thick.remainder, :sides) }
  claim every cell in building {
    if thick.remainder.has(cell) {
      any mass in result { mass.has(cell) }
    }
  }

  own = CellSet.of(building.filter(cell => thick.remainder.has(cell)))
  prove every cell: Cell {
    own.has(cell) == (building.has(cell) and thick.remainder.has(cell))
  }

  groups(own, :sides)
}

fn read_yards(ground: Ground, blocks: Map<Cell, Block>, cloisters: CellSet) -> Map<Cell, Yard> {
  claim never panics
  claim every cell: Cell {
    if ground.yards.has(cell) { result.has(cell) }
  }

  claim every cell: Cell {
    if result.get(cell) is some(yard) { yard.is_walled != leads_out(ground.stones, cell) }
  }

  enclosed = enclosed_by(ground.stones)
  enclosures = groups(enclosed, :corners_too)
  locked = CellSet.matching(cell => ground.stones.has(cell) or ground.posterns.has(cell))
  locked_enclosures: read List<List<Cell>> = if ground.posterns.is_empty() {
    enclosures
  } else {
    groups(enclosed_by(locked), :corners_too)
  }

  cloistered = enclosed_by(cloisters)
  sheltered =
    CellSet.of(groups(ground.stones, :sides).filter(cells => ground.shelters(cells)).flat_map(cells => cells))
  var yards = Map<Cell, Yard>()
  grounds = groups(ground.yards, :corners_too)
  for done, cells in grounds {
    invariant every earlier in grounds[..done] {
      every cell in earlier { yards.has(cell) }
    }

    border = CellSet.of(cells.flat_map(touching))
    walls = border.cells().filter(cell => ground.stones.has(cell))
    neighbors = walls.filter_map(cell => best_form((try blocks.get(cell)).reading()))
    yard = Yard {
      is_walled: is_walled(ground, enclosed, cells, enclosures),
      is_locked_in: has_own_enclosure(ground, cells, locked_enclosures),
      is_cloistered: cloistered.has(cells[0]),
      is_sheltered: walls.all(cell => sheltered.has(cell)),
      is_channel: cells.size >= shortest_moat
        and not neighbors.has(Form.well)
        and shapes.thick_blocks(CellSet.of(cells)).is_empty(),
      gate_count: ground.gates.count(gate => gate.opening.cells().any(cell => border.has(cell))),
      has_stables: neighbors.has(Form.stables),
      has_chapel: neighbors.has(Form.chapel),
    }

    for cell in cells { yards[cell] = yard }
  }

  yards
}

// An enclosure is all the ground that's joined within stone, through any gates and posterns. A yard
// is walled if it has an enclosure to itself.
fn is_walled(ground: Ground, enclosed: CellSet, yard: [Cell], enclosures: [List<Cell>]) -> Bool {
  proved require is_group(yard, ground.yards, :corners_too)
  proved require every cells in enclosures { is_group(cells, enclosed, :corners_too) }
  proved require every cell: Cell {
    if enclosed.has(cell) {
      any cells in enclosures { cells.has(cell) }
    }
  }

  claim never panics
  claim every cell in yard { result != leads_out(ground.stones, cell) }

  proof walks.a_yard_is_enclosed_or_not(ground.stones, ground.yards, enclosed, yard)
  prove every it in enclosures {
    every cell in yard {
      if it.has(yard[0]) {
        leads_out(ground.stones, cell) == any end in it { ground.yards.has(end) and not yard.has(end) }
      }
    }
  } by {
    walks.an_enclosure_leads_only_to_its_yards(ground.stones, ground.yards, enclosed, yard, it)
  }

  has_own_enclosure(ground, yard, enclosures)
}

fn has_own_enclosure(ground: Ground, yard: [Cell], enclosures: [List<Cell>]) -> Bool {
  own_enclosure = enclosures.first_where(cells => cells.has(yard[0])) else return false
  own = CellSet.of(yard)
  own_enclosure.all(cell => own.has(cell) or not ground.yards.has(cell))
}
