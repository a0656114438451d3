// Studies the stones, and reports what it finds at each cell. It sees nothing but the stones.
import ./enclosure { enclosed_by, is_sealed }
import ./forms { Core, Form, Lone, Mass, Reading, Run, Yard, best_form }
import ./grid {
  Cell, CellSet, beside, cell_count, column, is_on_shore, row, shares_side, side, touching,
}
import ./groups { Area, are_joined, cells_of, groups, is_group, splits_cleanly }
import ./meanings {
  is_alone, is_barred, is_gate, is_gateway, is_great_gateway, is_in_core, is_in_gate_core,
  is_in_gate_tower, is_in_square_core, is_in_tower, is_inside, is_postern, is_shut_in,
  is_small_gateway, is_square, is_square_core, is_thick, is_thin, is_tower, leads_out,
}
import ./proofs/cores { a_core_is_thick_and_no_tower }
import ./proofs/walks
import ./shapes { Gate }

part proofs/survey

const shortest_moat = 6

pub data Survey { readings: List<Reading>, gates: List<Gate> }

// A block can only be read in these ways, so it can never be mistaken for ground.
type Block = core(Core) | thick(Mass) | thin(Run) | lone(Lone)

// The facts about the whole island, from which those about each cell follow.
type Layout {
  stones: CellSet,
  thick: CellSet,
  cores: CellSet,
  remainder: CellSet,  // These are the thick blocks that are in no core.
  gate_cores: CellSet,
  rivaled: CellSet,  // These are the square cores that are joined to one that's at least as large.
  great: CellSet,    // These are the blocks of the great gatehouses and the great towers.
  cloisters: CellSet,
  gates: List<Gate>,
  gateways: CellSet,
  great_gateways: CellSet,
  posterns: CellSet,
  enclosed: CellSet,
  inside: CellSet,  // This is the ground that's enclosed once every gate and postern is shut.
}
  claim every gate in @gates { gate.opening.is_on_island() }
  claim every gate: Gate { @gates.has(gate) == is_gate(@stones, gate) }
  claim every cell: Cell { @gateways.has(cell) == is_gateway(@stones, cell) }
  claim every cell: Cell { @great_gateways.has(cell) == is_great_gateway(@stones, cell) }
  claim every cell: Cell { @posterns.has(cell) == is_postern(@stones, cell) }
  claim every cell: Cell { @gate_cores.has(cell) == is_in_gate_core(@stones, cell) }
  claim every cell: Cell { @inside.has(cell) == is_inside(@stones, cell) }
  claim every cell: Cell {
    @thick.has(cell) == is_thick(@stones, column(cell), row(cell))
  }
  claim every cell: Cell { @cores.has(cell) == is_in_core(@stones, cell) }
  claim every cell: Cell {
    if @rivaled.has(cell) { is_in_square_core(@stones, cell) }
  }
  claim every cell: Cell {
    @remainder.has(cell) == (@thick.has(cell) and not @cores.has(cell))
  }
  claim every cell: Cell {
    if @enclosed.has(cell) {
      @inside.has(cell) or @gateways.has(cell) or @posterns.has(cell)
    }
  }
  claim is_sealed(@enclosed, @stones)
  claim every cell: Cell {
    @stones.has(cell) or @enclosed.has(cell) or leads_out(@stones, cell)
  }

pub fn survey(stones: CellSet) -> Survey {
  claim never panics
  claim terminates
  claim result.readings.size == cell_count
  claim every cell: Cell {
    is_faithful(result.readings[cell], stones, cell, enclosed_by(stones).has(cell))
  }

  claim every gate: Gate { result.gates.has(gate) == is_gate(stones, gate) }

  layout = Layout.of(stones)
  blocks = layout.blocks()
  yards = layout.yards(blocks)
  readings = List.filled_by(cell_count, cell => {
    if stones.has(cell) {
      return (blocks.get(cell) else panic("a block was missed")).reading()
    }

    if layout.posterns.has(cell) { return Reading.postern }
    if layout.great_gateways.has(cell) { return Reading.great_gateway }
    if layout.gateways.has(cell) { return Reading.gateway }
    if not layout.inside.has(cell) { return Reading.open_country }
    Reading.yard(yards.get(cell) else panic("a yard was missed"))
  })

  Survey { readings, gates: layout.gates }
}

// Stone is read as stone, and a yard as walled unless a walk leads out of it.
pub spec fn is_faithful(reading: Reading, stones: CellSet, cell: Cell, is_enclosed: Bool) -> Bool {
  is_bare = not is_barred(stones, cell)
  match reading {
    :core(_) | :thick(_) | :thin(_) | :lone(_) =>
      stones.has(cell) and describes_block(reading, stones, cell)
    :gateway => is_small_gateway(stones, cell) and not is_great_gateway(stones, cell)
    :great_gateway => is_great_gateway(stones, cell)
    :postern => is_postern(stones, cell)
    :yard(yard) => is_bare
      and is_inside(stones, cell)
      and yard.is_walled != leads_out(stones, cell)
      and (is_enclosed or not yard.is_walled)
    :open_country => is_bare and not is_inside(stones, cell) and not is_enclosed
  }
}

pub spec fn describes_block(reading: Reading, stones: CellSet, cell: Cell) -> Bool {
  (reading is :core(_)) == is_in_core(stones, cell) and match reading {
    :core(core) => is_thick(stones, column(cell), row(cell)) and describes_core(core, stones, cell)
    :thick(mass) => is_thick(stones, column(cell), row(cell)) and describes_mass(mass, stones, cell)
    :thin(_) => is_thin(stones, column(cell), row(cell))
    :lone(_) => is_alone(stones, column(cell), row(cell))
    else => false
  }
}

pub spec fn describes_core(core: Core, stones: CellSet, cell: Cell) -> Bool {
  not is_in_tower(stones, cell)
    and core.flanks_gate == is_in_gate_core(stones, cell)
    and (is_in_square_core(stones, cell) or not core.has_rival)
}

pub spec fn describes_mass(mass: Mass, stones: CellSet, cell: Cell) -> Bool {
  mass.is_tower() == is_in_tower(stones, cell)
    and (mass.is_tower() and mass.flanks_gate) == is_in_gate_tower(stones, cell)
}

fn Block.reading(self) -> Reading {
  match self {
    :core(core) => :core(core)
    :thick(mass) => :thick(mass)
    :thin(run) => :thin(run)
    :lone(lone) => :lone(lone)
  }
}

fn Layout.of(stones: CellSet) -> Layout {
  claim never panics
  claim identical(result.stones, stones)
  claim result.enclosed == enclosed_by(stones)

  thick = shapes.thick_blocks(stones)
  cores = shapes.core_blocks(stones)
  remainder = CellSet.matching(cell => thick.has(cell) and not cores.has(cell))
  squares = shapes.square_cores(cores, stones)
  gates = shapes.gates_between(towers_among(thick, stones) + squares, stones)
  (gate_cores, great_gateways) = great_gates_among(gates, stones)
  rivaled = cells_of(shapes.with_rivals(squares, cores, stones))
  great = CellSet.matching(cell => gate_cores.has(cell) or rivaled.has(cell))
  cloisters = shapes.cloister_blocks(thick, great)
  gateways = gateways_of(gates)
  posterns = shapes.posterns(stones)
  shut = CellSet.matching(cell => stones.has(cell) or gateways.has(cell) or posterns.has(cell))
  enclosed = enclosed_by(stones)
  proof enclosure.more_walls_open_nothing(enclosed, stones, shut)
  proof walks.what_is_not_enclosed_leads_out(stones, enclosed)
  inside = enclosed_by(shut)
  proof shut_doors_are_walls(stones, shut, inside)
  Layout {
    stones,
    thick,
    cores,
    remainder,
    gate_cores,
    rivaled,
    great,
    cloisters,
    gates,
    gateways,
    great_gateways,
    posterns,
    enclosed,
    inside,
  }
}

fn gateways_of(gates: [Gate]) -> CellSet {
  proved require every gate in gates { gate.opening.is_on_island() }

  claim never panics
  claim every cell: Cell {
    result.has(cell) == any gate in gates { gate.opening.has(cell) }
  }

  CellSet.of(gates.flat_map(gate => gate.opening.cells()))
}

// The cores of the great gates, and their openings.
fn great_gates_among(gates: [Gate], stones: CellSet) -> (CellSet, CellSet) {
  proved require every gate: Gate { gates.has(gate) == is_gate(stones, gate) }
  proved require every gate in gates {
    gate.opening.is_on_island() and gate.towers.0.is_on_island() and gate.towers.1.is_on_island()
  }

  claim never panics
  claim every cell: Cell { result.0.has(cell) == is_in_gate_core(stones, cell) }
  claim every cell: Cell { result.1.has(cell) == is_great_gateway(stones, cell) }

  great = gates.filter(gate => gate.is_great())
  prove every gate: Gate {
    great.has(gate) == (is_gate(stones, gate) and is_square_core(stones, gate.towers.0))
  }

  (firsts, seconds) =
    (cells_of(great.map(gate => gate.towers.0)), cells_of(great.map(gate => gate.towers.1)))
  (CellSet.matching(cell => firsts.has(cell) or seconds.has(cell)), gateways_of(great))
}

fn towers_among(thick: CellSet, stones: CellSet) -> List<Area> {
  proved require are_thick(thick, stones)

  claim never panics
  claim every tower in result { tower.is_on_island() and is_tower(stones, tower) }
  claim every area: Area {
    if is_tower(stones, area) { result.has(area) }
  }

  masses = groups(thick, :sides)
  prove every mass in masses {
    if mass.size == 4 { is_tower(stones, Area.around(mass)) }
  } by {
    a_mass_of_four_is_a_tower(mass, thick, stones)
  }

  prove every area: Area {
    if is_tower(stones, area) {
      any mass in masses { mass.size == 4 and Area.around(mass) == area }
    }
  } by {
    some_mass_is_the_tower(masses, thick, stones, area)
  }

  masses.filter(mass => mass.size == 4).map(mass => Area.around(mass))
}

// A building is all the blocks that are joined by their sides.
fn Layout.blocks(self) -> Map<Cell, Block> {
  claim never panics
  claim every cell: Cell {
    if @stones.has(cell) { result.has(cell) }
  }

  claim @describes(result)

  var blocks = Map<Cell, Block>()
  buildings = groups(@stones, :sides)
  for done, building in buildings {
    invariant every earlier in buildings[..done] {
      every cell in earlier { blocks.has(cell) }
    }

    @add_building(building, edit blocks)
  }

  blocks
}

spec fn Layout.describes(self, blocks: Map<Cell, Block>) -> Bool {
  every cell: Cell {
    if blocks.get(cell) is some(block) { describes_block(block.reading(), @stones, cell) }
  }
}

fn Layout.add_building(self, building: [Cell], edit blocks: Map<Cell, Block>) {
  proved require is_group(building, @stones, :sides) and @describes(blocks)

  claim never panics
  claim @describes(blocks)
  claim every cell: Cell {
    if building.has(cell) or (old blocks).has(cell) { blocks.has(cell) }
  }

  is_sheltered = @shelters(building)
  cross_stem = shapes.cross_stem(building, @stones)
  for cell in building {
    invariant @describes(blocks)

    if @remainder.has(cell) { continue }
    proof a_core_is_thick_and_no_tower(@stones, cell)
    proof one_block_is_alone(building, @stones, cell)
    blocks[cell] = if @cores.has(cell) {
      :core(Core {
        flanks_gate: @gate_cores.has(cell),
        has_rival: @rivaled.has(cell),
        is_in_cloister: @cloisters.has(cell),
        is_sheltered,
      })
    } else if building.size == 1 {
      :lone(Lone { is_in_circle: shapes.is_in_circle(cell, @stones), is_sheltered })
    } else {
      :thin(Run { is_corner: shapes.is_corner(cell, @stones), cross_stem })
    }
  }

  masses = @masses_in(building)
  for done, cells in masses {
    invariant @describes(blocks)
    invariant every other: Cell {
      if (old blocks).has(other) { blocks.has(other) }
    }

    invariant every other in building { @remainder.has(other) or blocks.has(other) }
    invariant every earlier in masses[..done] {
      every cell in earlier { blocks.has(cell) }
    }

    mass = @mass(cells, stands_free: cells.size == building.size, is_sheltered: is_sheltered)
    for cell in cells { blocks[cell] = :thick(mass) }
  }
}

fn Layout.masses_in(self, building: [Cell]) -> List<List<Cell>> {
  proved require is_group(building, @stones, :sides)

  claim never panics
  claim every mass in result { is_group(mass, @remainder, :sides) }
  claim every cell in building {
    if @remainder.has(cell) {
      any mass in result { mass.has(cell) }
    }
  }

  own = CellSet.of(building.filter(cell => @remainder.has(cell)))
  prove every cell: Cell {
    own.has(cell) == (building.has(cell) and @remainder.has(cell))
  }

  groups(own, :sides)
}

// A building is sheltered if no part of it can be reached from the open country.
fn Layout.shelters(self, building: [Cell]) -> Bool {
  building.all(
    cell => not is_on_shore(cell)
      and touching(cell).all(
        other => @stones.has(other)
          or @gateways.has(other)
          or @posterns.has(other)
          or @inside.has(other)
      )
  )
}

fn Layout.mass(self, cells: [Cell], stands_free: Bool, is_sheltered: Bool) -> Mass {
  proved require is_group(cells, @remainder, :sides)

  claim never panics
  claim every cell in cells { describes_mass(result, @stones, cell) }

  abuts_core = abuts(cells, @cores)
  proof only_a_mass_clear_of_cores_is_a_tower(self, cells, abuts_core)
  area = Area.around(cells)
  flanks_gate = @gates.any(gate => gate.towers.0 == area or gate.towers.1 == area)
  prove every cell in cells {
    (is_in_tower(@stones, cell) and flanks_gate) == is_in_gate_tower(@stones, cell)
  } by {
    only_its_own_tower_flanks_a_gate(@stones, @gates, area, cell)
  }

  Mass {
    size: cells.size,
    span: max(area.width, area.depth),
    oblong_length: shapes.oblong_length(cells),
    is_in_cloister: @cloisters.has(cells[0]),
    abuts_core,
    abuts_great_core: abuts(cells, @great),
    flanks_gate,
    stands_free,
    is_sheltered,
    is_on_shore: cells.any(is_on_shore),
  }
}

fn abuts(cells: [Cell], blocks: CellSet) -> Bool {
  claim result == any cell in cells {
    any other: Cell { shares_side(cell, other) and blocks.has(other) }
  }

  cells.any(cell => beside(cell).any(other => blocks.has(other)))
}

fn Layout.yards(self, blocks: Map<Cell, Block>) -> Map<Cell, Yard> {
  claim never panics
  claim every cell: Cell {
    if @inside.has(cell) { result.has(cell) }
  }

  claim every cell: Cell {
    if result.get(cell) is some(yard) { yard.is_walled != leads_out(@stones, cell) }
  }

  enclosures = groups(@enclosed, :corners_too)
  locked = CellSet.matching(cell => @stones.has(cell) or @posterns.has(cell))
  locked_enclosures: read List<List<Cell>> = if @posterns.is_empty() {
    enclosures
  } else {
    groups(enclosed_by(locked), :corners_too)
  }

  cloistered = enclosed_by(@cloisters)
  sheltered =
    CellSet.of(groups(@stones, :sides).filter(cells => @shelters(cells)).flat_map(cells => cells))
  var yards = Map<Cell, Yard>()
  grounds = groups(@inside, :corners_too)
  for done, cells in grounds {
    invariant every earlier in grounds[..done] {
      every cell in earlier { yards.has(cell) }
    }

    border = CellSet.of(cells.flat_map(touching))
    walls = border.cells().filter(cell => @stones.has(cell))
    neighbors = walls.filter_map(cell => best_form((try blocks.get(cell)).reading()))
    yard = Yard {
      is_walled: @is_walled(cells, enclosures),
      is_locked_in: @has_own_enclosure(cells, locked_enclosures),
      is_cloistered: cloistered.has(cells[0]),
      is_sheltered: walls.all(cell => sheltered.has(cell)),
      is_channel: cells.size >= shortest_moat
        and not neighbors.has(Form.well)
        and shapes.thick_blocks(CellSet.of(cells)).is_empty(),
      gate_count: @gates.count(gate => gate.opening.cells().any(cell => border.has(cell))),
      has_stables: neighbors.has(Form.stables),
      has_chapel: neighbors.has(Form.chapel),
    }

    for cell in cells { yards[cell] = yard }
  }

  yards
}

// An enclosure is all the ground that's joined within stone, through any gates and posterns. A yard
// is walled if it has an enclosure to itself.
fn Layout.is_walled(self, yard: [Cell], enclosures: [List<Cell>]) -> Bool {
  proved require is_group(yard, @inside, :corners_too)
  proved require every cells in enclosures { is_group(cells, @enclosed, :corners_too) }
  proved require every cell: Cell {
    if @enclosed.has(cell) {
      any cells in enclosures { cells.has(cell) }
    }
  }

  claim never panics
  claim every cell in yard { result != leads_out(@stones, cell) }

  proof walks.a_yard_is_enclosed_or_not(@stones, @inside, @enclosed, yard)
  prove every ground in enclosures {
    every cell in yard {
      if ground.has(yard[0]) {
        leads_out(@stones, cell) == any end in ground { @inside.has(end) and not yard.has(end) }
      }
    }
  } by {
    walks.an_enclosure_leads_only_to_its_yards(@stones, @inside, @enclosed, yard, ground)
  }

  @has_own_enclosure(yard, enclosures)
}

fn Layout.has_own_enclosure(self, yard: [Cell], enclosures: [List<Cell>]) -> Bool {
  ground = enclosures.first_where(cells => cells.has(yard[0])) else return false
  own = CellSet.of(yard)
  ground.all(cell => own.has(cell) or not @inside.has(cell))
}
