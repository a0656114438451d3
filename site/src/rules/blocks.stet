// Reads each block, as core, thick, lone or thin.
import ./forms { Lone, Mass, Reading, Run }
import ./grid { Cell, CellSet, column, row }
import ./ground { Ground }
import ./groups { groups, spread }
import ./meanings { is_alone, is_in_core, is_thick, is_thin }
import ./shapes
import ./thick_stone { ThickStone, describes_core, describes_mass }

// A building is all the blocks that are joined by their sides.
pub data Building { size: Int, is_sheltered: Bool, cross_stem: Int? }

pub data Block { reading: Reading, building: Building }

pub fn read_blocks(thick: ThickStone, ground: Ground) -> Map<Cell, Block> {
  proved require identical(ground.stones, thick.stones)

  claim never panics
  claim every cell: Cell {
    if thick.stones.has(cell) {
      result.get(cell) is some(block) and describes_block(block.reading, thick.stones, cell)
    }
  }

  buildings = buildings_on(ground)
  masses = masses_in(thick, buildings)
  var blocks = Map<Cell, Block>()
  for cell in thick.stones.cells() {
    building = building_at(cell, buildings)
    blocks[cell] = Block { reading: read_block(cell, thick, building, masses.get(cell)), building }
  }

  blocks
}

// The block has a mass if it's thick, and in no core.
fn read_block(cell: Cell, thick: ThickStone, building: Building, mass: Mass?) -> Reading {
  proved require thick.stones.has(cell) and (mass is not none) == thick.remainder.has(cell)
  proved require if mass is some(own) { describes_mass(own, thick.stones, cell) }

  claim never panics
  claim describes_block(result, thick.stones, cell)

  if thick.cores.has(cell) { return :core(thick.core(cell, building.is_sheltered)) }
  if mass is some(own) { return :thick(own) }
  if shapes.is_lone(cell, thick.stones) {
    is_in_circle = shapes.is_in_circle(cell, thick.stones)
    return :lone(Lone { is_in_circle, is_sheltered: building.is_sheltered })
  }

  :thin(Run { is_corner: shapes.is_corner(cell, thick.stones), cross_stem: building.cross_stem })
}

fn buildings_on(ground: Ground) -> Map<Cell, Building> {
  claim never panics
  claim every cell: Cell { result.has(cell) == ground.stones.has(cell) }

  all = groups(ground.stones, :sides)
  spread(all, all.map(cells => Building {
    size: cells.size,
    is_sheltered: ground.shelters(cells),
    cross_stem: shapes.cross_stem(cells, ground.stones),
  }))
}

fn building_at(cell: Cell, buildings: Map<Cell, Building>) -> Building {
  buildings.get(cell) else panic("a block is in no building")
}

fn masses_in(thick: ThickStone, buildings: Map<Cell, Building>) -> Map<Cell, Mass> {
  proved require every cell: Cell { buildings.has(cell) == thick.stones.has(cell) }

  claim never panics
  claim every cell: Cell { result.has(cell) == thick.remainder.has(cell) }
  claim every cell: Cell {
    if result.get(cell) is some(mass) { describes_mass(mass, thick.stones, cell) }
  }

  all = groups(thick.remainder, :sides)
  spread(all, all.map(cells => {
    building = building_at(cells[0], buildings)
    thick.mass(cells, stands_free: cells.size == building.size, is_sheltered: building.is_sheltered)
  }))
}

pub spec fn describes_block(reading: Reading, stones: CellSet, cell: Cell) -> Bool {
  (reading is :core(_)) == is_in_core(stones, cell) and match reading {
    :core(core) => is_thick(stones, column(cell), row(cell)) and describes_core(core, stones, cell)
    :thick(mass) => is_thick(stones, column(cell), row(cell)) and describes_mass(mass, stones, cell)
    :thin(_) => is_thin(stones, column(cell), row(cell))
    :lone(_) => is_alone(stones, column(cell), row(cell))
    else => false
  }
}
