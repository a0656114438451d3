// Reads each yard: how it can be left, what stands round it, and its shape.
import ./blocks { Block }
import ./enclosure { enclosed_by, is_open_country, is_sealed }
import ./forms { Form, WayOut, Yard, best_form }
import ./grid { Cell, CellSet, touching }
import ./ground { Ground }
import ./groups { groups, is_group, spread }
import ./meanings { leads_out }
import ./proofs/walks
import ./shapes

part proofs/yards

const shortest_moat = 6

pub fn read_yards(ground: Ground, blocks: Map<Cell, Block>, cloisters: CellSet) -> Map<Cell, Yard> {
  claim never panics
  claim every cell: Cell {
    if ground.yards.has(cell) {
      result.get(cell) is some(yard)
        and (yard.way_out is not :nowhere) == leads_out(ground.stones, cell)
    }
  }

  yards = groups(ground.yards, :corners_too)
  (ways, cloistered) = (ways_out(yards, ground), enclosed_by(cloisters))
  spread(
    yards,
    List.filled_by(yards.size, i => read_yard(yards[i], ways[i], ground, blocks, cloistered)),
  )
}

fn read_yard(
  cells: [Cell],
  way_out: WayOut,
  ground: Ground,
  blocks: Map<Cell, Block>,
  cloistered: CellSet,
) -> Yard {
  claim result.way_out == way_out

  border = CellSet.of(cells.flat_map(touching))
  walls = border.cells().filter_map(cell => blocks.get(cell))
  neighbors = walls.filter_map(block => best_form(block.reading))
  Yard {
    way_out,
    is_cloistered: cloistered.has(cells[0]),
    is_sheltered: walls.all(block => block.building.is_sheltered),
    is_channel: is_channel(cells, neighbors),
    gate_count: ground.gates.count(gate => gate.opening.cells().any(cell => border.has(cell))),
    has_stables: neighbors.has(Form.stables),
    has_chapel: neighbors.has(Form.chapel),
  }
}

// A channel is long, and nowhere two squares by two. The path round a well doesn't count.
fn is_channel(cells: [Cell], neighbors: [Form]) -> Bool {
  cells.size >= shortest_moat
    and not neighbors.has(Form.well)
    and shapes.thick_blocks(CellSet.of(cells)).is_empty()
}

// An enclosure is all the ground that's joined within some walls. A yard that has one to itself can
// only be left through those walls, so this tries the stones alone, and then with the posterns.
fn ways_out(yards: [List<Cell>], ground: Ground) -> List<WayOut> {
  proved require every yard in yards { is_group(yard, ground.yards, :corners_too) }

  claim never panics
  claim result.size == yards.size
  claim every i, yard in yards {
    every cell in yard {
      (result[i] is not :nowhere) == leads_out(ground.stones, cell)
    }
  }

  enclosed = enclosed_by(ground.stones)
  within_stone = groups(enclosed, :corners_too)
  within_posterns = enclosures_with_posterns(ground)
  var ways = List<WayOut>()
  for yard in yards {
    proof a_shared_enclosure_leads_out(yard, within_stone, enclosed, ground)
    ways.push(
      if has_one_to_itself(yard, within_stone, ground) {
        :nowhere
      } else if has_one_to_itself(yard, within_posterns, ground) {
        :only_posterns
      } else {
        :gate
      }
    )
  }

  ways
}

// With no posterns, these would only be the stones' own enclosures again.
fn enclosures_with_posterns(ground: Ground) -> List<List<Cell>> {
  if ground.posterns.is_empty() { return [] }
  walls = CellSet.matching(cell => ground.stones.has(cell) or ground.posterns.has(cell))
  groups(enclosed_by(walls), :corners_too)
}

fn has_one_to_itself(yard: [Cell], enclosures: [List<Cell>], ground: Ground) -> Bool {
  proved require yard.size > 0

  claim never panics

  enclosure = enclosures.first_where(cells => cells.has(yard[0])) else return false
  own = CellSet.of(yard)
  enclosure.all(cell => own.has(cell) or not ground.yards.has(cell))
}
