// Studies the stones, and reports what it finds at each cell. It sees nothing but the stones.
import ./blocks { describes_block, read_blocks }
import ./forms { Reading }
import ./grid { Cell, CellSet, cell_count }
import ./ground { Ground }
import ./meanings {
  is_barred, is_gate, is_great_gateway, is_inside, is_postern, is_small_gateway, leads_out,
}
import ./shapes { Gate }
import ./thick_stone { ThickStone }
import ./yards { read_yards }

pub data Survey { readings: List<Reading>, gates: List<Gate> }

pub fn survey(stones: CellSet) -> Survey {
  claim never panics
  claim terminates
  claim result.readings.size == cell_count
  claim every cell: Cell { is_faithful(result.readings[cell], stones, cell) }
  claim every gate: Gate { result.gates.has(gate) == is_gate(stones, gate) }

  thick = ThickStone.of(stones)
  ground = Ground.of(stones, thick.gates)
  blocks = read_blocks(thick, ground)
  yards = read_yards(ground, blocks, thick.cloisters)
  readings = List.filled_by(cell_count, cell => {
    if stones.has(cell) {
      return (blocks.get(cell) else panic("a block was missed")).reading
    }

    if ground.posterns.has(cell) { return Reading.postern }
    if ground.great_gateways.has(cell) { return Reading.great_gateway }
    if ground.gateways.has(cell) { return Reading.gateway }
    if ground.open_country.has(cell) { return Reading.open_country }
    Reading.yard(yards.get(cell) else panic("a yard was missed"))
  })

  Survey { readings, gates: thick.gates }
}

// Stone is read as stone, and a yard has a way out just if a walk leads out of it.
pub spec fn is_faithful(reading: Reading, stones: CellSet, cell: Cell) -> Bool {
  is_bare = not is_barred(stones, cell)
  match reading {
    :core(_) | :thick(_) | :thin(_) | :lone(_) =>
      stones.has(cell) and describes_block(reading, stones, cell)
    :gateway => is_small_gateway(stones, cell) and not is_great_gateway(stones, cell)
    :great_gateway => is_great_gateway(stones, cell)
    :postern => is_postern(stones, cell)
    :yard(yard) => is_bare
      and is_inside(stones, cell)
      and (yard.way_out is not :nowhere) == leads_out(stones, cell)
    :open_country => is_bare and not is_inside(stones, cell)
  }
}
