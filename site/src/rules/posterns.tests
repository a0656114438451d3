// What a postern changes, and what it has to leave alone.
import ./castle { Castle }
import ./chance
import ./grid { Cell, CellSet, touching }
import ./islands { citadel, wards }
import ./names { castle_name, part_names }

// With no block in it, this cell is a postern.
fn is_in_straight_wall(stones: CellSet, cell: Cell) -> Bool {
  touching(cell).count(other => other != cell and stones.has(other)) == 2
    and ([-2, -1, 1, 2].all(far => stones.has_step(cell, far, 0))
      or [-2, -1, 1, 2].all(far => stones.has_step(cell, 0, far)))
}

fn walled_up(stones: CellSet) -> CellSet {
  CellSet.matching(cell => stones.has(cell) or is_in_straight_wall(stones, cell))
}

// A number that depends on each castle's name, and on the name and the cells of each of its parts.
fn fingerprint(islands: [CellSet]) -> Int {
  var sum = 0
  for stones in islands {
    castle = Castle.of(stones)
    for byte in "{castle_name(castle)} {part_names(castle).join(", ")}".bytes {
      sum = chance.scramble(sum, byte)
    }

    for i, part in castle.parts {
      for cell in part.cells { sum = chance.scramble(sum + i, cell) }
    }
  }

  sum
}

// These numbers came from the program as it was with 29 forms.
test "castles with no postern keep the parts and names that they had before there were any" {
  expect fingerprint(List.filled_by(200, seed => walled_up(wards(u32(seed))))) == 735331243
  expect fingerprint(List.filled_by(200, seed => walled_up(citadel(u32(seed))))) == 996427913
}
