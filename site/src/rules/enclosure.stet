// Finds the ground that a wall shuts in, by letting the open country flood in from the shore.
import ./grid { Cell, CellSet, cell_count, is_on_shore, touches, touching }

// Nobody can leave this ground without crossing a wall, even by slipping between two corners.
pub spec fn is_sealed(ground: CellSet, walls: CellSet) -> Bool {
  every cell: Cell {
    if ground.has(cell) {
      not walls.has(cell) and not is_on_shore(cell) and every other: Cell {
        if touches(cell, other) { ground.has(other) or walls.has(other) }
      }
    }
  }
}

pub spec fn is_open_country(cell: Cell, walls: CellSet) -> Bool {
  not walls.has(cell) and every ground: CellSet {
    if is_sealed(ground, walls) { not ground.has(cell) }
  }
}

pub fn enclosed_by(walls: CellSet) -> CellSet {
  claim never panics
  claim terminates
  claim is_sealed(result, walls)
  claim every cell: Cell {
    result.has(cell) or walls.has(cell) or is_open_country(cell, walls)
  }

  var dry = CellSet.matching(cell => not walls.has(cell) and not is_on_shore(cell))
  var front = CellSet.matching(cell => not walls.has(cell) and is_on_shore(cell)).cells()
  while front.pop() is some(wet) {
    invariant every cell: Cell { has_spread(cell, dry, walls) or front.has(cell) }
    invariant dry.size() + front.size <= 2 * cell_count
    decreases dry.size() + front.size

    around = touching(wet)
    spec work = dry.size() + front.size
    for done, other in around {
      // A cell only joins the front by leaving the dry ground, so the flood comes to an end.
      invariant dry.size() + front.size == work
      invariant is_flood(dry, front, walls)
      invariant every cell: Cell {
        has_spread(cell, dry, walls) or front.has(cell) or cell == wet
      }

      invariant every cell in around[..done] { not dry.has(cell) }

      if dry.has(other) {
        dry.set(other, false)
        front.push(other)
      }
    }
  }

  dry
}

// The flood covers the shore, and has reached nothing but open country.
spec fn is_flood(dry: CellSet, front: [Cell], walls: CellSet) -> Bool {
  (every cell in front { is_open_country(cell, walls) }) and every cell: Cell {
    if dry.has(cell) {
      not walls.has(cell) and not is_on_shore(cell)
    } else {
      walls.has(cell) or is_open_country(cell, walls)
    }
  }
}

// If the flood has reached this cell, it has gone on to all those round it.
spec fn has_spread(cell: Cell, dry: CellSet, walls: CellSet) -> Bool {
  dry.has(cell) or walls.has(cell) or every other: Cell {
    if touches(cell, other) { not dry.has(other) }
  }
}
