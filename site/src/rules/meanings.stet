// What the brief's words mean, in terms of nothing but where the stones are. The claims are written
// in these words, which never run and don't call the survey's code.
import ./grid { Cell, CellSet }
import ./groups { Area }

// There's a two-by-two square of stone, with its north-west block here.
pub spec fn is_square(stones: CellSet, x: Int, y: Int) -> Bool {
  stones.has_at(x, y)
    and stones.has_at(x + 1, y)
    and stones.has_at(x, y + 1)
    and stones.has_at(x + 1, y + 1)
}

pub spec fn is_thick(stones: CellSet, x: Int, y: Int) -> Bool {
  is_square(stones, x, y)
    or is_square(stones, x - 1, y)
    or is_square(stones, x, y - 1)
    or is_square(stones, x - 1, y - 1)
}

pub spec fn is_alone(stones: CellSet, x: Int, y: Int) -> Bool {
  stones.has_at(x, y)
    and not (stones.has_at(x - 1, y) or stones.has_at(x + 1, y))
    and not (stones.has_at(x, y - 1) or stones.has_at(x, y + 1))
}

pub spec fn is_thin(stones: CellSet, x: Int, y: Int) -> Bool {
  stones.has_at(x, y) and not is_thick(stones, x, y) and not is_alone(stones, x, y)
}

// A tower is a two-by-two square of stone, with no other thick block against its sides.
pub spec fn is_tower(stones: CellSet, area: Area) -> Bool {
  opaque

  (x, y) = (area.x, area.y)
  area.width == 2
    and area.depth == 2
    and is_square(stones, x, y)
    and not (is_thick(stones, x, y - 1) or is_thick(stones, x + 1, y - 1))
    and not (is_thick(stones, x, y + 2) or is_thick(stones, x + 1, y + 2))
    and not (is_thick(stones, x - 1, y) or is_thick(stones, x - 1, y + 1))
    and not (is_thick(stones, x + 2, y) or is_thick(stones, x + 2, y + 1))
}

pub spec fn is_in_tower(stones: CellSet, cell: Cell) -> Bool {
  any area: Area { is_tower(stones, area) and area.has(cell) }
}
