part of thick_stone

spec fn are_thick(thick: CellSet, stones: CellSet) -> Bool {
  every cell: Cell { thick.has(cell) == is_thick(stones, column(cell), row(cell)) }
}

proof fn towers_are_the_masses_of_four(mass: [Cell], thick: CellSet, stones: CellSet) {
  require are_thick(thick, stones) and is_group(mass, thick, :sides)

  spec area = Area.around(mass)
  claim if mass.size == 4 {
    is_tower(stones, area) and area.width == 2 and area.depth == 2
  }

  claim every cell in mass {
    every tower: Area {
      if is_tower(stones, tower) and tower.has(cell) { mass.size == 4 and area == tower }
    }
  } by {
    a_tower_is_a_mass(mass, thick, stones, tower, cell)
  }

  if mass.size == 4 { a_mass_of_four_is_a_tower(mass, thick, stones) }
}

proof fn some_mass_is_the_tower(
  masses: [List<Cell>],
  thick: CellSet,
  stones: CellSet,
  tower: Area,
) {
  require are_thick(thick, stones) and is_tower(stones, tower)
  require every mass in masses { is_group(mass, thick, :sides) }
  require every cell: Cell {
    if thick.has(cell) {
      any mass in masses { mass.has(cell) }
    }
  }

  claim any mass in masses { mass.size == 4 and Area.around(mass) == tower }

  corner: Cell = tower.y * side + tower.x
  if masses.first_where(it => it.has(corner)) is some(mass) {
    a_tower_is_a_mass(mass, thick, stones, tower, corner)
  }
}

// A mass that has one block of a tower has all four, and no others.
proof fn a_tower_is_a_mass(mass: [Cell], thick: CellSet, stones: CellSet, tower: Area, cell: Cell) {
  require are_thick(thick, stones) and is_group(mass, thick, :sides)
  require is_tower(stones, tower) and tower.has(cell) and mass.has(cell)

  claim every other: Cell { mass.has(other) == tower.has(other) }
  claim mass.size == 4
  claim Area.around(mass) == tower

  unfold is_tower(stones, tower)
  a_mass_has_the_whole_square(mass, thick, stones, tower, cell)
  half = CellSet.matching(other => tower.has(other))
  prove every a in mass {
    every b in mass {
      if are_joined(a, b, :sides) and tower.has(a) { tower.has(b) }
    }
  } by {
    nothing_thick_adjoins(stones, tower, a, b)
  }

  prove splits_cleanly(mass, half, :sides)
  prove every other in mass { half.has(other) }
  corner: Cell = tower.y * side + tower.x
  four: [Cell] = [corner, corner + 1, corner + side, corner + side + 1]
  pigeonhole(mass, it => it, four)
  prove mass.has(corner) and mass.has(corner + side + 1)
}

proof fn nothing_thick_adjoins(stones: CellSet, tower: Area, a: Cell, b: Cell) {
  claim if is_tower(stones, tower)
      and tower.has(a)
      and are_joined(a, b, :sides)
      and is_thick(stones, column(b), row(b)) {
    tower.has(b)
  }
}

proof fn a_mass_has_the_whole_square(
  mass: [Cell],
  thick: CellSet,
  stones: CellSet,
  square: Area,
  cell: Cell,
) {
  require are_thick(thick, stones) and is_group(mass, thick, :sides)
  require square.width == 2 and square.depth == 2 and is_square(stones, square.x, square.y)
  require square.has(cell) and mass.has(cell)

  claim every other: Cell {
    if square.has(other) { mass.has(other) }
  }

  claim mass.size >= 4
  claim if mass.size == 4 {
    every other in mass { square.has(other) }
  }

  a: Cell = square.y * side + square.x
  b: Cell = a + 1
  c: Cell = a + side
  d: Cell = a + side + 1

  prove thick.has(a) and thick.has(b) and thick.has(c) and thick.has(d)

  // Those four are different, so a mass of four has room for no more.
  pigeonhole([a, b, c, d], it => it, mass)
}

proof fn a_mass_of_four_is_a_tower(mass: [Cell], thick: CellSet, stones: CellSet) {
  require are_thick(thick, stones) and is_group(mass, thick, :sides) and mass.size == 4

  claim is_tower(stones, Area.around(mass))

  square = square_with(stones, column(mass[0]), row(mass[0]))
  (x, y) = (square.x, square.y)
  a_mass_has_the_whole_square(mass, thick, stones, square, mass[0])
  ends_at(mass, thick, stones, square, x, y, x, y - 1)
  ends_at(mass, thick, stones, square, x, y, x - 1, y)
  ends_at(mass, thick, stones, square, x + 1, y, x + 1, y - 1)
  ends_at(mass, thick, stones, square, x + 1, y, x + 2, y)
  ends_at(mass, thick, stones, square, x, y + 1, x, y + 2)
  ends_at(mass, thick, stones, square, x, y + 1, x - 1, y + 1)
  ends_at(mass, thick, stones, square, x + 1, y + 1, x + 1, y + 2)
  ends_at(mass, thick, stones, square, x + 1, y + 1, x + 2, y + 1)
}

// A square that makes this block thick.
spec fn square_with(stones: CellSet, x: Int, y: Int) -> Area {
  require is_thick(stones, x, y)

  left = if is_square(stones, x, y) or is_square(stones, x, y - 1) { x } else { x - 1 }
  Area { x: left, y: if is_square(stones, left, y) { y } else { y - 1 }, width: 2, depth: 2 }
}

// A step out of a mass never leads to a thick block.
proof fn ends_at(
  mass: [Cell],
  thick: CellSet,
  stones: CellSet,
  area: Area,
  x: Int,
  y: Int,
  next_x: Int,
  next_y: Int,
) {
  require are_thick(thick, stones) and is_group(mass, thick, :sides)
  require every cell: Cell { mass.has(cell) == area.has(cell) }
  require 0 <= x < side and 0 <= y < side and area.has(y * side + x)
  require (next_x - x).abs() + (next_y - y).abs() == 1

  claim if is_thick(stones, next_x, next_y) {
    area.x <= next_x < area.x + area.width and area.y <= next_y < area.y + area.depth
  }

  if is_thick(stones, next_x, next_y) {
    next: Cell = next_y * side + next_x
    prove column(next) == next_x and row(next) == next_y
  }
}

// A mass that's against no core is a whole group of thick blocks. One that is against a core has no
// block of a tower, since nothing thick is against a tower.
proof fn only_a_mass_clear_of_cores_is_a_tower(thick: ThickStone, mass: [Cell], abuts_core: Bool) {
  require is_group(mass, thick.remainder, :sides)
  require abuts_core == any cell in mass {
    any other: Cell { shares_side(cell, other) and thick.cores.has(other) }
  }

  spec area = Area.around(mass)
  claim if mass.size == 4 and not abuts_core {
    is_tower(thick.stones, area) and area.width == 2 and area.depth == 2
  }

  claim every cell in mass {
    every tower: Area {
      if is_tower(thick.stones, tower) and tower.has(cell) {
        not abuts_core and mass.size == 4 and area == tower
      }
    }
  } by {
    a_tower_abuts_no_core(thick, mass, tower, cell)
  }

  if not abuts_core {
    blocks = CellSet.matching(cell => thick.remainder.has(cell) or thick.cores.has(cell))
    towers_are_the_masses_of_four(mass, blocks, thick.stones)
  }
}

proof fn a_tower_abuts_no_core(thick: ThickStone, mass: [Cell], tower: Area, cell: Cell) {
  require is_group(mass, thick.remainder, :sides)
  require is_tower(thick.stones, tower) and tower.has(cell) and mass.has(cell)

  claim every own in mass {
    every other: Cell {
      if shares_side(own, other) { not thick.cores.has(other) }
    }
  }

  half = CellSet.matching(other => tower.has(other))
  prove splits_cleanly(mass, half, :sides)
}

proof fn only_its_own_tower_flanks_a_gate(stones: CellSet, gates: [Gate], area: Area, cell: Cell) {
  require every gate: Gate { gates.has(gate) == is_gate(stones, gate) }
  require every tower: Area {
    if is_tower(stones, tower) and tower.has(cell) { tower == area }
  }

  claim is_in_gate_tower(stones, cell)
    == (is_in_tower(stones, cell)
      and any gate in gates { gate.towers.0 == area or gate.towers.1 == area })
}
