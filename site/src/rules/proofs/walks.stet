// Ties the walks of meanings.stet to the floods and the groups that the survey works with.
import ../enclosure { is_open_country, is_sealed }
import ../grid { Cell, CellSet, is_on_shore, touches }
import ../groups { is_group, is_one_piece, splits_cleanly }
import ../meanings { Doors, Walk, can_walk, is_inside, is_passable, is_walk, leads_out }

// If no walk from a cell reached the shore, the ground that those walks cover would be sealed.
pub proof fn what_is_not_enclosed_leads_out(stones: CellSet, enclosed: CellSet) {
  require every cell: Cell {
    enclosed.has(cell) or stones.has(cell) or is_open_country(cell, stones)
  }

  claim every cell: Cell {
    stones.has(cell) or enclosed.has(cell) or leads_out(stones, cell)
  } by {
    if not stones.has(cell) and not leads_out(stones, cell) {
      reached = reach(stones, cell, :open)
      walks_go_everywhere(stones, cell, :open, reached)
    }
  }
}

pub proof fn a_yard_is_enclosed_or_not(
  stones: CellSet,
  inside: CellSet,
  enclosed: CellSet,
  yard: [Cell],
) {
  require every cell: Cell { inside.has(cell) == is_inside(stones, cell) }
  require is_group(yard, inside, :corners_too) and is_sealed(enclosed, stones)

  claim every cell in yard { enclosed.has(cell) == enclosed.has(yard[0]) }
}

pub proof fn an_enclosure_leads_only_to_its_yards(
  stones: CellSet,
  inside: CellSet,
  enclosed: CellSet,
  yard: [Cell],
  ground: [Cell],
) {
  require every cell: Cell { inside.has(cell) == is_inside(stones, cell) }
  require is_group(yard, inside, :corners_too) and is_sealed(enclosed, stones)
  require is_group(ground, enclosed, :corners_too) and ground.has(yard[0])

  claim every cell in yard {
    leads_out(stones, cell) == any end in ground { inside.has(end) and not yard.has(end) }
  } by {
    walks_cover_the_piece(stones, yard, cell, :shut)
    walks_cover_the_piece(stones, ground, cell, :open)
  }

  // The yard is one piece, so all of it is in this enclosure.
  prove splits_cleanly(yard, CellSet.of(ground), :corners_too)
}

// Nobody can step off these cells.
spec fn is_closed(stones: CellSet, cells: [Cell], doors: Doors) -> Bool {
  every cell in cells {
    is_passable(stones, cell, doors) and every next: Cell {
      if touches(cell, next) and is_passable(stones, next, doors) { cells.has(next) }
    }
  }
}

proof fn walks_cover_the_piece(stones: CellSet, piece: [Cell], from: Cell, doors: Doors) {
  require is_one_piece(piece, :corners_too) and is_closed(stones, piece, doors) and piece.has(from)

  claim every to: Cell { can_walk(stones, from, to, doors) == piece.has(to) }

  reached = reach(stones, from, doors)
  walks_go_everywhere(stones, from, doors, reached)

  // Walks can't stop short of any cell, since that would split the piece.
  prove splits_cleanly(piece, reached, :corners_too)

  // Nor can they leave it.
  prove every to: Cell {
    every walk: Walk {
      if is_walk(stones, walk.cells, from, to, doors) { piece.has(to) }
    }
  } by {
    a_walk_stays_in(stones, piece, walk.cells, from, to, doors)
  }
}

proof fn a_walk_stays_in(
  stones: CellSet,
  piece: [Cell],
  cells: [Cell],
  from: Cell,
  to: Cell,
  doors: Doors,
) {
  require is_closed(stones, piece, doors)
    and is_walk(stones, cells, from, to, doors)
    and piece.has(from)

  claim piece.has(to)

  if cells.size > 1 {
    a_walk_stays_in(stones, piece, cells[..cells.size - 1], from, cells[cells.size - 2], doors)
  }
}

spec fn reach(stones: CellSet, from: Cell, doors: Doors) -> CellSet {
  claim every to: Cell { result.has(to) == can_walk(stones, from, to, doors) }

  CellSet.matching(to => can_walk(stones, from, to, doors))
}

// The cells that walks reach include their start, and every passable cell that touches one of them.
proof fn walks_go_everywhere(stones: CellSet, from: Cell, doors: Doors, reached: CellSet) {
  require is_passable(stones, from, doors)
  require every to: Cell { reached.has(to) == can_walk(stones, from, to, doors) }

  claim reached.has(from)
  claim every to: Cell {
    if reached.has(to) { is_passable(stones, to, doors) }
  }

  claim every to: Cell {
    every next: Cell {
      if reached.has(to) and touches(to, next) and is_passable(stones, next, doors) {
        reached.has(next)
      }
    }
  } by {
    a_walk_can_go_on(stones, from, to, next, doors)
  }

  here_is_a_walk(stones, Walk { cells: [from] }, from, from, doors)
}

proof fn a_walk_can_go_on(stones: CellSet, from: Cell, to: Cell, next: Cell, doors: Doors) {
  require can_walk(stones, from, to, doors)
    and touches(to, next)
    and is_passable(stones, next, doors)

  claim can_walk(stones, from, next, doors)

  prove every walk: Walk {
    if is_walk(stones, walk.cells, from, to, doors) { can_walk(stones, from, next, doors) }
  } by {
    here_is_a_walk(stones, Walk { cells: walk.cells + [next] }, from, next, doors)
  }
}

proof fn here_is_a_walk(stones: CellSet, walk: Walk, from: Cell, to: Cell, doors: Doors) {
  require is_walk(stones, walk.cells, from, to, doors)

  claim can_walk(stones, from, to, doors)
}
