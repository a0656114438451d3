part of yards

// A walk leads out of a yard that's in no enclosure, and out of one that shares its enclosure.
proof fn a_shared_enclosure_leads_out(
  yard: [Cell],
  enclosures: [List<Cell>],
  enclosed: CellSet,
  ground: Ground,
) {
  require is_group(yard, ground.yards, :corners_too) and is_sealed(enclosed, ground.stones)
  require every cell: Cell {
    enclosed.has(cell) or ground.stones.has(cell) or is_open_country(cell, ground.stones)
  }

  require every cells in enclosures { is_group(cells, enclosed, :corners_too) }
  require every cell: Cell {
    if enclosed.has(cell) {
      any cells in enclosures { cells.has(cell) }
    }
  }

  claim every cell in yard {
    has_one_to_itself(yard, enclosures, ground) != leads_out(ground.stones, cell)
  }

  stones = ground.stones
  walks.what_is_not_enclosed_leads_out(stones, enclosed)
  walks.a_yard_is_enclosed_or_not(stones, ground.yards, enclosed, yard)
  prove every enclosure in enclosures {
    every cell in yard {
      if enclosure.has(yard[0]) {
        leads_out(stones, cell)
          == any end in enclosure { ground.yards.has(end) and not yard.has(end) }
      }
    }
  } by {
    walks.an_enclosure_leads_only_to_its_yards(stones, ground.yards, enclosed, yard, enclosure)
  }
}
