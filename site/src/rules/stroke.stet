// One press of the pointer. It lays stone if it starts on bare ground, and otherwise removes it.
import ./grid { Cell, CellSet, line }

pub type Stroke { pub readonly stones: CellSet, pub readonly is_laying: Bool, last: Cell }

pub fn Stroke.new(take stones: CellSet, start: Cell) -> Stroke {
  // A click changes the cell that was clicked, and no other.
  claim every cell: Cell {
    (result.stones.has(cell) != (old stones).has(cell)) == (cell == start)
  }

  claim result.last == start and result.is_laying == result.stones.has(start)

  is_laying = not stones.has(start)
  stones.set(start, is_laying)
  Stroke { stones, is_laying, last: start }
}

// A fast pointer skips cells, so this fills in the way from the last one.
pub fn Stroke.extend(edit self, to: Cell) {
  claim @last == to and @is_laying == old @is_laying
  claim every cell: Cell {
    @stones.has(cell)
      == if line(old @last, to).has(cell) { @is_laying } else { (old @stones).has(cell) }
  }

  for cell in line(@last, to) { @stones.set(cell, @is_laying) }
  @last = to
}
