// The stones that stand on the island, and every way of changing them.
import ../rules/castle { Castle }
import ../rules/grid { Cell }
import ../rules/names
import ../rules/samples
import ../rules/stroke { Stroke }

var settled = samples.starter
var stroke: Stroke? = none

// The cell that the pointer or the keyboard is on, in either the picture or the plan.
pub var cursor: Cell? = none

// A stroke shows as it's drawn, so a part is renamed the moment that a block comes or goes.
pub live stones = @stroke?.stones else @settled
pub live castle = Castle.of(@stones)
pub live part_names = names.part_names(@castle)
pub live is_drawing = @stroke is not none

pub fn point_at(cell: Cell?) { @cursor = cell }

pub fn begin_stroke(cell: Cell) {
  finish_stroke()
  @stroke = Stroke(@settled, cell)
  @cursor = cell
}

pub fn extend_stroke(cell: Cell) {
  if edit @stroke is some(drawn) { drawn.extend(cell) }
  @cursor = cell
}

pub fn finish_stroke() {
  drawn = @stroke.take() else return
  @settled = drawn.stones
}

pub fn cancel_stroke() { @stroke = none }
