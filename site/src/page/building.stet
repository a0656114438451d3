// The stones that stand on the island, and every way of changing them.
import storage
import extra/undo
import ../rules/castle { Castle }
import ../rules/code
import ../rules/grid { Cell, CellSet }
import ../rules/guide { forms_made }
import ../rules/names
import ../rules/samples
import ../rules/stroke { Stroke }
import ./archive
import ./discoveries

live saved = storage.slot("stones", "", on.outside_change: forget_history())
live settled = code.decode(@saved.value) else samples.starter

var history = undo.History<CellSet>.new()
var stroke: Stroke? = none

// The cell that the pointer or the keyboard is on, in either the picture or the plan.
pub var cursor: Cell? = none

// A stroke shows as it's drawn, so a part is renamed the moment that a block comes or goes.
pub live stones = @stroke?.stones else @settled
pub live castle = Castle.of(@stones)
pub live part_names = names.part_names(@castle)
pub live is_drawing = @stroke is not none
pub live can_undo = @history.can_undo()
pub live can_redo = @history.can_redo()

pub fn point_at(cell: Cell?) { @cursor = cell }

pub fn toggle(cell: Cell) {
  if not @is_drawing { build(Stroke(@settled, cell).stones) }
}

pub fn begin_stroke(cell: Cell) {
  @stroke = Stroke(@settled, cell)
  @cursor = cell
}

pub fn extend_stroke(cell: Cell) {
  if edit @stroke is some(drawn) { drawn.extend(cell) }
}

pub fn finish_stroke() {
  drawn = @stroke.take() else return
  build(drawn.stones)
}

fn build(next: CellSet) {
  discoveries.record(forms_made(Castle.of(@settled), Castle.of(next)))
  save(next)
}

pub fn cancel_stroke() { @stroke = none }

// Takes down the whole castle, and puts another in its place. If no copy can be kept, this leaves
// it standing and returns false, unless it's the very castle that its owner has `given_up`.
pub fn replace_stones(next: CellSet, given_up: CellSet?) -> Bool {
  cancel_stroke()
  if not archive.keep(@settled) and given_up != @settled { return false }
  save(next)
  true
}

// This is one step for Undo.
fn save(next: CellSet) {
  if next == @settled { return }
  @history.record(@settled)
  @saved.set(code.encode(next))
}

// In the middle of a stroke, this takes back just that stroke.
pub fn step_back() {
  if @stroke.take() is not none { return }
  var earlier = copy @settled
  if @history.undo(edit earlier) { @saved.set(code.encode(earlier)) }
}

pub fn step_forward() {
  if @is_drawing { return }
  var later = copy @settled
  if @history.redo(edit later) { @saved.set(code.encode(later)) }
}

// Once another tab has built something, this tab's stroke or its Undo would erase that.
fn forget_history() {
  cancel_stroke()
  @history.clear()
}
