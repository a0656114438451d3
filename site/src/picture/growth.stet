// Remembers what changed a moment ago, so that new stone can lie plain and then rise into its form.
// It's the only part of the picture that depends on the past, and it soon forgets.
import ../rules/castle { Castle }
import ../rules/forms { Form }
import ../rules/grid { Cell, CellSet, cell_count }
import ../rules/groups { largest_area }
import ./camera { Spot }
import ./pieces { center_of }

// These are ages, in seconds.
const starts_rising = 0.3
pub const fully_grown = 0.8
pub const herald_leaves = 2.4

// When more parts than this appear at once, their titles would only be clutter.
const most_heralds = 5

// The title that floats over a part that has just been recognized.
pub data Herald { form: Form, cell: Cell, place: Spot, age: F64 = 0.0 }

pub type Growth {
  castle: Castle,
  pub readonly ages: List<F64>,
  pub readonly heralds: List<Herald> = [],
}

pub fn Growth.new() -> Growth {
  Growth { castle: Castle.of(CellSet()), ages: List.filled(cell_count, fully_grown) }
}

pub fn Growth.notice(edit self, castle: Castle) {
  if castle.stones == @castle.stones { return }
  changed = CellSet.matching(cell => castle.form_at(cell) != @castle.form_at(cell))
  for cell in changed.cells() {
    @ages[cell] = if castle.stones.has(cell) and not @castle.stones.has(cell) {
      0.0
    } else {
      min(@ages[cell], starts_rising)
    }
  }

  @castle = castle
  @heralds.retain(herald => castle.form_at(herald.cell) == herald.form)
  fresh = castle.parts.filter(part => part.cells.all(cell => changed.has(cell)))
  if fresh.size > most_heralds { return }
  for part in fresh {
    room = largest_area(part.cells) else continue
    @heralds.push(Herald { form: part.form, cell: part.cells[0], place: center_of(room).at(2.0) })
  }
}

// With `is_instant`, buildings are finished at once, though their titles still show.
pub fn Growth.advance(edit self, seconds: F64, is_instant: Bool = false) {
  for edit age in @ages {
    age = if is_instant { fully_grown } else { min(age + seconds, fully_grown) }
  }

  for edit herald in @heralds { herald.age += seconds }
  @heralds.retain(herald => herald.age < herald_leaves)
}

// The share of its height that something of this age has, or none while it's still plain stone.
pub fn rise(age: F64) -> F64? {
  if age < starts_rising { return none }

  // The curve overshoots a little before it settles at 1.
  left = (fully_grown - age) / (fully_grown - starts_rising)
  1.0 + left * left * (1.3 - 2.0 * left)
}
