// How the rules' tests read a castle back, as text that's easy to compare.
import ./castle { Castle, Part }
import ./forms { Form }
import ./grid { CellSet, side }
import ./names { castle_name, part_names }

// Each part's form and size, as in "tower 4, rampart 3".
pub fn parts_in(stones: CellSet, only: Form? = none) -> Text {
  listed(Castle.of(stones).parts.filter(part => only is none or part.form == only), stones)
}

// The same for just the yards, from north to south.
pub fn yards_in(stones: CellSet) -> Text { listed(yards_of(stones), stones) }

pub fn yards_of(stones: CellSet) -> List<Part> {
  Castle.of(stones).parts.filter(part => part.form.is_yard()).sorted_by(part => part.cells[0])
}

// Each part's name and size, as in "Otter tower 4".
pub fn names_in(stones: CellSet) -> List<Text> {
  castle = Castle.of(stones)
  names = part_names(castle)
  List.filled_by(names.size, i => "{names[i]} {size_of(castle.parts[i], stones)}")
}

// The names of the parts on these squares, each of which is (column, row).
pub fn names_at(stones: CellSet, squares: [(Int, Int)]) -> Text {
  castle = Castle.of(stones)
  names = part_names(castle)
  squares.map(((x, y)) => names[castle.part_at(y * side + x) else panic("no part")]).join(", ")
}

pub fn name_of(stones: CellSet) -> Text { castle_name(Castle.of(stones)) }

pub fn rank_of(stones: CellSet) -> Text { name_of(stones).cut(' ').1 else "" }

fn listed(parts: [Part], stones: CellSet) -> Text {
  parts.map(part => "{part.form.name} {size_of(part, stones)}").join(", ")
}

// A gatehouse's size is its blocks and the squares of its openings, as in "8+2".
fn size_of(part: Part, stones: CellSet) -> Text {
  if not part.form.has_gate() { return "{part.cells.size}" }
  blocks = part.cells.count(cell => stones.has(cell))
  "{blocks}+{part.cells.size - blocks}"
}
