// What the guidebook's plan shows: a numbered key, and an outline for each part.
import ./castle { Castle }
import ./forms { Form }
import ./grid { Cell, CellSet, column, row }

pub data Entry { key form: Form, number: Int, names: List<Text>, size: Text }

pub fn Entry.roll_call(self) -> Text {
  if @names.size <= 4 { return @names.join(", ") }
  "{@names[..3].join(", ")} and {@names.size - 3} more"
}

// There's an entry for each form that stands. `names` has the name of each part.
pub fn entries(castle: Castle, names: [Text]) -> List<Entry> {
  var found = List<Entry>()
  for form in Form.all {
    var own_names = List<Text>(), blocks = 0, squares = 0
    for i, part in castle.parts {
      if part.form != form { continue }
      own_names.push(names[i])
      blocks += part.cells.count(cell => castle.stones.has(cell))
      squares += part.cells.size
    }

    if own_names.is_empty() { continue }
    size = if form.is_yard() or form == :postern {
      squares.with_noun("square", "squares")
    } else {
      blocks.with_noun("block", "blocks")
    }

    found.push(Entry { form, number: found.size + 1, names: own_names, size })
  }

  found
}

// An SVG path that covers these cells, with one unit to a cell.
pub fn squares_path(cells: [Cell]) -> Text {
  cells.map(cell => "M{column(cell)} {row(cell)}h1v1h-1z").join("")
}

// An SVG path along the outer sides of these cells.
pub fn outline_path(cells: [Cell]) -> Text {
  within = CellSet.of(cells)
  var path = ""
  for cell in cells {
    (x, y) = (column(cell), row(cell))
    if not within.has_step(cell, 0, -1) { path.add("M{x} {y}h1") }
    if not within.has_step(cell, 0, 1) { path.add("M{x} {y + 1}h1") }
    if not within.has_step(cell, -1, 0) { path.add("M{x} {y}v1") }
    if not within.has_step(cell, 1, 0) { path.add("M{x + 1} {y}v1") }
  }

  path
}
