// Gives the castle and its parts their names, which depend on nothing but where the stones are.
import ./castle { Castle, Part }
import ./chance { one_of }
import ./forms { Form }
import ./grid { Cell, CellSet }
import ./groups { Area, groups }
import ./meanings { is_barred }
import ./proofs/posterns { bars_stay, is_cut }

part proofs/names

const epithets: List<Text> = [
  "Magpie", "Heron", "Raven", "Falcon", "Badger", "Otter", "Lantern", "Ivy", "Bramble", "Amber",
  "Griffin", "Wyvern", "Harvest", "Midsummer", "Pilgrim", "Thistle", "Juniper", "Whistling",
]

const beginnings: List<Text> = [
  "Thorn", "Raven", "Ash", "Elder", "Gull", "Hart", "Briar", "Alder", "Stag", "Wren", "Fern",
  "Salt",
]

const endings: List<Text> = [
  "wick", "mere", "holm", "cliff", "bury", "ford", "march", "dale", "combe",
]

// The first of these that stands gives the castle its rank, and its place gives the rest of the
// name. A plain courtyard comes before its kinds, so adding one of those doesn't rename a Court.
const ranks: List<(Form, Text)> = [
  (:palace, "Palace"), (:keep, "Castle"), (:great_gatehouse, "Castle"), (:great_tower, "Castle"),
  (:curtain_wall, "Castle"), (:cloister, "Abbey"), (:market, "Town"), (:gatehouse, "Fort"),
  (:great_hall, "Manor"), (:chapel, "Priory"), (:wizards_tower, "Spire"), (:courtyard, "Court"),
  (:moat, "Court"), (:secret_garden, "Court"), (:herb_garden, "Court"), (:tiltyard, "Court"),
  (:orchard, "Court"), (:bastion, "Redoubt"), (:tower, "Watch"), (:lighthouse, "Point"),
  (:windmill, "Grange"), (:stables, "Farm"), (:rampart, "Wall"),
]

pub fn castle_name(castle: Castle) -> Text {
  first = castle.parts.first() else return "An Empty Island"
  for (form, rank) in ranks {
    if castle.parts.first_where(part => part.form == form) is some(seat) {
      return "{place_name(seat)} {rank}"
    }
  }

  "{place_name(first)} Stones"
}

fn place_name(seat: Part) -> Text {
  one_of(beginnings, seat.cells[0], 1) + one_of(endings, seat.cells[0], 2)
}

// There's a name for each part, and a numeral tells apart any that would be the same.
pub fn part_names(castle: Castle) -> List<Text> {
  claim result.size == castle.parts.size
  claim every i, part in castle.parts { result[i].starts_with("{first_word(castle, part)} ") }

  (walls, whole) = (groups(wall_cells(castle), :sides), Area.around(castle.stones.cells()))
  var counts = Map<Text, Int>()
  var names = List<Text>()
  for part in castle.parts {
    name = "{choose_first_word(part, walls, whole)} {part.form.title.lower_ascii()}"
    count = (counts.get(name) else 0) + 1
    counts[name] = count
    names.push(if count == 1 { name } else { "{name} {roman(count)}" })
  }

  names
}

// Walls run on through posterns and gates' openings, as they do through stone.
fn wall_cells(castle: Castle) -> CellSet {
  claim every cell: Cell { result.has(cell) == is_barred(castle.stones, cell) }

  CellSet.matching(cell => castle.form_at(cell) is some(form) and not form.is_yard())
}

// This is a compass word for the forms that walls are made of, and an epithet for the rest.
fn choose_first_word(part: Part, walls: [List<Cell>], whole: Area) -> Text {
  if part.form is :rampart | :postern | :turret | :gatehouse | :great_gatehouse | :curtain_wall {
    return bearing(Area.around(part.cells), surroundings(part, walls, whole))
  }

  one_of(epithets, part.cells[0], part.form.salt)
}

// A part is placed within the walls that it's joined to, or if it stands alone, the whole castle.
fn surroundings(part: Part, walls: [List<Cell>], whole: Area) -> Area {
  joined = walls.first_where(cells => cells.has(part.cells[0])) else panic("a part has no walls")
  if joined.all(cell => part.cells.has(cell)) { whole } else { Area.around(joined) }
}

fn bearing(part: Area, whole: Area) -> Text {
  claim points_true(result, part, whole)

  east = 2 * (part.x - whole.x) + part.width - whole.width
  south = 2 * (part.y - whole.y) + part.depth - whole.depth
  if east == 0 and south == 0 { return "Middle" }
  if east.abs() > 2 * south.abs() {
    return if east > 0 { "East" } else { "West" }
  }

  pole = if south > 0 { "South" } else { "North" }
  if south.abs() > 2 * east.abs() { return pole }
  if east > 0 { "{pole}-east" } else { "{pole}-west" }
}

fn roman(number: Int) -> Text {
  "X".repeat(number / 10)
    + ["", "I", "II", "III", "IV", "V", "VI", "VII", "VIII", "IX"][number % 10]
}

pub proof fn order_changes_no_name(placed: [Cell], reordered: [Cell]) {
  require every cell: Cell { placed.has(cell) == reordered.has(cell) }

  spec one = Castle.of(CellSet.of(placed))
  spec other = Castle.of(CellSet.of(reordered))
  claim castle_name(one) == castle_name(other) and part_names(one) == part_names(other)

  grid.same_cells_make_same_set(CellSet.of(placed), CellSet.of(reordered))
}
