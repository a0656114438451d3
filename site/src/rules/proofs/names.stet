part of names

spec fn first_word(castle: Castle, part: Part) -> Text {
  choose_first_word(part, groups(wall_cells(castle), :sides), Area.around(castle.stones.cells()))
}

// The middle of `part` lies in each direction that the word gives, from the middle of `whole`.
spec fn points_true(word: Str, part: Area, whole: Area) -> Bool {
  (x, y) = (2 * part.x + part.width, 2 * part.y + part.depth)
  (middle_x, middle_y) = (2 * whole.x + whole.width, 2 * whole.y + whole.depth)
  match word {
    "North" => y < middle_y
    "South" => y > middle_y
    "West" => x < middle_x
    "East" => x > middle_x
    "North-west" => y < middle_y and x < middle_x
    "North-east" => y < middle_y and x > middle_x
    "South-west" => y > middle_y and x < middle_x
    "South-east" => y > middle_y and x > middle_x
    "Middle" => y == middle_y and x == middle_x
    else => false
  }
}

// A part is placed within its walls, or within the whole castle if they're just itself.
spec fn frame(castle: Castle, part: Part, walls: [Cell]) -> Area {
  stands_alone = every cell in walls { part.cells.has(cell) }
  if stands_alone { Area.around(castle.stones.cells()) } else { Area.around(walls) }
}

// The walls are the whole group of stone, posterns and gates' openings that the part lies in.
pub proof fn compass_names_point_true(castle: Castle, part: Part) {
  require castle.parts.has(part)
  require part.form is :rampart | :postern | :turret | :gatehouse | :great_gatehouse | :curtain_wall

  spec all = groups(wall_cells(castle), :sides)
  claim if choose_first_word(part, all, Area.around(castle.stones.cells())) returns word {
    word == first_word(castle, part) and any walls in all {
      walls.has(part.cells[0])
        and points_true(word, Area.around(part.cells), frame(castle, part, walls))
    }
  }
}

// A postern has stone on two opposite sides, so it never marks the castle's edge.
proof fn the_outline_stays(whole: CellSet, cut: CellSet, door: Cell) {
  require is_cut(whole, cut, door)

  claim Area.around(whole.cells()) == Area.around(cut.cells())

  unfold meanings.is_postern(cut, door)
  prove Area.around(cut.cells()).has(door)
}

pub proof fn cutting_a_postern_keeps_the_words(
  before: Castle,
  after: Castle,
  door: Cell,
  part: Part,
) {
  require is_cut(before.stones, after.stones, door)

  claim first_word(before, part) == first_word(after, part)

  prove every cell: Cell {
    is_barred(before.stones, cell) == is_barred(after.stones, cell)
  } by {
    bars_stay(before.stones, after.stones, door, cell)
  }

  the_outline_stays(before.stones, after.stones, door)
  grid.same_cells_make_same_set(wall_cells(before), wall_cells(after))
}
