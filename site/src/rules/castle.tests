import random
import ./grid { column, row, side }
import ./islands { drawn }
import ./listings { parts_in }

test "blocks change their name as they gather" {
  expect parts_in(drawn("")) == ""
  expect parts_in(drawn("#")) == "waystone 1"
  expect parts_in(drawn("#####")) == "rampart 5"
  expect parts_in(drawn("## ##")) == "tower 4"
  expect parts_in(drawn("### ###")) == "stables 6"
  expect parts_in(drawn("#### ####")) == "great_hall 8"
  expect parts_in(drawn("### ### ##.")) == "bastion 8"
  expect parts_in(drawn("### ### ###")) == "keep 9"
  expect parts_in(drawn("##### ##...")) == "tower 4, rampart 3"
  expect parts_in(drawn(".#. ### .#.")) == "windmill 5"
  expect parts_in(drawn(".#. ### .#. .#.")) == "chapel 6"
  expect parts_in(drawn(".#. #.# .#.")) == "stone_circle 4"
}

fn scattered(seed: u32) -> List<Cell> {
  var rng = random.new(seed)
  density = 25 + rng.below(50)
  var cells = List<Cell>()
  for cell in 0..cell_count {
    if rng.below(100) < density { cells.push(cell) }
  }

  cells
}

test "a castle's forms don't depend on which way it faces" {
  cells = scattered(u32(each(0..30)))
  castle = Castle.of(CellSet.of(cells))
  turned = Castle.of(CellSet.of(cells.map(quarter_turn)))
  for cell in 0..cell_count {
    expect castle.form_at(cell) == turned.form_at(quarter_turn(cell))
  }

  expect castle.parts.size == turned.parts.size
}

fn quarter_turn(cell: Cell) -> Cell { column(cell) * side + side - 1 - row(cell) }
