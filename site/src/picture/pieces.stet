// Cuts the parts into rectangles that don't overlap. Those can always be painted from back to
// front.
import ../rules/castle { Castle, Part }
import ../rules/forms { Form }
import ../rules/grid { Cell, CellSet, beside, cell_at, cell_count, step }
import ../rules/groups { Area, groups, largest_area, square_from }
import ../rules/shapes { arms }
import ./camera { Camera, Point, point }

// A wing is a lesser piece, such as an arm of a cross, a gate's arch or most of a yard.
pub data Piece { form: Form, area: Area, is_wing: Bool }

pub fn center_of(area: Area) -> Point {
  point(F64(area.x) + F64(area.width) / 2.0, F64(area.y) + F64(area.depth) / 2.0)
}

pub fn cell_center(cell: Cell) -> Point { center_of(square_from(cell, 1)) }

pub fn Piece.center(self) -> Point { center_of(@area) }

// A piece is as old as its youngest cell.
pub fn Piece.age(self, ages: [F64]) -> F64 { @area.cells().map(cell => ages[cell]).min() else 0.0 }

pub fn Piece.size(self) -> Point { point(F64(@area.width), F64(@area.depth)) }

pub fn Piece.length(self) -> F64 { F64(max(@area.width, @area.depth)) }

pub fn Piece.long_way(self) -> Point {
  if @area.width >= @area.depth { point(1.0, 0.0) } else { point(0.0, 1.0) }
}

pub fn Piece.corner(self) -> Cell {
  cell_at(@area.x, @area.y) else panic("a piece is off the island")
}

// For a piece of one cell, these are the directions in which there's stone beside it.
pub fn Piece.joins(self, castle: Castle) -> List<Point> {
  beside(@corner())
    .filter(cell => castle.stones.has(cell))
    .map(cell => cell_center(cell) - @center())
}

pub fn Piece.open_sides(self, castle: Castle) -> List<Point> {
  beside(@corner())
    .filter(cell => not castle.stones.has(cell))
    .map(cell => cell_center(cell) - @center())
}

pub fn Piece.form_toward(self, way: Point, castle: Castle) -> Form? {
  castle.form_at(
    try step(@corner(), way.x.round().to_int_clamped(), way.y.round().to_int_clamped())
  )
}

pub fn pieces_of(castle: Castle) -> List<Piece> { castle.parts.flat_map(part => cut(part, castle)) }

pub fn cut(part: Part, castle: Castle) -> List<Piece> {
  mains = main_areas(part, castle.stones)
  var pieces = mains.map(area => Piece { form: part.form, area, is_wing: false })
  var left = CellSet.of(part.cells)
  for cell in mains.flat_map(area => area.cells()) { left.set(cell, false) }
  for area in castle.gates.map(gate => gate.opening)
      + part.cells.map(cell => square_from(cell, 1)) {
    if not area.is_within(left) { continue }
    pieces.push(Piece { form: part.form, area, is_wing: true })
    for cell in area.cells() { left.set(cell, false) }
  }

  pieces
}

fn main_areas(part: Part, stones: CellSet) -> List<Area> {
  match part.form {
    :great_tower | :tower | :wizards_tower | :lighthouse | :great_hall | :stables => [
      Area.around(part.cells),
    ]
    :gatehouse | :great_gatehouse => groups(
      CellSet.of(part.cells.filter(cell => stones.has(cell))),
      :sides,
    ).map(cells => Area.around(cells))
    :keep | :palace => broad_areas(part.cells)
    :chapel | :windmill =>
      part.cells.filter(cell => not arms(cell, stones).has(0)).map(cell => square_from(cell, 1))
    else => if part.form.is_yard() { [heart(part.cells)] } else { [] }
  }
}

// Cuts out rectangles that are at least three by three, each the largest that's left.
fn broad_areas(cells: [Cell]) -> List<Area> {
  area = largest_area(cells, least_side: 3) else return []
  covered = CellSet.of(area.cells())
  broad_areas(cells.filter(cell => not covered.has(cell))) + [area]
}

// The cell in the middle of a yard's roomiest stretch.
fn heart(cells: [Cell]) -> Area {
  room = largest_area(cells) else panic("a yard has no cells")
  Area { x: room.x + room.width / 2, y: room.y + room.depth / 2, width: 1, depth: 1 }
}

// Lists the pieces' areas and the bare cells, each after everything that it could hide.
pub fn back_to_front(pieces: [Piece], camera: Camera) -> List<Area> {
  var owners = List.filled_by(cell_count, cell => square_from(cell, 1))
  for piece in pieces {
    for cell in piece.area.cells() { owners[cell] = piece.area }
  }

  var order = Order { owners, nearer: camera.nearer() }
  for cell in 0..cell_count { order.visit(cell) }
  order.areas
}

type Order { owners: List<Area>, nearer: Point, seen: CellSet = CellSet(), areas: List<Area> = [] }

fn Order.visit(edit self, cell: Cell) {
  if @seen.has(cell) { return }
  area = @owners[cell]
  for own in area.cells() { @seen.set(own, true) }
  column_behind = Area {
    ..area,
    x: if @nearer.x > 0.0 { area.x - 1 } else { area.x + area.width },
    width: 1,
  }

  row_behind = Area {
    ..area,
    y: if @nearer.y > 0.0 { area.y - 1 } else { area.y + area.depth },
    depth: 1,
  }

  for other in column_behind.cells() + row_behind.cells() { @visit(other) }
  @areas.push(area)
}
