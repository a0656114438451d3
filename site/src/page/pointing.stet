// Finds the cell that the pointer or the keys are on in the island's picture, and moves the view.
// presses.stet decides what a press does there.
import extra/gestures
import ../picture/art/cursor { cursor }
import ../picture/camera { Point, point }
import ../picture/pick { cell_of, covers, pick }
import ../picture/pieces { cell_center }
import ../rules/grid { Cell, nearest_cell }
import ../rules/samples { starter, starter_gap }
import ./backdrop
import ./building
import ./presses
import ./viewpoint

// A press on a wall is above its cell. This leads from the ground behind the pointer to that cell,
// so that a drag along the top of the wall follows the wall.
var grip = Point {}

// What last moved the cursor here: the pointer, at this point of the canvas, or the arrow keys.
type Aim = nothing | pointer(Point) | keys(Cell)

var aim = Aim.nothing

live pointed_cell = if @aim is :pointer(it) { cell_under(it) } else { none }

// The picture can change while a hand is at rest, so this is called on every frame. The cursor
// follows the pointer, and the view follows the keys.
pub fn keep_up() {
  match @aim {
    :pointer(_) if not presses.is_pressed(:island) => building.point_at(@pointed_cell)
    :keys(cell) if building.cursor == cell => viewpoint.bring_into_view(cell_center(cell))
    else => return
  }
}

pub fn press(event: PointerEvent) {
  @aim = :pointer(point(event.x, event.y))
  presses.press(:island, event, () => take_hold(ground_under(event)))
}

// Returns the cell that's pointed at, and sets the grip to lead there from this place.
fn take_hold(ground: Point) -> Cell? {
  cell = try @pointed_cell
  is_on_ground = cell_of(ground) == cell and not building.stones.has(cell)
  @grip = if is_on_ground { Point {} } else { cell_center(cell) - ground }
  cell
}

pub fn move(event: PointerEvent) {
  @aim = :pointer(point(event.x, event.y))
  keep_up()
  place = ground_under(event) + @grip
  if presses.move(:island, event, nearest_cell(place.x, place.y)) is some(motion) {
    viewpoint.follow(motion)
  }
}

pub fn leave() {
  @aim = :nothing
  building.point_at(none)
}

// The ghost that invites a first click is drawn over the walls beside it, so it has to win over
// them.
fn cell_under(on_canvas: Point) -> Cell? {
  drawn = viewpoint.point_under(on_canvas)
  if building.stones == starter {
    ghost = cursor(viewpoint.camera, starter_gap, is_removing: false)
    if ghost.any(mark => covers(mark, drawn)) { return starter_gap }
  }

  pick(backdrop.scene, drawn)
}

fn ground_under(event: PointerEvent) -> Point {
  viewpoint.camera.place_under(viewpoint.point_under(point(event.x, event.y)), 0.0)
}

pub fn hear(event: KeyEvent) {
  match event.key {
    "ArrowUp" => nudge(viewpoint.camera.nearer() * -1.0)
    "ArrowDown" => nudge(viewpoint.camera.nearer())
    "ArrowLeft" => nudge(viewpoint.camera.right() * -1.0)
    "ArrowRight" => nudge(viewpoint.camera.right())
    "Enter" | " " => if building.cursor is some(cell) and not event.repeat { building.toggle(cell) }
    else => viewpoint.follow(gestures.key(event, viewpoint.size.x, viewpoint.size.y) else return)
  }

  event.prevent_default()
}

// The first arrow key shows the cursor in the middle of the island.
fn nudge(way: Point) {
  cell = match building.cursor {
    some(from) => cell_of(cell_center(from) + way) else from
    none => nearest_cell(camera.middle.x, camera.middle.y)
  }

  @aim = :keys(cell)
  building.point_at(cell)
}
