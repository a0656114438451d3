// Turns the pointer and the keys on the island's canvas into strokes and changes of view.
import extra/gestures
import ../picture/art/cursor { cursor }
import ../picture/camera { Point, point }
import ../picture/pick { cell_of, covers, pick }
import ../picture/pieces { cell_center }
import ../rules/grid { Cell, nearest_cell }
import ../rules/samples { starter, starter_gap }
import ./backdrop
import ./building
import ./viewpoint

var pointers = gestures.Pointers.new()

// A press on a wall is above its cell. This leads from the ground behind the pointer to that cell,
// so that a drag along the top of the wall follows the wall.
var grip = Point {}

// Where the pointer is on the canvas. It's none once it has left, or the arrow keys have taken
// over.
var position: Point? = none

live pointed_cell = if @position is some(it) { cell_under(it) } else { none }

// The picture can change under a pointer that's at rest, so this is called on every frame.
pub fn update_cursor() {
  if @position is not none and @pointers.count() == 0 { building.point_at(@pointed_cell) }
}

pub fn press(event: PointerEvent) {
  @position = point(event.x, event.y)
  @pointers.press(event)

  // A second finger means that the first was the start of a pinch.
  if @pointers.count() > 1 { return building.cancel_stroke() }
  if event.button != 0 { return }
  cell = @pointed_cell else return
  ground = ground_under(event)
  @grip = if cell_of(ground) == cell and not building.stones.has(cell) {
    Point {}
  } else {
    cell_center(cell) - ground
  }

  building.begin_stroke(event.id, cell)
}

pub fn move(event: PointerEvent) {
  @position = point(event.x, event.y)
  update_cursor()
  motion = @pointers.move(event) else return
  if building.is_drawing {
    place = ground_under(event) + @grip
    building.extend_stroke(event.id, nearest_cell(place.x, place.y))
  } else {
    viewpoint.follow(motion)
  }
}

pub fn lift(event: PointerEvent) {
  @pointers.lift(event)
  building.finish_stroke(event.id)
}

pub fn cancel(event: PointerEvent) {
  @pointers.cancel(event)
  building.cancel_stroke()
}

pub fn leave() {
  @position = none
  building.point_at(none)
}

// The ghost that invites a first click is drawn over the walls beside it, so it has to win over
// them.
fn cell_under(on_canvas: Point) -> Cell? {
  drawn = viewpoint.point_under(on_canvas)
  if building.stones == starter {
    ghost = cursor(viewpoint.camera, starter_gap, is_removing: false)
    if ghost.any(mark => covers(mark, drawn)) { return starter_gap }
  }

  pick(backdrop.scene, drawn)
}

fn ground_under(event: PointerEvent) -> Point {
  viewpoint.camera.place_under(viewpoint.point_under(point(event.x, event.y)), 0.0)
}

pub fn hear(event: KeyEvent) {
  match event.key {
    "ArrowUp" => nudge(viewpoint.camera.nearer() * -1.0)
    "ArrowDown" => nudge(viewpoint.camera.nearer())
    "ArrowLeft" => nudge(viewpoint.camera.right() * -1.0)
    "ArrowRight" => nudge(viewpoint.camera.right())
    "Enter" | " " => if building.cursor is some(cell) and not event.repeat { building.toggle(cell) }
    else => return
  }

  event.prevent_default()
}

// The first arrow key shows the cursor in the middle of the island.
fn nudge(way: Point) {
  @position = none
  from = building.cursor else return building.point_at(cell_of(camera.middle))
  building.point_at(cell_of(cell_center(from) + way) else from)
}
