// Where the viewer stands, and how the picture is placed on the canvas.
import math { tau }
import extra/gestures { Motion, Placement }
import ../picture/camera { Camera, Point, point, usual_pitch, usual_yaw }

pub const least_zoom = 0.6
pub const most_zoom = 4.0

const overhead_pitch = 1.35

// The title covers about this many pixels at the top, and the caption and toolbar at the bottom.
const covered_edge = 120.0

pub var size = point(900.0, 800.0)
pub var zoom = 1.0
pub var is_overhead = false
pub var is_night = false

// The point of the picture that's in the middle of the canvas.
var focus = Point {}
var quarter_turns = 0
var yaw = usual_yaw
var pitch = usual_pitch

pub live camera = Camera(yaw: @yaw, pitch: @pitch, is_night: @is_night)

// A phone starts closer in, or else its cells would be too small to tap.
live fitted_scale =
  min(@size.x / (if @size.x < 600.0 { 16.0 } else { 29.5 }), @size.y / (9.0 + 21.0 * @pitch.sin()))

live scale = @fitted_scale * @zoom

pub live placement = Placement {
  x: @size.x / 2.0 - @focus.x * @scale,
  y: @size.y / 2.0 - @focus.y * @scale,
  scale: @scale,
}

pub fn resize(width: F64, height: F64) { @size = point(max(width, 1.0), max(height, 1.0)) }

pub fn point_under(on_canvas: Point) -> Point {
  (x, y) = @placement.point_under(on_canvas.x, on_canvas.y)
  point(x, y)
}

// Pans and zooms, but never so far that the island is lost.
pub fn follow(motion: Motion) {
  var moved = copy @placement
  moved.follow(motion, min_scale: @fitted_scale * least_zoom, max_scale: @fitted_scale * most_zoom)
  (x, y) = moved.point_under(@size.x / 2.0, @size.y / 2.0)
  @focus = point(x.clamp(-14.0, 14.0), y.clamp(-11.0, 9.0))
  @zoom = moved.scale / @fitted_scale
}

// Moves the view no further than it must to show a block at this place on the ground.
pub fn bring_into_view(place: Point) {
  drawn = @camera.project(place.at(0.0))
  across = max(@size.x / 2.0 / @scale - 0.7, 0.0)
  down = max((@size.y / 2.0 - covered_edge) / @scale, 0.0)
  @focus = point(
    @focus.x.clamp(drawn.x - across, drawn.x + across),
    @focus.y.clamp(drawn.y - down, drawn.y + down),
  )
}

// As for the zoom buttons, a factor of 0 goes back to the first view.
pub fn zoom_by(factor: F64) {
  if factor == 0.0 { @focus = Point {} }
  @zoom = if factor == 0.0 { 1.0 } else { (@zoom * factor.sqrt()).clamp(least_zoom, most_zoom) }
}

pub fn turn(quarters: Int) { @quarter_turns += quarters }

pub fn toggle_overhead() { @is_overhead = not @is_overhead }

pub fn toggle_night() { @is_night = not @is_night }

// Moves the camera this share of the way to where it has been asked to be.
pub fn glide(share: F64) {
  @yaw = approach(@yaw, usual_yaw + F64(@quarter_turns) * tau / 4.0, share)
  @pitch = approach(@pitch, if @is_overhead { overhead_pitch } else { usual_pitch }, share)
}

fn approach(from: F64, to: F64, share: F64) -> F64 {
  if (to - from).abs() < 0.004 { to } else { from + (to - from) * share }
}
