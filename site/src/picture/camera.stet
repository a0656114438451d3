// Projects the island onto the picture. Both measure in cells. On the island, x runs east, y south
// and z up. In the picture, x runs right and y down from the island's middle.
import ../rules/grid { side }
import ./color { Color }

pub data Point { x: F64 = 0.0, y: F64 = 0.0 }
pub Point is vector

pub data Spot { x: F64 = 0.0, y: F64 = 0.0, z: F64 = 0.0 }
pub Spot is vector

pub fn point(x: F64, y: F64) -> Point { Point { x, y } }

pub fn spot(x: F64, y: F64, z: F64) -> Spot { Spot { x, y, z } }

pub fn Point.at(self, z: F64) -> Spot { Spot { x: @x, y: @y, z } }

pub fn Point.length(self) -> F64 { (@x * @x + @y * @y).sqrt() }

// Turns the point about the origin, by the angle of a `heading`.
pub fn Point.turned(self, by: Point) -> Point {
  point(@x * by.x - @y * by.y, @x * by.y + @y * by.x)
}

pub fn heading(angle: F64) -> Point { point(angle.cos(), angle.sin()) }

pub fn Spot.ground(self) -> Point { Point { x: @x, y: @y } }

pub const middle = point(F64(side) / 2.0, F64(side) / 2.0)
pub const usual_yaw = 0.45
pub const usual_pitch = 0.72

pub type Camera { yaw: Point, pitch: Point, pub readonly is_night: Bool }

pub fn Camera.new(
  yaw: F64 = usual_yaw,
  pitch: F64 = usual_pitch,
  is_night: Bool = false,
) -> Camera {
  Camera { yaw: heading(yaw), pitch: heading(pitch), is_night }
}

// The direction on the ground that leads toward the viewer.
pub fn Camera.nearer(self) -> Point { point(@yaw.y, @yaw.x) }

// The direction on the ground that leads to the viewer's right.
pub fn Camera.right(self) -> Point { point(@yaw.x, -@yaw.y) }

pub fn Camera.nearness(self, place: Point) -> F64 { place.turned(@yaw).y }

pub fn Camera.project(self, place: Spot) -> Point {
  turned = (place.ground() - middle).turned(@yaw)
  point(turned.x, turned.y * @pitch.y - place.z * @pitch.x)
}

// The place at height `z` that's drawn at this point of the picture.
pub fn Camera.place_under(self, drawn: Point, z: F64) -> Point {
  middle + @right() * drawn.x + @nearer() * ((drawn.y + z * @pitch.x) / @pitch.y)
}

pub fn Camera.sees(self, normal: Spot) -> Bool {
  @nearness(normal.ground()) * @pitch.x + normal.z * @pitch.y > 0.0
}

// The sun stays over the viewer's left shoulder, so no side of the castle is left in the dark.
pub fn Camera.shadow_step(self) -> Point { @right() * 0.62 - @nearer() * 0.14 }

// Sunlight is warm and shade is cool. The normal has a length of one.
pub fn Camera.lit(self, paint: Color, normal: Spot) -> Color {
  turned = normal.ground().turned(@yaw)
  sun = (0.5 - 0.42 * turned.x + 0.17 * turned.y + 0.5 * normal.z).clamp(0.0, 1.08)
  paint.times(0.54 + 0.5 * sun, 0.57 + 0.45 * sun, 0.7 + 0.3 * sun)
}

pub fn Camera.ink(self, paint: Color) -> Text {
  if @is_night { paint.times(0.35, 0.44, 0.64).css() } else { paint.css() }
}
