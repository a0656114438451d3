// The keep and the palace.
import ../camera { Point, point, spot }
import ../color { Color, crimson, gold, hex, plaster, slate, stone }
import ../pieces { Piece }
import ../sketch { Sketch, oblong, round, spaced }

pub const wing_height = 1.9
pub const lookout_height = 4.1
pub const palace_height = 2.1
pub const palace_peak = 5.7

const keep_height = 2.9

// An inset is measured in from the outer walls.
const lookout_inset = 0.8  // This is to the lookout's parapet.
const turret_inset = 0.2   // This is to a corner turret's middle.
const turret_radius = 0.42

// A turret has flat sides, so it reaches a little less far than its radius.
const turret_reach = turret_inset + turret_radius - 0.02

pub fn keep(edit sketch: Sketch, piece: Piece) {
  size = piece.size()
  for wall in sketch.masonry(oblong(size.x, size.y), 0.0, keep_height) {
    sketch.door(wall, 0.6)
    sketch.windows(wall, 1.9, size: point(0.22, 0.48))
    for along in [0.22, 0.78] { sketch.banner(wall, along, 1.65, crimson) }
  }

  sketch.battlements(oblong(size.x + 0.1, size.y + 0.1), keep_height)
  corner_turrets(edit sketch, size, keep_height, stone, slate)
  sketch.move_to(Point {})
  for wall in sketch.masonry(oblong(size.x - 1.7, size.y - 1.7), keep_height, lookout_height) {
    sketch.windows(wall, keep_height + 0.35)
  }

  parapet = inset_outline(size, lookout_inset)
  sketch.prism(parapet, lookout_height - 0.2, lookout_height, stone)
  sketch.floor(oblong(size.x - 1.9, size.y - 1.9), color.paving, z: lookout_height)
  sketch.go_up()
  for i, from in parapet { sketch.merlons(from, parapet[(i + 1) % 4], lookout_height) }
}

// A keep's lookout and its turrets stand above the walk that runs between them.
pub fn keep_height_at(piece: Piece, place: Point) -> F64 {
  (offset, half) = (place - piece.center(), piece.size() / 2.0)
  insets = [half.x - offset.x.abs(), half.y - offset.y.abs()]
  if insets.all(it => it > lookout_inset) or insets.all(it => it < turret_reach) {
    lookout_height
  } else {
    keep_height
  }
}

fn inset_outline(size: Point, inset: F64) -> List<Point> {
  oblong(size.x - 2.0 * inset, size.y - 2.0 * inset)
}

fn corner_turrets(edit sketch: Sketch, size: Point, roof: F64, walls: Color, cap: Color) {
  for corner in inset_outline(size, turret_inset) {
    sketch.move_to(corner + corner * (0.05 / corner.length()))
    sketch.shaft(round(turret_radius, sides: 9), roof - 0.15, roof + 0.85, paint: walls)
    sketch.spire(round(0.54, sides: 9), roof + 0.82, roof + 1.9, cap)
    sketch.ball(spot(0.0, 0.0, roof + 1.9), 0.055, gold)
  }
}

pub fn palace(edit sketch: Sketch, piece: Piece) {
  size = piece.size()
  copper = hex(0x4fae9c)
  for wall in sketch.prism(oblong(size.x, size.y), 0.0, palace_height, plaster) {
    sketch.panel(wall, 0.0, 1.0, 1.05, 1.13, gold)
    for along in spaced(wall.length() * 2.0) {
      for bottom in [0.35, 1.28] { sketch.window(wall, along, bottom, size: point(0.2, 0.5)) }
    }

    sketch.arch(wall, 0.5, 0.0, point(0.85, 1.1), gold)
    sketch.arch(wall, 0.5, 0.0, point(0.65, 0.97), crimson)
  }

  sketch.battlements(oblong(size.x + 0.1, size.y + 0.1), palace_height)
  corner_turrets(edit sketch, size, palace_height, plaster, copper)
  sketch.move_to(Point {})
  dome(edit sketch)
}

fn dome(edit sketch: Sketch) {
  for wall in sketch.walls(round(0.66, sides: 12), palace_height, 3.8, plaster) {
    sketch.window(wall, 0.5, 3.0, size: point(0.15, 0.5))
  }

  // Each pair is a height, and the dome's radius there.
  profile = [(3.8, 0.68), (4.1, 0.86), (4.45, 0.82), (4.8, 0.55), (5.1, 0.2), (palace_peak, 0.0)]
  for i in 1..profile.size {
    ((bottom, below), (top, above)) = (profile[i - 1], profile[i])
    sketch.taper(round(below, sides: 12), bottom, top, gold, spread: above / below)
  }
}
