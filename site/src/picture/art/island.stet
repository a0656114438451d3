// The island itself, and the trees round its edge.
import math { tau }
import ../../rules/chance { between, one_of }
import ../../rules/grid { cell_count, column, row, side }
import ../camera { Point, heading, middle, point, spot }
import ../color { Color, grass, hex, leaf, sand, timber }
import ../pieces { cell_center }
import ../sketch { Sketch, round, square }

pub const sea_level = -0.75

// The coast is a square with rounded corners, which wanders a little.
fn coast_at(angle: F64, margin: F64) -> Point {
  way = heading(angle)
  to_square = (way.x.powi(12) + way.y.powi(12)).pow(-1.0 / 12.0)
  wander =
    0.24 * (angle * 5.0 + 1.0).sin() + 0.16 * (angle * 11.0).sin() + 0.08 * (angle * 23.0).sin()
  middle + way * ((F64(side) / 2.0 + 1.35 + margin) * to_square + wander)
}

fn coast(margin: F64) -> List<Point> {
  List.filled_by(90, i => coast_at(tau * F64(i) / 90.0, margin))
}

pub fn land(edit sketch: Sketch) {
  for margin in [3.2, 2.1, 1.3] {
    sketch.floor(coast(margin), hex(0x9be3d6).faded(0.2), z: sea_level)
  }

  sketch.floor(coast(0.62), hex(0xeefaf3), z: sea_level)
  sketch.floor(coast(0.48), sand, z: sea_level)
  sketch.walls(coast(0.0), sea_level, -0.14, hex(0xb59c7c))
  sketch.walls(coast(0.03), -0.16, 0.0, grass.shaded(0.85))
  sketch.floor(coast(0.03), grass.shaded(0.94))
  sketch.floor(square(F64(side)).map(corner => middle + corner), grass)
  for cell in 0..cell_count { turf(edit sketch, cell) }
}

// The grass is mown in checks, to show where the blocks will go.
fn turf(edit sketch: Sketch, cell: grid.Cell) {
  center = cell_center(cell)
  if (column(cell) + row(cell)) % 2 == 0 {
    sketch.floor(
      square(1.0).map(corner => center + corner),
      grass.shaded(between(1.02, 1.055, cell, 0)),
    )
  }

  if chance.scramble(cell, 1) % 7 != 0 { return }
  root = center + point(between(-0.25, 0.25, cell, 2), between(-0.25, 0.25, cell, 3))
  lean = sketch.camera.right() * 0.07
  sketch.line(
    [(root - lean).at(0.13), root.at(0.0), (root + lean).at(0.17)],
    grass.shaded(0.8),
    0.03,
  )
  sketch.ball(
    (root + lean).at(0.17),
    0.04,
    hex(one_of([0xfff8e0, 0xf7d358, 0x7fa852, 0xf2b0c0], cell, 4)),
  )
}

pub const tree_places: List<Point> = List
  .filled_by(110, i => i)
  .filter(i => (F64(i) * 0.4).sin() + between(-0.6, 0.6, i, 5) > 0.45)
  .map(i => coast_at(tau * F64(i) / 110.0, between(-0.6, -0.3, i, 6)))
  .filter(place => max((place - middle).x.abs(), (place - middle).y.abs()) > F64(side) / 2.0 + 0.5)

pub fn wild_tree(edit sketch: Sketch, place: Point) {
  sketch.move_to(place)
  seed = sketch.seed_at(Point {})
  size = between(0.7, 1.1, seed, 0)
  if chance.scramble(seed, 1) % 3 == 0 {
    round_tree(edit sketch, size, hex(one_of([0x6ea34e, 0x86ad4a, 0xd6a545], seed, 2)))
    return
  }

  sketch.line([spot(0.0, 0.0, 0.0), spot(0.0, 0.0, 0.4)], timber, 0.1)
  for tier in [0.0, 1.0, 2.0] {
    bottom = (0.25 + 0.36 * tier) * size
    sketch.taper(round((0.46 - 0.1 * tier) * size, sides: 6), bottom, bottom + 0.75 * size, leaf)
  }
}

pub fn round_tree(edit sketch: Sketch, size: F64, paint: Color) {
  sketch.line([spot(0.0, 0.0, 0.0), spot(0.0, 0.0, 0.6 * size)], timber, 0.1)
  sketch.taper(round(0.25 * size, sides: 7), 0.4 * size, 0.75 * size, paint, spread: 1.9)
  sketch.taper(round(0.475 * size, sides: 7), 0.75 * size, 1.12 * size, paint, spread: 0.68)
  sketch.taper(round(0.323 * size, sides: 7), 1.12 * size, 1.27 * size, paint)
}
