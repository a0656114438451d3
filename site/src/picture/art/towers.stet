// The round towers.
import ../../rules/castle { Castle }
import ../../rules/grid { beside }
import ../camera { Point, point, spot }
import ../color { crimson, gloom, gold, hex, lamplight, plaster, slate, stone, tile, violet }
import ../pieces { Piece, cell_center }
import ../sketch { Sketch, round, square }
import ./defenses { corbels, curtain_height, footing, rampart_height, rampart_width }

pub const gallery_height = 2.45
pub const tower_peak = 4.5
pub const great_gallery_height = 3.6
pub const great_tower_peak = 6.0
pub const wizard_peak = 6.0
pub const balcony_height = 3.0

const radius = 0.92

// These measure a great tower's top. An inset is in from the sides of its base.
const gallery_overhang = 0.05
const great_shaft_inset = 0.6
const great_eaves_inset = 0.4
const great_eaves_height = 4.25

pub fn tower(edit sketch: Sketch, piece: Piece, castle: Castle) {
  for cell in piece.area.cells() {
    for other in beside(cell) {
      if castle.stones.has(other) and castle.form_at(other) != piece.form {
        stub(
          edit sketch,
          cell_center(cell) - piece.center(),
          cell_center(other) - cell_center(cell),
        )
      }
    }
  }

  sketch.move_to(Point {})
  sketch.shaft(round(radius), 0.0, gallery_height - 0.3)
  sketch.go_up()
  sketch.taper(round(radius), gallery_height - 0.42, gallery_height - 0.2, stone, spread: 1.14)
  sketch.battlements(round(radius * 1.14), gallery_height)
  sketch.shaft(round(0.52, sides: 12), gallery_height, 3.2)
  sketch.go_up()
  sketch.spire(round(0.72, sides: 12), 3.15, tower_peak, slate)
}

// A short stretch of wall, which carries a rampart on to the curve of the tower.
fn stub(edit sketch: Sketch, from: Point, way: Point) {
  half = point(-way.y, way.x) * (rampart_width / 2.0)
  (left, right) = (from + way * 0.5 - half, from + way * 0.5 + half)
  sketch.move_to(from + way * 0.3)
  outline = [onto_curve(left, way), left, right, onto_curve(right, way)]
  sketch.prism(outline.map(it => it - from - way * 0.3), 0.0, rampart_height, stone)
}

fn onto_curve(edge: Point, way: Point) -> Point {
  aside = edge - way
  aside + way * (radius * radius - aside.length().powi(2)).sqrt()
}

// The drum stands on a square base, so a wall meets it squarely wherever it comes in.
pub fn great_tower(edit sketch: Sketch, piece: Piece) {
  half = piece.length() / 2.0
  for wall in sketch.masonry(square(piece.length()), 0.0, curtain_height) {
    footing(edit sketch, wall)
    sketch.windows(wall, 0.7, size: point(0.08, 0.45))
  }

  sketch.floor(square(piece.length()), color.paving, z: curtain_height)
  sketch.go_up()
  drum = round(half - 0.1, sides: 16)
  for wall in sketch.masonry(drum, curtain_height, great_gallery_height - 0.2) {
    if (drum.find(wall.from) else 1) % 2 == 0 { sketch.window(wall, 0.5, 2.3) }
    corbels(edit sketch, wall)
  }

  sketch.battlements(round(half + gallery_overhang, sides: 16), great_gallery_height)
  sketch.shaft(round(half - great_shaft_inset, sides: 16), great_gallery_height, 4.3)
  sketch.go_up()
  sketch.spire(
    round(half - great_eaves_inset, sides: 16),
    great_eaves_height,
    great_tower_peak,
    tile,
  )
}

// How high a great tower stands over this place: its base, its gallery or its roof.
pub fn great_tower_height_at(piece: Piece, place: Point) -> F64 {
  half = piece.length() / 2.0
  inset = half - (place - piece.center()).length()
  if inset < -gallery_overhang { return curtain_height }

  // The roof is taken for a plain cone, which begins between the eaves and the shaft beneath them.
  rim = (great_eaves_inset + great_shaft_inset) / 2.0
  if inset < rim { return great_gallery_height }
  great_eaves_height + (great_tower_peak - great_eaves_height) * (inset - rim) / (half - rim)
}

pub fn wizards_tower(edit sketch: Sketch) {
  dusk = hex(0xbdb4d4)
  sketch.taper(round(0.95, sides: 9), 0.0, 0.7, dusk.shaded(0.9), spread: 0.6)
  sketch.shaft(round(0.57, sides: 9), 0.7, 1.7, paint: dusk)
  sketch.shaft(round(0.52, sides: 9), 1.7, 2.6, paint: dusk)
  sketch.taper(round(0.52, sides: 9), 2.4, 2.9, dusk, spread: 1.9)
  sketch.prism(round(1.0, sides: 9), 2.9, balcony_height, dusk)
  for wall in sketch.walls(round(0.6, sides: 9), balcony_height, 4.1, plaster) {
    sketch.arch(wall, 0.5, 3.3, point(0.2, 0.45), hex(0x6fe8d0).glowing())
  }

  sketch.spire(round(0.85, sides: 9), 4.05, wizard_peak, violet)
  sketch.ball(spot(0.0, 0.0, wizard_peak), 0.09, lamplight)
}

pub fn lighthouse(edit sketch: Sketch) {
  sketch.masonry(round(0.98), 0.0, 0.4)
  for band in 0..5 {
    (bottom, width) = (0.4 + 0.5 * F64(band), 0.8 - 0.055 * F64(band))
    paint = if band % 2 == 0 { plaster } else { crimson }
    sketch.taper(round(width), bottom, bottom + 0.5, paint, spread: (width - 0.055) / width)
  }

  sketch.prism(round(0.86), 2.88, balcony_height, stone)
  for wall in sketch.walls(round(0.4, sides: 8), balcony_height, 3.75, lamplight) {
    sketch.line([wall.at(0.0, balcony_height), wall.at(0.0, 3.75)], gloom, 0.035)
  }

  sketch.spire(round(0.56, sides: 8), 3.72, 4.35, crimson)
  sketch.ball(spot(0.0, 0.0, 4.38), 0.07, gold)
}
