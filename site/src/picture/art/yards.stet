// The floors of the yards, and what stands in them.
import ../../rules/castle { Castle }
import ../../rules/chance { between, one_of, scramble }
import ../../rules/forms { Form }
import ../camera { Point, heading, point, spot }
import ../color {
  Color, crimson, gloom, gold, hex, leaf, plaster, slate, stone, thatch, timber, violet,
}
import ../pieces { Piece }
import ../sketch { Sketch, oblong, round, square }
import ./island { round_tree }

pub type Ornament =
  | fountain
  | tub
  | haystack
  | tent
  | stall
  | apple_tree
  | herb_bed
  | roses
  | lilies

// This returns none for a cell that's left clear for people to walk on.
pub fn ornament(piece: Piece, castle: Castle) -> Ornament? {
  // No yard is bare, since each has one piece that isn't a wing.
  claim if piece.form.is_yard() and not piece.is_wing { result is not none }

  (x, y) = (piece.area.x, piece.area.y)
  walls = piece.joins(castle).size
  is_heart = not piece.is_wing
  match piece.form {
    :courtyard | :secret_garden if is_heart => :fountain
    :courtyard if walls >= 2 or (walls == 1 and (x + y) % 4 == 0) => :tub
    :secret_garden if (x + y) % 2 == 0 or walls >= 2 => :roses
    :herb_garden if is_heart or (x % 3 != 0 and y % 3 != 0) or walls >= 2 => :herb_bed
    :orchard if is_heart or (x % 2 == 1 and y % 2 == 1) => :apple_tree
    :tiltyard if is_heart or walls >= 2 or (walls == 1 and (x + y) % 5 == 0) => :tent
    :market if is_heart or (x % 2 == 1 and y % 2 == 0) => :stall
    :bailey if is_heart or (walls >= 1 and (x + 2 * y) % 5 == 0) =>
      one_of([Ornament.haystack, Ornament.tent], x, y)
    :moat if is_heart or (x + y) % 2 == 0 => :lilies
    else => none
  }
}

fn floor_color(form: Form) -> Color? {
  match form {
    :courtyard | :market | :gatehouse | :great_gatehouse => hex(0xcbb28c)
    :tiltyard | :herb_garden => hex(0xe3c98f)
    :orchard | :secret_garden => hex(0x6fae5c)
    :bailey => hex(0xb3b468)
    :moat => hex(0x48a5bd)
    else => none
  }
}

// A yard's floor runs half a cell under its walls, since those don't fill their cells.
pub fn floors(edit sketch: Sketch, pieces: [Piece]) {
  for piece in pieces {
    paint = floor_color(piece.form) else continue
    size = piece.size() + if piece.form.is_yard() { point(1.02, 1.02) } else { Point {} }
    sketch.floor(oblong(size.x, size.y).map(it => it + piece.center()), paint)
  }

  for piece in pieces {
    if piece.form.is_yard() and floor_color(piece.form) is some(paint) {
      texture(edit sketch, piece, paint)
    }
  }
}

fn texture(edit sketch: Sketch, piece: Piece, paint: Color) {
  is_paved = piece.form is :courtyard | :market
  for i, quarter in square(0.5) {
    if not is_paved and scramble(piece.corner(), i) % 5 != 0 { continue }
    outline = if is_paved { square(0.44) } else { round(0.2, sides: 7) }
    sketch.floor(
      outline.map(it => it + quarter + piece.center()),
      paint.shaded(between(1.03, 1.13, piece.corner(), i)),
    )
  }
}

pub fn draw_ornament(edit sketch: Sketch, kind: Ornament) {
  cloth = one_of([crimson, slate, violet, hex(0xe08a2c), leaf], sketch.seed_at(Point {}), 0)
  match kind {
    :fountain => fountain(edit sketch)
    :tub => {
      sketch.prism(square(0.28), 0.0, 0.2, color.tile)
      round_tree(edit sketch, 0.6, leaf)
    }
    :haystack => {
      sketch.taper(round(0.38, sides: 8), 0.0, 0.4, thatch, spread: 0.8)
      sketch.taper(round(0.32, sides: 8), 0.4, 0.75, thatch)
    }
    :tent => tent(edit sketch, cloth)
    :stall => stall(edit sketch, cloth)
    :apple_tree => {
      round_tree(edit sketch, 0.95, hex(0x86b84f))
      dots(edit sketch, 0.85, crimson)
    }
    :herb_bed => {
      sketch.prism(square(0.84), 0.0, 0.1, timber)
      for plant in square(0.38) { sketch.ball(plant.at(0.2), 0.16, hex(0x62a356)) }
      dots(edit sketch, 0.3, cloth.shaded(1.4))
    }
    :roses => {
      sketch.taper(round(0.4, sides: 7), 0.0, 0.45, leaf, spread: 0.8)
      sketch.taper(round(0.32, sides: 7), 0.45, 0.6, leaf)
      dots(edit sketch, 0.42, hex(0xff8fb0))
    }
    :lilies => {
      sketch.floor(round(0.17, sides: 7), hex(0x7cc46a))
      sketch.ball(spot(0.0, 0.0, 0.06), 0.06, hex(0xffe0ec))
    }
  }
}

// Fruit or flowers, which are scattered in a spiral.
fn dots(edit sketch: Sketch, z: F64, paint: Color) {
  for i in 1..8 {
    sketch.ball((heading(F64(i) * 2.4) * (0.125 * F64(i).sqrt())).at(z), 0.05, paint)
  }
}

fn fountain(edit sketch: Sketch) {
  pool = hex(0x62c3dc)
  sketch.prism(round(0.52, sides: 8), 0.0, 0.2, plaster)
  sketch.floor(round(0.42, sides: 8), pool, z: 0.2)
  sketch.walls(round(0.07, sides: 6), 0.2, 0.55, stone)
  sketch.prism(round(0.22, sides: 8), 0.52, 0.6, plaster)
  sketch.floor(round(0.16, sides: 8), pool, z: 0.6)
}

fn tent(edit sketch: Sketch, cloth: Color) {
  outline = round(0.4, sides: 10)
  for i, from in outline {
    (to, stripe) = (outline[(i + 1) % 10], if i % 2 == 0 { cloth } else { plaster })
    sketch.face([from.at(0.0), to.at(0.0), to.at(0.55), from.at(0.55)], stripe)
    sketch.face([from.at(0.55), to.at(0.55), spot(0.0, 0.0, 1.1)], stripe)
  }

  sketch.ball(spot(0.0, 0.0, 1.12), 0.05, gold)
}

fn stall(edit sketch: Sketch, cloth: Color) {
  for post in oblong(0.76, 0.5) { sketch.line([post.at(0.0), post.at(0.85)], timber, 0.04) }
  sketch.prism(oblong(0.76, 0.5), 0.0, 0.28, timber)
  for i, ware in oblong(0.4, 0.3) {
    sketch.ball(ware.at(0.35), 0.09, if i % 2 == 0 { gold } else { crimson })
  }

  for i in 0..5 {
    left = -0.45 + 0.18 * F64(i)
    awning = [
      spot(left, -0.3, 0.95),
      spot(left + 0.18, -0.3, 0.95),
      spot(left + 0.18, 0.3, 0.85),
      spot(left, 0.3, 0.85),
    ]
    sketch.face(awning, if i % 2 == 0 { cloth } else { plaster })
  }
}
