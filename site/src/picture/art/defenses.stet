// Ramparts, posterns, turrets, bastions, curtain walls and gatehouses.
import ../../rules/castle { Castle }
import ../../rules/chance { between }
import ../../rules/grid { Cell, column, row }
import ../camera { Point, point, spot }
import ../color { crimson, gloom, gold, paving, stone, tile, timber }
import ../pieces { Piece }
import ../sketch { House, Sketch, Wall, oblong, spaced, square }

pub const rampart_height = 0.95
pub const rampart_width = 0.64
pub const postern_ridge = 1.3
pub const turret_peak = 2.75
pub const bastion_height = 1.3
pub const curtain_height = 1.7
pub const gate_height = 2.2
pub const great_gate_height = 3.2
pub const great_gate_peak = 5.0

pub fn rampart(edit sketch: Sketch, piece: Piece, castle: Castle) {
  joins = piece.joins(castle)
  if joins.all(way => way.x == 0.0) { sketch.turn_to(point(0.0, 1.0)) }
  if joins.all(way => way.x == 0.0) or joins.all(way => way.y == 0.0) {
    straight_rampart(edit sketch)
  } else {
    bent_rampart(edit sketch, joins)
  }
}

fn straight_rampart(edit sketch: Sketch) {
  outline = oblong(1.0, rampart_width)
  sketch.masonry(outline, 0.0, rampart_height)
  sketch.floor(oblong(1.03, rampart_width - 0.26), paving, z: rampart_height)
  sketch.go_up()
  sketch.merlons(outline[0], outline[1], rampart_height)
  sketch.merlons(outline[2], outline[3], rampart_height)
}

fn bent_rampart(edit sketch: Sketch, joins: [Point]) {
  sketch.masonry(square(rampart_width), 0.0, rampart_height)
  for way in joins {
    sketch.move_to(way * 0.41)
    sketch.prism(oblong(0.18, rampart_width).map(it => it.turned(way)), 0.0, rampart_height, stone)
  }

  sketch.go_up()
  for way in joins {
    sketch.floor(
      oblong(0.7, 0.38).map(it => it.turned(way) + way * 0.16),
      paving,
      z: rampart_height,
    )
  }

  sketch.go_up()
  for corner in square(rampart_width - 0.18) {
    sketch.move_to(corner)
    sketch.prism(square(0.18), rampart_height, rampart_height + 0.22, stone)
  }
}

// A low door shows on both faces of the wall, under a little roof that marks it from any side.
pub fn postern(edit sketch: Sketch, piece: Piece, castle: Castle) {
  sketch.turn_to(piece.joins(castle)[0])
  porch = House {
    length: 1.0,
    width: rampart_width,
    eaves: 1.08,
    ridge: postern_ridge,
    walls: stone,
    roof: tile,
  }

  for wall in sketch.house_walls(porch) {
    if wall.is_gable() { continue }
    sketch.arch(wall, 0.5, 0.0, point(0.76, 0.92), stone.shaded(0.72))
    sketch.arch(wall, 0.5, 0.0, point(0.52, 0.76), timber)
    for z in [0.16, 0.44] {
      sketch.line([wall.at(0.26, z), wall.at(0.74, z)], gloom, 0.035)
    }

    sketch.ball(wall.at(0.64, 0.3), 0.035, gold)
  }

  sketch.house_roof(porch)
}

// An octagon whose long sides are as wide as the ramparts that meet them.
const turret_outline: List<Point> = [
  point(1.0, 0.0), point(0.0, 1.0), point(-1.0, 0.0), point(0.0, -1.0),
].flat_map(way => [point(0.5, -0.3), point(0.5, 0.3)].map(it => it.turned(way)))

pub fn turret(edit sketch: Sketch) {
  for wall in sketch.masonry(turret_outline, 0.0, 1.75) {
    if wall.length() > 0.5 { sketch.window(wall, 0.5, 1.08) }
  }

  sketch.spire(turret_outline.map(it => it * 1.15), 1.72, turret_peak, tile)
}

pub fn bastion(edit sketch: Sketch, piece: Piece, castle: Castle) {
  platform(edit sketch, piece, castle, bastion_height)
  if not has_cannon(piece.corner()) { return }
  sketch.move_to(Point {})
  way = piece.open_sides(castle).last() else {
    for x in [-0.09, 0.09] {
      sketch.ball(spot(x, 0.0, bastion_height + 0.08), 0.085, gloom)
    }

    sketch.ball(spot(0.0, 0.0, bastion_height + 0.24), 0.085, gloom)
    return
  }

  sketch.prism(square(0.32), bastion_height, bastion_height + 0.15, timber)
  sketch.line(
    [(way * -0.15).at(bastion_height + 0.22), (way * 0.5).at(bastion_height + 0.36)],
    gloom,
    0.16,
  )
}

pub fn has_cannon(cell: Cell) -> Bool { (column(cell) + row(cell)) % 2 == 0 }

// One cell of a flat roof, which has merlons only where the part ends.
pub fn platform(edit sketch: Sketch, piece: Piece, castle: Castle, height: F64) {
  outline = square(1.0)
  for wall in sketch.masonry(outline, 0.0, height) {
    sketch.window(wall, 0.5, height - 0.75, size: point(0.1, 0.36))
  }

  sketch.floor(square(1.02), paving, z: height)
  sketch.go_up()
  for i, from in outline {
    to = outline[(i + 1) % 4]
    if piece.form_toward(from + to, castle) != piece.form { sketch.merlons(from, to, height) }
  }
}

// One cell of a broad wall. Its walk is open wherever it goes on, or meets a taller building.
pub fn curtain_wall(edit sketch: Sketch, piece: Piece, castle: Castle) {
  outline = square(1.0)
  for wall in sketch.masonry(outline, 0.0, curtain_height) {
    if piece.form_toward(wall.outward(), castle) == piece.form { continue }
    footing(edit sketch, wall)
    sketch.window(wall, 0.5, 0.7, size: point(0.08, 0.45))
    corbels(edit sketch, wall)
  }

  sketch.floor(square(1.02), paving, z: curtain_height)
  for i, flagstone in square(0.5) {
    paint = paving.shaded(between(1.03, 1.12, piece.corner(), i))
    sketch.floor(square(0.42).map(it => it + flagstone), paint, z: curtain_height)
  }

  sketch.go_up()
  for i, from in outline {
    to = outline[(i + 1) % 4]
    if piece.form_toward(from + to, castle)
        is not some(:curtain_wall | :great_gatehouse | :great_tower | :keep | :palace) {
      sketch.merlons(from, to, curtain_height)
    }
  }
}

pub fn footing(edit sketch: Sketch, wall: Wall) {
  sketch.panel(wall, 0.0, 1.0, 0.0, 0.35, stone.shaded(0.84))
}

// A row of small arches, which carries the parapet.
pub fn corbels(edit sketch: Sketch, wall: Wall) {
  for along in spaced(wall.length() * 3.0) {
    sketch.arch(wall, along, wall.top - 0.36, point(0.18, 0.24), stone.shaded(0.72))
  }
}

pub fn gate_tower(edit sketch: Sketch) {
  for wall in sketch.masonry(square(2.0), 0.0, gate_height) {
    sketch.banner(wall, 0.5, gate_height - 0.28, crimson)
    for along in [0.2, 0.8] { sketch.window(wall, along, 1.25, size: point(0.11, 0.4)) }
  }

  sketch.battlements(square(2.1), gate_height)
  sketch.walls(square(1.0), gate_height, gate_height + 0.35, stone)
  sketch.spire(square(1.25), gate_height + 0.3, gate_height + 1.25, tile)
}

pub fn great_gate_tower(edit sketch: Sketch, piece: Piece) {
  size = piece.length()
  for wall in sketch.masonry(square(size), 0.0, great_gate_height - 0.2) {
    footing(edit sketch, wall)
    corbels(edit sketch, wall)
    sketch.banner(wall, 0.5, 2.4, crimson)
    for along in [0.2, 0.8] {
      for bottom in [0.7, 1.85] { sketch.window(wall, along, bottom, size: point(0.11, 0.45)) }
    }
  }

  sketch.battlements(square(size + 0.1), great_gate_height)
  sketch.walls(square(size - 1.3), great_gate_height, great_gate_height + 0.45, stone)
  sketch.spire(square(size - 1.0), great_gate_height + 0.4, great_gate_peak, tile)
}

// The arch spans the sketch's x axis, with the portcullis half raised.
pub fn gate_arch(edit sketch: Sketch, piece: Piece, castle: Castle) {
  runs_north = castle.gates.any(gate => gate.opening == piece.area and gate.runs_north)
  if not runs_north { sketch.turn_to(point(0.0, 1.0)) }
  size = if runs_north { piece.size() } else { point(piece.size().y, piece.size().x) }
  outline = oblong(size.x, size.y - 0.3)
  scale = if piece.form == :great_gatehouse { 1.5 } else { 1.0 }
  fronts =
    [0, 2].map(i => Wall { from: outline[i], to: outline[i + 1], bottom: 0.0, top: 1.85 * scale })
  for wall in fronts { portcullis(edit sketch, wall, scale) }
  for wall in fronts {
    curve = [
      (0.0, 0.7), (0.08, 1.0), (0.25, 1.2), (0.5, 1.3), (0.75, 1.2), (0.92, 1.0), (1.0, 0.7),
      (1.0, 1.85), (0.0, 1.85),
    ]
    if sketch.face(curve.map(((along, z)) => wall.at(along, z * scale)), stone) {
      sketch.window(wall, 0.5, 1.42 * scale, size: point(0.18, 0.28) * scale)
    }
  }

  sketch.face(outline.map(it => it.at(1.85 * scale)), paving)
  sketch.go_up()
  for wall in fronts { sketch.merlons(wall.from, wall.to, wall.top) }
}

fn portcullis(edit sketch: Sketch, wall: Wall, scale: F64) {
  sketch.panel(wall, 0.0, 1.0, 0.0, 1.35 * scale, gloom.faded(0.5))
  for along in spaced(wall.length() * 6.0) {
    sketch.line([wall.at(along, 0.72 * scale), wall.at(along, 1.35 * scale)], gloom, 0.035)
  }

  for z in [0.86 * scale, 1.06 * scale] {
    sketch.line([wall.at(0.03, z), wall.at(0.97, z)], gloom, 0.035)
  }
}
