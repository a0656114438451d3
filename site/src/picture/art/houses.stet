// The buildings with pitched roofs.
import ../../rules/castle { Castle }
import ../../rules/grid { Cell, column, row }
import ../../rules/groups { Area }
import ../camera { Point, Spot, point, spot }
import ../color { Color, gloom, gold, hex, plaster, slate, stone, thatch, tile, timber }
import ../pieces { Piece }
import ../sketch { House, Sketch, Wall, round, spaced, square }

pub const chimney_height = 3.15
pub const axle_height = 2.45
pub const hall_eaves = 1.55
pub const hall_ridge = 2.7
pub const stables_eaves = 1.1
pub const stables_ridge = 1.95
pub const chapel_ridge = 1.9
pub const shed_ridge = 0.95
pub const cloister_ridge = 1.625

// This is about halfway up the thatch.
pub const stables_mid_roof = stables_eaves + 0.4

pub fn great_hall(edit sketch: Sketch, piece: Piece) {
  sketch.turn_to(piece.long_way())
  house = House {
    length: piece.length(),
    width: 2.0,
    eaves: hall_eaves,
    ridge: hall_ridge,
    walls: stone,
    roof: tile,
  }

  for wall in sketch.house_walls(house) {
    if wall.is_gable() {
      sketch.door(wall, 0.6)
      sketch.window(wall, 0.5, 1.4, size: point(0.36, 0.65))
    } else {
      sketch.windows(wall, 0.4, size: point(0.34, 0.82))
    }
  }

  sketch.house_roof(house)
  sketch.prism(square(0.34), 2.55, chimney_height, stone)
  sketch.floor(square(0.2), gloom, z: chimney_height)
}

pub fn stables(edit sketch: Sketch, piece: Piece) {
  sketch.turn_to(piece.long_way())
  house = House {
    length: 3.0,
    width: 2.0,
    eaves: stables_eaves,
    ridge: stables_ridge,
    walls: plaster,
    roof: thatch,
  }

  for wall in sketch.house_walls(house) {
    timber_frame(edit sketch, wall)
    for along in spaced(wall.length()) {
      half = 0.26 / wall.length()
      sketch.window(wall, along, 0.0, size: point(0.52, 0.8))
      sketch.panel(wall, along - half, along + half, 0.0, 0.38, timber)
    }
  }

  sketch.house_roof(house)
}

fn timber_frame(edit sketch: Sketch, wall: Wall) {
  sketch.line([wall.at(0.02, wall.top), wall.at(0.98, wall.top)], timber, 0.06)
  for middle in spaced(wall.length()) {
    for along in [middle - 0.47 / wall.length(), middle + 0.47 / wall.length()] {
      sketch.line([wall.at(along, 0.03), wall.at(along, wall.top)], timber, 0.055)
    }
  }
}

// The wing of a cross lies along the line that joins it to the middle.
pub fn chapel_wing(edit sketch: Sketch, piece: Piece, castle: Castle) {
  sketch.turn_to(piece.joins(castle)[0])
  house = House {
    length: 1.0,
    width: 0.96,
    eaves: 1.15,
    ridge: chapel_ridge,
    walls: plaster,
    roof: slate,
  }

  for wall in sketch.house_walls(house) {
    height = if wall.is_gable() { 1.0 } else { 0.6 }
    sketch.window(wall, 0.5, 0.3, size: point(height * 0.45, height))
    sketch.arch(wall, 0.5, 0.35, point(height * 0.33, height - 0.13), hex(0x4f9be0).glowing())
    sketch.ball(wall.at(0.5, 0.3 + height * 0.55), height * 0.09, hex(0xf2604f).glowing())
  }

  sketch.house_roof(house)
}

pub fn steeple(edit sketch: Sketch) {
  for wall in sketch.masonry(square(1.0), 0.0, 2.7, paint: plaster) {
    sketch.arch(wall, 0.5, 2.0, point(0.4, 0.55), gloom)
    sketch.arch(wall, 0.5, 2.1, point(0.22, 0.27), gold)
  }

  sketch.spire(square(1.16), 2.68, 4.4, slate)
  arm = sketch.camera.right() * 0.13
  sketch.line([spot(0.0, 0.0, 4.35), spot(0.0, 0.0, 4.9)], gold, 0.055)
  sketch.line([arm.at(4.72), (arm * -1.0).at(4.72)], gold, 0.055)
}

pub fn mill_shed(edit sketch: Sketch, piece: Piece, castle: Castle) {
  sketch.turn_to(piece.joins(castle)[0])
  house = House {
    length: 1.0,
    width: 0.86,
    eaves: 0.55,
    ridge: shed_ridge,
    walls: stone,
    roof: thatch,
  }

  for wall in sketch.house_walls(house) {
    if wall.is_gable() { sketch.door(wall, 0.34) }
  }

  sketch.house_roof(house)
}

pub fn mill(edit sketch: Sketch) {
  sketch.masonry(square(1.0), 0.0, 1.0)
  sketch.taper(round(0.54, sides: 8), 1.0, 2.4, plaster, spread: 0.75)
  sketch.spire(round(0.55, sides: 8), 2.35, 3.15, timber)
}

pub fn cloister(edit sketch: Sketch, piece: Piece, castle: Castle) {
  for wall in sketch.masonry(square(1.0), 0.0, 1.0) {
    if piece.form_toward(wall.outward(), castle) is some(form) and form.is_yard() {
      for along in [0.25, 0.75] {
        sketch.arch(wall, along, 0.08, point(0.46, 0.8), plaster)
        sketch.window(wall, along, 0.12, size: point(0.33, 0.68))
      }
    } else {
      sketch.window(wall, 0.5, 0.4)
    }
  }

  folded_roof(edit sketch, square(1.0).map(corner => roof_corner(corner, piece, castle)), tile)
}

// One cell of a porch, whose roof leans on the keep.
pub fn forebuilding(edit sketch: Sketch, piece: Piece, castle: Castle) {
  corners = lean_to(piece.corner(), castle)
  for i, from in corners {
    to = corners[(i + 1) % 4]
    wall = Wall { from: from.ground(), to: to.ground(), bottom: 0.0, top: min(from.z, to.z) }
    if not sketch.face([wall.at(0.0, 0.0), wall.at(1.0, 0.0), to, from], stone) { continue }
    if from.z == to.z { sketch.door(wall, 0.46) } else { sketch.window(wall, 0.5, 0.55) }
  }

  folded_roof(edit sketch, corners, slate)
}

// The corners of a forebuilding's roof over one cell. Each drops a step for every cell between it
// and the keep, so the roof is in one piece whatever its shape.
pub fn lean_to(cell: Cell, castle: Castle) -> List<Spot> {
  square(1.0).map(corner => {
    (x, y) = (column(cell) + Int(corner.x > 0.0), row(cell) + Int(corner.y > 0.0))
    nearness = [1, 2].count(
      reach => Area { x: x - reach, y: y - reach, width: 2 * reach, depth: 2 * reach }.cells()
        .any(other => castle.form_at(other) is some(:keep | :palace))
    )
    corner.at(0.95 + 0.45 * F64(nearness))
  })
}

// The roof is two triangles, which fold along a hip or a valley if there is one.
fn folded_roof(edit sketch: Sketch, corners: [Spot], paint: Color) {
  fold = if corners[0].z == corners[2].z { 1 } else { 0 }
  if corners[0].z + corners[2].z == corners[1].z + corners[3].z {
    tiled(edit sketch, corners, paint)
  } else {
    for first in [fold, fold + 2] {
      tiled(edit sketch, [0, 1, 2].map(i => corners[(first + i) % 4]), paint)
    }
  }
}

// The courses of tile are level lines, so they carry on from one cell to the next.
fn tiled(edit sketch: Sketch, corners: [Spot], paint: Color) {
  if not sketch.face(corners, paint) { return }
  for z in [1.01, 1.16, 1.31, 1.46, 1.61, 1.76] {
    var course = List<Spot>()
    for i, from in corners {
      to = corners[(i + 1) % corners.size]
      if (from.z < z) != (to.z < z) {
        course.push(from + (to - from) * ((z - from.z) / (to.z - from.z)))
      }
    }

    if not course.is_empty() { sketch.line(course, gloom.faded(0.2), 0.03) }
  }
}

// The roof rises to its ridge wherever four of the cloister's cells meet.
fn roof_corner(corner: Point, piece: Piece, castle: Castle) -> Spot {
  ways = [corner * 2.0, point(corner.x * 2.0, 0.0), point(0.0, corner.y * 2.0)]
  corner.at(
    if ways.all(way => piece.form_toward(way, castle) == piece.form) { cloister_ridge } else { 1.0 }
  )
}
