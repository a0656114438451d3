// Finds the cell that's shown at a point of the picture, going by what was really drawn.
import ../rules/grid { Cell, cell_at }
import ./art/heights { height_at, roof_height }
import ./camera { Camera, Point }
import ./pieces { Piece, cell_center }
import ./scene { Scene }
import ./sketch { Mark }

pub fn pick(scene: Scene, drawn: Point) -> Cell? {
  for layer in reverse scene.layers {
    piece = layer.piece else continue
    if not piece.form.is_yard() and layer.drawing.marks.any(mark => covers(mark, drawn)) {
      return cell_within(piece, scene.camera, drawn)
    }
  }

  cell_of(scene.camera.place_under(drawn, 0.0))
}

pub fn cell_of(place: Point) -> Cell? {
  cell_at(place.x.floor().to_int_clamped(), place.y.floor().to_int_clamped())
}

// Follows the line of sight down from the roof until it enters the piece. It misses if it's on a
// spire, and then the nearest cell will do.
fn cell_within(piece: Piece, camera: Camera, drawn: Point) -> Cell? {
  cells = piece.area.cells()
  roof = roof_height(piece.form)
  for i in reverse 0..=20 {
    z = roof * F64(i) / 20.0
    place = camera.place_under(drawn, z)
    if z > height_at(piece, place) { continue }
    if cell_of(place) is some(cell) and cells.has(cell) { return cell }
  }

  cells.min_by(cell => (cell_center(cell) - camera.place_under(drawn, roof)).length())
}

// A point is inside a polygon if a line from it to the right crosses an odd number of sides.
pub fn covers(mark: Mark, it: Point) -> Bool {
  :polygon(corners, _, _) = mark else return false
  var is_inside = false
  for i, a in corners {
    b = corners[(i + 1) % corners.size]
    if (a.y > it.y) != (b.y > it.y) and it.x < a.x + (b.x - a.x) * (it.y - a.y) / (b.y - a.y) {
      is_inside = not is_inside
    }
  }

  is_inside
}
