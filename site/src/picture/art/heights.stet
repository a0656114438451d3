// How high each drawing stands, for finding the block that's under a click. This only matters for
// a piece of several cells.
import ../../rules/forms { Form }
import ../camera { Point }
import ../pieces { Piece }
import ./defenses
import ./houses
import ./keeps
import ./towers

// The small towers, the gatehouse and the great hall are only two cells across, so one height is
// close enough for them all. It's between a gatehouse's walk and a tower's gallery, and partway up
// a hall's roof.
const usual_roof = 2.3

// A click is taken to be no higher than this. A spire or a dome may stand above it.
pub table roof_height(form: Form) -> F64 {
  :great_gatehouse => defenses.great_gate_height
  :great_tower     => towers.great_tower_peak
  :keep            => keeps.lookout_height
  :palace          => keeps.palace_height
  :stables         => houses.stables_mid_roof
  else             => usual_roof
}

// A keep and a great tower are broad, and rise in steps. Any other roof is taken to be flat.
pub fn height_at(piece: Piece, place: Point) -> F64 {
  match piece.form {
    :keep => keeps.keep_height_at(piece, place)
    :great_tower => towers.great_tower_height_at(piece, place)
    else => roof_height(piece.form)
  }
}
