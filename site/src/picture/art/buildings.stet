// Chooses the drawing for each piece.
import ../../rules/castle { Castle }
import ../color
import ./defenses
import ./towers
import ../pieces { Piece, cell_center }
import ../sketch { Sketch, square }

pub const block_height = 0.6

pub fn draw_piece(edit sketch: Sketch, piece: Piece, castle: Castle) {
  match piece.form {
    :rampart => defenses.rampart(edit sketch, piece, castle)
    :turret => defenses.turret(edit sketch)
    :bastion => defenses.bastion(edit sketch, piece, castle)
    :gatehouse if piece.is_wing => defenses.gate_arch(edit sketch, piece, castle)
    :gatehouse => defenses.gate_tower(edit sketch)
    :tower => towers.tower(edit sketch, piece, castle)
    :wizards_tower => towers.wizards_tower(edit sketch)
    :lighthouse => towers.lighthouse(edit sketch)
    else => plain_blocks(edit sketch, piece, castle)
  }
}

// This is how a piece looks before it takes its form.
pub fn plain_blocks(edit sketch: Sketch, piece: Piece, castle: Castle) {
  for cell in piece.area.cells() {
    if not castle.stones.has(cell) { continue }
    sketch.move_to(cell_center(cell) - piece.center())
    sketch.prism(square(0.92), 0.0, block_height, color.hex(0xcfcac0))
  }
}
