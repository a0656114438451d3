// Chooses the drawing for each piece.
import ../../rules/castle { Castle }
import ../color
import ../pieces { Piece, cell_center }
import ../sketch { Sketch, square }

pub const block_height = 0.6

pub fn draw_piece(edit sketch: Sketch, piece: Piece, castle: Castle) {
  plain_blocks(edit sketch, piece, castle)
}

// This is how a piece looks before it takes its form.
pub fn plain_blocks(edit sketch: Sketch, piece: Piece, castle: Castle) {
  for cell in piece.area.cells() {
    if not castle.stones.has(cell) { continue }
    sketch.move_to(cell_center(cell) - piece.center())
    sketch.prism(square(0.92), 0.0, block_height, color.hex(0xcfcac0))
  }
}
