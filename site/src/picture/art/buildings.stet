// Chooses the drawing for each piece.
import ../../rules/castle { Castle }
import ../color
import ../pieces { Piece, cell_center }
import ../sketch { Sketch, square }
import ./defenses
import ./houses
import ./keeps
import ./stones
import ./towers
import ./yards

pub const block_height = 0.6

pub fn draw_piece(edit sketch: Sketch, piece: Piece, castle: Castle) {
  match piece.form {
    :rampart => defenses.rampart(edit sketch, piece, castle)
    :turret => defenses.turret(edit sketch)
    :postern => defenses.postern(edit sketch, piece, castle)
    :bastion => defenses.bastion(edit sketch, piece, castle)
    :curtain_wall => defenses.curtain_wall(edit sketch, piece, castle)
    :gatehouse | :great_gatehouse if piece.is_wing => defenses.gate_arch(edit sketch, piece, castle)
    :great_gatehouse => defenses.great_gate_tower(edit sketch, piece)
    :gatehouse => defenses.gate_tower(edit sketch)
    :great_tower => towers.great_tower(edit sketch, piece)
    :tower => towers.tower(edit sketch, piece, castle)
    :wizards_tower => towers.wizards_tower(edit sketch)
    :lighthouse => towers.lighthouse(edit sketch)
    :keep | :palace if piece.is_wing =>
      defenses.platform(edit sketch, piece, castle, keeps.wing_height)
    :keep => keeps.keep(edit sketch, piece)
    :palace => keeps.palace(edit sketch, piece)
    :forebuilding => houses.forebuilding(edit sketch, piece, castle)
    :great_hall => houses.great_hall(edit sketch, piece)
    :stables => houses.stables(edit sketch, piece)
    :cloister => houses.cloister(edit sketch, piece, castle)
    :chapel if piece.is_wing => houses.chapel_wing(edit sketch, piece, castle)
    :chapel => houses.steeple(edit sketch)
    :windmill if piece.is_wing => houses.mill_shed(edit sketch, piece, castle)
    :windmill => houses.mill(edit sketch)
    :waystone => stones.waystone(edit sketch)
    :stone_circle => stones.standing_stone(edit sketch)
    :well => stones.well(edit sketch)
    :moat | :secret_garden | :herb_garden | :tiltyard | :orchard | :courtyard | :market
        | :bailey => {
      if yards.ornament(piece, castle) is some(kind) { yards.draw_ornament(edit sketch, kind) }
    }
  }
}

// This is how a piece looks before it takes its form.
pub fn plain_blocks(edit sketch: Sketch, piece: Piece, castle: Castle) {
  for cell in piece.area.cells() {
    if not castle.stones.has(cell) { continue }
    sketch.move_to(cell_center(cell) - piece.center())
    sketch.prism(square(0.92), 0.0, block_height, color.hex(0xcfcac0))
  }
}
