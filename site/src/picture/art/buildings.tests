import ../../rules/forms { Form }
import ../../rules/guide { example }
import ../camera { Camera }
import ../pieces { pieces_of }

// How tall the guidebook's pattern for a form is drawn, in hundredths of a cell.
fn drawn_height(form: Form) -> Int {
  castle = Castle.of(example(form))
  var top = 0.0
  for piece in pieces_of(castle).filter(it => it.form == form) {
    var sketch = Sketch(Camera(pitch: 0.0), center: piece.center())
    draw_piece(edit sketch, piece, castle)
    for mark in sketch.finish().marks {
      :polygon(corners, _, _) = mark else continue
      for corner in corners { top = max(top, -corner.y) }
    }
  }

  (top * 100.0).round().to_int_clamped()
}

// A form that was given another's drawing, or lost its spire or its merlons, would fail this.
test drawn_height {
  :great_gatehouse => 500
  :great_tower     => 600
  :gatehouse       => 345
  :wizards_tower   => 600
  :lighthouse      => 435
  :tower           => 450
  :cloister        => 163
  :palace          => 570
  :keep            => 480
  :curtain_wall    => 192
  :forebuilding    => 185
  :great_hall      => 315
  :stables         => 195
  :bastion         => 152
  :chapel          => 440
  :windmill        => 315
  :turret          => 275
  :rampart         => 117
  :postern         => 130
  :stone_circle    => 135
  :well            => 130
  :waystone        => 80
}
