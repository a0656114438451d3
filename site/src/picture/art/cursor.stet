import ../../rules/grid { Cell }
import ../camera { Camera }
import ../color { hex }
import ../pieces { cell_center }
import ../sketch { Mark, Sketch, square }
import ./buildings { block_height }

// A ghost of a block, which is white where a click would lay one and red where it would remove one.
pub fn cursor(camera: Camera, cell: Cell, is_removing: Bool) -> List<Mark> {
  var sketch = Sketch(camera, center: cell_center(cell))
  paint = hex(if is_removing { 0xe8402f } else { 0xffffff }).glowing()
  top = if is_removing { 1.0 } else { block_height }
  outline = square(0.96)
  for wall in sketch.prism(outline, 0.0, top, paint.faded(0.3)) {
    sketch.line(
      [wall.at(0.0, top), wall.at(0.0, 0.0), wall.at(1.0, 0.0), wall.at(1.0, top)],
      paint,
      0.035,
    )
  }

  sketch.line((outline + [outline[0]]).map(it => it.at(top)), paint, 0.035)
  sketch.finish().marks
}
