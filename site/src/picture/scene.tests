import ../rules/samples { Sample }
import ./pieces { pieces_of }

test "every block of the samples is drawn over its own ground, from every side" {
  castle = Castle.of(Sample.all[each(0..3)].stones())
  camera = Camera(yaw: each(0.45, 2.0, 3.6, 5.2))
  for layer in Scene.of(castle, pieces_of(castle), camera, growth.Growth().ages).layers {
    piece = layer.piece else continue
    expect piece.form.is_yard() or not layer.drawing.marks.is_empty()
    foot = camera.project(piece.center().at(0.0))
    reach = F64(piece.area.width + piece.area.depth) / 2.0
    for mark in layer.drawing.marks {
      if mark is :polygon(corners, _, _) {
        expect corners.all(it => (it.x - foot.x).abs() <= reach)
      }
    }
  }
}
