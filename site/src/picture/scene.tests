import ../rules/islands { citadel, doodle }
import ../rules/samples { Sample }
import ./life/cast { cast_of, wildlife }
import ./pieces { pieces_of }

test "every block of the samples is drawn over its own ground, from every side" {
  castle = Castle.of(Sample.all[each(0..3)].stones())
  camera = Camera(yaw: each(0.45, 2.0, 3.6, 5.2))
  for layer in Scene.of(castle, pieces_of(castle), camera, growth.Growth().ages).layers {
    piece = layer.piece else continue
    expect piece.form.is_yard() or not layer.drawing.marks.is_empty()
    foot = camera.project(piece.center().at(0.0))
    reach = F64(piece.area.width + piece.area.depth) / 2.0
    for mark in layer.drawing.marks {
      if mark is :polygon(corners, _, _) {
        expect corners.all(it => (it.x - foot.x).abs() <= reach)
      }
    }
  }
}

// A coordinate that's NaN isn't near, and a canvas would silently leave its mark out.
fn is_near(mark: sketch.Mark) -> Bool {
  match mark {
    :polygon(points, _, _) | :line(points, _, _) => points.all(it => it.length() < 40.0)
    :oval(center, radii, _) => center.length() < 40.0 and radii.x >= 0.0 and radii.y >= 0.0
  }
}

test "every building and resident of a doodled island is drawn" {
  seed = each(0..45)
  stones = if seed < 30 { doodle(u32(seed)) } else { citadel(u32(seed)) }
  (castle, camera) = (Castle.of(stones), Camera(yaw: 0.45 + 1.57 * F64(seed)))
  pieces = pieces_of(castle)
  for layer in Scene.of(castle, pieces, camera, growth.Growth().ages).layers {
    expect layer.piece?.form.is_yard() == true or not layer.drawing.marks.is_empty()
    expect layer.drawing.marks.all(is_near)
  }

  for actor in cast_of(castle, pieces) + wildlife(castle) {
    marks = actor.pose(camera, F64(seed)).marks
    expect not marks.is_empty() and marks.all(is_near)
  }
}
