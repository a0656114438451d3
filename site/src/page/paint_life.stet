// Paints the actors on a canvas of their own. Where a building stands in front of one, its outline
// is rubbed out of that canvas, so that the building shows through from below.
import browser
import ../picture/bounds { Bounds }
import ../picture/camera { Point, point }
import ../picture/life/actor { Actor, Pose }
import ../picture/scene { Layer, Scene }
import ./paint { Pen, paint_marks }

// The outline of one of the scene's layers.
pub type Mask { outline: Path2D, bounds: Bounds }

// Few actors reach further than this from their feet.
const actor_reach = 1.2

pub fn Mask.of(layer: Layer) -> Mask {
  outline = Path2D()
  for mark in layer.drawing.marks {
    :polygon(corners, _, _) = mark else continue
    outline.move_to(corners[0].x, corners[0].y)
    for it in corners[1..] { outline.line_to(it.x, it.y) }
  }

  Mask { outline, bounds: layer.bounds }
}

fn Mask.may_hide(self, feet: Point) -> Bool {
  @bounds.overlaps(Bounds {
    low: feet - point(actor_reach, actor_reach),
    high: feet + point(actor_reach, 0.0),
  })
}

pub fn paint_actors(pen: Pen, actors: [Actor], scene: Scene, masks: [Mask], time: F64) {
  var by_depth = List.filled(masks.size + 1, List<Pose>())
  for actor in actors {
    pose = actor.pose(scene.camera, time)
    depth = scene.layers_behind(pose.place)
    by_depth[depth].push(pose)
  }

  var painted = List<Point>()
  for depth, poses in by_depth {
    for pose in poses {
      paint_marks(pen, pose.marks)
      painted.push(scene.camera.project(pose.place))
    }

    mask = masks.get(depth) else return
    if painted.any(feet => mask.may_hide(feet)) { rub_out(pen, mask) }
  }
}

fn rub_out(pen: Pen, mask: Mask) {
  pen.global_composite_operation = :destination_out
  pen.fill_style = "black"
  pen.fill(mask.outline)
  pen.global_composite_operation = :source_over
}
