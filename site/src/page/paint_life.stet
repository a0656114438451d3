// Paints the actors on a canvas of their own. Where a building stands in front of one, its outline
// is rubbed out of that canvas, so that the building shows through from below.
import browser
import ../picture/camera { Point }
import ../picture/life/actor { Actor, Pose }
import ../picture/scene { Scene }
import ../picture/sketch { Mark }
import ./paint { Pen, paint_marks }

// The outline of one of the scene's layers, and the corners of a box round it.
pub type Mask { outline: Path2D, low: Point, high: Point }

// Few actors reach further than this from their feet.
const actor_reach = 1.2

pub fn masks_of(scene: Scene) -> List<Mask> {
  scene.layers.map(layer => Mask.of(layer.drawing.marks))
}

fn Mask.of(marks: [Mark]) -> Mask {
  outline = Path2D()
  var low = Point { x: 99.0, y: 99.0 }, high = Point { x: -99.0, y: -99.0 }
  for mark in marks {
    :polygon(corners, _, _) = mark else continue
    for i, it in corners {
      if i == 0 { outline.move_to(it.x, it.y) } else { outline.line_to(it.x, it.y) }
      low = Point { x: min(low.x, it.x), y: min(low.y, it.y) }
      high = Point { x: max(high.x, it.x), y: max(high.y, it.y) }
    }
  }

  Mask { outline, low, high }
}

fn Mask.may_hide(self, feet: Point) -> Bool {
  @low.x - actor_reach < feet.x < @high.x + actor_reach
    and @low.y - 0.1 < feet.y < @high.y + actor_reach
}

pub fn paint_actors(pen: Pen, actors: [Actor], scene: Scene, masks: [Mask], time: F64) {
  var by_depth = List.filled(masks.size + 1, List<Pose>())
  for actor in actors {
    pose = actor.pose(scene.camera, time)
    depth = scene.layers_behind(pose.place)
    by_depth[depth].push(pose)
  }

  var painted = List<Point>()
  for depth, poses in by_depth {
    for pose in poses {
      paint_marks(pen, pose.marks)
      painted.push(scene.camera.project(pose.place))
    }

    mask = masks.get(depth) else return
    if painted.any(feet => mask.may_hide(feet)) { rub_out(pen, mask) }
  }
}

fn rub_out(pen: Pen, mask: Mask) {
  pen.global_composite_operation = :destination_out
  pen.fill_style = "black"
  pen.fill(mask.outline)
  pen.global_composite_operation = :source_over
}
