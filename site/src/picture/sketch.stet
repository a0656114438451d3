// Turns solids into flat marks, in the order that they have to be painted.
part solids, trim

import math { tau }
import ../rules/chance
import ./camera { Camera, Point, Spot, heading, point, spot }
import ./color { Color }

pub type Mark =
  | polygon(corners: List<Point>, fill: Text, edge: Text?)
  | line(points: List<Point>, ink: Text, width: F64)
  | oval(center: Point, radii: Point, fill: Text)

pub data Drawing { marks: List<Mark> = [], shadows: List<List<Point>> = [] }

// A face that's smaller than this gets no edge and no shadow, since neither would be noticed.
const small_area = 0.07

// Marks are painted from the lowest storey up, and within a storey from the back to the front.
type Cluster { storey: Int, nearness: F64, marks: List<Mark> = [] }

pub type Sketch {
  pub readonly camera: Camera,
  center: Point,
  rise: F64,  // Every height is multiplied by this, so that a building can grow.
  facing: Point = point(1.0, 0.0),
  origin: Point = Point {},
  storey: Int = 0,
  clusters: List<Cluster> = [Cluster { storey: 0, nearness: 0.0 }],
  shadows: List<List<Point>> = [],
}

pub fn Sketch.new(camera: Camera, center: Point = Point {}, rise: F64 = 1.0) -> Sketch {
  Sketch { camera, center, rise }
}

// From now on, the sketch's own x axis points this way.
pub fn Sketch.turn_to(edit self, facing: Point) { @facing = facing }

// What's drawn next is measured from this point, and is sorted by how near the point is.
pub fn Sketch.move_to(edit self, origin: Point) {
  @origin = origin
  @clusters.push(Cluster { storey: @storey, nearness: @camera.nearness(origin.turned(@facing)) })
}

// What's drawn next covers all that has been drawn so far.
pub fn Sketch.go_up(edit self) {
  @storey += 1
  @move_to(Point {})
}

pub fn Sketch.finish(take self) -> Drawing {
  @clusters.sort_with(
    (a, b) => a.storey < b.storey or (a.storey == b.storey and a.nearness < b.nearness)
  )
  var marks = List<Mark>()
  for cluster in take @clusters { marks.append(take cluster.marks) }
  Drawing { marks, shadows: take @shadows }
}

fn Sketch.placed(self, local: Spot) -> Spot {
  (@center + (@origin + local.ground()).turned(@facing)).at(local.z * @rise)
}

fn Sketch.drawn(self, spots: [Spot]) -> List<Point> {
  spots.map(it => @camera.project(@placed(it)))
}

fn Sketch.add(edit self, take mark: Mark) { @clusters[@clusters.size - 1].marks.push(mark) }

// A flat face of a solid, whose corners go clockwise as it's seen from outside. Returns whether the
// viewer can see it.
pub fn Sketch.face(edit self, corners: [Spot], paint: Color) -> ignorable Bool {
  placed = corners.map(it => @placed(it))
  normal = area_vector(placed)
  area = (normal.x * normal.x + normal.y * normal.y + normal.z * normal.z).sqrt()
  if area > small_area { @cast_shadow(placed, normal) }
  if not @camera.sees(normal) { return false }
  lit = @camera.lit(paint, normal / area)
  edge = if area > small_area { some(@camera.ink(lit.shaded(0.93))) } else { none }
  @add(:polygon(placed.map(it => @camera.project(it)), @camera.ink(lit), edge))
  true
}

fn Sketch.cast_shadow(edit self, placed: [Spot], normal: Spot) {
  step = @camera.shadow_step()
  if normal.z <= normal.x * step.x + normal.y * step.y { return }
  @shadows.push(placed.map(it => @camera.project((it.ground() + step * it.z).at(0.0))))
}

// This points out of the face, and its length is the face's area.
fn area_vector(corners: [Spot]) -> Spot {
  var sum = Spot {}
  for i, a in corners {
    b = corners[(i + 1) % corners.size]
    sum += spot(a.y * b.z - a.z * b.y, a.z * b.x - a.x * b.z, a.x * b.y - a.y * b.x)
  }

  sum / 2.0
}

// A patch of flat color, which shows from either side.
pub fn Sketch.patch(edit self, corners: [Spot], paint: Color) {
  @add(:polygon(@drawn(corners), @camera.ink(paint), none))
}

pub fn Sketch.floor(edit self, outline: [Point], paint: Color, z: F64 = 0.0) {
  @patch(outline.map(it => it.at(z)), paint)
}

pub fn Sketch.line(edit self, way: [Spot], paint: Color, width: F64) {
  @add(:line(@drawn(way), @camera.ink(paint), width))
}

pub fn Sketch.ball(edit self, center: Spot, radius: F64, paint: Color) {
  size = radius * min(@rise, 1.0)
  @add(:oval(@camera.project(@placed(center)), point(size, size), @camera.ink(paint)))
}

// A number that depends only on where this point is on the island.
pub fn Sketch.seed_at(self, local: Point) -> Int {
  placed = @placed(local.at(0.0))
  (placed.x * 37.0 + placed.y * 1009.0 + 0.123).floor().to_int_clamped()
}
