// Everything in the picture that stands still, ready to be painted.
import ../rules/castle { Castle }
import ../rules/grid { cell_count, nearest_cell, side }
import ./art/buildings { draw_piece, plain_blocks }
import ./art/island
import ./art/yards
import ./bounds { Bounds }
import ./camera { Camera, Point, Spot, middle }
import ./growth
import ./pieces { Piece, back_to_front }
import ./sketch { Drawing, Sketch, square }

// A layer with no piece is scenery.
pub data Layer { piece: Piece?, drawing: Drawing, bounds: Bounds, age: F64 = 0.0 }

pub data Scene {
  camera: Camera = Camera(),
  ground: Drawing = Drawing {},
  layers: List<Layer> = [],
  // How many layers there are up to each cell's own.
  depths: List<Int> = List.filled(cell_count, 0),
}

pub fn Scene.of(castle: Castle, pieces: [Piece], camera: Camera, ages: [F64]) -> Scene {
  var scene = Scene {
    camera,
    ground: ground(pieces, camera),
    layers: [trees(camera, are_in_front: false)],
  }

  by_area = Map.of(pieces, piece => (piece.area, piece))
  for area in back_to_front(pieces, camera) {
    if by_area.get(area) is some(piece) {
      scene.layers.push(Layer.of(piece, piece.age(ages), castle, camera))
    }

    for cell in area.cells() { scene.depths[cell] = scene.layers.size }
  }

  scene.layers.push(trees(camera, are_in_front: true))
  scene
}

// Someone who stands here is painted over this many layers, and under the rest. They may have a
// foot in each of two cells, and then the nearer one counts.
pub fn Scene.layers_behind(self, place: Spot) -> Int {
  depths = square(0.5).map(it => @depths[nearest_cell(place.x + it.x, place.y + it.y)])
  if is_in_front(place.ground(), @camera) { @layers.size } else { depths.max() else 0 }
}

pub fn Layer.of(piece: Piece, age: F64, castle: Castle, camera: Camera) -> Layer {
  rise = growth.rise(age)
  var sketch = Sketch(camera, center: piece.center(), rise: rise else 1.0)
  if rise is none {
    plain_blocks(edit sketch, piece, castle)
  } else {
    draw_piece(edit sketch, piece, castle)
  }

  drawing = sketch.finish()
  Layer { piece, bounds: Bounds.of(drawing), drawing, age }
}

fn ground(pieces: [Piece], camera: Camera) -> Drawing {
  var sketch = Sketch(camera)
  island.land(edit sketch)
  yards.floors(edit sketch, pieces)
  sketch.finish()
}

fn trees(camera: Camera, are_in_front: Bool) -> Layer {
  var sketch = Sketch(camera)
  for place in island.tree_places {
    if is_in_front(place, camera) == are_in_front { island.wild_tree(edit sketch, place) }
  }

  drawing = sketch.finish()
  Layer { piece: none, bounds: Bounds.of(drawing), drawing }
}

// Whether a place is beyond one of the two sides of the grid that face the viewer.
fn is_in_front(place: Point, camera: Camera) -> Bool {
  offset = place - middle
  max(offset.x * camera.nearer().x.sign(), offset.y * camera.nearer().y.sign()) > F64(side) / 2.0
}
