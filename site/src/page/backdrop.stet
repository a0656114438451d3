// The lower canvas, which has all that stands still. It repaints as little as it can.
import extra/gestures { Placement }
import ../picture/bounds { Bounds }
import ../picture/growth { fully_grown }
import ../picture/pieces { pieces_of }
import ../picture/scene { Layer, Scene }
import ../rules/grid { CellSet }
import ./building
import ./paint { Pen, paint_scene, repaint_scene, start_picture }
import ./paint_life { Mask }
import ./viewpoint

pub live pieces = pieces_of(building.castle)

pub var scene = Scene {}
pub var masks = List<Mask>()

var shown_stones: CellSet? = none
var shown_placement: Placement? = none

pub fn refresh(pen: Pen, ages: [F64]) {
  if @shown_stones != building.stones or @scene.camera != viewpoint.camera { sketch_anew(ages) }
  changed = grow(ages)

  // Edges are smoothed a little differently under a clip, so the finished picture is painted whole.
  has_finished = changed != Bounds {} and ages.all(age => age == fully_grown)
  if has_finished or @shown_placement != viewpoint.placement {
    @shown_placement = viewpoint.placement
    paint_scene(pen, @scene, start_picture(pen, viewpoint.size, viewpoint.placement))
  } else if changed != Bounds {} {
    repaint_scene(pen, @scene, changed)
  }
}

// After its graphics restart, the browser gives the canvas back blank.
pub fn forget_picture() { @shown_placement = none }

fn sketch_anew(ages: [F64]) {
  @scene = Scene.of(building.castle, @pieces, viewpoint.camera, ages)
  @masks = @scene.layers.map(layer => Mask.of(layer))
  @shown_stones = building.stones
  @shown_placement = none
}

// Redraws the pieces that are still rising, and returns the part of the picture that they touch.
fn grow(ages: [F64]) -> Bounds {
  var changed = Bounds {}
  for i in 0..@scene.layers.size {
    piece = @scene.layers[i].piece else continue
    if piece.age(ages) == @scene.layers[i].age { continue }
    grown = Layer.of(piece, piece.age(ages), building.castle, @scene.camera)
    changed = changed.joined(@scene.layers[i].bounds).joined(grown.bounds)
    @masks[i] = Mask.of(grown)
    @scene.layers[i] = grown
  }

  changed
}
