// Puts marks on a canvas.
import browser
import math { tau }
import extra/gestures { Placement }
import ../picture/bounds { Bounds }
import ../picture/camera { Point, point }
import ../picture/color
import ../picture/scene { Scene }
import ../picture/sketch { Mark }

pub type Pen = CanvasRenderingContext2D

const edge_width = 0.025

// Clears the canvas and sizes it for this screen. The pen then measures in the picture's units.
// Returns the part of the picture that's in view.
pub fn start_picture(pen: Pen, size: Point, placement: Placement) -> ignorable Bounds {
  ratio = min(window.device_pixel_ratio, 2.0)
  (width, height) = ((size.x * ratio).to_int_clamped(), (size.y * ratio).to_int_clamped())
  if pen.canvas.width != width { pen.canvas.width = width }
  if pen.canvas.height != height { pen.canvas.height = height }
  pen.reset_transform()
  pen.clear_rect(0, 0, width, height)
  scale = placement.scale * ratio
  pen.set_transform(scale, 0.0, 0.0, scale, placement.x * ratio, placement.y * ratio)
  pen.line_join = :round
  pen.line_cap = :round
  low = point(-placement.x, -placement.y) / placement.scale
  Bounds { low, high: low + size / placement.scale }
}

// The clip follows whole pixels, since a soft edge would leave a seam.
pub fn repaint_scene(pen: Pen, scene: Scene, within: Bounds) {
  view = pen.get_transform()
  offset = point(view.e, view.f)
  (low, size) = (within.low * view.a + offset, (within.high - within.low) * view.a)
  pen.save()
  pen.reset_transform()
  pen.begin_path()
  pen.rect(low.x.round(), low.y.round(), size.x.round(), size.y.round())
  pen.clip()
  pen.set_transform(view.a, 0.0, 0.0, view.a, offset.x, offset.y)
  paint_scene(pen, scene, within)
  pen.restore()
}

// This skips the layers that are wholly outside `within`.
pub fn paint_scene(pen: Pen, scene: Scene, within: Bounds) {
  pen.fill_style = scene.camera.ink(color.water)
  pen.fill_rect(-500, -500, 1000, 1000)
  paint_marks(pen, scene.ground.marks)

  // The shadows are filled all at once, so that they're no darker where they overlap.
  pen.begin_path()
  for layer in scene.layers {
    if not layer.bounds.overlaps(within) { continue }
    for shadow in layer.drawing.shadows { trace_way(pen, shadow) }
  }

  pen.fill_style = "rgba(24,48,72,0.24)"
  pen.fill()
  for layer in scene.layers {
    if layer.bounds.overlaps(within) { paint_marks(pen, layer.drawing.marks) }
  }
}

pub fn paint_marks(pen: Pen, marks: [Mark]) {
  for mark in marks {
    pen.begin_path()
    match mark {
      :polygon(corners, ink, edge) => {
        trace_way(pen, corners)
        pen.close_path()
        fill(pen, ink)
        if edge is some(edge_ink) { stroke(pen, edge_ink, edge_width) }
      }
      :line(points, ink, width) => {
        trace_way(pen, points)
        stroke(pen, ink, width)
      }
      :oval(center, radii, ink) => {
        pen.ellipse(center.x, center.y, radii.x, radii.y, 0, 0, tau)
        fill(pen, ink)
      }
    }
  }
}

fn trace_way(pen: Pen, points: [Point]) {
  for i, it in points {
    if i == 0 { pen.move_to(it.x, it.y) } else { pen.line_to(it.x, it.y) }
  }
}

fn fill(pen: Pen, ink: Str) {
  pen.fill_style = ink
  pen.fill()
}

fn stroke(pen: Pen, ink: Str, width: F64) {
  pen.stroke_style = ink
  pen.line_width = width
  pen.stroke()
}

// Writes on a ribbon that points down at a point of the picture. It's the same size at any zoom.
pub fn paint_ribbon(pen: Pen, text: Str, tip: Point, scale: F64, opacity: F64 = 1.0) {
  pen.save()
  pen.translate(tip.x, tip.y)
  pen.scale(1.0 / scale, 1.0 / scale)
  pen.global_alpha = opacity
  pen.font = "italic 700 16px Palatino, Georgia, 'Liberation Serif', serif"
  half = pen.measure_text(text).width / 2.0 + 20.0
  right = [point(6.0, -7.0), point(half, -7.0), point(half - 8.0, -20.0), point(half, -33.0)]
  pen.begin_path()
  trace_way(pen, right + right.reversed().map(it => point(-it.x, it.y)) + [Point {}])
  pen.close_path()
  fill(pen, "#fbf5e4")
  stroke(pen, "#6d2a21", 1.2)
  pen.fill_style = "#6d2a21"
  pen.text_align = :center
  pen.fill_text(text, 0, -15)
  pen.restore()
}
