// Where the viewer stands, and how the picture is placed on the canvas.
import extra/gestures { Placement }
import ../picture/camera { Camera, Point, point }

pub var size = point(900.0, 800.0)

pub live camera = Camera()

// A phone starts closer in, or else its cells would be too small to tap.
live fitted_scale = min(@size.x / (if @size.x < 600.0 { 18.0 } else { 29.0 }), @size.y / 22.0)

pub live placement = Placement { x: @size.x / 2.0, y: @size.y * 0.52, scale: @fitted_scale }

pub fn resize(width: F64, height: F64) { @size = point(max(width, 1.0), max(height, 1.0)) }
