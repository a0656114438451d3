import ./camera { Point, point }
import ./sketch { Drawing }

// A box in the picture. It starts out empty.
pub data Bounds { low: Point = point(999.0, 999.0), high: Point = point(-999.0, -999.0) }

// This leaves room for the width of a line.
const margin = 0.1

pub fn Bounds.of(drawing: Drawing) -> Bounds {
  var bounds = Bounds {}
  for shadow in drawing.shadows { bounds.include(shadow, margin) }
  for mark in drawing.marks {
    match mark {
      :polygon(points, _, _) | :line(points, _, _) => bounds.include(points, margin)
      :oval(center, radii, _) => bounds.include([center - radii, center + radii], margin)
    }
  }

  bounds
}

pub fn Bounds.include(edit self, points: [Point], room: F64) {
  for it in points {
    self = @joined(Bounds { low: it - point(room, room), high: it + point(room, room) })
  }
}

pub fn Bounds.joined(self, other: Bounds) -> Bounds {
  Bounds {
    low: point(min(@low.x, other.low.x), min(@low.y, other.low.y)),
    high: point(max(@high.x, other.high.x), max(@high.y, other.high.y)),
  }
}

pub fn Bounds.overlaps(self, other: Bounds) -> Bool {
  @low.x < other.high.x
    and other.low.x < @high.x
    and @low.y < other.high.y
    and other.low.y < @high.y
}
