// A flat figure that always faces the viewer. It's measured in hundredths of a cell from its feet,
// with x running the way that it looks and y running up.
import ../camera { Camera, Point, point }
import ../color { Color }
import ../sketch { Mark }

pub data Puppet {
  camera: Camera,
  feet: Point,
  facing: F64,  // This is 1 for right and -1 for left.
  time: F64,
  stride: F64,  // This swings between -1 and 1 while the figure walks.
  marks: List<Mark> = [],
}

fn Puppet.place(self, x: F64, y: F64) -> Point { @feet + point(x * @facing, -y) / 100.0 }

pub fn Puppet.oval(edit self, x: F64, y: F64, across: F64, up: F64, paint: Color) {
  @marks.push(:oval(@place(x, y), point(across, up) / 100.0, @camera.ink(paint)))
}

pub fn Puppet.dot(edit self, x: F64, y: F64, radius: F64, paint: Color) {
  @oval(x, y, radius, radius, paint)
}

pub fn Puppet.shape(edit self, corners: [(F64, F64)], paint: Color) {
  @marks.push(:polygon(corners.map(((x, y)) => @place(x, y)), @camera.ink(paint), none))
}

pub fn Puppet.line(edit self, way: [(F64, F64)], paint: Color, width: F64) {
  @marks.push(:line(way.map(((x, y)) => @place(x, y)), @camera.ink(paint), width / 100.0))
}

pub fn Puppet.shadow(edit self, width: F64) {
  @oval(3, 0, width, width * 0.35, color.gloom.faded(0.22))
}

pub fn Puppet.legs(edit self, x: F64, length: F64, paint: Color) {
  swing = 3.0 + @stride * length * 0.4
  @line([(x - swing, 0.0), (x, length * 1.3), (x + swing, 0.0)], paint, 4)
}
