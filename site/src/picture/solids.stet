part of sketch

// An upright face, from its right end to its left as it's seen from outside.
pub data Wall { from: Point, to: Point, bottom: F64, top: F64 }

pub fn Wall.length(self) -> F64 { (@to - @from).length() }

// `along` runs from 0 at one end of the wall to 1 at the other.
pub fn Wall.at(self, along: F64, z: F64) -> Spot { (@from + (@to - @from) * along).at(z) }

pub fn Wall.outward(self) -> Point { point(@to.y - @from.y, @from.x - @to.x) / @length() }

// Like every outline, this goes clockwise as it's seen from above.
pub fn oblong(width: F64, depth: F64) -> List<Point> {
  (x, y) = (width / 2.0, depth / 2.0)
  [point(-x, -y), point(x, -y), point(x, y), point(-x, y)]
}

pub fn square(width: F64) -> List<Point> { oblong(width, width) }

pub fn round(radius: F64, sides: Int = 14) -> List<Point> {
  List.filled_by(sides, i => heading(tau * (F64(i) + 0.5) / F64(sides)) * radius)
}

// Returns the walls that the viewer can see.
pub fn Sketch.walls(
  edit self,
  outline: [Point],
  bottom: F64,
  top: F64,
  paint: Color,
) -> ignorable List<Wall> {
  var seen = List<Wall>()
  for i, from in outline {
    to = outline[(i + 1) % outline.size]
    if @face([from.at(bottom), to.at(bottom), to.at(top), from.at(top)], paint) {
      seen.push(Wall { from, to, bottom, top })
    }
  }

  seen
}

// Walls with a flat top.
pub fn Sketch.prism(
  edit self,
  outline: [Point],
  bottom: F64,
  top: F64,
  paint: Color,
) -> ignorable List<Wall> {
  seen = @walls(outline, bottom, top, paint)
  @face(outline.map(it => it.at(top)), paint)
  seen
}

// Sloping sides, whose top is the outline times `spread`. With no spread, they meet at a point.
pub fn Sketch.taper(
  edit self,
  outline: [Point],
  bottom: F64,
  top: F64,
  paint: Color,
  spread: F64 = 0.0,
) {
  for i, from in outline {
    to = outline[(i + 1) % outline.size]
    @face([from.at(bottom), to.at(bottom), (to * spread).at(top), (from * spread).at(top)], paint)
  }
}

// A stone prism, with a few of its stones picked out.
pub fn Sketch.masonry(
  edit self,
  outline: [Point],
  bottom: F64,
  top: F64,
  paint: Color = color.stone,
) -> ignorable List<Wall> {
  seen = @prism(outline, bottom, top, paint)
  for wall in seen { @pick_out_stones(wall, paint) }
  seen
}

fn Sketch.pick_out_stones(edit self, wall: Wall, paint: Color) {
  seed = @seed_at(wall.at(0.3, 0.0).ground())
  width = min(0.26 / wall.length(), 0.8)
  for i in 0..(wall.length() * (wall.top - wall.bottom) * 2.6).round().to_int_clamped() {
    left = chance.between(0.02, 0.98 - width, seed, 2 * i)
    z = chance.between(wall.bottom + 0.03, wall.top - 0.17, seed, 2 * i + 1)
    @panel(wall, left, left + width, z, z + 0.13, paint.shaded(if i % 3 == 2 { 1.05 } else { 0.9 }))
  }
}

// A rectangle on a wall.
pub fn Sketch.panel(
  edit self,
  wall: Wall,
  from: F64,
  to: F64,
  bottom: F64,
  top: F64,
  paint: Color,
) {
  @face([wall.at(from, bottom), wall.at(to, bottom), wall.at(to, top), wall.at(from, top)], paint)
}
