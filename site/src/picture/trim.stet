part of sketch

// An opening with a pointed top, whose middle is `along` the wall.
pub fn Sketch.arch(edit self, wall: Wall, along: F64, bottom: F64, size: Point, paint: Color) {
  half = size.x / 2.0 / wall.length()
  (shoulder, top) = (bottom + size.y - size.x * 0.6, bottom + size.y)
  haunch = shoulder + size.x * 0.38
  outline = [
    (-1.0, bottom),
    (1.0, bottom),
    (1.0, shoulder),
    (0.66, haunch),
    (0.0, top),
    (-0.66, haunch),
    (-1.0, shoulder),
  ]
  @face(outline.map(((across, z)) => wall.at(along + across * half, z)), paint)
}

pub fn Sketch.window(
  edit self,
  wall: Wall,
  along: F64,
  bottom: F64,
  size: Point = point(0.16, 0.38),
) {
  @arch(wall, along, bottom, size, if @camera.is_night { color.lamplight } else { color.gloom })
}

// One window for each cell of the wall's length.
pub fn Sketch.windows(edit self, wall: Wall, bottom: F64, size: Point = point(0.16, 0.38)) {
  for along in spaced(wall.length()) { @window(wall, along, bottom, size: size) }
}

// The middles of about `count` equal stretches, from 0 to 1.
pub fn spaced(count: F64) -> List<F64> {
  whole = count.round().to_int_clamped(1, 100)
  List.filled_by(whole, i => (F64(i) + 0.5) / F64(whole))
}

pub fn Sketch.door(edit self, wall: Wall, width: F64) {
  @arch(wall, 0.5, 0.0, point(width + 0.14, width * 1.45 + 0.09), color.paving)
  @arch(wall, 0.5, 0.0, point(width, width * 1.45), color.timber)
  @line([wall.at(0.5, 0.02), wall.at(0.5, width * 1.4)], color.gloom, 0.02)
}

pub fn Sketch.banner(edit self, wall: Wall, along: F64, top: F64, paint: Color) {
  half = 0.19 / wall.length()
  cloth = [(-1.0, 0.95), (0.0, 0.78), (1.0, 0.95), (1.0, 0.0), (-1.0, 0.0)]
  badge = [(0.0, 0.55), (0.55, 0.38), (0.0, 0.21), (-0.55, 0.38)]
  @face(cloth.map(((across, drop)) => wall.at(along + across * half, top - drop)), paint)
  @face(badge.map(((across, drop)) => wall.at(along + across * half, top - drop)), color.gold)
}

// A paved roof with merlons round it. This begins a storey, for whatever stands among them.
pub fn Sketch.battlements(edit self, outline: [Point], z: F64) {
  @prism(outline, z - 0.2, z, color.stone)
  @face(outline.map(it => (it - it * (0.2 / it.length())).at(z)), color.paving)
  @go_up()
  for i, from in outline { @merlons(from, outline[(i + 1) % outline.size], z) }
  @move_to(Point {})
}

// Merlons stand just inside this edge of an outline.
pub fn Sketch.merlons(edit self, from: Point, to: Point, z: F64) {
  edge = Wall { from, to, bottom: z, top: z }
  outline = oblong(0.13, 0.27).map(it => it.turned(edge.outward()))
  for along in spaced(edge.length() * 2.0) {
    @move_to(edge.at(along, z).ground() - edge.outward() * 0.065)
    @prism(outline, z, z + 0.22, color.stone)
  }
}

// A pointed roof that flares at the eaves, in bands like courses of slate.
pub fn Sketch.spire(edit self, outline: [Point], bottom: F64, top: F64, paint: Color) {
  // The bands are too small to cast shadows of their own.
  for i, from in outline {
    to = outline[(i + 1) % outline.size]
    side = [from.at(bottom), to.at(bottom), spot(0.0, 0.0, top)].map(it => @placed(it))
    @cast_shadow(side, area_vector(side))
  }

  // Each pair is a share of the height, and the spread that the roof has there.
  profile = [(0.0, 1.0), (0.14, 0.76), (0.38, 0.5), (0.64, 0.27), (1.0, 0.0)]
  for band in 0..4 {
    ((low, wide), (high, narrow)) = (profile[band], profile[band + 1])
    (from, to) = (bottom + (top - bottom) * low, bottom + (top - bottom) * high)
    @taper(
      outline.map(it => it * wide),
      from,
      to,
      paint.shaded(0.96 + 0.05 * F64(band)),
      spread: narrow / wide,
    )
  }
}

// A house whose ridge runs along the sketch's x axis.
pub data House { length: F64, width: F64, eaves: F64, ridge: F64, walls: Color, roof: Color }

pub fn Sketch.house_walls(edit self, house: House) -> List<Wall> {
  seen = @masonry(oblong(house.length, house.width), 0.0, house.eaves, paint: house.walls)
  for wall in seen {
    if wall.is_gable() {
      @face(
        [wall.at(0.0, house.eaves), wall.at(1.0, house.eaves), wall.at(0.5, house.ridge)],
        house.walls,
      )
    }
  }

  seen
}

pub fn Wall.is_gable(self) -> Bool { @outward().x.abs() > 0.5 }

pub fn Sketch.house_roof(edit self, house: House) {
  for side in [-1.0, 1.0] {
    end = spot(side * house.length / 2.0, 0.0, 0.0)
    course = spot(0.0, side * house.width / 2.0, house.eaves - house.ridge) * 0.27
    for i in 0..4 {
      high = spot(0.0, 0.0, house.ridge) + course * F64(i)
      low = high + course
      @face(
        [high - end, high + end, low + end, low - end],
        house.roof.shaded(1.05 - 0.035 * F64(i)),
      )
    }
  }

  ridge = [spot(-house.length / 2.0, 0.0, house.ridge), spot(house.length / 2.0, 0.0, house.ridge)]
  @line(ridge, house.roof.shaded(0.72), 0.06)
}

// A shaft with a window in every third face.
pub fn Sketch.shaft(
  edit self,
  outline: [Point],
  bottom: F64,
  top: F64,
  paint: Color = color.stone,
) {
  for wall in @masonry(outline, bottom, top, paint: paint) {
    if (outline.find(wall.from) else 1) % 3 == 0 {
      @window(wall, 0.5, max(top - 0.75, bottom + 0.1), size: point(0.14, 0.34))
    }
  }
}
