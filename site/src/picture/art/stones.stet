// What lone blocks become.
import ../camera { point, spot }
import ../color { gloom, hex, leaf, stone, tile, timber, water }
import ../sketch { House, Sketch, round, square }

pub const standing_height = 1.35
pub const well_ridge = 1.3

const granite = hex(0xc4c2ba)

pub fn waystone(edit sketch: Sketch) {
  sketch.prism(square(0.88), 0.0, 0.14, granite.shaded(0.92))
  for wall in sketch.walls(square(0.64), 0.14, 0.62, granite) {
    sketch.line(
      [wall.at(0.75, 0.38), wall.at(0.25, 0.38), wall.at(0.42, 0.48)],
      gloom.faded(0.55),
      0.035,
    )
  }

  sketch.taper(square(0.64), 0.62, 0.8, granite)
}

pub fn standing_stone(edit sketch: Sketch) {
  sketch.floor(round(0.48, sides: 9), leaf.faded(0.5))
  for wall in sketch.walls(round(0.34, sides: 5), 0.0, 0.8, granite) {
    rune = [wall.at(0.65, 0.25), wall.at(0.35, 0.4), wall.at(0.65, 0.52), wall.at(0.35, 0.68)]
    sketch.line(rune, hex(0x3fb9b0).glowing(), 0.035)
  }

  sketch.taper(round(0.34, sides: 5), 0.8, 1.25, granite, spread: 0.65)
  sketch.taper(round(0.221, sides: 5), 1.25, standing_height, granite)
}

pub fn well(edit sketch: Sketch) {
  sketch.prism(round(0.42, sides: 10), 0.0, 0.34, granite)
  sketch.floor(round(0.29, sides: 10), water.shaded(0.75), z: 0.34)
  for x in [-0.35, 0.35] {
    sketch.line([spot(x, 0.0, 0.34), spot(x, 0.0, 1.1)], timber, 0.065)
  }

  sketch.line([spot(0.0, 0.0, 0.6), spot(0.0, 0.0, 1.1)], gloom, 0.02)
  sketch.prism(round(0.09, sides: 6), 0.48, 0.63, timber)
  sketch.house_roof(House {
    length: 0.9,
    width: 0.56,
    eaves: 1.05,
    ridge: well_ridge,
    walls: stone,
    roof: tile,
  })
}
