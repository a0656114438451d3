// Things that move without being alive.
import math { tau }
import ../camera { heading, point }
import ../color { Color, crimson, gloom, hex, lamplight, plaster, timber }
import ./puppet { Puppet }

pub fn flag(edit puppet: Puppet, cloth: Color) {
  puppet.line([(0, 0), (0, 58)], gloom, 2.5)
  var upper = List<(F64, F64)>(), lower = List<(F64, F64)>()
  for i in 0..=5 {
    along = F64(i) / 5.0
    y = 46.0 + 6.0 * along * (puppet.time * 5.0 - along * 5.0).sin()
    upper.push((55.0 * along, y + 11.0 * (1.0 - along)))
    lower.push((55.0 * along, y - 11.0 * (1.0 - along)))
  }

  puppet.shape(upper + lower.reversed(), cloth)
}

// How far each of several things has got, from 0 to 1, when they take turns to start again.
fn phases(count: Int, time: F64) -> List<F64> {
  List.filled_by(count, i => (time + F64(i) / F64(count)).floor_mod(1.0))
}

pub fn smoke(edit puppet: Puppet) {
  for age in phases(5, puppet.time * 0.25) {
    puppet.dot(
      50.0 * age * age,
      5.0 + 105.0 * age,
      7.0 + 17.0 * age,
      plaster.faded(0.7 * (1.0 - age)),
    )
  }
}

pub fn spray(edit puppet: Puppet) {
  for age in phases(5, puppet.time * 0.8) {
    for reach in [-33.0, -12.0, 14.0, 32.0] {
      puppet.dot(reach * age, 125.0 * age - 150.0 * age * age, 2.8, hex(0xd8f6ff))
    }
  }
}

pub fn sparks(edit puppet: Puppet) {
  for age in phases(9, puppet.time * 0.15) {
    way = heading(age * tau * 2.0) * (100.0 - 60.0 * age)
    puppet.dot(
      way.x,
      150.0 * age + way.y * 0.3,
      6.0 * (age * tau / 2.0).sin().abs(),
      hex(0xa8ffe8).glowing(),
    )
  }
}

pub fn sails(edit puppet: Puppet) {
  for turn in phases(4, puppet.time * -0.1) {
    way = heading(turn * tau)
    cloth = [point(26.0, 0.0), point(115.0, 0.0), point(115.0, 32.0), point(26.0, 24.0)].map(
      it => it.turned(way)
    )
    puppet.shape(cloth.map(it => (it.x, it.y)), plaster)
    puppet.line((cloth + [cloth[0]]).map(it => (it.x, it.y)), timber, 2)
    puppet.line([(0.0, 0.0), (way.x * 120.0, way.y * 120.0)], timber, 5)
  }

  puppet.dot(0, 0, 8, gloom)
}

pub fn beam(edit puppet: Puppet) {
  way = heading(puppet.time * 0.6)
  light = lamplight.faded(if puppet.camera.is_night { 0.12 } else { 0.05 })
  for reach in [150.0, 260.0, 370.0, 480.0] {
    (x, y) = (way.x * reach, way.y * reach * 0.3)
    puppet.shape([(0.0, 0.0), (x, y - reach * 0.12), (x, y + reach * 0.12)], light)
    puppet.dot(0, 0, reach / 7.0, light)
  }
}

pub fn ripple(edit puppet: Puppet) {
  swell = (puppet.time * 0.7).sin()
  x = 12.0 * (puppet.time * 0.7).cos()
  crest = [(x - 30.0, 0.0), (x - 14.0, 6.0), (x, 0.0), (x + 14.0, 6.0), (x + 30.0, 0.0)]
  puppet.line(crest, plaster.faded(max(swell, 0.0) * 0.5), 4)
}

pub fn boat(edit puppet: Puppet) {
  puppet.feet += point(0.0, 0.03 * (puppet.time * 1.5).sin())
  puppet.oval(-8, 0, 62, 10, plaster.faded(0.3))
  puppet.shape([(-56, 30), (-38, 0), (36, 0), (60, 32), (30, 20), (-30, 20)], timber)
  puppet.line([(0, 20), (0, 122)], gloom, 4)
  puppet.shape([(-28, 34), (34, 34), (42, 72), (28, 108), (-28, 108), (-18, 72)], plaster)
  puppet.dot(10, 72, 13, crimson)
}
