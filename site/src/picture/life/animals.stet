import ../camera { point }
import ../color { Color, crimson, gloom, gold, hex, plaster }
import ./people
import ./puppet { Puppet }

pub fn sheep(edit puppet: Puppet) {
  puppet.shadow(20)
  for x in [-9.0, 9.0] { puppet.legs(x, 8, gloom) }
  for x in [-9.0, 0.0, 8.0] { puppet.dot(x, 19.0 - x.abs() / 4.0, 11, plaster) }
  puppet.oval(20, 15.0 + 5.0 * puppet.time.sin(), 6.5, 5, gloom)
}

pub fn hen(edit puppet: Puppet) {
  peck = if puppet.stride == 0.0 { max((puppet.time * 6.0).sin(), 0.0) * 9.0 } else { 0.0 }
  puppet.shadow(9)
  puppet.shape([(-12, 19), (-6, 3), (5, 3), (10, 14), (-3, 13)], plaster)
  puppet.dot(9, 22.0 - peck, 2.8, crimson)
  puppet.dot(9, 17.0 - peck, 4.2, plaster)
}

pub fn swan(edit puppet: Puppet) {
  puppet.oval(0, 1, 25, 8, plaster.faded(0.3))
  puppet.shape([(-21, 18), (-12, 0), (12, 0), (16, 9), (0, 15)], plaster)
  puppet.line([(12, 7), (10, 26), (14, 32), (18, 30)], plaster, 5.5)
  puppet.line([(20, 29), (25, 26)], hex(0xf08a2c), 3.5)
}

pub fn dove(edit puppet: Puppet) {
  (x, y) = (55.0 * puppet.time.cos(), 18.0 * puppet.time.sin())
  flap = 7.0 * (puppet.time * 9.0).sin()
  puppet.line(
    [(x - 12.0, y + flap), (x - 5.0, y + 4.0), (x, y), (x + 5.0, y + 4.0), (x + 12.0, y + flap)],
    plaster,
    3.5,
  )
}

pub fn horse(edit puppet: Puppet, coat: Color) {
  puppet.shadow(28)
  for x in [-16.0, 15.0] { puppet.legs(x, 22, coat.shaded(0.75)) }
  puppet.line([(-22.0, 38.0), (-30.0 + 3.0 * (puppet.time * 3.0).sin(), 18.0)], gloom, 5)
  puppet.oval(0, 33, 24, 11, coat)
  puppet.line([(12, 44), (22, 60)], gloom, 6)
  puppet.line([(17, 37), (26, 55), (37, 47)], coat, 10)
}

pub fn knight(edit puppet: Puppet, colors: Color) {
  horse(edit puppet, plaster)
  puppet.shape([(-24, 16), (22, 16), (19, 43), (-20, 43)], colors)
  puppet.feet -= point(0.0, 0.3)
  people.body(edit puppet, :rider)
  puppet.line([(-14, 20), (72, 36)], gold, 3.5)
}
