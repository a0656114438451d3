// A color that glows is the same by day and by night, in sun and in shade.
pub data Color { red: F64, green: F64, blue: F64, alpha: F64 = 1.0, glows: Bool = false }

pub fn hex(rgb: Int) -> Color {
  Color { red: F64((rgb >> 16) & 255), green: F64((rgb >> 8) & 255), blue: F64(rgb & 255) }
}

pub fn Color.times(self, red: F64, green: F64, blue: F64) -> Color {
  if @glows { return self }
  Color { ..self, red: @red * red, green: @green * green, blue: @blue * blue }
}

pub fn Color.shaded(self, by: F64) -> Color { @times(by, by, by) }

pub fn Color.faded(self, alpha: F64) -> Color { Color { ..self, alpha } }

pub fn Color.glowing(self) -> Color { Color { ..self, glows: true } }

pub fn Color.css(self) -> Text {
  "rgba({channel(@red)},{channel(@green)},{channel(@blue)},{@alpha.round_to(2)})"
}

fn channel(value: F64) -> Int { value.to_int_clamped(0, 255) }

pub const stone = hex(0xe6d9bf)
pub const paving = hex(0xbfb199)
pub const slate = hex(0x4f7aa8)
pub const tile = hex(0xcf6243)
pub const thatch = hex(0xdcb35c)
pub const timber = hex(0x7d5335)
pub const plaster = hex(0xfbf4e4)
pub const gloom = hex(0x37303c)
pub const crimson = hex(0xc5352f)
pub const gold = hex(0xf5c444)
pub const violet = hex(0x7954b3)
pub const steel = hex(0xb9c4cf)
pub const grass = hex(0x93bb62)
pub const leaf = hex(0x4e8a4b)
pub const sand = hex(0xe8d39e)
pub const water = hex(0x3f93a8)
pub const lamplight = hex(0xffd36e).glowing()
