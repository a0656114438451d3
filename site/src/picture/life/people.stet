import ../color { crimson, gloom, gold, hex, lamplight, plaster, steel, thatch, timber }
import ./puppet { Puppet }

pub type Hat = hair | helmet | hood | crown | pointed | straw | toque
pub type Tool = nothing | spear | bow | staff | basket | hammer | lantern | key

pub table Calling | coat: Int | hat: Hat | tool: Tool {
  sentry          | 0xc5352f  | :helmet  | :spear
  gunner          | 0x46566e  | :helmet  | :lantern
  rider           | 0x8f9ca8  | :helmet  | :nothing
  archer          | 0x2f7a48  | :hood    | :bow
  king            | 0xb02438  | :crown   | :staff
  queen           | 0x7954b3  | :crown   | :nothing
  lady            | 0xe5709b  | :pointed | :nothing
  page            | 0x3a72c0  | :hair    | :lantern
  wizard          | 0x3d3f9e  | :pointed | :staff
  monk            | 0x6f4a2f  | :hood    | :lantern
  druid           | 0xf6f3e6  | :hood    | :staff
  cook            | 0xfbf4e4  | :toque   | :basket
  merchant        | 0xe08a2c  | :hair    | :basket
  farmhand        | 0x3f7f9c  | :straw   | :basket
  mason           | 0xa8552f  | :hair    | :hammer
  keeper          | 0xf0bb2c  | :hood    | :lantern
  steward         | 0x2c7f7a  | :hair    | :staff
  watchman        | 0x3a72c0  | :helmet  | :bow
  constable       | 0x3b3542  | :helmet  | :staff
  porter          | 0xd9a520  | :helmet  | :spear
  turnkey         | 0x5d6b3a  | :hood    | :key
}

pub fn person(edit puppet: Puppet, calling: Calling) {
  puppet.shadow(14)
  puppet.legs(0, 12, gloom)
  body(edit puppet, calling)
}

pub fn body(edit puppet: Puppet, calling: Calling) {
  puppet.shape([(-12, 9), (12, 9), (7, 36), (-7, 36)], hex(calling.coat))
  head(edit puppet, calling)
  tool(edit puppet, calling.tool)
}

fn head(edit puppet: Puppet, calling: Calling) {
  puppet.dot(-1.5, 44, 9, if calling.hat == :hood { hex(calling.coat) } else { timber })
  puppet.dot(1.5, 42, 7, hex([0xf3c9a2, 0xd9a06f, 0x96623d][Int(calling) % 3]))
  match calling.hat {
    :hair | :hood => return
    :helmet => puppet.shape([(-11, 44), (10, 44), (6, 53), (0, 58), (-8, 53)], steel)
    :crown =>
      puppet.shape([(-8, 48), (8, 48), (10, 61), (4, 55), (0, 62), (-4, 55), (-10, 61)], gold)
    :pointed => puppet.shape([(-12, 46), (11, 48), (-6, 75)], hex(calling.coat))
    :straw => puppet.shape([(-15, 46), (15, 46), (0, 57)], thatch)
    :toque => puppet.oval(0, 54, 10, 7, plaster)
  }
}

fn tool(edit puppet: Puppet, held: Tool) {
  match held {
    :nothing => return
    :spear => {
      puppet.line([(14, 4), (14, 64)], timber, 2.5)
      puppet.shape([(10, 62), (18, 62), (14, 77)], steel)
    }
    :bow => puppet.line([(13, 10), (21, 21), (21, 37), (13, 48), (13, 10)], timber, 2.2)
    :staff => {
      puppet.line([(15, 0), (15, 54)], timber, 2.5)
      puppet.dot(15, 57, 4.5, lamplight)
    }
    :basket => puppet.shape([(9, 15), (21, 15), (24, 27), (6, 27)], thatch)
    :hammer => {
      lift = 32.0 + 10.0 * (puppet.time * 7.0).sin()
      puppet.line([(6.0, 27.0), (20.0, lift)], timber, 3)
      puppet.oval(21, lift, 4, 6, gloom)
    }
    :key => {
      puppet.line([(16, 28), (16, 10), (22, 10)], gold, 3)
      puppet.dot(16, 30, 5, gold)
    }
    :lantern => {
      if puppet.camera.is_night { puppet.dot(15, 20, 20, lamplight.faded(0.2)) }
      puppet.oval(15, 20, 3.5, 5, lamplight)
    }
  }
}
