// Writes the stones as a short text, for saving and for links. Each hex digit holds four cells.
import ./grid { CellSet, cell_count }

const digit_count = cell_count / 4

pub fn encode(stones: CellSet) -> Text {
  var digits = List.filled(digit_count, 0)
  for cell in stones.cells() { digits[cell / 4] += 1 << (cell % 4) }
  digits.map(digit => digit.hex(1)).join("")
}

pub fn decode(text: Str) -> CellSet? {
  if text.size != digit_count { return none }
  var digits = List<Int>()
  for byte in text.bytes { digits.push(try byte.to_digit(16)) }
  CellSet.matching(cell => (digits[cell / 4] >> (cell % 4)) & 1 == 1)
}
