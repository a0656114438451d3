// Writes the stones as a short text, for saving and for links. Each hex digit holds four cells.
import ./grid { Cell, CellSet, cell_count }

const digit_count = cell_count / 4
const hex_digits = "0123456789abcdef"

// Whether a code says that there's stone in this cell.
pub spec fn shows_stone(text: [u8], cell: Cell) -> Bool {
  cell / 4 < text.size and (digit_of(text[cell / 4]) >> (cell % 4)) & 1 == 1
}

pub spec fn is_code(text: [u8]) -> Bool {
  text.size == digit_count and every byte in text { digit_of(byte) < 16 }
}

pub fn encode(stones: CellSet) -> Text {
  claim never panics
  claim is_code(result)
  claim every cell: Cell { shows_stone(result, cell) == stones.has(cell) }

  var text = ""
  for at in 0..digit_count { text.push(hex_digits[four_cells(stones, at)]) }
  text
}

fn four_cells(stones: CellSet, at: Int) -> Int {
  Int(stones.has(4 * at))
    + 2 * Int(stones.has(4 * at + 1))
    + 4 * Int(stones.has(4 * at + 2))
    + 8 * Int(stones.has(4 * at + 3))
}

pub fn decode(text: Str) -> CellSet? {
  claim never panics
  claim (result is not none) == is_code(text)
  claim if result is some(stones) {
    every cell: Cell { stones.has(cell) == shows_stone(text, cell) }
  }

  if text.size != digit_count { return none }
  var digits = List<Int>()
  for byte in text.bytes { digits.push(try byte.to_digit(16)) }
  CellSet.matching(cell => (digits[cell / 4] >> (cell % 4)) & 1 == 1)
}

pub proof fn reads_back(stones: CellSet) { claim decode(encode(stones)) == stones }
