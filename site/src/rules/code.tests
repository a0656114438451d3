import ./grid { Cell }

test "any stones read back" (cells: List<Cell>) {
  stones = CellSet.of(cells + [cell_count - 1])
  expect decode(encode(stones)) == stones
}

test "a code that's cut short or has a stray letter is refused" {
  expect decode("3" + "0".repeat(120)) == CellSet.of([0, 1])
  expect decode("0".repeat(120)) is none
  expect decode("g" + "0".repeat(120)) is none
}

// People have saved and shared codes like this one, so its meaning can never change.
test "a code with every digit in it means what it always has" {
  stones =
    CellSet.matching(cell => cell == 483 or (cell < 64 and ((cell / 4) >> (cell % 4)) & 1 == 1))
  shared = "0123456789abcdef" + "0".repeat(104) + "8"
  expect encode(stones) == shared
  expect decode(shared) == stones and decode(shared.upper_ascii()) == stones
  expect decode(shared + "0") is none
}
