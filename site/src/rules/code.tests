import ./grid { Cell }

test "any stones read back" (cells: List<Cell>) {
  stones = CellSet.of(cells + [cell_count - 1])
  expect decode(encode(stones)) == stones
}

test "a code that's cut short or has a stray letter is refused" {
  expect decode("3" + "0".repeat(120)) == CellSet.of([0, 1])
  expect decode("0".repeat(120)) is none
  expect decode("g" + "0".repeat(120)) is none
}
