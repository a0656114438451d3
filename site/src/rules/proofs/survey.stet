part of survey

proof fn one_block_is_alone(building: [Cell], stones: CellSet, cell: Cell) {
  require is_group(building, stones, :sides) and building.has(cell)

  claim (building.size == 1) == is_alone(stones, column(cell), row(cell))

  (x, y) = (column(cell), row(cell))
  if building.size == 1 {
    prove if x > 0 { are_joined(cell, cell - 1, :sides) }
    prove if x < side - 1 { are_joined(cell, cell + 1, :sides) }
    prove if y > 0 { are_joined(cell, cell - side, :sides) }
    prove if y < side - 1 { are_joined(cell, cell + side, :sides) }
  } else if is_alone(stones, x, y) {
    half = CellSet.matching(other => other == cell)
    prove splits_cleanly(building, half, :sides)
    prove half.has(building[0]) and half.has(building[1])
  }
}
