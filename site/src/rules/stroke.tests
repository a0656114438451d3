test "a stroke that goes back over itself keeps laying" {
  var stroke = Stroke(CellSet.of([2]), 0)
  stroke.extend(3)
  stroke.extend(1)
  expect stroke.stones.cells() == [0, 1, 2, 3]
}

test "a stroke that starts on stone only removes" {
  var stroke = Stroke(CellSet.of([0, 2, 5]), 0)
  stroke.extend(3)
  expect stroke.stones.cells() == [5]
}
