import ./enclosure { enclosed_by }
import ./grid { side }

test "a stroke that goes back over itself keeps laying" {
  var stroke = Stroke(CellSet.of([2]), 0)
  stroke.extend(3)
  stroke.extend(1)
  expect stroke.stones.cells() == [0, 1, 2, 3]
}

test "a stroke that starts on stone only removes" {
  var stroke = Stroke(CellSet.of([0, 2, 5]), 0)
  stroke.extend(3)
  expect stroke.stones.cells() == [5]
}

test "a drag that ends where it began walls in the ground, though the pointer jumps aslant" {
  corners: List<Cell> = [2 * side + 10, 9 * side + 19, 20 * side + 12, 11 * side + 1]
  var stroke = Stroke(CellSet(), corners[3])
  for corner in corners { stroke.extend(corner) }
  expect enclosed_by(stroke.stones).has(10 * side + 10)
}
