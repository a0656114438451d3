import ./grid { side }

test "a ring encloses its middle, even on the shore" {
  expect enclosed_by(CellSet.drawn(["###", "#.#", "###"])).cells() == [side + 1]
}

test "a ring that lacks any one block encloses nothing, even if that's a corner" {
  var walls = CellSet.drawn(["####", "#..#", "####"], left: 5, top: 5)
  walls.set(walls.cells()[each(0..10)], false)
  expect enclosed_by(walls).is_empty()
}

test "the sea is not a wall" {
  expect enclosed_by(CellSet.drawn(["..#", "..#", "###"])).is_empty()
}
