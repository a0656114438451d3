import ../../rules/samples { Sample }
import ../pick { cell_of }
import ../pieces { pieces_of }

test "nobody on the ground walks through stone, and nobody aloft walks on air" {
  castle = Castle.of(Sample.all[each(0..3)].stones())
  for actor in cast_of(castle, pieces_of(castle)) + wildlife(castle) {
    if actor.figure == :spray { continue }  // A fountain holds it up, and that isn't a block.
    for tick in 0..80 {
      place = actor.place_at(F64(tick) * 0.7)
      if cell_of(place.ground()) is some(cell) { expect castle.stones.has(cell) == (place.z > 0.0) }
    }
  }
}

fn figures_in(rows: [Text]) -> List<Figure> {
  castle = Castle.of(CellSet.drawn(rows, left: 3, top: 3))
  cast_of(castle, pieces_of(castle)).map(actor => actor.figure)
}

test "each part has residents that suit it" {
  expect figures_in(["###"]) == [Figure.person(:sentry)]
  expect figures_in(["###", "###"]) == [Figure.horse]
  expect figures_in(["###", "###", "###"]).has(:person(:king))
}

test "a courtyard's people leave when its wall is opened" {
  expect figures_in(["#####", "#...#", "#...#", "#...#", "#####"]).has(:person(:lady))
  expect not figures_in(["#####", "#...#", "#....", "#...#", "#####"]).has(:person(:lady))
}
