import ../rules/chance
import ../rules/islands

fn rubble(seed: Int) -> Castle {
  Castle.of(CellSet.matching(cell => chance.scramble(cell, seed) % 100 < 40 + 4 * seed))
}

test "the pieces cover each part's cells once" {
  castle = rubble(each(0..12))
  covered = pieces_of(castle).flat_map(piece => piece.area.cells())
  expect covered.sorted() == castle.parts.flat_map(part => part.cells).sorted()
}

test "the pieces of a citadel cover each part's cells once" {
  castle = Castle.of(islands.citadel(u32(each(0..40))))
  covered = pieces_of(castle).flat_map(piece => piece.area.cells())
  expect covered.sorted() == castle.parts.flat_map(part => part.cells).sorted()
}

test "two gates that cross share one arch" {
  castle = Castle.of(CellSet.drawn(["..##..", "..##..", "##..##", "##..##", "..##..", "..##.."]))
  expect pieces_of(castle).map(piece => piece.is_wing) == [false, false, false, false, true]
}

test "nothing is painted before the cells behind it" {
  (yaw, dx, dy) = each((0.45, -1, -1), (2.0, -1, 1), (3.6, 1, 1), (5.2, 1, -1))
  var turns = List.filled(cell_count, -1)
  for turn, area in back_to_front(pieces_of(rubble(each(3, 10))), Camera(yaw: yaw)) {
    for cell in area.cells() { turns[cell] = turn }
  }

  for cell in 0..cell_count {
    expect turns[cell] >= 0
    expect turns[grid.step(cell, dx, 0) else cell] <= turns[cell]
    expect turns[grid.step(cell, 0, dy) else cell] <= turns[cell]
  }
}
