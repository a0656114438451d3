import ../rules/castle { Castle }
import ../rules/grid { CellSet }
import ./camera { Spot, spot }
import ./growth { Growth }
import ./pieces { pieces_of }

fn picked(rows: [Text], yaw: F64, aim: Spot) -> Cell? {
  castle = Castle.of(CellSet.drawn(rows, left: 10, top: 10))
  camera = Camera(yaw: yaw)
  pick(Scene.of(castle, pieces_of(castle), camera, Growth().ages), camera.project(aim))
}

test "the top of a wall picks its own block, and not the ground that it hides" {
  expect picked(["###"], each(0.45, 2.0, 3.6, 5.2), spot(11.5, 10.5, 0.95)) == cell_at(11, 10)
}

test "the side of a hall picks the block that's under the pointer" {
  x = each(10..14)
  expect picked(["####", "####"], 0.45, spot(F64(x) + 0.5, 12.0, 0.8)) == cell_at(x, 11)
}

test "the roof of a broad keep picks the block beneath it" {
  expect picked(List.filled(6, "######"), 0.45, spot(12.2, 13.2, 4.1)) == cell_at(12, 13)
}

test "grass picks its cell, and the sea picks nothing" {
  expect picked(["#"], 0.45, spot(3.9, 7.1, 0.0)) == cell_at(3, 7)
  expect picked(["#"], 0.45, spot(-0.1, 7.0, 0.0)) is none
}

test "the walk round a keep's lookout picks the block beneath it" {
  expect picked(List.filled(6, "######"), 0.45, spot(15.6, 12.5, 2.9)) == cell_at(15, 12)
}
