import ../rules/castle { Castle }
import ../rules/forms { Form }
import ../rules/grid { CellSet, column, row }
import ./camera { Spot, point, spot }
import ./growth { Growth }
import ./pieces { pieces_of }

fn picked(rows: [Text], yaw: F64, aim: Spot) -> Cell? {
  castle = Castle.of(CellSet.drawn(rows, left: 10, top: 10))
  camera = Camera(yaw: yaw)
  pick(Scene.of(castle, pieces_of(castle), camera, Growth().ages), camera.project(aim))
}

test "the top of a wall picks its own block, and not the ground that it hides" {
  expect picked(["###"], each(0.45, 2.0, 3.6, 5.2), spot(11.5, 10.5, 0.95)) == cell_at(11, 10)
}

test "the side of a hall picks the block that's under the pointer" {
  x = each(10..14)
  expect picked(["####", "####"], 0.45, spot(F64(x) + 0.5, 12.0, 0.8)) == cell_at(x, 11)
}

test "the roof of a broad keep picks the block beneath it" {
  expect picked(List.filled(6, "######"), 0.45, spot(12.2, 13.2, 4.1)) == cell_at(12, 13)
}

test "grass picks its cell, and the sea picks nothing" {
  expect picked(["#"], 0.45, spot(3.9, 7.1, 0.0)) == cell_at(3, 7)
  expect picked(["#"], 0.45, spot(-0.1, 7.0, 0.0)) is none
}

test "the walk round a keep's lookout picks the block beneath it" {
  expect picked(List.filled(6, "######"), 0.45, spot(15.6, 12.5, 2.9)) == cell_at(15, 12)
}

test "the turret at a keep's near corner picks that corner" {
  expect picked(List.filled(6, "######"), 0.45, spot(15.9, 15.9, 3.6)) == cell_at(15, 15)
}

// Nothing on the roof hides the two edges that face the viewer, except close to the turrets.
test "a flat roof picks the block beneath it all along its near edges, from every side" {
  (is_palace, size, yaw) = (each(false, true), each(4, 5, 7), each(0.45, 2.0, 3.6, 5.2))
  castle = Castle.of(CellSet.matching(cell => {
    inset = min(min(column(cell), row(cell)), size + 9 - max(column(cell), row(cell)))
    inset >= 5 or (is_palace and inset == 0)
  }))

  expect castle.parts[0].form == if is_palace { Form.palace } else { Form.keep }
  camera = Camera(yaw: yaw)
  scene = Scene.of(castle, pieces_of(castle), camera, Growth().ages)
  (middle, edge) = (5.0 + F64(size) / 2.0, F64(size) / 2.0 - 0.4)
  for step in 0..4 * (size - 3) {
    along = 6.625 + F64(step) / 4.0
    for place in [
      point(middle + edge * camera.nearer().x.sign(), along),
      point(along, middle + edge * camera.nearer().y.sign()),
    ] {
      drawn = camera.project(place.at(if is_palace { 2.1 } else { 2.9 }))
      expect pick(scene, drawn) == cell_of(place)
    }
  }
}

const great_towers: List<Text> = ["####..####", "##########", "####..####", "####..####"]

test "a great tower's base, gallery and roof each pick the block beneath them" {
  aim = each(
    spot(13.8, 13.8, 1.7),
    spot(12.5, 13.7, 3.6),
    spot(12.3, 12.4, 5.2),
    spot(10.5, 14.0, 1.0),
  )
  beneath = cell_of(point(aim.x, min(aim.y, 13.9)))
  expect picked(great_towers, 0.45, aim) == beneath
}

test "a great gatehouse's walk picks the block beneath it, and its arch picks the opening" {
  rows: List<Text> = List.filled(3, "###.###")
  expect picked(rows, 0.45, spot(11.1, 12.8, 3.2)) == cell_at(11, 12)
  expect picked(rows, 0.45, spot(13.5, 12.85, 1.0)) == cell_at(13, 12)
}

test "a postern's door and its roof pick its own square, whichever way it runs and is seen" {
  (yaw, runs_east) = (each(0.45, 2.0, 3.6, 5.2), each(true, false))
  rows: List<Text> = if runs_east { ["", "", "##.##"] } else { ["..#", "..#", "", "..#", "..#"] }
  nearer = Camera(yaw: yaw).nearer()
  outward = if runs_east { point(0.0, nearer.y.sign()) } else { point(nearer.x.sign(), 0.0) }
  for aim in [(point(12.5, 12.5) + outward * 0.32).at(0.4), spot(12.5, 12.5, 1.29)] {
    expect picked(rows, yaw, aim) == cell_at(12, 12)
  }
}
