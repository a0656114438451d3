// Each drawing here fits two forms at once, and neither is a kind of the other.
import ./castle { Castle }
import ./forms { Form }
import ./grid { CellSet, side }
import ./survey { survey }

// The winner takes the cell at (x, y), though the loser fits there too.
fn expect_win(winner: Form, loser: Form, rows: [Text], x: Int, y: Int) {
  (stones, cell) = (CellSet.drawn(rows), y * side + x)
  expect loser.fits(survey(stones).readings[cell])
  expect Castle.of(stones).form_at(cell) == winner
}

// Puts a wall round a drawing and clear of it, which moves the drawing two cells east and south.
fn sheltered(rows: [Text]) -> List<Text> {
  width = rows[0].size
  (wall, walk) = ("#".repeat(width + 4), "#.{".".repeat(width)}.#")
  [wall, walk] + rows.map(it => "#.{it}.#") + [walk, wall]
}

// Puts a ring that's two blocks thick round a drawing, which moves it in the same way.
fn cloistered(rows: [Text]) -> List<Text> {
  wall = "#".repeat(rows[0].size + 4)
  [wall, wall] + rows.map(it => "##{it}##") + [wall, wall]
}

test "a gatehouse beats a lighthouse and a wizard's tower" {
  expect_win(:gatehouse, :lighthouse, ["##.##", "##.##"], 0, 0)
  expect_win(:gatehouse, :wizards_tower, sheltered(["##.##", "##.##"]), 2, 2)
}

test "a cloister beats a keep and a palace" {
  rows: List<Text> = ["######", "######", "###.##", "######", "######"]
  expect_win(:cloister, :keep, rows, 0, 0)
  expect_win(:cloister, :palace, sheltered(rows), 2, 2)
}

test "a cloister beats whatever its pieces would be by themselves" {
  (wall, sides) = ("#######", "##...##")
  expect_win(:cloister, :forebuilding, [wall, wall, wall, sides, wall, wall, wall], 0, 3)
  rows: List<Text> = [wall, wall, wall, sides, sides, sides, wall, wall, wall]
  expect_win(:cloister, :stables, rows, 0, 3)
  expect_win(:cloister, :great_hall, rows[..4] + rows[3..], 0, 3)
  expect_win(:cloister, :curtain_wall, cloistered(["......."]), 0, 0)
}

test "a great gatehouse beats a great tower, a keep and a palace" {
  rows: List<Text> = ["###.###", "###.###", "###.###"]
  expect_win(:great_gatehouse, :great_tower, rows + ["#.....#", "#######"], 0, 0)
  expect_win(:great_gatehouse, :keep, rows, 0, 0)
  expect_win(:great_gatehouse, :palace, sheltered(rows), 2, 2)
}

test "a great tower beats a keep and a palace" {
  rows: List<Text> = ["###.###", "#######", "###.###"]
  expect_win(:great_tower, :keep, rows, 0, 0)
  expect_win(:great_tower, :palace, sheltered(rows), 2, 2)
}

test "a curtain wall beats a forebuilding, stables and a great hall" {
  expect_win(
    :curtain_wall,
    :forebuilding,
    ["###..####", "#########", "#########", ".....####"],
    3,
    1,
  )
  expect_win(:curtain_wall, :stables, ["###...###", "#########", "#########"], 3, 1)
  expect_win(:curtain_wall, :great_hall, ["###....###", "##########", "##########"], 3, 1)
}

test "a stone circle beats a well" {
  expect_win(:stone_circle, :well, sheltered([".#.", "#.#", ".#."]), 3, 2)
}

test "a moat beats every other kind of courtyard" {
  expect_win(:moat, :secret_garden, sheltered(["########", "#......#", "########"]), 3, 3)
  expect_win(:moat, :herb_garden, cloistered(["......"]), 2, 2)
  expect_win(:moat, :tiltyard, ["########", "#......#", "########", "..###..."], 1, 1)
  round_a_chapel: List<Text> = [
    "..#####.", "###...##", "#...#..#", "#.####.#", "#...#..#", "###...##", "..#####.",
  ]
  expect_win(:moat, :orchard, round_a_chapel, 3, 1)
}

const with_stables: List<Text> = ["......", ".###..", ".###..", "......"]
const with_chapel: List<Text> = ["......", "...#..", ".####.", "...#..", "......"]

test "a secret garden beats a herb garden, a tiltyard and an orchard" {
  expect_win(:secret_garden, :herb_garden, sheltered(cloistered(["."])), 4, 4)
  expect_win(:secret_garden, :tiltyard, sheltered(sheltered(with_stables)), 4, 4)
  expect_win(:secret_garden, :orchard, sheltered(sheltered(with_chapel)), 4, 4)
}

test "a herb garden beats a tiltyard and an orchard" {
  expect_win(:herb_garden, :tiltyard, cloistered(with_stables), 2, 2)
  expect_win(:herb_garden, :orchard, cloistered(with_chapel), 2, 2)
}

test "a tiltyard beats an orchard" {
  expect_win(:tiltyard, :orchard, sheltered(with_stables + with_chapel), 2, 2)
}
