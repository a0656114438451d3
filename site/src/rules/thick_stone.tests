// How thick stone falls into keeps, towers, halls, cloisters and curtain walls.
import ./castle { Castle }
import ./forms { Form }
import ./islands { big_towers, drawn, thick_walls }
import ./listings { parts_in, rank_of }

test "a full island is one keep" {
  expect Castle.of(CellSet.matching(_ => true)).parts.map(part => part.form) == [Form.keep]
}

test "a lighthouse, a wizard's tower and a palace all have to stand clear of the walls" {
  expect Castle.of(CellSet.drawn(["###", "##"])).form_at(0) == Form.tower
  expect parts_in(drawn("###### #....# ####.# #.##.# #....# ######")).starts_with("tower 4")
  expect parts_in(drawn("####### #.....# #####.# #.###.# #.###.# #.....# #######"))
    .starts_with("keep 9")
}

test "what's built against a keep is read by itself" {
  expect parts_in(drawn("###.... ####### #######")) == "keep 9, great_hall 8"
  expect parts_in(drawn("#### #### #### #### .##.")) == "keep 16, forebuilding 2"
  expect parts_in(drawn("##### ##### ##### ##.## ##.##"))
    == "keep 15, forebuilding 4, forebuilding 4"
  expect parts_in(drawn("###.. ###.. ##### ..###")) == "keep 9, bastion 5"
  with_stables = parts_in(drawn("###### #....# #....# #....# ###### ###### ###..."))
  expect with_stables.starts_with("keep 9, stables 6") and with_stables.ends_with("tiltyard 12")
}

test "a hall that's laid along a keep's side becomes part of it" {
  expect parts_in(drawn("#### #### #### #### ####")) == "keep 20"
}

test "thick stone that spans eleven squares is a curtain wall, unless it's a great hall" {
  expect parts_in(drawn("########### ########### ##......... ##.........")) == "curtain_wall 26"
  expect parts_in(drawn("#### #### " + "##.. ".repeat(9))) == "curtain_wall 26"
  expect parts_in(drawn("########## ########## ##........ ##........")) == "bastion 24"
  expect parts_in(drawn("############ ############")) == "great_hall 24"
}

// A ring that's two blocks thick, and this wide and deep outside.
fn thick_ring(width: Int, depth: Int) -> Text {
  wall = "{"#".repeat(width)} ".repeat(2)
  wall + "##{".".repeat(width - 4)}## ".repeat(depth - 4) + wall
}

test "a thick ring is a cloister round 36 squares, and a curtain wall round more" {
  expect parts_in(drawn(thick_ring(10, 10))) == "cloister 64, herb_garden 36"
  expect parts_in(drawn(thick_ring(13, 8))) == "cloister 68, herb_garden 36"
  expect parts_in(drawn(thick_ring(11, 10))) == "curtain_wall 68, courtyard 42"
  expect rank_of(drawn(thick_ring(11, 10))) == "Castle"
  expect parts_in(drawn("####### ####### ####### ##...## ##...## ##...## ####### #######"))
    == "cloister 47, herb_garden 9"
}

test "the squares that a ring holds are counted in all, built on or not" {
  var stones = drawn(thick_ring(11, 10))
  for x in 7..13 { stones.set(9 * side + x, true) }
  expect parts_in(stones).starts_with("curtain_wall 68")
  expect parts_in(stones).ends_with("courtyard 36")
  divided =
    "############### ".repeat(2) + "##.....##....## ".repeat(4) + "############### ".repeat(2)
  expect parts_in(drawn(divided)) == "cloister 84, herb_garden 20, herb_garden 16"

  // With a thin wall across it, the ring holds that wall's squares too.
  expect parts_in(drawn(divided.replace("##.....##", "##.....#."))).starts_with("curtain_wall")
}

test "a square core is a great tower if it's joined to a core that's at least as large" {
  expect parts_in(drawn("###..### ######## ###..###")) == "great_tower 9, great_tower 9, rampart 2"
  expect rank_of(drawn("###..### ######## ###..###")) == "Castle"
  expect parts_in(drawn("####..... ####..### ######### ####..###"))
    == "great_tower 9, keep 16, rampart 2"
  expect parts_in(drawn("#####..##### #####..##### ############ #####..##### #####..#####"))
    == "keep 25, keep 25, rampart 2"
  expect parts_in(drawn("####..###### ############ ####..###### ####........"))
    == "great_tower 16, keep 18, rampart 2"
  expect parts_in(drawn("####..##### ########### ####..##### ####......."))
    == "keep 16, keep 15, rampart 2"
}

test "cores that only meet at a corner aren't joined" {
  expect parts_in(drawn("###... ###... ###... ...### ...### ...###")) == "keep 9, keep 9"
}

test "a ring with great towers in it is no cloister, and its walls are curtain walls" {
  expect parts_in(drawn("###...### ######### ######### .##...##. .##...##. .#######. .#######."))
    == "great_tower 9, great_tower 9, curtain_wall 6, curtain_wall 22, courtyard 6"
}

test "a cloister's core can be a great tower's rival" {
  rows = "#######.### ########### #######.### ##...## ##...## ##...## ####### #######"
  expect parts_in(drawn(rows)) == "great_tower 9, cloister 47, rampart 1, herb_garden 9"
}

test "a castle with big towers falls into its parts, and its great gate shelters a palace" {
  expect parts_in(drawn(big_towers))
    == "great_gatehouse 18+3, {"great_tower 9, ".repeat(4)}palace 9, "
      + "rampart 11, rampart 6, rampart 6, rampart 2, rampart 2, bailey 84"
  expect rank_of(drawn(big_towers)) == "Palace"
}

test "a castle with thick walls falls into its parts, as its gate is filled and its wall opened" {
  var stones = drawn(thick_walls)
  lesser_walls = "curtain_wall 6, curtain_wall 6, curtain_wall 4, curtain_wall 4"
  gated = "great_gatehouse 18+3, {"great_tower 9, ".repeat(4)}"
  expect parts_in(stones) == "{gated}curtain_wall 22, {lesser_walls}, bailey 33"
  expect rank_of(stones) == "Castle"
  stones.set(12 * side + 13, true)
  expect parts_in(stones)
    == "{"great_tower 9, ".repeat(6)}curtain_wall 22, {lesser_walls}, rampart 1, courtyard 34"
  expect Castle.of(stones).gates == []
  for y in [6, 7, 12] { stones.set(y * side + 13, false) }
  expect parts_in(stones) == "{gated}curtain_wall 10, curtain_wall 10, {lesser_walls}"
}
