import random
import ./grid { column, row, side }
import ./islands { big_towers, drawn, thick_walls, two_courtyards }
import ./listings { name_of, parts_in, rank_of, yards_in }
import ./samples { Sample }

test "blocks change their name as they gather" {
  expect parts_in(drawn("")) == ""
  expect parts_in(drawn("#")) == "waystone 1"
  expect parts_in(drawn("#####")) == "rampart 5"
  expect parts_in(drawn("## ##")) == "tower 4"
  expect parts_in(drawn("### ###")) == "stables 6"
  expect parts_in(drawn("#### ####")) == "great_hall 8"
  expect parts_in(drawn("### ### ##.")) == "bastion 8"
  expect parts_in(drawn("### ### ###")) == "keep 9"
  expect parts_in(drawn("##### ##...")) == "tower 4, rampart 3"
  expect parts_in(drawn(".#. ### .#.")) == "windmill 5"
  expect parts_in(drawn(".#. ### .#. .#.")) == "chapel 6"
  expect parts_in(drawn(".#. #.# .#.")) == "stone_circle 4"
}

test "two towers that flank an opening are one gatehouse" {
  expect parts_in(drawn("##.## ##.##")) == "gatehouse 8+2"
  expect parts_in(drawn("## ## .. .. ## ##")) == "gatehouse 8+4"
  expect parts_in(drawn("##...## ##...##")) == "tower 4, tower 4"
  expect parts_in(drawn("##### ##.##")) == "tower 4, tower 4, rampart 1"
}

test "a courtyard loses its name even if the opening makes a gatehouse" {
  walls = "turret 1, turret 1, rampart 3, rampart 2, rampart 2"
  expect parts_in(drawn("##### #...# #...# ##.## #####"))
    == "tower 4, tower 4, {walls}, rampart 1, courtyard 7"
  expect parts_in(drawn("##### #...# #...# ##.## ##.##")) == "gatehouse 8+2, {walls}, bailey 6"
}

test "a garden within a courtyard loses its name when its own wall is opened" {
  var stones = drawn("######### #.......# #.###...# #.#.#...# #.###...# #.......# #########")
  expect parts_in(stones).ends_with("secret_garden 1, courtyard 26")
  stones.set(7 * side + 7, false)
  expect parts_in(stones).ends_with("rampart 7, courtyard 28")
}

test "a well doesn't flood a small courtyard" {
  expect parts_in(drawn("##### #...# #.#.# #...# #####")).ends_with("well 1, courtyard 8")
}

test "a narrow yard is a moat from six squares on" {
  expect parts_in(drawn("####### #.....# #######")).ends_with("courtyard 5")
  expect parts_in(drawn("######## #......# ########")).ends_with("moat 6")
}

test "a lighthouse, a wizard's tower and a palace all have to stand clear of the walls" {
  expect Castle.of(CellSet.drawn(["###", "##"])).form_at(0) == Form.tower
  expect parts_in(drawn("###### #....# ####.# #.##.# #....# ######")).starts_with("tower 4")
  expect parts_in(drawn("####### #.....# #####.# #.###.# #.###.# #.....# #######"))
    .starts_with("keep 9")
}

fn scattered(seed: u32) -> List<Cell> {
  var rng = random.new(seed)
  density = 25 + rng.below(50)
  var cells = List<Cell>()
  for cell in 0..cell_count {
    if rng.below(100) < density { cells.push(cell) }
  }

  cells
}

test "a castle's forms don't depend on which way it faces" {
  cells = scattered(u32(each(0..30)))
  castle = Castle.of(CellSet.of(cells))
  turned = Castle.of(CellSet.of(cells.map(quarter_turn)))
  for cell in 0..cell_count {
    expect castle.form_at(cell) == turned.form_at(quarter_turn(cell))
  }

  expect castle.parts.size == turned.parts.size
}

fn quarter_turn(cell: Cell) -> Cell { column(cell) * side + side - 1 - row(cell) }

test "a full island is one keep" {
  expect Castle.of(CellSet.matching(_ => true)).parts.map(part => part.form) == [Form.keep]
}

test "a market can have more than two gates" {
  stones = drawn(
    ".##.##.. ###.###. #.....#. #.....## #.....## #....... "
      + "#.....## #.....## #.....#. ###.###. .##.##.."
  )
  expect parts_in(stones).starts_with("gatehouse 8+2, gatehouse 8+2, gatehouse 8+2")
  expect parts_in(stones).ends_with("market 35")
}

test "two baileys become one courtyard when the gate between them is left a plain gap" {
  var stones = drawn("######### #.......# #.......# #.##.##.# ####.#### #.......# #########")
  expect parts_in(stones).starts_with("gatehouse 8+2")
    and parts_in(stones).ends_with("bailey 16, bailey 7")
  for x in [7, 8, 10, 11] { stones.set(8 * side + x, false) }
  expect parts_in(stones).ends_with("postern 1, bailey 21, bailey 7")
  stones.set(9 * side + 10, false)
  expect parts_in(stones).ends_with("courtyard 30")
}

test "a gate between two courtyards makes baileys of both" {
  var stones = drawn(two_courtyards)
  expect yards_in(stones) == "courtyard 17, courtyard 14"
  stones.set(9 * side + 9, false)
  expect yards_in(stones) == "bailey 16, bailey 14"
}

test "a plain gap between two courtyards leaves one" {
  var stones = drawn(two_courtyards)
  stones.set(9 * side + 12, false)
  expect yards_in(stones) == "courtyard 32"
}

test "a ring within a ring has an outer and an inner bailey, until its gate is filled" {
  var stones = drawn(
    "############# #...........# #...........# #..#######..# #..#.....#..# #..#.....#..# "
      + "#..###.###..# #...##.##...# #...........# #...........# #############"
  )
  expect yards_in(stones) == "bailey 66, bailey 10"
  stones.set(11 * side + 11, true)
  expect yards_in(stones) == "courtyard 67, secret_garden 10"
}

test "a yard between two inner gates is a market" {
  rows = "######### #.......# #.##.##.# ####.#### #.......# #.......# "
    + "#.......# #.##.##.# ####.#### #.......# #.......# #########"
  expect yards_in(drawn(rows)) == "bailey 9, market 23, bailey 14"
  expect rank_of(drawn(rows)) == "Town"
}

test "a gatehouse that leads back into the same yard, or up against stone, opens nothing" {
  standing_free = "########### #.........# #.........# #..##.##..# "
    + "#..##.##..# #.........# #.........# ###########"
  blind = "######### #.......# #.......# #.##.##.# #.##.##.# #..###..# #.......# #########"
  for (rows, yards) in [(standing_free, "courtyard 44"), ("{blind}", "courtyard 29")] {
    expect Castle.of(drawn(rows)).gates.size == 1 and yards_in(drawn(rows)) == yards
  }
}

test "a walk through a gate can slip between two corners, into another yard" {
  expect yards_in(drawn("####### #.....# ###.### .##.##. ..##.#. ...###.")) == "bailey 5, bailey 1"
}

test "the castles to visit have these names and yards" {
  expect Sample.all.map(it => name_of(it.stones())).join(", ")
    == "Ashholm Castle, Ravenmarch Abbey, Fernmarch Palace"
  expect yards_in(Sample.stronghold.stones()) == "bailey 101, courtyard 24"
  expect yards_in(Sample.abbey.stones()) == "orchard 49, herb_garden 16"
  expect yards_in(Sample.royal_seat.stones())
    == "courtyard 101, secret_garden 6, tiltyard 35, market 30"
}

test "what's built against a keep is read by itself" {
  expect parts_in(drawn("###.... ####### #######")) == "keep 9, great_hall 8"
  expect parts_in(drawn("#### #### #### #### .##.")) == "keep 16, forebuilding 2"
  expect parts_in(drawn("##### ##### ##### ##.## ##.##"))
    == "keep 15, forebuilding 4, forebuilding 4"
  expect parts_in(drawn("###.. ###.. ##### ..###")) == "keep 9, bastion 5"
  with_stables = parts_in(drawn("###### #....# #....# #....# ###### ###### ###..."))
  expect with_stables.starts_with("keep 9, stables 6") and with_stables.ends_with("tiltyard 12")
}

test "two forebuildings make no gate" {
  expect Castle.of(drawn("##### ##### ##### ##.## ##.##")).gates == []
}

test "a hall that's laid along a keep's side becomes part of it" {
  expect parts_in(drawn("#### #### #### #### ####")) == "keep 20"
}

test "thick stone that spans eleven squares is a curtain wall, unless it's a great hall" {
  expect parts_in(drawn("########### ########### ##......... ##.........")) == "curtain_wall 26"
  expect parts_in(drawn("#### #### " + "##.. ".repeat(9))) == "curtain_wall 26"
  expect parts_in(drawn("########## ########## ##........ ##........")) == "bastion 24"
  expect parts_in(drawn("############ ############")) == "great_hall 24"
}

// A ring that's two blocks thick, and this wide and deep outside.
fn thick_ring(width: Int, depth: Int) -> Text {
  wall = "{"#".repeat(width)} ".repeat(2)
  wall + "##{".".repeat(width - 4)}## ".repeat(depth - 4) + wall
}

test "a thick ring is a cloister round 36 squares, and a curtain wall round more" {
  expect parts_in(drawn(thick_ring(10, 10))) == "cloister 64, herb_garden 36"
  expect parts_in(drawn(thick_ring(13, 8))) == "cloister 68, herb_garden 36"
  expect parts_in(drawn(thick_ring(11, 10))) == "curtain_wall 68, courtyard 42"
  expect rank_of(drawn(thick_ring(11, 10))) == "Castle"
  expect parts_in(drawn("####### ####### ####### ##...## ##...## ##...## ####### #######"))
    == "cloister 47, herb_garden 9"
}

test "the squares that a ring holds are counted in all, built on or not" {
  var stones = drawn(thick_ring(11, 10))
  for x in 7..13 { stones.set(9 * side + x, true) }
  expect parts_in(stones).starts_with("curtain_wall 68")
  expect parts_in(stones).ends_with("courtyard 36")
  divided =
    "############### ".repeat(2) + "##.....##....## ".repeat(4) + "############### ".repeat(2)
  expect parts_in(drawn(divided)) == "cloister 84, herb_garden 20, herb_garden 16"

  // With a thin wall across it, the ring holds that wall's squares too.
  expect parts_in(drawn(divided.replace("##.....##", "##.....#."))).starts_with("curtain_wall")
}

test "a square core is a great tower if it's joined to a core that's at least as large" {
  expect parts_in(drawn("###..### ######## ###..###")) == "great_tower 9, great_tower 9, rampart 2"
  expect rank_of(drawn("###..### ######## ###..###")) == "Castle"
  expect parts_in(drawn("####..... ####..### ######### ####..###"))
    == "great_tower 9, keep 16, rampart 2"
  expect parts_in(drawn("#####..##### #####..##### ############ #####..##### #####..#####"))
    == "keep 25, keep 25, rampart 2"
  expect parts_in(drawn("####..###### ############ ####..###### ####........"))
    == "great_tower 16, keep 18, rampart 2"
  expect parts_in(drawn("####..##### ########### ####..##### ####......."))
    == "keep 16, keep 15, rampart 2"
}

test "cores that only meet at a corner aren't joined" {
  expect parts_in(drawn("###... ###... ###... ...### ...### ...###")) == "keep 9, keep 9"
}

test "a ring with great towers in it is no cloister, and its walls are curtain walls" {
  expect parts_in(drawn("###...### ######### ######### .##...##. .##...##. .#######. .#######."))
    == "great_tower 9, great_tower 9, curtain_wall 6, curtain_wall 22, courtyard 6"
}

test "a cloister's core can be a great tower's rival" {
  rows = "#######.### ########### #######.### ##...## ##...## ##...## ####### #######"
  expect parts_in(drawn(rows)) == "great_tower 9, cloister 47, rampart 1, herb_garden 9"
}

test "two square cores of one size that flank an opening are a great gatehouse" {
  expect parts_in(drawn("###...### ###...### ###...###")) == "great_gatehouse 18+9"
  expect parts_in(drawn("####.#### ####.#### ####.#### ####.####")) == "great_gatehouse 32+4"
  expect parts_in(drawn("### ### ### ... ... ... ### ### ###")) == "great_gatehouse 18+9"
  expect parts_in(drawn("###.###.### ###.###.### ###.###.###")) == "great_gatehouse 27+6"
  expect parts_in(drawn("###....### ###....### ###....###")) == "keep 9, keep 9"
  expect parts_in(drawn("###.#### ###.#### ###.#### ....####")) == "keep 9, keep 16"
  expect parts_in(drawn("###.... ###.### ###.### ....###")) == "keep 9, keep 9"
  expect parts_in(drawn("###...### ###.#.### ###...###")) == "keep 9, keep 9, waystone 1"
  expect parts_in(drawn("###.## ###.## ###...")) == "tower 4, keep 9"
}

test "a great gatehouse's opening is a gate" {
  rows = "####### #.....# #.....# ###.### ###.### ###.### #.....# #.....# #######"
  expect parts_in(drawn(rows)).starts_with("great_gatehouse 18+3")
    and yards_in(drawn(rows)) == "bailey 10, bailey 10"
  expect yards_in(drawn("###.### ###.### ###.### #.....# #.....# ###.### .##.##.")) == "market 10"
}

test "a castle with big towers falls into its parts, and its great gate shelters a palace" {
  expect parts_in(drawn(big_towers))
    == "great_gatehouse 18+3, {"great_tower 9, ".repeat(4)}palace 9, "
      + "rampart 11, rampart 6, rampart 6, rampart 2, rampart 2, bailey 84"
  expect rank_of(drawn(big_towers)) == "Palace"
}

test "a castle with thick walls falls into its parts, as its gate is filled and its wall opened" {
  var stones = drawn(thick_walls)
  lesser_walls = "curtain_wall 6, curtain_wall 6, curtain_wall 4, curtain_wall 4"
  gated = "great_gatehouse 18+3, {"great_tower 9, ".repeat(4)}"
  expect parts_in(stones) == "{gated}curtain_wall 22, {lesser_walls}, bailey 33"
  expect rank_of(stones) == "Castle"
  stones.set(12 * side + 13, true)
  expect parts_in(stones)
    == "{"great_tower 9, ".repeat(6)}curtain_wall 22, {lesser_walls}, rampart 1, courtyard 34"
  expect Castle.of(stones).gates == []
  for y in [6, 7, 12] { stones.set(y * side + 13, false) }
  expect parts_in(stones) == "{gated}curtain_wall 10, curtain_wall 10, {lesser_walls}"
}
