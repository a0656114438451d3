// What makes a gate, and what a gate does to the yards beside it.
import ./castle { Castle }
import ./grid { side }
import ./islands { drawn, two_courtyards }
import ./listings { parts_in, rank_of, yards_in }

test "two towers that flank an opening are one gatehouse" {
  expect parts_in(drawn("##.## ##.##")) == "gatehouse 8+2"
  expect parts_in(drawn("## ## .. .. ## ##")) == "gatehouse 8+4"
  expect parts_in(drawn("##...## ##...##")) == "tower 4, tower 4"
  expect parts_in(drawn("##### ##.##")) == "tower 4, tower 4, rampart 1"
}

test "two square cores of one size that flank an opening are a great gatehouse" {
  expect parts_in(drawn("###...### ###...### ###...###")) == "great_gatehouse 18+9"
  expect parts_in(drawn("####.#### ####.#### ####.#### ####.####")) == "great_gatehouse 32+4"
  expect parts_in(drawn("### ### ### ... ... ... ### ### ###")) == "great_gatehouse 18+9"
  expect parts_in(drawn("###.###.### ###.###.### ###.###.###")) == "great_gatehouse 27+6"
  expect parts_in(drawn("###....### ###....### ###....###")) == "keep 9, keep 9"
  expect parts_in(drawn("###.#### ###.#### ###.#### ....####")) == "keep 9, keep 16"
  expect parts_in(drawn("###.... ###.### ###.### ....###")) == "keep 9, keep 9"
  expect parts_in(drawn("###...### ###.#.### ###...###")) == "keep 9, keep 9, waystone 1"
  expect parts_in(drawn("###.## ###.## ###...")) == "tower 4, keep 9"
}

test "two forebuildings make no gate" {
  expect Castle.of(drawn("##### ##### ##### ##.## ##.##")).gates == []
}

test "a courtyard loses its name even if the opening makes a gatehouse" {
  walls = "turret 1, turret 1, rampart 3, rampart 2, rampart 2"
  expect parts_in(drawn("##### #...# #...# ##.## #####"))
    == "tower 4, tower 4, {walls}, rampart 1, courtyard 7"
  expect parts_in(drawn("##### #...# #...# ##.## ##.##")) == "gatehouse 8+2, {walls}, bailey 6"
}

test "a gate between two courtyards makes baileys of both" {
  var stones = drawn(two_courtyards)
  expect yards_in(stones) == "courtyard 17, courtyard 14"
  stones.set(9 * side + 9, false)
  expect yards_in(stones) == "bailey 16, bailey 14"
}

test "two baileys become one courtyard when the gate between them is left a plain gap" {
  var stones = drawn("######### #.......# #.......# #.##.##.# ####.#### #.......# #########")
  expect parts_in(stones).starts_with("gatehouse 8+2")
    and parts_in(stones).ends_with("bailey 16, bailey 7")
  for x in [7, 8, 10, 11] { stones.set(8 * side + x, false) }
  expect parts_in(stones).ends_with("postern 1, bailey 21, bailey 7")
  stones.set(9 * side + 10, false)
  expect parts_in(stones).ends_with("courtyard 30")
}

test "a ring within a ring has an outer and an inner bailey, until its gate is filled" {
  var stones = drawn(
    "############# #...........# #...........# #..#######..# #..#.....#..# #..#.....#..# "
      + "#..###.###..# #...##.##...# #...........# #...........# #############"
  )
  expect yards_in(stones) == "bailey 66, bailey 10"
  stones.set(11 * side + 11, true)
  expect yards_in(stones) == "courtyard 67, secret_garden 10"
}

test "a gatehouse that leads back into the same yard, or up against stone, opens nothing" {
  standing_free = "########### #.........# #.........# #..##.##..# "
    + "#..##.##..# #.........# #.........# ###########"
  blind = "######### #.......# #.......# #.##.##.# #.##.##.# #..###..# #.......# #########"
  for (rows, yards) in [(standing_free, "courtyard 44"), ("{blind}", "courtyard 29")] {
    expect Castle.of(drawn(rows)).gates.size == 1 and yards_in(drawn(rows)) == yards
  }
}

test "a walk through a gate can slip between two corners, into another yard" {
  expect yards_in(drawn("####### #.....# ###.### .##.##. ..##.#. ...###.")) == "bailey 5, bailey 1"
}

test "a great gatehouse's opening is a gate" {
  rows = "####### #.....# #.....# ###.### ###.### ###.### #.....# #.....# #######"
  expect parts_in(drawn(rows)).starts_with("great_gatehouse 18+3")
    and yards_in(drawn(rows)) == "bailey 10, bailey 10"
  expect yards_in(drawn("###.### ###.### ###.### #.....# #.....# ###.### .##.##.")) == "market 10"
}

test "a yard between two inner gates is a market" {
  rows = "######### #.......# #.##.##.# ####.#### #.......# #.......# "
    + "#.......# #.##.##.# ####.#### #.......# #.......# #########"
  expect yards_in(drawn(rows)) == "bailey 9, market 23, bailey 14"
  expect rank_of(drawn(rows)) == "Town"
}

test "a market can have more than two gates" {
  stones = drawn(
    ".##.##.. ###.###. #.....#. #.....## #.....## #....... "
      + "#.....## #.....## #.....#. ###.###. .##.##.."
  )
  expect parts_in(stones).starts_with("gatehouse 8+2, gatehouse 8+2, gatehouse 8+2")
  expect parts_in(stones).ends_with("market 35")
}
