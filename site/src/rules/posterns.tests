// What makes a postern, and what a postern does to the yards beside it.
import ./castle { Castle }
import ./chance
import ./forms { Form }
import ./grid { CellSet, side, touching }
import ./islands { citadel, doodle, drawn, is_in_straight_wall, three_posterns, wards }
import ./listings { parts_in, rank_of, yards_in, yards_of }

test "only an empty square in a straight wall, with nothing else round it, is a postern" {
  expect parts_in(drawn("##.##")) == "rampart 2, rampart 2, postern 1"
  expect parts_in(drawn("# # . # #")) == "rampart 2, rampart 2, postern 1"
  expect parts_in(drawn("##.##.##")) == "rampart 2, rampart 2, rampart 2, postern 1, postern 1"
  expect parts_in(drawn("##..##")) == "rampart 2, rampart 2"
  expect parts_in(drawn("#.##")) == "rampart 2, waystone 1"
  expect parts_in(drawn("##.## .#...")) == "rampart 3, rampart 2"
  expect parts_in(drawn("##.## ..#..")) == "rampart 2, rampart 2, waystone 1"
  expect parts_in(drawn("##.## ##.##")) == "gatehouse 8+2"
}

test "a postern gives no rank" {
  expect rank_of(drawn("##.##")) == "Wall" and rank_of(drawn("# # . # #")) == "Wall"
}

test "a wall along the shore can have a postern, but the sea is no block" {
  expect parts_in(CellSet.drawn(["##.##"]), only: :postern) == "postern 1"
  expect parts_in(CellSet.drawn(["#.##"], left: each(0, side - 3), top: 5), only: :postern) == ""
}

test "three posterns and a gate leave a bailey, and make no market" {
  stones = drawn(three_posterns)
  expect parts_in(stones, only: :postern) == "postern 1, postern 1, postern 1"
  expect yards_in(stones) == "bailey 25"
  expect rank_of(stones) == "Fort"
}

test "a postern and two gates leave a market" {
  stones = drawn(".##.##. ###.### #.....# #.....# ......# #.....# #.....# ###.### .##.##.")
  expect parts_in(stones, only: :gatehouse) == "gatehouse 8+2, gatehouse 8+2"
  expect parts_in(stones, only: :postern) == "postern 1"
  expect yards_in(stones) == "market 25" and rank_of(stones) == "Town"
}

test "a palace is still sheltered behind a postern" {
  stones = drawn(
    "####.#### #.......# #..###..# #..###..# #..###..# #.......# #.......# ####.#### ..##.##.."
  )
  expect parts_in(stones, only: :postern) == "postern 1"
  expect parts_in(stones, only: :gatehouse) == "gatehouse 8+2"
  expect yards_in(stones) == "bailey 33"
  expect parts_in(stones, only: :palace) == "palace 9"
  expect rank_of(stones) == "Palace"
}

test "a postern parts two baileys" {
  stones = drawn(".##.##. ###.### #.....# #.....# ###.### #.....# #.....# ###.### .##.##.")
  expect parts_in(stones, only: :postern) == "postern 1"
  expect yards_in(stones) == "bailey 10, bailey 10"
}

test "a courtyard that a postern opens is a bailey, and still shelters what stands in it" {
  stones = drawn("###.### #.....# #.###.# #.###.# #.###.# #.....# #######")
  expect yards_in(stones) == "bailey 16"
  expect parts_in(stones, only: :palace) == "palace 9"
}

test "a postern that leads back into the same courtyard opens nothing" {
  stones = drawn("######### #.......# #.......# #.##.##.# #.......# #########")
  expect parts_in(stones, only: :postern) == "postern 1"
  expect yards_in(stones) == "courtyard 23"
}

test "a postern makes no market of a courtyard with two gatehouses that open nothing" {
  var stones = drawn(
    "############### #.............# #.##.##.......# #.##.##.......# #.......##.##.# "
      + "#.......##.##.# #.............# ###############"
  )
  expect Castle.of(stones).gates.size == 2 and yards_in(stones) == "courtyard 58"
  stones.set(5 * side + 12, false)
  expect yards_in(stones) == "bailey 58" and rank_of(stones) == "Fort"
}

// Cuts posterns one after another, and returns the forms of the yards that they were cut beside.
fn cut_posterns(whole: CellSet, seed: Int) -> List<Form> {
  var stones = copy whole, yards = yards_of(whole), beside_cuts = List<Form>()
  for cell in whole.cells().sorted_by(it => chance.scramble(it, seed)) {
    if not is_in_straight_wall(stones, cell) or beside_cuts.size >= 8 { continue }
    stones.set(cell, false)
    after = yards_of(stones)
    expect after.size == yards.size
    for yard in yards {
      form = (after.first_where(it => it.cells == yard.cells) else panic("a yard was lost")).form
      expect form == yard.form or (yard.form.is_courtyard() and form == :bailey)
      if touching(cell).any(it => yard.cells.has(it)) { beside_cuts.push(yard.form) }
    }

    yards = after
  }

  beside_cuts
}

test "cutting a postern leaves each yard its squares, and each bailey and market its form" {
  set_time_limit(120s)
  var met = List<Form>()
  for seed in 0..250 {
    for stones in [doodle(u32(seed)), wards(u32(seed)), citadel(u32(seed))] {
      met += cut_posterns(stones, seed)
    }
  }

  for form in [Form.courtyard, Form.bailey, Form.market] {
    expect (form, met.count(it => it == form) >= 50) == (form, true)
  }
}
