// Which ground is a yard, and what kind. gates.tests and posterns.tests open their walls.
import ./grid { side }
import ./islands { drawn, two_courtyards }
import ./listings { parts_in, yards_in }

test "a narrow yard is a moat from six squares on" {
  expect parts_in(drawn("####### #.....# #######")).ends_with("courtyard 5")
  expect parts_in(drawn("######## #......# ########")).ends_with("moat 6")
}

test "a well doesn't flood a small courtyard" {
  expect parts_in(drawn("##### #...# #.#.# #...# #####")).ends_with("well 1, courtyard 8")
}

test "a garden within a courtyard loses its name when its own wall is opened" {
  var stones = drawn("######### #.......# #.###...# #.#.#...# #.###...# #.......# #########")
  expect parts_in(stones).ends_with("secret_garden 1, courtyard 26")
  stones.set(7 * side + 7, false)
  expect parts_in(stones).ends_with("rampart 7, courtyard 28")
}

test "a plain gap between two courtyards leaves one" {
  var stones = drawn(two_courtyards)
  stones.set(9 * side + 12, false)
  expect yards_in(stones) == "courtyard 32"
}
