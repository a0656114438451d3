// Which fingers draw, and which only look.
import test_tabs { BrowserTab, css, role }
import ../helpers { drag_on_plan, fort_key, key_of, open_fort, tally }

with test_tabs

const plan = role(:img, "Ground plan")

fn expect_untouched(tab: BrowserTab) { expect key_of(tab) == fort_key and tab.is_disabled("Undo") }

test "a finger that swipes up the plan scrolls, on any screen" {
  set_time_limit(120s)
  (width, height) = each((844, 390), (915, 412), (1180, 820), (390, 844))
  tab = open_fort(width: width, height: height, has_touch: true)
  tab.finger_down(plan, 5.5, 9.5)
  top = tab.bounding_box(plan).y
  tab.finger_move(plan, 5.5, 1.5)
  tab.finger_up()
  expect_untouched(tab)
  expect tab.bounding_box(plan).y < top - 50.0
  drag_on_plan(tab, [(5, 9), (5, 1)])
  expect tally(tab).starts_with("18 blocks")
}

test "a finger that sets off sideways draws, and can then turn a corner" {
  (way, left) =
    each(([(11.5, 5.5), (11.5, 5.5)], "16 blocks"), ([(11.5, 5.5), (11.5, 8.5)], "13 blocks"))
  tab = open_fort(width: 844, height: 390, has_touch: true)
  tab.finger_down(plan, 5.5, 5.5)
  for (x, y) in way { tab.finger_move(plan, x, y) }
  tab.finger_up()
  expect tally(tab).starts_with(left)
}

test "a pinch on the plan changes no stone, whichever finger is lifted first" {
  set_time_limit(120s)
  (width, height) = each((390, 844), (844, 390))
  first_up = each(1, 2)
  tab = open_fort(width: width, height: height, has_touch: true)
  tab.finger_down(plan, 9.5, 5.5)
  tab.finger_down(plan, 13.5, 5.5, finger: 2)
  tab.finger_move(plan, 5.5, 5.5)
  tab.finger_move(plan, 17.5, 5.5, finger: 2)
  tab.finger_up(finger: first_up)
  tab.finger_up(finger: 3 - first_up)
  expect_untouched(tab)
}
