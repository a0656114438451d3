// Which fingers draw, and which only look.
import test_tabs { BrowserTab, css }
import ../helpers { drag_on_plan, fort_key, island, key_of, open_fort, plan, tally }

with test_tabs

fn expect_untouched(tab: BrowserTab) { expect key_of(tab) == fort_key and tab.is_disabled("Undo") }

test "a finger that swipes up the plan scrolls, on any screen" {
  set_time_limit(120s)
  (width, height) = each((844, 390), (915, 412), (1180, 820), (390, 844))
  tab = open_fort(width: width, height: height, has_touch: true)
  tab.finger_down(plan, 5.5, 9.5)
  top = tab.bounding_box(plan).y
  tab.finger_move(plan, 5.5, 1.5)
  tab.finger_up()
  expect_untouched(tab)
  expect tab.bounding_box(plan).y < top - 50.0
  drag_on_plan(tab, [(5, 9), (5, 1)])
  expect tally(tab).starts_with("18 blocks")
}

test "a finger that sets off sideways draws, and can then turn a corner" {
  (way, left) =
    each(([(11.5, 5.5), (11.5, 5.5)], "16 blocks"), ([(11.5, 5.5), (11.5, 8.5)], "13 blocks"))
  tab = open_fort(width: 844, height: 390, has_touch: true)
  tab.finger_down(plan, 5.5, 5.5)
  for (x, y) in way { tab.finger_move(plan, x, y) }
  tab.finger_up()
  expect tally(tab).starts_with(left)
}

test "a slanting finger draws if it goes more across than down, and otherwise changes no stone" {
  set_time_limit(120s)
  tab = open_fort(width: 390, height: 844, has_touch: true)
  tab.finger_down(plan, 14.5, 8.5)
  tab.finger_move(plan, 18.5, 11.5)
  tab.finger_up()
  expect tally(tab).starts_with("31 blocks")
  tab.click("Undo")
  tab.finger_down(plan, 14.5, 8.5)
  tab.finger_move(plan, 17.5, 12.5)
  tab.finger_up()
  expect_untouched(tab)
}

test "a pinch on the plan changes no stone, whichever finger is lifted first" {
  set_time_limit(120s)
  (width, height) = each((390, 844), (844, 390))
  first_up = each(1, 2)
  tab = open_fort(width: width, height: height, has_touch: true)
  tab.finger_down(plan, 9.5, 5.5)
  tab.finger_down(plan, 13.5, 5.5, finger: 2)
  tab.finger_move(plan, 5.5, 5.5)
  tab.finger_move(plan, 17.5, 5.5, finger: 2)
  tab.finger_up(finger: first_up)
  tab.finger_up(finger: 3 - first_up)
  expect_untouched(tab)
}

test "no swipe up or down the plan changes a stone, from a wall or from the grass" {
  set_time_limit(120s)
  (width, height) = each((320, 700), (800, 600), (801, 600), (1920, 1080))
  tab = open_fort(width: width, height: height, has_touch: true)
  for (x, y) in [(5.5, 7.5), (8.5, 12.5)] {
    for (dx, dy) in [(0.0, -4.0), (0.0, 4.0), (2.0, -5.0), (-3.0, 5.0)] {
      tab.finger_down(plan, x, y)
      tab.finger_move(plan, x + dx, y + dy)
      tab.finger_up()
      expect_untouched(tab)
    }
  }
}

type Spot = plan | island | elsewhere

// A finger on the plan or the island would draw a wall between its two points, if it were alone.
fn touch(tab: BrowserTab, spot: Spot, finger: Int, is_moving: Bool = false) {
  along = F64(finger - 1) + if is_moving { 3.0 } else { 0.0 }
  (target, x, y) = match spot {
    :plan => (plan, 6.5 + along, 4.5 + F64(finger))
    :island => (island, 300.0 + 30.0 * along, 500.0 + 30.0 * F64(finger))
    :elsewhere => (css(".guidebook"), 10.0 + 30.0 * along, 600.0 + 20.0 * F64(finger))
  }

  if is_moving {
    tab.finger_move(target, x, y, finger: finger)
  } else {
    tab.finger_down(target, x, y, finger: finger)
  }
}

test "two fingers change no stone wherever they land, and the next tap draws again" {
  set_time_limit(120s)
  (first, second) = (Spot.all[each(0..3)], Spot.all[each(0..3)])
  tab = open_fort(has_touch: true)
  touch(tab, first, 1)
  touch(tab, second, 2)
  touch(tab, first, 1, is_moving: true)
  touch(tab, second, 2, is_moving: true)
  tab.finger_up(finger: 2)
  tab.finger_up()
  expect_untouched(tab)
  tab.finger_down(plan, 1.5, 1.5)
  tab.finger_up()
  expect tally(tab).starts_with("24 blocks")
}
