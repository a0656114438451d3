import test_tabs
import ../helpers {
  click_plan, closed_key, drag_on_plan, key_of, open_page, plan, point_on_plan, starter_key, tally,
}

with test_tabs

test "a whole drag is one step to undo and redo" {
  tab = open_page()
  expect tab.is_disabled("Undo")
  drag_on_plan(tab, [(1, 1), (4, 1), (7, 1)])
  tab.click("Undo")
  expect key_of(tab) == starter_key and tab.is_disabled("Undo")
  tab.press("ctrl+shift+z")
  expect tally(tab) == "42 blocks · 10 named parts" and tab.is_disabled("Redo")
}

test "Escape or Undo in the middle of a drag takes back only that drag" {
  tab = open_page()
  click_plan(tab, 10, 13)
  point_on_plan(tab, 1, 1)
  tab.pointer_down()
  point_on_plan(tab, 4, 1)
  tab.press(each("escape", "ctrl+z"))
  point_on_plan(tab, 8, 1)
  tab.pointer_up()
  expect key_of(tab) == closed_key
}

test "the castle is still there after a reload" {
  tab = open_page()
  click_plan(tab, 10, 13)
  tab.reload()
  expect key_of(tab) == closed_key
}

test "another tab's work shows, and neither a drag nor Undo erases it" {
  (tab, other) = (open_page(), open_page())
  click_plan(tab, 10, 13)
  point_on_plan(tab, 20, 20)
  tab.pointer_down()
  drag_on_plan(other, [(1, 1), (3, 1)])
  tab.pointer_up()
  expect tally(tab) == "39 blocks · 10 named parts" and tally(other) == tally(tab)
  expect tab.is_disabled("Undo")
}

test "a save that can't be read gives the first castle" {
  tab = open_page()
  tab.store(:local, "stones", each("\"abc\"", "[1"))
  tab.reload()
  expect key_of(tab) == starter_key
}

test "building goes on when the browser has no room to save" {
  tab = open_page()
  tab.set_storage_full(true)
  click_plan(tab, 10, 13)
  expect key_of(tab) == closed_key
}

test "a finger on the plan can't begin, steer or end the mouse's drag" {
  tab = open_page()
  point_on_plan(tab, 1, 1)
  tab.pointer_down()
  tab.finger_down(plan, 20.5, 3.5)
  tab.finger_move(plan, 17.5, 3.5)
  tab.finger_up()
  point_on_plan(tab, 4, 1)
  tab.pointer_up()
  expect tally(tab) == "39 blocks · 10 named parts"
}

test "the right button lays no stone on the plan" {
  tab = open_page()
  tab.right_click(plan)
  expect key_of(tab) == starter_key
}

test "Redo in the middle of a drag does nothing" {
  tab = open_page()
  click_plan(tab, 10, 13)
  tab.click("Undo")
  point_on_plan(tab, 1, 1)
  tab.pointer_down()
  tab.press("ctrl+shift+z")
  tab.press("escape")
  tab.pointer_up()
  expect key_of(tab) == starter_key and not tab.is_disabled("Redo")
}
