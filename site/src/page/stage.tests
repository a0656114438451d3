import test_tabs { BrowserTab, TestColor, css, wait }
import ../helpers { drag_on_plan, island, open_page, pixel_of, pixels_per_cell }
import ../picture/camera { Camera, point, spot }

with test_tabs

// Whether the upper canvas shows the coat of the archer on the starter's west tower.
fn shows_archer(tab: BrowserTab) -> Bool {
  wait(4s)
  feet = pixel_of(spot(6.0, 7.0, 2.45) + (Camera().nearer() * 0.66).at(0.0))
  coat = feet - point(0.0, 0.2) * pixels_per_cell
  color = tab.color_at(island, coat.x, coat.y)
  (color.r, color.g, color.b) == (0x2f, 0x7a, 0x48)
}

test "a resident is hidden by a building in front of them, and leaves with their own" {
  tab = open_page()
  expect shows_archer(tab)
  drag_on_plan(tab, [(6, 8), (6, 12)])
  drag_on_plan(tab, [(7, 9), (9, 9), (9, 10), (7, 10), (7, 11), (9, 11)])
  expect not shows_archer(tab)
  tab.click("Undo")
  expect shows_archer(tab)
  drag_on_plan(tab, [(5, 6)])
  expect not shows_archer(tab)
}

// A column of pixels through the flag of the starter's west tower.
fn flag_colors(tab: BrowserTab) -> List<TestColor> {
  wait(2s)
  pole = pixel_of(spot(6.0, 7.0, 4.5))
  List.filled_by(8, i => tab.color_at(island, pole.x + 11.0, pole.y - 10.0 - F64(i)))
}

test "flags wave, unless the person has asked for less motion" {
  tab = open_page()
  expect flag_colors(tab) != flag_colors(tab)
  tab.set_reduced_motion(true)
  still = flag_colors(tab)
  expect flag_colors(tab) == still
}

test "a tower takes a moment to rise, unless the person has asked for less motion" {
  is_calm = each(false, true)
  tab = open_page()
  tab.set_reduced_motion(is_calm)
  roof = pixel_of(spot(18.0, 19.0, 3.6))
  drag_on_plan(tab, [(17, 18), (18, 18), (18, 19), (17, 19)])
  wait(250ms)
  at_first = tab.color_at(css("#scene"), roof.x, roof.y)
  wait(2s)
  expect (tab.color_at(css("#scene"), roof.x, roof.y) == at_first) == is_calm
}
