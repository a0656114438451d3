import test_tabs { BrowserTab, TestColor, css, wait }
import ../helpers { click_plan, drag_on_plan, names_on, open_page }

with test_tabs

// These pixels cover the south wall, and the ground in front of it.
fn colors(tab: BrowserTab) -> List<TestColor> {
  wait(3s)
  List.filled_by(
    120,
    i => tab.color_at(css("#scene"), 290.0 + 13.0 * F64(i % 10), 380.0 + 14.0 * F64(i / 10)),
  )
}

test "the same blocks give the same picture and names, in whatever order they're laid" {
  set_time_limit(120s)
  tab = open_page()
  before = colors(tab)
  click_plan(tab, 10, 13)
  drag_on_plan(tab, [(9, 17), (10, 17), (10, 18), (9, 18)])
  (picture, names) = (colors(tab), names_on(tab))
  expect picture != before

  for _ in 0..2 { tab.click("Undo") }
  for (x, y) in [(10, 18), (11, 18), (9, 17), (9, 18), (10, 17), (11, 18), (10, 13)] {
    click_plan(tab, x, y)
    wait(1s)
  }

  expect colors(tab) == picture and names_on(tab) == names
}
