import test_tabs { css, role }
import ../helpers { click_plan, open_page, point_on_plan, tally }
import ../rules/code
import ../rules/grid { CellSet }

with test_tabs

const plan = role(:img, "Ground plan")

test "a click on the plan removes one block, though the guidebook is scrolled down to the key" {
  tab = open_page()
  tab.resize(1280, 650)
  click_plan(tab, 10, 13)
  tab.scroll_by(css(".guidebook"), 0.0, 100.0)
  box = tab.bounding_box(plan)
  (x, y) = (box.x + box.width * 6.5 / 22.0, box.y + box.height * 12.5 / 22.0)
  tab.point_at(css("main"), x, y)
  tab.pointer_down()
  tab.point_at(css("main"), x + 1.0, y)
  tab.pointer_up()
  expect tally(tab).starts_with("33 blocks")
}

test "the plan stays put as the key empties and fills, in any window and however far it's scrolled" {
  (width, height) = each((1280, 800), (1280, 600), (390, 700))
  rows_hidden = each(2.0, 19.0)
  tab = open_page("/?castle={code.encode(CellSet.drawn(["#.##.###.##", "..##.###"], top: 20))}")
  tab.resize(width, height)
  unscrolled = tab.bounding_box(plan)
  tab.scroll_by(role(:tab, "Help"), 0.0, unscrolled.y + unscrolled.height * rows_hidden / 22.0)
  box = tab.bounding_box(plan)
  for left in ["0 blocks", "22 blocks"] {
    point_on_plan(tab, 0, 20)
    tab.pointer_down()
    for (x, y) in [(10, 20), (10, 21), (0, 21)] {
      point_on_plan(tab, x, y)
      expect tab.bounding_box(plan) == box
    }

    tab.pointer_up()
    expect tally(tab).starts_with(left) and tab.bounding_box(plan) == box
  }
}
