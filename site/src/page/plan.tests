import test_tabs { css, role }
import ../helpers { click_plan, open_page, tally }

with test_tabs

const plan = role(:img, "Ground plan")

test "a click on the plan removes one block, though the guidebook is scrolled down to the key" {
  tab = open_page()
  tab.resize(1280, 650)
  click_plan(tab, 10, 13)
  tab.scroll_by(css(".guidebook"), 0.0, 100.0)
  box = tab.bounding_box(plan)
  (x, y) = (box.x + box.width * 6.5 / 22.0, box.y + box.height * 12.5 / 22.0)
  tab.point_at(css("main"), x, y)
  tab.pointer_down()
  tab.point_at(css("main"), x + 1.0, y)
  tab.pointer_up()
  expect tally(tab).starts_with("33 blocks")
}
