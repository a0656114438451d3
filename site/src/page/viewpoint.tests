import test_tabs { BrowserTab, css, wait }
import ../helpers { island, link_to, open_page }
import ../rules/grid { CellSet }

with test_tabs

fn open_empty_island() -> BrowserTab { open_page(link_to(CellSet())) }

fn press_each(tab: BrowserTab, keys: [Str], times: Int = 1) {
  for key in keys {
    for _ in 0..times { tab.press_in(island, key) }
  }
}

// Looks for the red ghost on a grid of points, this many pixels apart. Nothing else on the upper
// canvas is both red and see-through.
fn shows_ghost(tab: BrowserTab, spacing: Int) -> Bool {
  wait(1s)
  box = tab.bounding_box(island)
  for y in 0..box.height.to_int_clamped() by spacing {
    for x in 0..box.width.to_int_clamped() by spacing {
      color = tab.color_at(island, F64(x), F64(y))
      if color.r > 200 and color.g < 90 and 70 < color.a < 85 { return true }
    }
  }

  false
}

test "the arrow keys don't lead the cursor out of sight once the view is zoomed in" {
  tab = open_empty_island()
  for _ in 0..3 { tab.press_in("Zoom in", "enter") }
  press_each(tab, ["left", "enter"])
  expect shows_ghost(tab, 60)
  press_each(tab, ["left"], times: 11)
  press_each(tab, ["enter"])
  expect shows_ghost(tab, 60)
}

test "the keyboard's cursor is in sight at every corner of a phone's island, however that's turned" {
  set_time_limit(120s)
  corner = each(["up", "left"], ["up", "right"], ["down", "left"], ["down", "right"])
  tab = open_empty_island()
  tab.resize(390, 700)
  press_each(tab, corner, times: 12)
  press_each(tab, ["enter"])
  expect shows_ghost(tab, 18)
  press_each(tab, ["e", "t", "+", "+", "+"])
  expect shows_ghost(tab, 18)
}

// The column of the cell that's shown at the right edge of a phone's canvas.
fn column_at_edge(tab: BrowserTab) -> Int {
  wait(1s)
  tab.point_at(island, 380.0, 238.0)
  tab.attribute(css("rect.cursor"), "x")?.to_int() else panic("the pointer is at sea")
}

test "the keyboard can zoom in a narrow window, which has no zoom buttons" {
  tab = open_empty_island()
  tab.resize(390, 700)
  at_first = column_at_edge(tab)
  press_each(tab, ["+"])
  expect column_at_edge(tab) < at_first
  press_each(tab, ["-"])
  expect column_at_edge(tab) == at_first
}
