import test_tabs { BrowserTab, css, wait }
import ../helpers {
  canvas_middle, click_plan, closed_key, drag_on_plan, island, key_of, open_page, pixel_of,
  starter_key, tally,
}
import ../picture/camera { Camera, point, spot }
import ../rules/code
import ../rules/grid { CellSet, cell_at }

with test_tabs

fn aim_at(tab: BrowserTab, it: Point) { tab.point_at(island, it.x, it.y) }

fn drag(tab: BrowserTab, from: Point, to: Point) {
  aim_at(tab, from)
  tab.pointer_down()
  aim_at(tab, to)
  tab.pointer_up()
}

fn click(tab: BrowserTab, it: Point) { drag(tab, it, it) }

fn is_grass(tab: BrowserTab, it: Point) -> Bool {
  wait(2s)
  color = tab.color_at(css("#scene"), it.x, it.y)
  color.g > color.r + 20 and color.g > color.b + 20
}

test "the yard is paved while its wall is closed, and is grass once it's opened" {
  tab = open_page()
  yard = pixel_of(spot(9.25, 9.25, 0.0))
  expect is_grass(tab, yard)
  click(tab, pixel_of(spot(10.4, 13.7, 0.0)))
  expect key_of(tab) == closed_key and not is_grass(tab, yard)
  click(tab, pixel_of(spot(7.5, 7.5, 0.95)))
  expect key_of(tab) == starter_key and is_grass(tab, yard)
}

test "a postern shows a wooden door, and a click on that lays a block" {
  tab = open_page()
  click_plan(tab, 10, 13)
  click(tab, pixel_of(spot(10.5, 7.5, 0.95)))
  expect key_of(tab).ends_with("Postern: 1 square, Bailey: 35 squares")
  wait(2s)
  door = pixel_of(spot(10.45, 7.82, 0.3))
  color = tab.color_at(css("#scene"), door.x, door.y)
  expect color.r < 140 and color.r > color.g + 20 and color.g > color.b
  click(tab, door)
  expect key_of(tab) == closed_key
}

test "a click on the top of the inviting ghost fills the gap" {
  tab = open_page()
  wait(2s)
  click(tab, pixel_of(spot(10.2, 13.2, 0.6)))
  expect key_of(tab) == closed_key
}

test "a drag lays a wall, and a drag along its top takes it down" {
  tab = open_page()
  drag(tab, pixel_of(spot(5.5, 17.5, 0.0)), pixel_of(spot(11.5, 17.5, 0.0)))
  expect tally(tab) == "42 blocks · 10 named parts"
  expect not is_grass(tab, pixel_of(spot(8.5, 17.5, 0.95)))
  drag(tab, pixel_of(spot(11.5, 17.5, 0.95)), pixel_of(spot(5.5, 17.5, 0.95)))
  expect key_of(tab) == starter_key
}

test "a second click in the same place takes the block away again" {
  tab = open_page()
  click(tab, pixel_of(spot(16.5, 16.5, 0.0)))
  expect tab.attribute(css(".waystone .fill"), "d") == "M16 16h1v1h-1z"
  click(tab, pixel_of(spot(16.5, 16.5, 0.0)))
  expect key_of(tab) == starter_key
}

test "a click lands where it's aimed after the view has turned and moved" {
  tab = open_page()
  tab.click("Turn right")
  wait(2s)
  drag(tab, point(800.0, 80.0), point(760.0, 110.0))
  click(tab, pixel_of(spot(16.5, 16.5, 0.0), seen_by: Camera(yaw: 2.02)) + point(-40.0, 30.0))
  expect tab.attribute(css(".waystone .fill"), "d") == "M16 16h1v1h-1z"
}

test "a pinch, or a touch that the browser takes over, lays no stone" {
  tab = open_page()
  tab.finger_down(island, 400.0, 560.0)
  expect key_of(tab) != starter_key
  tab.finger_down(island, 500.0, 560.0, finger: 2)
  tab.finger_move(island, 380.0, 560.0)
  tab.finger_up(finger: 2)
  tab.finger_up()
  expect key_of(tab) == starter_key
  tab.finger_down(island, 400.0, 560.0)
  tab.cancel_touch()
  expect key_of(tab) == starter_key and tab.is_disabled("Undo")
}

test "the keyboard alone can close the wall" {
  tab = open_page()
  for key in ["down", "down", "down", "left", "enter"] { tab.press_in(island, key) }
  expect key_of(tab) == closed_key
}

test "a space bar that's held down changes one block, however often it repeats" {
  tab = open_page()
  for key in ["down", "down", "down", "left"] { tab.press_in(island, key) }
  tab.key_down("space")
  expect tally(tab).starts_with("36 blocks")
  for _ in 0..3 {
    tab.key_repeat("space")
    expect tally(tab).starts_with("36 blocks")
  }

  tab.key_up("space")
  tab.press("space")
  expect tally(tab).starts_with("35 blocks")
}

test "a finger on the island gives up the mouse's drag there" {
  tab = open_page()
  aim_at(tab, pixel_of(spot(16.5, 16.5, 0.0)))
  tab.pointer_down()
  expect key_of(tab) != starter_key
  tab.finger_down(island, 400.0, 560.0)
  tab.finger_up()
  tab.pointer_up()
  expect key_of(tab) == starter_key and tab.is_disabled("Undo")
}

test "a finger that sets off up or down the island draws, since there's nothing there to scroll" {
  tab = open_page()
  (from, to) = (pixel_of(spot(19.5, 14.5, 0.0)), pixel_of(spot(19.5, 19.5, 0.0)))
  tab.finger_down(island, from.x, from.y)
  tab.finger_move(island, to.x, to.y)
  tab.finger_up()
  expect tally(tab) == "41 blocks · 10 named parts"
}

test "a pinch zooms about its middle, and a click still lands where it's aimed" {
  tab = open_page()
  tab.finger_down(island, 398.0, 400.0)
  tab.finger_down(island, 498.0, 400.0, finger: 2)
  tab.finger_move(island, 348.0, 400.0)
  tab.finger_move(island, 548.0, 400.0, finger: 2)
  tab.finger_up(finger: 2)
  tab.finger_up()
  click(tab, pixel_of(spot(14.5, 16.5, 0.0)) * 2.0 - canvas_middle)
  expect tab.attribute(css(".waystone .fill"), "d") == "M14 16h1v1h-1z"
}

test "the right button lays no stone" {
  tab = open_page()
  tab.right_click(island)
  expect key_of(tab) == starter_key
}

// From above, the island is drawn a little smaller so that it fits.
test "a click lands where it's aimed after each of the toolbar's changes of view" {
  (button, seen_by, zoom) = each(
    ("Turn left", Camera(yaw: -1.12), 1.0),
    ("Look from above", Camera(pitch: 1.35), 0.893),
    ("Zoom in", Camera(), 1.414),
  )
  tab = open_page()
  tab.click(button)
  wait(2s)
  unzoomed = pixel_of(spot(16.5, 16.5, 0.0), seen_by: seen_by)
  click(tab, canvas_middle + (unzoomed - canvas_middle) * zoom)
  expect tab.attribute(css(".waystone .fill"), "d") == "M16 16h1v1h-1z"
}

test "Show all brings back the first view" {
  tab = open_page()
  drag(tab, point(800.0, 80.0), point(700.0, 160.0))
  tab.click("Zoom in")
  tab.click("Show all")
  click(tab, pixel_of(spot(16.5, 16.5, 0.0)))
  expect tab.attribute(css(".waystone .fill"), "d") == "M16 16h1v1h-1z"
}

fn saved_stones(tab: BrowserTab) -> CellSet {
  code.decode((tab.stored(:local, "stones") else "").replace("\"", "")) else starter
}

// The plan marks the same cell as the ghost does.
fn ghost_cell(tab: BrowserTab) -> Cell {
  [x, y] = ["x", "y"].filter_map(name => tab.attribute(css("rect.cursor"), name)?.to_int()) else {
    panic("there's no ghost")
  }

  cell_at(x, y) else panic("the ghost is at sea")
}

fn expect_click_on_ghost(tab: BrowserTab) {
  wait(2s)
  (before, ghost) = (saved_stones(tab), ghost_cell(tab))
  tab.pointer_down()
  tab.pointer_up()
  after = saved_stones(tab)
  expect CellSet.matching(cell => before.has(cell) != after.has(cell)).cells() == [ghost]
}

test "after a click on top of a wall, the ghost shows where a second click would go" {
  tab = open_page()
  wait(2s)
  click(tab, pixel_of(spot(10.5, 7.5, 0.95)))
  expect_click_on_ghost(tab)
}

test "a click goes where the ghost is, whatever has changed under the resting pointer" {
  set_time_limit(120s)
  key = each("q", "e", "t", "ctrl+z")
  tab = open_page()
  drag_on_plan(tab, [(16, 15), (17, 15), (17, 16), (16, 16)])
  wait(2s)
  aim_at(tab, pixel_of(spot(17.0, 16.0, 3.5)))
  tab.press(key)
  expect_click_on_ghost(tab)
  expect_click_on_ghost(tab)
}

test "the arrow keys take the cursor from a resting pointer, until that moves again" {
  tab = open_page()
  aim_at(tab, pixel_of(spot(16.5, 16.5, 0.0)))
  tab.press_in(island, "right")
  wait(1s)
  expect ghost_cell(tab) == cell_at(17, 16)
  aim_at(tab, pixel_of(spot(16.6, 16.5, 0.0)))
  expect ghost_cell(tab) == cell_at(16, 16)
}
