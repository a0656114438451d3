// What the page's tests share.
import test_tabs { BrowserTab, css, open_blank_tab, role }
import ./picture/camera { Camera, Point, Spot, point }
import ./rules/code
import ./rules/grid { CellSet }
import ./rules/islands { drawn, fort }

pub const plan = role(:img, "Ground plan")
pub const island = css("#life")

// A low frame rate keeps the tests quick, since every frame has to be painted.
pub fn open_page(address: Str = "/") -> BrowserTab {
  tab = open_blank_tab()
  tab.resize(1280, 800)
  tab.set_frame_rate(5)
  tab.visit(address)
  tab
}

// Opens the page with Hartcombe Fort saved in it, and so with nothing to undo.
pub fn open_fort(width: Int = 1280, height: Int = 800, has_touch: Bool = false) -> BrowserTab {
  tab = open_blank_tab()
  if has_touch { tab.add_touch_screen() }
  tab.resize(width, height)
  tab.set_frame_rate(5)
  store_castle(tab, drawn(fort))
  tab.visit("/")
  tab
}

pub fn link_to(stones: CellSet) -> Text { "/?castle={code.encode(stones)}" }

// An open page hears this as another tab's work.
pub fn store_castle(tab: BrowserTab, stones: CellSet) {
  tab.store(:local, "stones", "\"{code.encode(stones)}\"")
}

// In a window of the usual size, the island's canvas is 896 by 800 pixels, and 29.5 cells across.
pub const canvas_middle = point(448.0, 400.0)
pub const pixels_per_cell = 896.0 / 29.5

// Where a spot is on that canvas, until the view is moved or zoomed.
pub fn pixel_of(aim: Spot, seen_by: Camera = Camera()) -> Point {
  canvas_middle + seen_by.project(aim) * pixels_per_cell
}

pub fn point_on_plan(tab: BrowserTab, x: Int, y: Int) {
  tab.point_at(plan, F64(x) + 0.5, F64(y) + 0.5)
}

pub fn click_plan(tab: BrowserTab, x: Int, y: Int) { drag_on_plan(tab, [(x, y)]) }

pub fn drag_on_plan(tab: BrowserTab, way: [(Int, Int)]) {
  point_on_plan(tab, way[0].0, way[0].1)
  tab.pointer_down()
  for (x, y) in way[1..] { point_on_plan(tab, x, y) }
  tab.pointer_up()
}

// The key to the plan, as in "Tower: 8 blocks, Courtyard: 35 squares".
pub fn key_of(tab: BrowserTab) -> Text {
  (titles, sizes) = (tab.texts(css(".key strong")), tab.texts(css(".key .size")))
  List.filled_by(titles.size, i => "{titles[i]}: {sizes[i]}").join(", ")
}

pub fn tally(tab: BrowserTab) -> Text { tab.texts(css(".title p")).join("") }

// The castle's name, and then each line of names in the key.
pub fn names_on(tab: BrowserTab) -> List<Text> { tab.texts(css(".title h2, .key small")) }

pub const starter_key = "Tower: 8 blocks, Turret: 2 blocks, Rampart: 25 blocks"

pub const closed_key =
  "Tower: 8 blocks, Turret: 2 blocks, Rampart: 26 blocks, Courtyard: 35 squares"

pub const fort_key = "Gatehouse: 8 blocks, Turret: 4 blocks, Rampart: 11 blocks, Bailey: 15 squares"

pub const fort_with_postern_key =
  "Gatehouse: 8 blocks, Turret: 4 blocks, Rampart: 10 blocks, Postern: 1 square, Bailey: 15 squares"
