import test_tabs { BrowserTab, css, open_blank_tab, role }
import ./rules/code
import ./rules/islands { drawn, fort }

// A low frame rate keeps the tests quick, since every frame has to be painted.
pub fn open_page(address: Str = "/") -> BrowserTab {
  tab = open_blank_tab()
  tab.resize(1280, 800)
  tab.set_frame_rate(5)
  tab.visit(address)
  tab
}

// Opens the page with Hartcombe Fort saved in it, and so with nothing to undo.
pub fn open_fort(width: Int = 1280, height: Int = 800, has_touch: Bool = false) -> BrowserTab {
  tab = open_blank_tab()
  if has_touch { tab.add_touch_screen() }
  tab.resize(width, height)
  tab.set_frame_rate(5)
  tab.store(:local, "stones", "\"{code.encode(drawn(fort))}\"")
  tab.visit("/")
  tab
}

pub const fort_key = "Gatehouse: 8 blocks, Turret: 4 blocks, Rampart: 11 blocks, Bailey: 15 squares"

pub fn point_on_plan(tab: BrowserTab, x: Int, y: Int) {
  tab.point_at(role(:img, "Ground plan"), F64(x) + 0.5, F64(y) + 0.5)
}

pub fn click_plan(tab: BrowserTab, x: Int, y: Int) { drag_on_plan(tab, [(x, y)]) }

pub fn drag_on_plan(tab: BrowserTab, way: [(Int, Int)]) {
  point_on_plan(tab, way[0].0, way[0].1)
  tab.pointer_down()
  for (x, y) in way[1..] { point_on_plan(tab, x, y) }
  tab.pointer_up()
}

// The key to the plan, as in "Tower: 8 blocks, Courtyard: 35 squares".
pub fn key_of(tab: BrowserTab) -> Text {
  (titles, sizes) = (tab.texts(css(".key strong")), tab.texts(css(".key .size")))
  List.filled_by(titles.size, i => "{titles[i]}: {sizes[i]}").join(", ")
}

pub fn tally(tab: BrowserTab) -> Text { tab.texts(css(".title p")).join("") }

pub const starter_key = "Tower: 8 blocks, Turret: 2 blocks, Rampart: 25 blocks"

pub const closed_key =
  "Tower: 8 blocks, Turret: 2 blocks, Rampart: 26 blocks, Courtyard: 35 squares"
