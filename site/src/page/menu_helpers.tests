// How the tests take a castle down, and bring one back.
import test_tabs { BrowserTab, css }
import ../helpers { link_to }
import ../rules/grid { CellSet }

// The ways of putting another castle in the place of the one that stands. To `bring_back`, there
// has to be one of three blocks under Bring back.
pub type Way = clear | visit | link | bring_back

// This leaves the page's question open.
pub fn begin_taking_down(tab: BrowserTab, way: Way) {
  match way {
    :clear => choose(tab, "Clear the island")
    :visit => choose(tab, "Visit an island abbey")
    :link => tab.visit(link_to(CellSet.of([0])))
    :bring_back => choose_to_bring_back(tab, 3)
  }
}

pub fn take_down(tab: BrowserTab, way: Way) {
  begin_taking_down(tab, way)
  tab.click("Take it down")
}

pub fn choose(tab: BrowserTab, item: Str) {
  tab.click("Castles")
  tab.click(item)
}

pub fn choose_to_bring_back(tab: BrowserTab, blocks: Int) {
  open_bring_back(tab)
  tab.click(css("[role=menuitem]", showing: ", {blocks} blocks"))
}

// The castles that Bring back offers, as in "Hartcombe Fort, 23 blocks".
pub fn offered(tab: BrowserTab) -> List<Text> {
  open_bring_back(tab)
  labels = tab.texts(css("[role=menuitem]", showing: "block"))
  while tab.is_visible("Clear the island") { tab.press("escape") }
  labels
}

// The menu has no Bring back until a castle has been taken down.
fn open_bring_back(tab: BrowserTab) {
  tab.click("Castles")
  if tab.is_visible("Bring back") { tab.click("Bring back") }
}
