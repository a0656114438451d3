import test_tabs { BrowserTab, css, open_tab }
import ../helpers {
  click_plan, closed_key, fort_key, key_of, link_to, names_on, open_fort, open_page, starter_key,
  store_castle, tally,
}
import ../rules/islands { drawn, fort }
import ./menu_helpers { Way, begin_taking_down, choose, choose_to_bring_back, offered, take_down }

with test_tabs

test "a link shows the same castle, with the same names, in a friend's browser" {
  tab = open_page()
  click_plan(tab, 10, 13)
  choose(tab, "Copy a link to this castle")
  link = tab.copied() else ""
  friend = open_tab("/?{link.cut('?').1 else ""}", browser: "friend")
  expect key_of(friend) == closed_key
  expect names_on(friend) == names_on(tab)
  expect not friend.address().contains("castle")
}

test "a link asks before it replaces someone's work" {
  tab = open_page()
  click_plan(tab, 10, 13)
  begin_taking_down(tab, :link)
  tab.click("Keep it")
  expect key_of(tab) == closed_key
}

test "a link to the castle that's standing asks nothing, and leaves nothing to undo or bring back" {
  tab = open_fort()
  tab.visit(link_to(drawn(fort)))
  expect key_of(tab) == fort_key and tab.count(css("dialog")) == 0 and tab.is_disabled("Undo")
  tab.click("Castles")
  expect tab.is_visible("Clear the island") and not tab.is_visible("Bring back")
}

test "a damaged link changes nothing" {
  tab = open_page("/?castle=12ab")
  expect tab.is_visible("That link is damaged, so its castle can’t be opened.")
  expect key_of(tab) == starter_key
}

test "a cleared island can be brought back" {
  tab = open_page()
  click_plan(tab, 10, 13)
  take_down(tab, :clear)
  expect tab.is_visible("An Empty Island") and tally(tab) == "0 blocks · 0 named parts"
  tab.click("Undo")
  expect key_of(tab) == closed_key
}

test "the abbey's key lists all that stands there" {
  tab = open_page()
  choose(tab, "Visit an island abbey")
  expect key_of(tab)
    == "Lighthouse: 4 blocks, Cloister: 48 blocks, Great hall: 10 blocks, "
      + "Chapel: 7 blocks, Windmill: 5 blocks, Turret: 3 blocks, Rampart: 24 blocks, "
      + "Stone circle: 4 blocks, Herb garden: 16 squares, Orchard: 49 squares"
}

fn bring_back_closed_starter(tab: BrowserTab) {
  choose_to_bring_back(tab, 36)
  agree_if_asked(tab)
}

fn agree_if_asked(tab: BrowserTab) {
  if tab.is_visible("Take it down") { tab.click("Take it down") }
}

test "a castle that's taken down for a link in a new tab outlasts a click in the old tab" {
  set_time_limit(120s)
  tab = open_page()
  click_plan(tab, 10, 13)
  other = open_page(link_to(CellSet.of([0])))
  other.click("Take it down")
  click_plan(tab, 2, 2)
  bring_back_closed_starter(tab)
  expect key_of(tab) == closed_key and key_of(other) == closed_key
}

type Sequel = reload | other_tab | more_links

fn open_link_to(tab: BrowserTab, stones: CellSet) {
  tab.visit(link_to(stones))
  agree_if_asked(tab)
}

test "a castle can be got back, however it was taken down and whatever happened next" {
  set_time_limit(120s)
  (way, sequel) = (each(Way.clear, Way.visit, Way.link), Sequel.all[each(0..3)])
  tab = open_page()
  click_plan(tab, 10, 13)
  take_down(tab, way)
  match sequel {
    :reload => tab.reload()
    :other_tab => store_castle(tab, CellSet.of([1]))
    :more_links => for count in 2..5 { open_link_to(tab, CellSet.matching(cell => cell < count)) }
  }

  expect key_of(tab) != closed_key
  bring_back_closed_starter(tab)
  expect key_of(tab) == closed_key
}

test "each castle that was taken down is listed once, latest first, but no ready-made one is" {
  tab = open_page()
  (one, two) = (CellSet.of([0]), CellSet.of([0, 1]))
  for stones in [two, one, two, Sample.abbey.stones(), CellSet()] { open_link_to(tab, stones) }
  expect offered(tab) == ["Ashcliff Wall, 2 blocks", "Ashcliff Stones, 1 block"]
}
