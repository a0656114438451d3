import test_tabs { BrowserTab, css }
import ../helpers {
  click_plan, drag_on_plan, key_of, link_to, open_page, point_on_plan, store_castle, tally,
}
import ../rules/guide
import ../rules/islands { drawn, three_posterns }
import ./menu_helpers { choose }

with test_tabs

test "a discovery is announced once, moves the hint on, and outlasts the stone and a reload" {
  tab = open_page()
  expect tab.texts(css(".hint")) == ["One block, all by itself."]
  for _ in 0..4 { click_plan(tab, 1, 1) }
  expect tab.count(css(".toast")) == 1 and tab.has_text(css(".toast"), "Waystone discovered!")
  tab.reload()
  expect tab.texts(css(".hint")) == ["Close a ring of wall, corners and all."]
  tab.click("Forms found: 1 of 30")
  expect tab.texts(css(".found h3")) == ["Waystone"] and tab.count(css(".undiscovered")) == 29
}

test "a drag discovers only what it leaves standing, and a visit discovers nothing" {
  tab = open_page()
  choose(tab, "Visit an island abbey")
  drag_on_plan(tab, [(1, 1), (4, 1)])
  tab.click("Forms found: 1 of 30")
  expect tab.texts(css(".found h3")) == ["Rampart"]
}

// The forms as people's browsers have saved them, in the guidebook's order. These are written out
// so that renaming a form, which would lose that discovery, fails a test.
const saved_names = "waystone courtyard rampart tower gatehouse turret keep bailey well stables "
  + "great_hall bastion windmill chapel stone_circle cloister herb_garden lighthouse moat "
  + "wizards_tower tiltyard market orchard secret_garden palace forebuilding great_tower "
  + "curtain_wall great_gatehouse"

fn open_having_found(count: Int) -> BrowserTab {
  tab = open_page()
  names = saved_names.words().list()[..count].map(name => "\"{name}\"").join(",")
  tab.store(:local, "discoveries", "\{\"names\":[{names}]}")
  tab.reload()
  tab
}

test "saved discoveries are kept, and the hint is for the first form that's still to find" {
  tab = open_having_found(25)
  expect tab.texts(css(".hint")) == [guide.hint(:forebuilding)]
  tab.click("Forms found: 25 of 30")
  expect tab.count(css(".found")) == 25 and tab.count(css(".undiscovered")) == 5
}

test "someone who has found every form but the postern is shown its hint and its pattern" {
  tab = open_having_found(29)
  expect tab.texts(css(".hint")) == [guide.hint(:postern)]
  tab.click(css(".clue"))
  expect tab.attribute(css(".clue path"), "d")
    == "M7 7h1v1h-1zM8 7h1v1h-1zM10 7h1v1h-1zM11 7h1v1h-1z"
  tab.click("Forms found: 29 of 30")
  expect tab.count(css(".found")) == 29 and tab.texts(css(".hint")).last() == guide.hint(:postern)
}

test "opening a link to a castle with posterns discovers nothing" {
  tab = open_page(link_to(drawn(three_posterns)))
  expect key_of(tab).ends_with("Postern: 3 squares, Bailey: 25 squares")
  expect tab.texts(css(".key small"))[3] == "North postern, West postern, East postern"
  expect tab.is_visible("Forms found: 0 of 30")
}

test "laying its last block discovers the great tower, and opening a link to it doesn't" {
  tab = open_page(link_to(drawn("###..### ######## ###..###")))
  expect key_of(tab).starts_with("Great tower") and tab.is_visible("Forms found: 0 of 30")
  store_castle(tab, drawn("###..### ######## ###..##."))
  click_plan(tab, 12, 7)
  tab.click("Forms found: 1 of 30")
  expect tab.texts(css(".found h3")) == ["Great tower"]
}

test "a hint shows its pattern when asked, and the next hint is hidden again" {
  tab = open_page()
  tab.click(css(".clue"))
  expect tab.attribute(css(".clue path"), "d") == "M7 7h1v1h-1z"
  click_plan(tab, 1, 1)
  expect tab.count(css(".clue path")) == 0
}

test "the caption and the key name the part that's pointed at" {
  tab = open_page()
  point_on_plan(tab, 14, 10)
  expect tab.texts(css(".caption")) == ["East rampart · Sentries pace it in all weathers."]
  expect tab.texts(css(".pointed strong")) == ["Rampart"]
}

test "turning the page in the middle of a drag doesn't leave the drag stuck" {
  tab = open_page()
  point_on_plan(tab, 1, 1)
  tab.pointer_down()
  tab.press_in("Plan", "right")
  tab.pointer_up()
  expect tally(tab) == "35 blocks · 9 named parts"
}

test "pointing at a line of the key lights up just its parts" {
  tab = open_page()
  tab.hover(css(".key strong", text: "Turret"))
  expect tab.count(css(".consulted")) == 2 and tab.count(css(".consulted.turret")) == 2
}

test "a line of the key that went from under the pointer leaves no part lit" {
  tab = open_page()
  click_plan(tab, 10, 13)
  tab.hover(css(".key strong", text: "Courtyard"))
  tab.press("ctrl+z")
  point_on_plan(tab, 1, 1)
  tab.press("ctrl+shift+z")
  expect tab.count(css(".part.courtyard")) == 1 and tab.count(css(".consulted")) == 0
}

type Parting = pointer_moves | page_turns | other_tab_builds

test "a part is lit only while its line is pointed at, however the line and the pointer are parted" {
  way = Parting.all[each(0..3)]
  tab = open_page()
  click_plan(tab, 10, 13)
  line = css(".key strong", text: "Courtyard")
  tab.hover(line)
  expect tab.count(css(".consulted")) == 1
  match way {
    :pointer_moves => tab.hover("Help")
    :page_turns => tab.press_in("Plan", "left")
    :other_tab_builds => tab.store(:local, "stones", none)
  }

  tab.click("Plan")
  if not tab.is_visible(line) { click_plan(tab, 10, 13) }
  expect tab.is_visible(line) and tab.count(css(".consulted")) == 0
}
