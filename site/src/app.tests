import test_tabs { BrowserTab, css, open_blank_tab, wait }
import ./helpers {
  click_plan, closed_key, drag_on_plan, fort_key, fort_with_postern_key, key_of, link_to, names_on,
  open_fort, open_page, point_on_plan, starter_key, tally,
}

import ./page/menu_helpers { choose }
import ./rules/grid { CellSet, column, row }
import ./rules/islands { drawn, thick_walls, two_courtyards }

with test_tabs

// README.md walks a newcomer through these clicks.
test "a first visit's watch becomes a court, and is a watch again once a postern is cut" {
  tab = open_page()
  expect names_on(tab)[0] == "Ashford Watch"
  click_plan(tab, 10, 13)
  expect names_on(tab)[0] == "Thornwick Court" and names_on(tab).last() == "Pilgrim courtyard"
  click_plan(tab, 10, 7)
  expect names_on(tab)[0] == "Ashford Watch"
  expect names_on(tab)[4..] == ["North postern", "Raven bailey"]
  tab.click("Undo")
  expect names_on(tab)[0] == "Thornwick Court"
}

test "closing the wall makes a courtyard, which is gone as soon as a block is pressed" {
  tab = open_page()
  expect key_of(tab) == starter_key and tally(tab) == "35 blocks · 9 named parts"
  click_plan(tab, 10, 13)
  expect key_of(tab) == closed_key and tally(tab) == "36 blocks · 9 named parts"
  (x, opened) = each((7, starter_key), (10, "{starter_key}, Postern: 1 square, Bailey: 35 squares"))
  point_on_plan(tab, x, 7)
  tab.pointer_down()
  expect key_of(tab) == opened
}

test "two courtyards lose their names as soon as a gate joins them, and Undo gives those back" {
  tab = open_page(link_to(drawn(two_courtyards)))
  point_on_plan(tab, 9, 9)
  tab.pointer_down()
  expect key_of(tab).starts_with("Gatehouse: 8 blocks") and not key_of(tab).contains("Courtyard")
  expect key_of(tab).ends_with("Bailey: 30 squares")
  expect tab.texts(css(".title h2"))[0].ends_with(" Fort")
  tab.pointer_up()
  tab.click("Undo")
  expect key_of(tab).ends_with("Courtyard: 31 squares")
  expect tab.texts(css(".key small")).last() == "Lantern courtyard, Harvest courtyard"
}

test "a castle with thick walls has a bailey just while its great gate is clear and its wall whole" {
  tab = open_page(link_to(drawn(thick_walls)))
  gated = "Great gatehouse: 18 blocks, Great tower: 36 blocks, Curtain wall:"
  expect key_of(tab) == "{gated} 42 blocks, Bailey: 33 squares"
  expect tab.texts(css(".title h2"))[0].ends_with(" Castle")
  expect tab.texts(css(".label"))
    == ["1", "2", "2", "2", "2", "3 Curtain wall", "3", "3", "3", "3", "4 Bailey"]
  click_plan(tab, 13, 12)
  expect key_of(tab)
    == "Great tower: 54 blocks, Curtain wall: 42 blocks, Rampart: 1 block, Courtyard: 34 squares"
  tab.pointer_down()
  expect key_of(tab) == "{gated} 42 blocks, Bailey: 33 squares"
  tab.pointer_up()
  drag_on_plan(tab, [(13, 6), (13, 7)])
  expect key_of(tab) == "{gated} 40 blocks"
}

test "a back door leaves the bailey standing, until it's clicked shut or made wider" {
  tab = open_fort()
  names = tab.texts(css(".key small"))
  expect key_of(tab) == fort_key
  click_plan(tab, 8, 5)
  expect key_of(tab) == fort_with_postern_key and tab.texts(css(".key small"))[3] == "North postern"
  expect tab.has_text(css(".toast"), "Postern discovered!")
  expect tab.attribute(css(".postern .fill"), "d") == "M8 5h1v1h-1z"
  expect tab.texts(css(".label.postern")) == ["4"]
  for x in [6, 9] {
    expect tab.count(css(`.rampart .fill[d="` + "M{x} 5h1v1h-1zM{x + 1} 5h1v1h-1z" + `"]`)) == 1
  }

  click_plan(tab, 8, 5)
  expect key_of(tab) == fort_key and tab.texts(css(".key small")) == names
  tab.click("Undo")
  expect key_of(tab) == fort_with_postern_key
  click_plan(tab, 7, 5)
  expect key_of(tab) == "Gatehouse: 8 blocks, Turret: 3 blocks, Rampart: 10 blocks"
}

// The caption's name for the part on this square.
fn name_at(tab: BrowserTab, x: Int, y: Int) -> Text {
  point_on_plan(tab, x, y)
  tab.texts(css(".caption strong")).join("")
}

test "a postern between the royal seat's tiltyard and its market changes only the tiltyard" {
  tab = open_page()
  choose(tab, "Visit a royal seat")
  whole = key_of(tab)
  expect whole.contains("Tiltyard: 35 squares")
  click_plan(tab, 11, 16)
  expect name_at(tab, 11, 16) == "South postern" and names_on(tab)[0] == "Fernmarch Palace"
  expect key_of(tab).ends_with(
    "Postern: 1 square, Secret garden: 6 squares, Courtyard: 101 squares, "
      + "Market: 30 squares, Bailey: 35 squares"
  )
  tab.click("Undo")
  expect key_of(tab) == whole
}

test "the key lists three of eleven posterns, and the caption gives the others their numerals" {
  tab = open_page(link_to(drawn("##.## . ".repeat(11), top: 0)))
  expect names_on(tab).last() == "Middle postern, Middle postern II, Middle postern III and 8 more"
  expect [16, 18, 20].map(y => name_at(tab, 7, y))
    == ["Middle postern IX", "Middle postern X", "Middle postern XI"]
}

test "the plan draws and labels each part where it stands" {
  tab = open_page()
  click_plan(tab, 10, 13)
  click_plan(tab, 1, 2)
  expect tab.texts(css(".label"))
    == ["1", "1", "2", "2", "3 Rampart", "3", "3", "3 Rampart", "4", "5 Courtyard"]
  expect tab.attribute(css(".waystone .fill"), "d") == "M1 2h1v1h-1z"
  expect tab.attribute(css(".waystone .outline"), "d") == "M1 2h1M1 3h1M1 2v1M2 2v1"
  expect tab.attribute(css(".label.courtyard"), "x") == "10.5"
  expect tab.attribute(css(".label.waystone"), "y") == "2.5"
  expect tab.texts(css(".key .numeral")) == ["1", "2", "3", "4", "5"]
}

test "the key names each part, and counts a gatehouse's blocks without its opening" {
  tab = open_page()
  expect tab.texts(css(".key small"))[1] == "South-west turret, South-east turret"
  drag_on_plan(tab, [(8, 17), (9, 17), (9, 18), (8, 18)])
  drag_on_plan(tab, [(11, 17), (12, 17), (12, 18), (11, 18)])
  expect key_of(tab) == "Gatehouse: 8 blocks, {starter_key}"
  expect tab.texts(css(".key small"))[0] == "South gatehouse"
  expect tab.texts(css(".key small"))[3] == "North rampart, West rampart, East rampart and 2 more"
  expect tab.attribute(css(".opening"), "d") == "M10 17h1v1h-1zM10 18h1v1h-1z"
}

test "a drag that leaves the plan stops at the shore" {
  tab = open_page()
  drag_on_plan(tab, [(3, 20), (-4, 20)])
  point_on_plan(tab, 8, 20)
  expect tally(tab) == "39 blocks · 10 named parts"
}

test "nightfall darkens the sea, and morning brings it back" {
  tab = open_page()
  tab.click("Nightfall")
  wait(1s)
  expect tab.color_at(css("#scene"), 880.0, 10.0).g < 70
  tab.press("n")
  wait(1s)
  expect tab.color_at(css("#scene"), 880.0, 10.0).g == 0x93
}

test "the page and its toolbar fit a phone" {
  tab = open_blank_tab()
  tab.add_touch_screen()
  tab.resize(360, 740)
  tab.visit("/")
  tools = tab.bounding_box(css(".toolbar"))
  expect tools.x + tools.width <= 360.0 and not tab.overflows_horizontally(css("html"))
}

test "an island that's full of stone, of lone blocks or of posterns can still be built on" {
  (stones, left) = each(
    (CellSet.matching(_ => true), "483 blocks · 1 named part"),
    (
      CellSet.matching(cell => column(cell) % 2 == 0 and row(cell) % 2 == 0),
      "120 blocks · 120 named parts",
    ),
    (
      CellSet.matching(cell => column(cell) % 3 != 2 and row(cell) % 2 == 0),
      "164 blocks · 153 named parts",
    ),
  )
  tab = open_page(link_to(stones))
  wait(1s)
  click_plan(tab, 0, 0)
  wait(1s)
  expect tally(tab) == left
}

test "random clicks and reloads break nothing" {
  set_time_limit(120s)
  open_page().run_random_steps(30)
}
