// Taking down a castle when the browser has no room for its copy.
import test_tabs { BrowserTab, css }
import ../helpers { click_plan, fort_key, key_of, link_to, open_fort, open_page, tally }
import ../rules/islands { drawn, fort }

with test_tabs

const for_good = "Take it down for good"

// This is all that Chromium lets a site keep, counting the keys.
const quota = 5 * 1024 * 1024

// What's saved can then be overwritten, but can grow by only `room` characters. Call this before
// the page has saved anything, since it then keeps a key that a test can't see.
fn fill_storage(tab: BrowserTab, room: Int = 0) {
  tab.store(:local, "filler", "")
  used = tab.stored_keys(:local).sum(key => key.size + (tab.stored(:local, key) else "").size)
  tab.store(:local, "filler", "x".repeat(quota - used - room))
}

fn clear(tab: BrowserTab) {
  tab.click("Castles")
  tab.click("Clear the island")
  tab.click("Take it down")
}

test "with storage full, the castle stands until its owner agrees to lose it" {
  set_time_limit(120s)
  tab = open_fort()
  fill_storage(tab)
  clear(tab)
  expect key_of(tab) == fort_key
  expect tab.has_text(css("dialog"), "Take down Hartcombe Fort for good?")
  expect tab.has_text(css("dialog"), "can’t keep a copy")
  tab.click("Keep it")
  tab.reload()
  expect key_of(tab) == fort_key
  clear(tab)
  tab.click(for_good)
  expect tab.is_visible("An Empty Island")
  tab.reload()
  expect tab.is_visible("An Empty Island")
}

test "Undo brings back a castle that was taken down for good, and Redo doesn't ask again" {
  set_time_limit(120s)
  tab = open_fort()
  fill_storage(tab)
  clear(tab)
  tab.click(for_good)
  tab.click("Undo")
  expect key_of(tab) == fort_key and tally(tab).starts_with("23 blocks")
  tab.click("Redo")
  expect tab.is_visible("An Empty Island") and tab.count(css("dialog")) == 0
}

type Way = clear | visit | link | bring_back
type Room = plenty | none_left | too_little | refused

fn store_copy(tab: BrowserTab, rows: Str) {
  tab.store(:local, "archive", json.encode(Archive { codes: [code.encode(drawn(rows))] }))
}

// Another castle is under Bring back already.
fn open_with(room: Room) -> BrowserTab {
  tab = open_fort()
  store_copy(tab, "###")
  match room {
    :plenty => {}
    :none_left => fill_storage(tab)
    :too_little => fill_storage(tab, room: 123)
    :refused => tab.set_storage_full(true)
  }

  tab
}

fn take_down(tab: BrowserTab, way: Way) {
  if way == :link { tab.visit(link_to(drawn("##.##"))) } else { tab.click("Castles") }

  match way {
    :clear => tab.click("Clear the island")
    :visit => tab.click("Visit an island abbey")
    :link => {}
    :bring_back => {
      tab.click("Bring back")
      tab.click(css("[role=menuitem]", showing: ", 3 blocks"))
    }
  }

  tab.click("Take it down")
}

// The sizes of the castles that Bring back offers, as in "23 blocks, 3 blocks".
fn offered(tab: BrowserTab) -> Text {
  tab.click("Castles")
  if tab.is_visible("Bring back") { tab.click("Bring back") }
  labels = tab.texts(css("[role=menuitem]", showing: "block"))
  while tab.is_visible("Clear the island") { tab.press("escape") }
  labels.map(label => (label.cut(',').1 else "").trim()).join(", ")
}

test "however a castle is taken down, it can be brought back after a reload, or its owner is asked" {
  set_time_limit(240s)
  (way, room) = (Way.all[each(0..4)], Room.all[each(0..4)])
  tab = open_with(room)
  take_down(tab, way)
  if room == :plenty {
    expect tab.count(css("dialog")) == 0 and key_of(tab) != fort_key
    tab.reload()
    expect offered(tab) == "23 blocks, 3 blocks"
    return
  }

  expect key_of(tab) == fort_key and tab.is_visible(for_good)
  tab.click("Keep it")
  expect key_of(tab) == fort_key and tab.is_disabled("Undo")
  take_down(tab, way)
  expect key_of(tab) == fort_key
  tab.click(for_good)
  expect key_of(tab) != fort_key and offered(tab) == "3 blocks"
}

test "agreeing to lose a castle doesn't give up what another tab has built meanwhile" {
  set_time_limit(120s)
  tab = open_with(:none_left)
  other = open_page()
  clear(tab)
  click_plan(other, 1, 1)
  tab.click(for_good)
  expect tally(tab).starts_with("24 blocks")
  tab.click("Keep it")
  expect tally(other).starts_with("24 blocks")
}

test "a double click on the first question, or Enter twice, doesn't answer the second" {
  set_time_limit(120s)
  tab = open_with(:none_left)
  tab.click("Castles")
  tab.click("Clear the island")
  if each(true, false) {
    tab.double_click("Take it down")
  } else {
    tab.press_in("Take it down", "enter")
    tab.press("enter")
  }

  expect key_of(tab) == fort_key
}

test "a castle that's under Bring back already is taken down with one question, room or none" {
  set_time_limit(120s)
  tab = open_fort()
  store_copy(tab, fort)
  fill_storage(tab)
  clear(tab)
  tab.reload()
  expect tab.is_visible("An Empty Island") and offered(tab) == "23 blocks"
}

test "once there's room again there's one question, and other tabs' copies are kept too" {
  set_time_limit(120s)
  tab = open_fort()
  fill_storage(tab)
  clear(tab)
  tab.click("Keep it")
  expect offered(tab) == ""
  tab.store(:local, "filler", none)
  store_copy(tab, "###")
  clear(tab)
  tab.reload()
  expect offered(tab) == "23 blocks, 3 blocks" and tab.stored_keys(:local) == ["archive", "stones"]
}

test "a damaged Bring back with no room to set it aside doesn't pass for a copy" {
  set_time_limit(120s)
  tab = open_fort()
  tab.store(:local, "archive", "?".repeat(1000))
  fill_storage(tab, room: 200)
  clear(tab)
  expect tab.is_visible(for_good)
  tab.reload()
  expect key_of(tab) == fort_key
}
