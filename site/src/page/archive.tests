// Taking down a castle when the browser has no room for its copy.
import test_tabs { BrowserTab, css }
import ../helpers { click_plan, fort_key, key_of, open_fort, open_page, tally }
import ../rules/islands { drawn, fort }
import ./menu_helpers { Way, begin_taking_down, offered, take_down }

with test_tabs

const for_good = "Take it down for good"
const fort_label = "Hartcombe Fort, 23 blocks"
const wall_label = "Thornmarch Wall, 3 blocks"

// This is all that Chromium lets a site keep, counting the keys.
const quota = 5 * 1024 * 1024

// What's saved can then be overwritten, but can grow by only `room` characters. Call this before
// the page has saved anything, since it then keeps a key that a test can't see.
fn fill_storage(tab: BrowserTab, room: Int = 0) {
  tab.store(:local, "filler", "")
  used = tab.stored_keys(:local).sum(key => key.size + (tab.stored(:local, key) else "").size)
  tab.store(:local, "filler", "x".repeat(quota - used - room))
}

test "with storage full, the castle stands until its owner agrees to lose it" {
  set_time_limit(120s)
  tab = open_fort()
  fill_storage(tab)
  take_down(tab, :clear)
  expect key_of(tab) == fort_key
  expect tab.has_text(css("dialog"), "Take down Hartcombe Fort for good?")
  expect tab.has_text(css("dialog"), "can’t keep a copy")
  tab.click("Keep it")
  tab.reload()
  expect key_of(tab) == fort_key
  take_down(tab, :clear)
  tab.click(for_good)
  expect tab.is_visible("An Empty Island")
  tab.reload()
  expect tab.is_visible("An Empty Island")
}

test "Undo brings back a castle that was taken down for good, and Redo doesn't ask again" {
  set_time_limit(120s)
  tab = open_fort()
  fill_storage(tab)
  take_down(tab, :clear)
  tab.click(for_good)
  tab.click("Undo")
  expect key_of(tab) == fort_key and tally(tab).starts_with("23 blocks")
  tab.click("Redo")
  expect tab.is_visible("An Empty Island") and tab.count(css("dialog")) == 0
}

type Room = plenty | none_left | too_little | refused

fn store_copy(tab: BrowserTab, rows: Str) {
  tab.store(:local, "archive", json.encode(Archive { codes: [code.encode(drawn(rows))] }))
}

// Another castle is under Bring back already.
fn open_with(room: Room) -> BrowserTab {
  tab = open_fort()
  store_copy(tab, "###")
  match room {
    :plenty => {}
    :none_left => fill_storage(tab)
    :too_little => fill_storage(tab, room: 123)
    :refused => tab.set_storage_full(true)
  }

  tab
}

test "however a castle is taken down, it can be brought back after a reload, or its owner is asked" {
  set_time_limit(240s)
  (way, room) = (Way.all[each(0..4)], Room.all[each(0..4)])
  tab = open_with(room)
  take_down(tab, way)
  if room == :plenty {
    expect tab.count(css("dialog")) == 0 and key_of(tab) != fort_key
    tab.reload()
    expect offered(tab) == [fort_label, wall_label]
    return
  }

  expect key_of(tab) == fort_key and tab.is_visible(for_good)
  tab.click("Keep it")
  expect key_of(tab) == fort_key and tab.is_disabled("Undo")
  take_down(tab, way)
  expect key_of(tab) == fort_key
  tab.click(for_good)
  expect key_of(tab) != fort_key and offered(tab) == [wall_label]
}

test "agreeing to lose a castle doesn't give up what another tab has built meanwhile" {
  set_time_limit(120s)
  tab = open_with(:none_left)
  other = open_page()
  take_down(tab, :clear)
  click_plan(other, 1, 1)
  tab.click(for_good)
  expect tally(tab).starts_with("24 blocks")
  tab.click("Keep it")
  expect tally(other).starts_with("24 blocks")
}

test "a double click on the first question, or Enter twice, doesn't answer the second" {
  set_time_limit(120s)
  tab = open_with(:none_left)
  begin_taking_down(tab, :clear)
  if each(true, false) {
    tab.double_click("Take it down")
  } else {
    tab.press_in("Take it down", "enter")
    tab.press("enter")
  }

  expect key_of(tab) == fort_key
}

test "a castle that's under Bring back already is taken down with one question, room or none" {
  set_time_limit(120s)
  tab = open_fort()
  store_copy(tab, fort)
  fill_storage(tab)
  take_down(tab, :clear)
  tab.reload()
  expect tab.is_visible("An Empty Island") and offered(tab) == [fort_label]
}

test "once there's room again there's one question, and other tabs' copies are kept too" {
  set_time_limit(120s)
  tab = open_fort()
  fill_storage(tab)
  take_down(tab, :clear)
  tab.click("Keep it")
  expect offered(tab) == []
  tab.store(:local, "filler", none)
  store_copy(tab, "###")
  take_down(tab, :clear)
  tab.reload()
  expect offered(tab) == [fort_label, wall_label]
    and tab.stored_keys(:local) == ["archive", "stones"]
}

test "a damaged Bring back with no room to set it aside doesn't pass for a copy" {
  set_time_limit(120s)
  tab = open_fort()
  tab.store(:local, "archive", "?".repeat(1000))
  fill_storage(tab, room: 200)
  take_down(tab, :clear)
  expect tab.is_visible(for_good)
  tab.reload()
  expect key_of(tab) == fort_key
}
