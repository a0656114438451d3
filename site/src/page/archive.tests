// Taking down a castle when the browser has no room for its copy.
import test_tabs { BrowserTab, css, role }
import ../helpers { fort_key, key_of, open_fort, tally }
import ../rules/islands { drawn }

with test_tabs

const for_good = "Take it down for good"

// This is all that Chromium lets a site keep, counting the keys.
const quota = 5 * 1024 * 1024

// What's saved can then be overwritten, but can grow by only `room` characters.
fn fill_storage(tab: BrowserTab, room: Int = 0) {
  tab.store(:local, "filler", "")
  used = tab.stored_keys(:local).sum(key => key.size + (tab.stored(:local, key) else "").size)
  tab.store(:local, "filler", "x".repeat(quota - used - room))
}

fn clear(tab: BrowserTab) {
  tab.click("Castles")
  tab.click("Clear the island")
  tab.click("Take it down")
}

test "with storage full, the castle stands until its owner agrees to lose it" {
  set_time_limit(120s)
  tab = open_fort()
  fill_storage(tab)
  clear(tab)
  expect key_of(tab) == fort_key
  expect tab.has_text(css("dialog"), "Take down Hartcombe Fort for good?")
  expect tab.has_text(css("dialog"), "can’t keep a copy")
  tab.click("Keep it")
  tab.reload()
  expect key_of(tab) == fort_key
  clear(tab)
  tab.click(for_good)
  expect tab.is_visible("An Empty Island")
  tab.reload()
  expect tab.is_visible("An Empty Island")
}
