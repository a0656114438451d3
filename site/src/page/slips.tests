// A hand that presses one square of the plan seldom keeps quite still.
import test_tabs { BrowserTab, css }
import ../helpers { fort_key, fort_with_postern_key, key_of, open_fort, plan, tally }

with test_tabs

type Hand = mouse | finger

fn open_for(hand: Hand) -> BrowserTab {
  if hand == :mouse { open_fort() } else { open_fort(width: 390, height: 844, has_touch: true) }
}

// One pixel, in the plan's squares.
fn pixel(tab: BrowserTab) -> F64 { 22.0 / tab.bounding_box(plan).width }

fn slide(tab: BrowserTab, hand: Hand, x: F64, y: F64, dx: F64, dy: F64) {
  if hand == :mouse {
    tab.point_at(plan, x, y)
    tab.pointer_down()
    tab.point_at(plan, x + dx, y + dy)
    tab.pointer_up()
  } else {
    tab.finger_down(plan, x, y)
    tab.finger_move(plan, x + dx, y + dy)
    tab.finger_up()
  }
}

test "a press at a square's edge that slips into the next cuts a postern, and a drag takes both" {
  set_time_limit(120s)
  hand = Hand.all[each(0..2)]
  tab = open_for(hand)
  for slip in [1.0, 3.0] {
    slide(tab, hand, 9.0 - 0.6 * pixel(tab), 5.5, slip * pixel(tab), 0.0)
    expect key_of(tab) == fort_with_postern_key and tally(tab).starts_with("22 blocks")
    tab.click("Undo")
  }

  slide(tab, hand, 8.5, 5.5, 1.0, 0.0)
  expect tally(tab).starts_with("21 blocks")
}

// The island forgives four pixels of a mouse, and ten of a finger.
test "a slip over any edge or corner changes just the square that was pressed, until it's a drag" {
  set_time_limit(120s)
  (hand, forgiven) = each((Hand.mouse, 4.0), (Hand.finger, 10.0))
  tab = open_for(hand)
  (inset, slip) = (0.5 - pixel(tab), (forgiven - 0.5) * pixel(tab))
  for way in 0..9 {
    (dx, dy) = (F64(way % 3 - 1), F64(way / 3 - 1))
    along = slip / max((dx * dx + dy * dy).sqrt(), 1.0)
    slide(tab, hand, 16.5 + dx * inset, 12.5 + dy * inset, dx * along, dy * along)
    expect (way, key_of(tab).contains("Waystone: 1 block")) == (way, true)
    expect tab.attribute(css(".waystone .fill"), "d") == "M16 12h1v1h-1z"
    tab.press("ctrl+z")
    expect key_of(tab) == fort_key
  }

  slide(tab, hand, 16.5 + inset, 12.5, (forgiven + 1.0) * pixel(tab), 0.0)
  expect tally(tab).starts_with("25 blocks")
}

// Chromium starts to scroll at about 15 pixels, and leaves a shorter swipe to the page.
test "a finger that goes further than a slip up or down the plan changes no stone, however short" {
  set_time_limit(120s)
  tab = open_for(:finger)
  for pixels in [-11.0, 11.0, -14.0, 14.0, -17.0, 17.0] {
    slide(tab, :finger, 5.5, 7.5, 3.0 * pixel(tab), pixels * pixel(tab))
    expect (pixels, key_of(tab)) == (pixels, fort_key) and tab.is_disabled("Undo")
  }
}

test "a finger that was down when the guidebook's page turned doesn't make a drag of the next slip" {
  set_time_limit(120s)
  tab = open_for(:finger)
  tab.finger_down(plan, 1.5, 1.5)
  tab.press_in("Plan", "right")
  tab.finger_up()
  tab.click("Plan")
  slide(tab, :finger, 9.0 - 0.6 * pixel(tab), 5.5, 3.0 * pixel(tab), 0.0)
  expect key_of(tab) == fort_with_postern_key
}
