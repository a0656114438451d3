// Decides what a press does to the stones. The island and the plan only say which cell it's on.
//
// - A *click* changes the cell that was pressed. So does a *slip*, which moves no further than
//   extra/gestures allows a tap to: four pixels for a mouse, and ten for a finger.
// - A *drag* goes further, and draws a stroke on from that cell.
// - A *swipe* is a finger that sets off up or down the plan. It scrolls, and changes no stone.
// - A *pinch* is two fingers anywhere on the page, or any two pointers on the island. It gives up
//   the stroke that the first had begun.
import browser
import extra/gestures { Motion, Pointers }
import ../rules/grid { Cell }
import ./building

pub type Surface = island | plan

// The pointers that are down on one surface, and whether the latest has gone further than a slip.
data Hand { pointers: Pointers = Pointers.new(), has_set_off: Bool = false }

var hands = Surface.all.map(_ => Hand {})

// The pointer that began the stroke, on either surface. No other can go on with it, or finish it.
var drawer = 0

pub fn is_pressed(surface: Surface) -> Bool { @hands[Int(surface)].pointers.count() > 0 }

// This hears every press on the page, after the surface that it's on has.
pub fn notice_second_finger(event: PointerEvent) {
  if not event.touch { return }
  if browser.event_of(event.handle)?.as<browser.PointerEvent>()?.is_primary == false {
    building.cancel_stroke()
  }
}

// `find_cell` is only called for a press that can draw.
pub fn press(surface: Surface, event: PointerEvent, find_cell: fn() -> Cell?) {
  // The other buttons move the island's view, and do nothing on the plan.
  is_main_button = event.button == 0
  if surface == :plan and not is_main_button { return }
  edit hand = @hands[Int(surface)]
  hand.pointers.press(event)
  hand.has_set_off = false
  is_pinch = surface == :island and hand.pointers.count() > 1
  if is_pinch { return building.cancel_stroke() }
  if is_main_button and find_cell() is some(cell) and not building.is_drawing {
    @drawer = event.id
    building.begin_stroke(cell)
  }
}

// Returns the motion if no stroke is being drawn, so that the island can move its view instead.
pub fn move(surface: Surface, event: PointerEvent, cell: Cell) -> ignorable Motion? {
  edit hand = @hands[Int(surface)]

  // A pointer that only hovers or slips has no motion.
  motion = try hand.pointers.move(event)
  is_setting_off = not replace(edit hand.has_set_off, true)

  // A swipe is given up here, since it may stop before the browser takes over to scroll.
  is_swipe = surface == :plan and event.touch and is_setting_off and is_up_or_down(motion)
  if is_swipe { building.cancel_stroke() }
  if not building.is_drawing { return motion }
  building.point_at(cell)
  if event.id == @drawer { building.extend_stroke(cell) }
  none
}

fn is_up_or_down(motion: Motion) -> Bool { motion.dy.abs() >= motion.dx.abs() }

pub fn lift(surface: Surface, event: PointerEvent) {
  @hands[Int(surface)].pointers.lift(event)
  if event.id == @drawer { building.finish_stroke() }
}

// The browser has taken the pointer over, as it does to scroll.
pub fn cancel(surface: Surface, event: PointerEvent) {
  @hands[Int(surface)].pointers.cancel(event)
  building.cancel_stroke()
}

// A surface that was taken off the page never heard its pointers lift.
pub fn start_afresh(surface: Surface) { @hands[Int(surface)] = Hand {} }
