// Turns clicks, presses and drags on the shelf and the pads into moves of the hand.
//
// The browser can report the end of one press three times, in this order, and at most one of the
// three places a toy:
// - `drop` ends a real drag, and leaves a Placing to the other two.
// - `lift_finger` ends a Placing that may get no click, and cancels the click if there is one.
// - `click_pad` ends any other Placing.
import browser
import page { Rect }
import extra/sortable/dragging

import ./boxes { covers }
import ./hand
import ./keeper
import ./preview
import ./rules/plan { Pad, Toy, pad_count }

// A press that began on a pad with a toy in the hand. However slow or unsteady it is, it counts as
// a click if it ends where the pad was.
data Placing { pad: Pad, box: Rect, began: MonotonicTime }

var placing: Placing? = none

// The toy that the latest drag began on.
var lifted: Toy? = none

pub live drag = dragging.drag<Toy>(
  on.lift: lift(value),
  on.follow: follow(),
  on.drop: drop(),
  on.cancel: leave_toys(),
)

pub fn press_toy(toy: Toy, handle: EventHandle) {
  @placing = none
  @drag.begin(toy, handle)
}

pub fn press_pad(pad: Pad, handle: EventHandle) {
  @placing = none
  if keeper.next_plan.floor.toys[pad] is some(toy) { @drag.begin(toy, handle) }
  if hand.held is some(toy) and page.rect("#pad-{pad}") is some(box) {
    // Another finger may be dragging this toy, and it has to stay in the hand over this pad.
    hand.pick_up(toy)
    @placing = Placing { pad, box, began: Clock.monotonic() }
  }
}

fn placing_at(x: F64, y: F64) -> Placing? {
  if @placing is some(it) and covers(it.box, x, y) { it } else { none }
}

fn is_drag_placing() -> Bool { placing_at(@drag.pointer.x, @drag.pointer.y) is not none }

fn lift(toy: Toy) {
  @lifted = toy
  follow()
}

// During a Placing, the pad's own toy is dragged only while it's off that pad.
fn follow() {
  hand.set_dragged(if is_drag_placing() { none } else { @lifted })
}

// A toy that's dropped anywhere but on a pad stays where it was.
fn drop() {
  if is_drag_placing() { return }
  for pad in 0..pad_count {
    box = page.rect("#pad-{pad}") else continue
    if covers(box, @drag.pointer.x, @drag.pointer.y) { hand.put_on(pad) }
  }

  leave_toys()
}

// Unlike the pointer's events, touchend still comes once the page has begun to scroll.
pub fn watch_pad(button: HTMLButtonElement) {
  button.on_touchend(event => lift_finger(button, event))
}

const quick_tap = 200ms

// A browser may send no click for a finger that has lingered or slid, so this stands in for it. A
// quick tap is left to its click, so that Stet drops the second half of a double tap.
fn lift_finger(button: HTMLButtonElement, event: browser.TouchEvent) {
  finger = event.changed_touches.first() else return
  press = placing_at(finger.client_x, finger.client_y) else return
  has_slid = not event.cancelable
  if not has_slid and Clock.monotonic() - press.began < quick_tap { return }
  click_pad(press.pad)

  // A real click would pick the toy up again, but it would also have moved the focus.
  if event.cancelable { event.prevent_default() }
  button.focus(prevent_scroll: true)
}

// A pad takes the toy that's held. To an empty hand, it gives the toy that it has.
pub fn click_pad(pad: Pad) {
  if hand.held is not none {
    hand.put_on(pad)
    leave_toys()
  } else if keeper.next_plan.floor.toys[pad] is some(toy) {
    hand.pick_up(toy)
  }
}

pub fn click_toy(toy: Toy) {
  if hand.held == toy { hand.let_go() } else { hand.pick_up(toy) }
}

// The keeper is done with the toys for now, so none is held, being placed or previewed.
pub fn leave_toys() {
  hand.let_go()
  @placing = none
  preview.look_away_from_toys()
}

pub fn stop_dragging() { @drag.stop() }
