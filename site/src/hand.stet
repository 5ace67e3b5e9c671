// The toy that the keeper has picked up, by a click or by dragging it.
import browser
import page { Rect }
import extra/sortable/dragging

import ./keeper
import ./preview
import ./rules/plan { Pad, Toy, pad_count }

pub var held: Toy? = none

// A press that began on a pad with a toy in the hand puts it there, if it ends where the pad was.
data Placing { toy: Toy, pad: Pad, box: Rect, began: MonotonicTime }

var placing: Placing? = none

fn placing_at(x: F64, y: F64) -> Placing? {
  if @placing is some(it) and covers(it.box, x, y) { it } else { none }
}

fn covers(box: Rect, x: F64, y: F64) -> Bool {
  0.0 <= x - box.x < box.width and 0.0 <= y - box.y < box.height
}

var dragged: Toy? = none

pub live drag = dragging.drag<Toy>(
  on.lift: lift(value),
  on.follow: follow(),
  on.drop: drop(),
  on.cancel: let_go(),
)

pub fn press_toy(toy: Toy, handle: EventHandle) {
  @placing = none
  @drag.begin(toy, handle)
}

pub fn press_pad(pad: Pad, handle: EventHandle) {
  @placing = none
  if keeper.next_plan.floor.toys[pad] is some(toy) { @drag.begin(toy, handle) }
  if @held is some(toy) and page.rect("#pad-{pad}") is some(box) {
    @placing = Placing { toy, pad, box, began: Clock.monotonic() }
  }
}

fn lift(toy: Toy) {
  @dragged = toy
  follow()
}

// A pad's toy takes the place of the one in the hand only while it's dragged off that pad.
fn follow() {
  @held = placing_at(@drag.pointer.x, @drag.pointer.y)?.toy else @dragged
}

const quick_tap = 200ms

// A quick tap is left to its click, but a browser may send none for a finger that has lingered or
// slid. Returns whether a toy was put on a pad.
pub fn lift_finger(x: F64, y: F64, has_slid: Bool) -> Bool {
  press = placing_at(x, y) else return false
  if not has_slid and Clock.monotonic() - press.began < quick_tap { return false }
  touch_pad(press.pad)
  true
}

pub fn let_go() {
  @held = none
  @placing = none
  preview.look_away_from_toys()
}

pub fn interrupt() {
  @drag.stop()
  let_go()
}

pub fn pick_up_or_let_go(toy: Toy) {
  @held = if @held == toy { none } else { toy }
}

// A pad takes the toy that's held. To an empty hand, it gives the toy that it has.
pub fn touch_pad(pad: Pad) {
  if @held is some(toy) {
    keeper.place(toy, pad)
    let_go()
  } else {
    @held = keeper.next_plan.floor.toys[pad]
  }
}

// A toy that's dropped anywhere but on a pad stays where it was.
fn drop() {
  (x, y) = (@drag.pointer.x, @drag.pointer.y)

  // This was no drag after all, and its click or `lift_finger` comes next.
  if placing_at(x, y) is not none { return }
  for pad in 0..pad_count {
    box = page.rect("#pad-{pad}") else continue
    if covers(box, x, y) { touch_pad(pad) }
  }

  let_go()
}
