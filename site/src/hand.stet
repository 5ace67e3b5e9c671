// The toy that the keeper has picked up, by a click or by dragging it, and what they're looking at.
import browser
import page { Rect }
import extra/sortable/dragging

import ./keeper
import ./rules/games { Game, Offer, game_on }
import ./rules/plan { Pad, Toy, pad_count }

pub var held: Toy? = none

// A game's row is reached by Tab or a tap, and the pointer may be somewhere else meanwhile.
pub type Look = pointed_toy(Toy) | pointed_row(Offer) | reached_row(Offer)

fn is_by_pointer(look: Look) -> Bool { look is not :reached_row(_) }

// The pointer and the focus each have at most one, and the later is last.
var looks: List<Look> = []

// From when previews are ended until the pointer next moves, what's under it wasn't asked for.
var is_pointer_idle = false

// The X-ray previews this game.
pub live considered: Game? = if @held is some(toy) {
  game_on(toy)
} else {
  @looks.last_where(look => not (@is_pointer_idle and is_by_pointer(look))).map(game_in)
}

fn game_in(look: Look) -> Game {
  match look {
    :pointed_toy(toy) => game_on(toy)
    :pointed_row(offer) | :reached_row(offer) => offer.game
  }
}

// A press that began on a pad with a toy in the hand puts it there, if it ends where the pad was.
data Placing { toy: Toy, pad: Pad, box: Rect, began: MonotonicTime }

var placing: Placing? = none

fn placing_at(x: F64, y: F64) -> Placing? {
  if @placing is some(it) and covers(it.box, x, y) { it } else { none }
}

fn covers(box: Rect, x: F64, y: F64) -> Bool {
  0.0 <= x - box.x < box.width and 0.0 <= y - box.y < box.height
}

var dragged: Toy? = none

pub live drag = dragging.drag<Toy>(
  on.lift: lift(value),
  on.follow: follow(),
  on.drop: drop(),
  on.cancel: let_go(),
)

pub fn press_toy(toy: Toy, handle: EventHandle) {
  @placing = none
  @drag.begin(toy, handle)
}

pub fn press_pad(pad: Pad, handle: EventHandle) {
  @placing = none
  if keeper.next_plan.floor.toys[pad] is some(toy) { @drag.begin(toy, handle) }
  if @held is some(toy) and page.rect("#pad-{pad}") is some(box) {
    @placing = Placing { toy, pad, box, began: Clock.monotonic() }
  }
}

fn lift(toy: Toy) {
  @dragged = toy
  follow()
}

// A pad's toy takes the place of the one in the hand only while it's dragged off that pad.
fn follow() {
  @held = placing_at(@drag.pointer.x, @drag.pointer.y)?.toy else @dragged
}

const quick_tap = 200ms

// A quick tap is left to its click, but a browser may send none for a finger that has lingered or
// slid. Returns whether a toy was put on a pad.
pub fn lift_finger(x: F64, y: F64, has_slid: Bool) -> Bool {
  press = placing_at(x, y) else return false
  if not has_slid and Clock.monotonic() - press.began < quick_tap { return false }
  touch_pad(press.pad)
  true
}

pub fn let_go() {
  @held = none
  @placing = none
  @looks.retain(look => look is not :pointed_toy(_))
}

pub fn look_at(look: Look) {
  @looks.retain(other => is_by_pointer(other) != is_by_pointer(look))
  @looks.push(look)
}

pub fn look_away(look: Look) { @looks.retain(other => other != look) }

pub fn end_previews() {
  @drag.stop()
  let_go()
  @looks.clear()
  @is_pointer_idle = true
}

// A move that's pressed down may still be dragging the slider.
pub fn move_pointer(handle: EventHandle) {
  if browser.event_of(handle)?.as<MouseEvent>()?.buttons == 0 { @is_pointer_idle = false }
}

pub fn pick_up_or_let_go(toy: Toy) {
  @held = if @held == toy { none } else { toy }
}

// A pad takes the toy that's held. To an empty hand, it gives the toy that it has.
pub fn touch_pad(pad: Pad) {
  if @held is some(toy) {
    keeper.place(toy, pad)
    let_go()
  } else {
    @held = keeper.next_plan.floor.toys[pad]
  }
}

// A toy that's dropped anywhere but on a pad stays where it was.
fn drop() {
  (x, y) = (@drag.pointer.x, @drag.pointer.y)

  // This was no drag after all, and its click or `lift_finger` comes next.
  if placing_at(x, y) is not none { return }
  for pad in 0..pad_count {
    box = page.rect("#pad-{pad}") else continue
    if covers(box, x, y) { touch_pad(pad) }
  }

  let_go()
}
