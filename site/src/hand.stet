// The toy that the keeper has picked up, by a click or by dragging it.
import page
import extra/sortable/dragging

import ./keeper
import ./rules/plan { Pad, Toy, pad_count }

pub var held: Toy? = none
var pointed_at: Toy? = none

// The X-ray previews this toy.
pub live considered: Toy? = if @held is none { @pointed_at } else { @held }

pub live drag = dragging.drag<Toy>(on.lift: @held = value, on.drop: drop(), on.cancel: let_go())

pub fn let_go() { (@held, @pointed_at) = (none, none) }
pub fn point_at(toy: Toy?) { @pointed_at = toy }

pub fn pick_up_or_let_go(toy: Toy) {
  @held = if @held == toy { none } else { toy }
}

// A pad takes the toy that's held. To an empty hand, it gives the toy that it has.
pub fn touch_pad(pad: Pad) {
  if @held is some(toy) {
    keeper.place(toy, pad)
    let_go()
  } else {
    @held = keeper.next_plan.floor.toys[pad]
  }
}

// A toy that's dropped anywhere but on a pad stays where it was.
fn drop() {
  for pad in 0..pad_count {
    box = page.rect("#pad-{pad}") else continue
    (x, y) = (@drag.pointer.x - box.x, @drag.pointer.y - box.y)
    if 0.0 <= x < box.width and 0.0 <= y < box.height { touch_pad(pad) }
  }

  let_go()
}
