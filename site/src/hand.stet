// The toy in the keeper's hand. gestures.stet says which clicks and drags fill it and empty it.
import ./keeper
import ./rules/plan { Pad, Toy }

// A toy that's being dragged comes before one that was picked up, but doesn't replace it.
var picked: Toy? = none
var dragged: Toy? = none
pub live held = @dragged else @picked

pub fn pick_up(toy: Toy) {
  @picked = toy
  @dragged = none
}

pub fn set_dragged(toy: Toy?) { @dragged = toy }

pub fn let_go() {
  @picked = none
  @dragged = none
}

// This is the only way onto a pad. It empties the hand, so a toy can't be placed twice.
pub fn put_on(pad: Pad) {
  if @held is some(toy) { keeper.place(toy, pad) }
  let_go()
}
