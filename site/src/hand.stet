// The toy that the keeper has picked up, by a click or by dragging it, and what they're looking at.
import page
import extra/sortable/dragging

import ./keeper
import ./rules/games { Game, Offer, game_on }
import ./rules/plan { Pad, Toy, pad_count }

pub var held: Toy? = none

// A game's row is reached by Tab or a tap, and the pointer may be somewhere else meanwhile.
pub type Look = pointed_toy(Toy) | pointed_row(Offer) | reached_row(Offer)

fn is_by_pointer(look: Look) -> Bool { look is not :reached_row(_) }

// The pointer and the focus each have at most one, and the later is last.
var looks: List<Look> = []

// The X-ray previews this game.
pub live considered: Game? = if @held is some(toy) {
  game_on(toy)
} else {
  @looks.last().map(game_in)
}

fn game_in(look: Look) -> Game {
  match look {
    :pointed_toy(toy) => game_on(toy)
    :pointed_row(offer) | :reached_row(offer) => offer.game
  }
}

pub live drag = dragging.drag<Toy>(on.lift: @held = value, on.drop: drop(), on.cancel: let_go())

pub fn let_go() {
  @held = none
  @looks.retain(look => look is not :pointed_toy(_))
}

pub fn look_at(look: Look) {
  @looks.retain(other => is_by_pointer(other) != is_by_pointer(look))
  @looks.push(look)
}

pub fn look_away(look: Look) { @looks.retain(other => other != look) }

pub fn pick_up_or_let_go(toy: Toy) {
  @held = if @held == toy { none } else { toy }
}

// A pad takes the toy that's held. To an empty hand, it gives the toy that it has.
pub fn touch_pad(pad: Pad) {
  if @held is some(toy) {
    keeper.place(toy, pad)
    let_go()
  } else {
    @held = keeper.next_plan.floor.toys[pad]
  }
}

// A toy that's dropped anywhere but on a pad stays where it was.
fn drop() {
  for pad in 0..pad_count {
    box = page.rect("#pad-{pad}") else continue
    (x, y) = (@drag.pointer.x - box.x, @drag.pointer.y - box.y)
    if 0.0 <= x < box.width and 0.0 <= y < box.height { touch_pad(pad) }
  }

  let_go()
}
