// The game that the keeper has asked to see on the X-ray, by coming to a toy or to a game's row.
import browser

import ./rules/games { Game, Offer, game_on }
import ./rules/plan { Toy }

// A game's row is reached by Tab or a tap, and the pointer may be somewhere else meanwhile.
pub type Look = pointed_toy(Toy) | pointed_row(Offer) | reached_row(Offer)

fn is_by_pointer(look: Look) -> Bool { look is not :reached_row(_) }

fn game_in(look: Look) -> Game {
  match look {
    :pointed_toy(toy) => game_on(toy)
    :pointed_row(offer) | :reached_row(offer) => offer.game
  }
}

// The pointer and the focus each have at most one, and the later is last.
var looks: List<Look> = []

// From `end_all` until the pointer next moves, what's under it wasn't asked for.
var is_pointer_idle = false

pub live game: Game? =
  @looks.last_where(look => not (@is_pointer_idle and is_by_pointer(look))).map(game_in)

pub fn look_at(look: Look) {
  @looks.retain(other => is_by_pointer(other) != is_by_pointer(look))
  @looks.push(look)
}

pub fn look_away(look: Look) { @looks.retain(other => other != look) }

pub fn look_away_from_toys() { @looks.retain(look => look is not :pointed_toy(_)) }

pub fn end_all() {
  @looks.clear()
  @is_pointer_idle = true
}

// A move that's pressed down may still be dragging the slider.
pub fn move_pointer(handle: EventHandle) {
  if browser.event_of(handle)?.as<MouseEvent>()?.buttons == 0 { @is_pointer_idle = false }
}
