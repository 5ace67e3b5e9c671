// The kids that can be raised, and what each is born with.
import json { Json }
import random

import ./anatomy { Side, site_of, strut_count }
import ./games { Game }
import ./strut { Mass }

pub table Kid | label: Str | spared_side: Side | favorite: Game | least_favorite: Game {
  pebble      | "Pebble"   | :left             | :bounce        | :tug
  cinder      | "Cinder"   | :right            | :shove         | :bounce
  toffee      | "Toffee"   | :left             | :skid          | :climb
}

pub Kid is Json

// Her struts are uneven, and thinner on the side that she spares, but the same in every game.
pub fn Kid.masses_at_birth(self) -> List<Mass> {
  var luck = random.new(Int(self) + 1)
  List.filled_by(strut_count, id => {
    least = if site_of(id).leg.side == @spared_side { 400 } else { 440 }
    least + luck.below(140)
  })
}
