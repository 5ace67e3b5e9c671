// What would help a strut, as the vet and the X-ray tell it.
import ./anatomy { Side, StrutId, site_of }
import ./games { Game, Manner, Presses, presses }
import ./goat { Goat }
import ./plan { Bags, most_rocks }
import ./strut { earth_mass }

// What a game would do to her as she is now, if she came to it fresh.
pub fn forecast(goat: Goat, game: Game, bags: Bags) -> Presses {
  presses(game, Manner { ..goat.manner(bags), vigor: 100 }, goat.body.masses())
}

// If even full bags press a strut too little, it's shielded by thicker struts beside it.
pub type Outlook = already_ready | too_light | part_way | shielded | hard_enough_today

// The game that presses a strut hardest today. A press changes as her bones do, so it doesn't say
// where the strut will end up.
pub data Advice { game: Game, press: Int, outlook: Outlook }

pub fn advise(goat: Goat, id: StrutId, bags: Bags) -> Advice {
  // No game presses it harder than the one that's advised.
  claim result.press == forecast(goat, result.game, bags)[id]
  claim every game: Game { forecast(goat, game, bags)[id] <= result.press }

  // A dive takes two toys, so a tie goes to a toy's own game.
  claim if result.game == :dive {
    every game: Game {
      game == :dive or forecast(goat, game, bags)[id] < result.press
    }
  }

  game = Game.all.max_by(it => forecast(goat, it, bags)[id]) else panic("there are games")
  press = forecast(goat, game, bags)[id]
  Advice { game, press, outlook: outlook(goat.body.struts[id].mass, press, bags) }
}

fn outlook(mass: Int, press: Int, bags: Bags) -> Outlook {
  if mass >= earth_mass { return :already_ready }
  if press >= earth_mass { return :hard_enough_today }
  if bags.are_full() { :shielded } else if press <= mass { :too_light } else { :part_way }
}

// A rock weighs most on its own side, and a little on the other.
pub fn bag_to_fill(id: StrutId, bags: Bags) -> Side {
  claim bags.are_full() or bags.on(result) < most_rocks

  own = site_of(id).leg.side
  if bags.on(own) < most_rocks { own } else if own == :left { :right } else { :left }
}

expect outlook(1000, 0, Bags {}) == :already_ready
expect outlook(800, 800, Bags {}) == :too_light
expect outlook(800, 999, Bags { left: 3, right: 2 }) == :part_way
expect outlook(800, 999, Bags { left: 3, right: 3 }) == :shielded
expect outlook(800, 1000, Bags {}) == :hard_enough_today

// These are the four struts of her left fore cannon, and then of her left hind one.
expect [8, 9, 10, 11, 32, 33, 34, 35].map(id => advise(Goat(:pebble), id, Bags {}).game)
  == [:dive, :dive, :shove, :skid, :dive, :dive, :climb, :tug]
