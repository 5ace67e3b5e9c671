// What would help a strut, as the vet and the X-ray tell it.
import ./anatomy { StrutId }
import ./games { Manner, Presses, game_on, presses }
import ./goat { Goat }
import ./plan { Bags, Toy }
import ./strut { earth_mass }

// What a toy would do to her as she is now, if she came to it fresh.
pub fn forecast(goat: Goat, toy: Toy, bags: Bags) -> Presses {
  presses(game_on(toy), Manner { ..goat.manner(bags), vigor: 100 }, goat.body.masses())
}

pub type Outlook = already_ready | too_light | part_way | all_the_way

// The toy that presses a strut hardest, and how far that press could take it.
pub data Advice { toy: Toy, press: Int, outlook: Outlook }

pub fn advise(goat: Goat, id: StrutId, bags: Bags) -> Advice {
  toy = Toy.all.max_by(toy => forecast(goat, toy, bags)[id]) else panic("there are toys")
  press = forecast(goat, toy, bags)[id]
  Advice { toy, press, outlook: outlook(goat.body.struts[id].mass, press) }
}

fn outlook(mass: Int, press: Int) -> Outlook {
  if mass >= earth_mass { return :already_ready }
  if press <= mass { :too_light } else if press < earth_mass { :part_way } else { :all_the_way }
}

expect outlook(1000, 0) == :already_ready
expect outlook(800, 800) == :too_light
expect outlook(800, 999) == :part_way
expect outlook(800, 1000) == :all_the_way

// These are the four struts of her left fore cannon, and then of her left hind one.
expect [8, 9, 10, 11, 32, 33, 34, 35].map(id => advise(Goat(:pebble), id, Bags {}).toy) == [
  :trampoline, :trampoline, :boulder, :skid_ramp, :trampoline, :trampoline, :climbing_ramp,
  :tug_rope,
]
