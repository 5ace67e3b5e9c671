// What would help a strut, as the vet and the X-ray tell it.
import ./anatomy { StrutId }
import ./games { Game, Manner, Presses, presses }
import ./goat { Goat }
import ./plan { Bags }

// What a game would do to her as she is now, if she came to it fresh.
pub fn forecast(goat: Goat, game: Game, bags: Bags) -> Presses {
  presses(game, Manner { ..goat.manner(bags), vigor: 100 }, goat.body.masses())
}

pub data Exercise { game: Game, press: Int }

// The game that presses this strut hardest. Diving is left out, since it takes two toys.
pub fn best_exercise(goat: Goat, id: StrutId, bags: Bags) -> Exercise {
  Game.all
      .filter(game => game != :dive)
      .map(game => Exercise { game, press: forecast(goat, game, bags)[id] })
      .max_by(exercise => exercise.press)
    else panic("there are games")
}
