fn comfort(game: Game, pad: Int = 0, bags: Bags = Bags {}, energy: Percent = 100) -> Int {
  Mood { energy }.opinion(:pebble, Offer { game, pad }, bags).comfort
}

expect comfort(:climb) == 60
expect comfort(:bounce) == 64 + 10  // It's Pebble's favorite.
expect comfort(:tug) == 56 - 10
expect comfort(:climb, pad: warm_pad) == 72
expect comfort(:climb, bags: Bags { left: 1, right: 1 }) == 54
expect comfort(:climb, bags: Bags { left: 2 }) == 48  // A lopsided load is worse.
expect comfort(:climb, energy: 50) == 40
expect comfort(:tug, bags: Bags { left: 3 }, energy: 0) == 0

fn rated(game: Game, novelty: Percent, comfort: Percent) -> Opinion {
  Opinion { offer: Offer { game, pad: 0 }, novelty, comfort }
}

expect pick([]) is none
expect pick([rated(:climb, 40, 50)]) is none
expect pick([rated(:climb, 41, 50)])?.offer.game == :climb
expect pick([rated(:climb, 90, 10), rated(:tug, 60, 60), rated(:skid, 20, 80)])?.offer.game == :tug
expect pick([rated(:climb, 70, 50), rated(:tug, 50, 70)])?.offer.game == :climb

test "a toy that's put away gets its novelty back sooner" {
  var mood = Mood {}
  mood.play(:climb, Bags {})
  mood.play(:skid, Bags { left: 2, right: 2 })
  expect mood.energy == 100 - 13 - 14
  mood.sleep([Offer { game: :climb, pad: 0 }], false)
  expect (mood.novelty(:climb), mood.novelty(:skid), mood.energy) == (86, 91, 81)
}

test "a day of rest gives back far more energy than a night does" {
  var mood = Mood { energy: 10 }
  expect mood.vigor() == 61
  mood.sleep([], true)
  expect (mood.energy, mood.vigor()) == (70, 97)
}
