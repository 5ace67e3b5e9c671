import ./anatomy { strut_count }
import ./games { offers }
import ./keepers { habits }
import ./kid { Kid }
import ./mood { Mood }
import ./plan { Floor, Plan, Toy, floor_of }
import ./week { live_week }

// What a game really does to her, when she's rested and it's the only one that tempts her.
fn played(goat: Goat, game: Game, bags: Bags) -> Presses {
  var eager = Goat { ..goat, mood: Mood { boredom: [100; 7] } }
  eager.mood.boredom[Int(game)] = 0
  floors = Toy.all.map(toy => floor_of([:climbing_ramp, toy]))
  floor = floors.first_where(it => offers(it).any(offer => offer.game == game))
    else panic("every game can be offered")

  morning = eager.live_day(Plan { floor, bags }, false).morning
  expect morning.pastime is :play(offer) and offer.game == game
  morning.presses
}

// For each strut, the most that it gets from any game that's really played.
pub fn hardest_presses(goat: Goat, bags: Bags) -> List<Int> {
  by_game = Game.all.map(game => played(goat, game, bags))
  List.filled_by(strut_count, id => by_game.map(it => it[id]).max() else panic("there are games"))
}

test "no game that she can play presses a strut harder than its advice says" (
  kid: Kid,
  plans: [Plan; 3],
  bags: Bags,
) {
  var goat = Goat(kid)
  for plan in plans {
    for id, press in hardest_presses(goat, bags) { expect advise(goat, id, bags).press == press }
    _ = live_week(edit goat, plan)
  }
}

test "diving is advised for 28 of newborn Pebble's struts" {
  advised = List.filled_by(strut_count, id => advise(Goat(:pebble), id, Bags {}).game)
  expect advised.count(game => game == :dive) == 28
}

test "a press grows with its strut, so today's is no limit, even with no rocks" {
  var goat = Goat(:pebble), floor = Floor()
  expect advise(goat, 30, Bags {}).press / 10 == 79
  floor.place(:climbing_ramp, 1)
  for _ in 0..11 { _ = live_week(edit goat, Plan { ..habits(0), floor }) }
  expect goat.body.struts[30].mass / 10 == 102
}
