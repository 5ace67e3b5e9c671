import ./plan { floor_of }

fn pastimes(day: Day) -> List<Text> {
  [day.morning, day.afternoon].map(session => match session.pastime {
    :play(offer) => offer.game.name
    :float => "float"
    :nap => "nap"
  })
}

test "she takes turns between games as each one loses its novelty" {
  var goat = Goat(:pebble)
  plan = Plan { floor: floor_of([:skid_ramp, :boulder, :trampoline]) }

  // At first, bouncing is 74, shoving is 68 under the lamp, and skidding is 60.
  expect pastimes(goat.live_day(plan, false)) == ["bounce", "shove"]
  expect pastimes(goat.live_day(plan, false)) == ["skid", "bounce"]
  expect pastimes(goat.live_day(plan, true)) == ["nap", "nap"]
}

test "with one toy, she soon prefers to float" {
  var goat = Goat(:pebble)
  plan = Plan { floor: floor_of([:climbing_ramp]) }
  expect pastimes(goat.live_day(plan, false)) == ["climb", "climb"]
  expect pastimes(goat.live_day(plan, false)) == ["climb", "climb"]
  expect pastimes(goat.live_day(plan, false)) == ["float", "float"]
}

test "in an empty nursery she floats, and every strut thins, even in saddlebags" {
  var goat = Goat(:cinder)
  at_birth = goat.body.masses()
  day = goat.live_day(Plan { bags: Bags { left: 3, right: 3 }, ration: :rich }, false)
  expect pastimes(day) == ["float", "float"]
  expect goat.body.masses() == at_birth.map(mass => mass - 5)
}

test "a day's rest after play builds three times the bone" {
  var goat = Goat(:pebble)
  plan = Plan { floor: floor_of([:skid_ramp]) }
  _ = goat.live_day(plan, false)

  // Strut 23 is the backward brace of her right fore cannon.
  mass = goat.body.struts[23].mass
  _ = goat.live_day(plan, true)
  expect goat.body.struts[23].mass == mass + 54
}
