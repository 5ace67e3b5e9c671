// That it takes variety and rest. These play whole games, so they're evidence and not proof.
import ./checkup { examine }
import ./goat { Goat }
import ./keepers { coach, habits }
import ./kid { Kid }
import ./nursery { Story }
import ./plan { Bags, Plan, Ration, Toy, floor_of }
import ./week { live_week }

test "without rest days, the vet's advice gets no kid there, whatever she eats or carries" {
  set_time_limit(2m)
  (kid, ration, rocks) = (each(Kid.all), each(Ration.all), each(0..=3))
  expect coach(kid, habits(rocks, rest_days: [false; 7], ration: ration), 30) is none
}

test "without saddlebags, it doesn't either" {
  set_time_limit(2m)
  expect coach(each(Kid.all), habits(0, ration: each(Ration.all)), 30) is none
}

test "no three toys get any kid there if they're never changed" {
  set_time_limit(2m)
  (kid, ration, first) = (each(Kid.all), each(Ration.hearty, :rich), each(Toy.all))
  for second in Toy.all.filter(toy => toy != first) {
    for third in Toy.all.filter(toy => toy != first and toy != second) {
      plan = Plan { ..habits(3, ration: ration), floor: floor_of([first, second, third]) }
      expect not passes_within(16, kid, plan)
    }
  }
}

test "nor does any other plan that's never changed" (kid: Kid, plan: Plan) {
  expect not passes_within(30, kid, plan)
}

fn passes_within(weeks: Int, kid: Kid, plan: Plan) -> Bool {
  var goat = Goat(kid)
  for _ in 0..weeks {
    _ = live_week(edit goat, plan)
    if examine(goat.body).is_passed() { return true }
  }

  false
}

// A search found this way to Earth. Each row has a week's toys, rocks on the left and the right,
// and feed.
const unrested: List<(List<Toy>, Int, Int, Ration)> = [
  ([:seesaw, :trampoline], 3, 2, :hearty),
  ([:seesaw, :trampoline], 3, 3, :hearty),
  ([:seesaw, :trampoline], 3, 3, :hearty),
  ([:boulder, :climbing_ramp, :trampoline], 3, 3, :hearty),
  ([:climbing_ramp, :trampoline, :boulder], 3, 2, :hearty),
  ([:climbing_ramp, :trampoline, :boulder], 3, 3, :hearty),
  ([:boulder, :trampoline, :tug_rope], 3, 2, :light),
  ([:boulder, :trampoline, :tug_rope], 3, 3, :hearty),
  ([:trampoline, :tug_rope], 3, 3, :light),
  ([:skid_ramp, :tug_rope, :climbing_ramp], 3, 2, :light),
  ([:climbing_ramp, :tug_rope, :skid_ramp], 3, 3, :light),
  ([:skid_ramp, :climbing_ramp, :boulder], 3, 2, :light),
  ([:boulder, :skid_ramp, :tug_rope], 3, 2, :hearty),
  ([:trampoline], 3, 3, :light),
  ([:trampoline], 3, 3, :light),
  ([:tug_rope, :boulder, :climbing_ramp], 3, 2, :light),
  ([:climbing_ramp], 3, 2, :light),
  ([:seesaw], 3, 3, :light),
  ([:boulder, :seesaw], 3, 2, :light),
  ([:skid_ramp, :seesaw], 3, 3, :light),
  ([:skid_ramp, :seesaw, :tug_rope], 3, 2, :light),
  ([:trampoline], 3, 2, :light),
  ([:seesaw], 2, 2, :light),
  ([:climbing_ramp, :seesaw], 3, 2, :light),
  ([:climbing_ramp, :seesaw, :tug_rope], 3, 2, :light),
  ([:boulder, :seesaw], 3, 2, :light),
  ([:trampoline, :seesaw], 3, 2, :light),
  ([:skid_ramp, :seesaw], 3, 2, :light),
  ([:skid_ramp, :seesaw, :tug_rope], 3, 2, :light),
  ([:climbing_ramp, :seesaw], 3, 2, :light),
  ([:boulder, :seesaw], 2, 3, :light),
  ([:trampoline], 3, 2, :light),
]

// Floating gives back a little energy, so it's a slow kind of rest. README.md asks whether it
// should be.
test "with no rest days she can still get there, if she floats for most of 32 weeks" {
  nursery = Story {
    deeds: unrested.map(((toys, left, right, ration)) => {
      :play_week(Plan { floor: floor_of(toys), bags: Bags { left, right }, ration })
    }),
  }.replay()

  expect examine(nursery.goat.body).is_passed()
  expect nursery.weeks.sum(week => week.times_floated()) == 296  // Of 448 playtimes.
}
