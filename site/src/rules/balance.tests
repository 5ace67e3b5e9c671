// That it takes variety and rest. These play whole games, so they're evidence and not proof.
import ./checkup { examine }
import ./goat { Goat }
import ./keepers { coach, habits }
import ./kid { Kid }
import ./plan { Bags, Floor, Plan, Ration, Toy, floor_of }
import ./story { Story }
import ./week { live_week }

test "without rest days, the vet's advice gets no kid there, whatever she eats or carries" {
  set_time_limit(2m)
  (kid, ration, rocks) = (each(Kid.all), each(Ration.all), each(0..=3))
  plan = Plan {
    ..habits(rocks, rest_days: [false; 7], ration: ration),
    has_wrap: each(false, true),
  }

  expect coach(kid, plan, 30) is none
}

test "without saddlebags, it doesn't either" {
  set_time_limit(2m)
  plan = Plan { ..habits(0, ration: each(Ration.all)), has_wrap: each(false, true) }
  expect coach(each(Kid.all), plan, 30) is none
}

test "no three toys get any kid there if they're never changed" {
  set_time_limit(2m)
  (kid, ration, first) = (each(Kid.all), each(Ration.hearty, :rich), each(Toy.all))
  has_wrap = each(false, true)
  for second in Toy.all.filter(toy => toy != first) {
    for third in Toy.all.filter(toy => toy != first and toy != second) {
      plan = Plan { ..habits(3, ration: ration), floor: floor_of([first, second, third]), has_wrap }
      expect not passes_within(16, kid, plan)
    }
  }
}

test "nor does any other plan that's never changed" (kid: Kid, plan: Plan) {
  expect not passes_within(30, kid, plan)
}

fn passes_within(weeks: Int, kid: Kid, plan: Plan) -> Bool {
  var goat = Goat(kid)
  for _ in 0..weeks {
    _ = live_week(edit goat, plan)
    if examine(goat.body).is_passed() { return true }
  }

  false
}

// A search found this way to Earth. Each row has a week's three pads, rocks on the left and the
// right, and feed.
const unrested: List<([Toy?; 3], Int, Int, Ration)> = [
  ([none, none, :seesaw], 3, 2, :rich),
  ([:boulder, :seesaw, :tug_rope], 1, 1, :light),
  ([:seesaw, :climbing_ramp, :trampoline], 3, 2, :rich),
  ([none, none, :seesaw], 1, 2, :hearty),
  ([:climbing_ramp, :skid_ramp, :seesaw], 3, 1, :hearty),
  ([:climbing_ramp, none, :skid_ramp], 2, 2, :hearty),
  ([:skid_ramp, :boulder, :trampoline], 3, 2, :rich),
  ([:seesaw, :boulder, :skid_ramp], 3, 2, :hearty),
  ([:seesaw, none, :boulder], 3, 2, :rich),
  ([:skid_ramp, :seesaw, :tug_rope], 2, 2, :light),
  ([:tug_rope, :seesaw, none], 3, 1, :light),
  ([:trampoline, none, none], 3, 2, :rich),
  ([:boulder, none, :skid_ramp], 3, 3, :light),
  ([none, :tug_rope, none], 3, 3, :rich),
  ([:skid_ramp, :tug_rope, :climbing_ramp], 3, 2, :rich),
  ([:tug_rope, none, none], 2, 1, :light),
  ([:trampoline, none, none], 2, 1, :rich),
  ([:boulder, :trampoline, :tug_rope], 3, 1, :rich),
  ([:trampoline, none, :climbing_ramp], 3, 2, :hearty),
  ([:trampoline, none, :climbing_ramp], 3, 1, :rich),
  ([:boulder, :climbing_ramp, none], 2, 3, :light),
  ([:skid_ramp, :trampoline, :tug_rope], 3, 3, :light),
]

// Floating gives back a little energy, so it's a slow kind of rest.
test "with no rest days she can still get there, if she floats for most of 22 weeks" {
  nursery = Story {
    deeds: unrested.map(((toys, left, right, ration)) => {
      var floor = Floor()
      for pad, toy in toys { floor.place(toy else continue, pad) }
      :play_week(Plan { floor, bags: Bags { left, right }, ration })
    }),
  }.replay()

  expect examine(nursery.goat.body).is_passed()
  expect nursery.weeks().sum(week => week.times_floated()) == 195  // Of 308 playtimes.
}
