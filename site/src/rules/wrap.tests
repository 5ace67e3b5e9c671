// The warm wrap. Calcium is given as food, body, bone and waste.
import ./anatomy { strut_count, strut_name }
import ./body { Body }
import ./checkup { examine }
import ./goat { Day, Goat }
import ./kid { Kid }
import ./plan { Plan }
import ./samples { cinder_after, cinder_plan, followed_by, pebble_after, starting_plan }
import ./story { Story }
import ./strut { Mass }

fn wrapping(plan: Plan) -> Plan { Plan { ..plan, has_wrap: true } }

// The last day of the story, once these days have been added to it.
fn last_day(story: Story, plans: [Plan]) -> Day {
  nursery = followed_by(story, plans.map(plan => :play_day(plan))).replay()
  nursery.days.last() else panic("she has lived a day")
}

fn calcium(day: Day) -> (Int, Int, Int, Int) {
  body = day.woke_as.body
  (body.food, body.blood, body.bone(), body.waste)
}

// The wrapped strut's name, and its mass before and after the night.
fn under_wrap(day: Day) -> (Text, Int, Int)? {
  id = try day.wrapped
  (strut_name(id), day.morning.goat.body.struts[id].mass, day.woke_as.body.struts[id].mass)
}

const shin = "Left hind leg, shin, forward brace"
const shin_id = 30

test "the Wednesday goat's weakest strut gains 18 a night in the wrap, until it's taken off" {
  (on, off) = (wrapping(starting_plan), starting_plan)
  thursday = last_day(pebble_after(3), [on])
  expect under_wrap(thursday) == (shin, 437, 455)
  expect calcium(thursday) == (44_571, 1015, 26_286, 128)
  expect last_day(pebble_after(3), [off]).woke_as.body.struts[shin_id].mass == 452
  expect under_wrap(last_day(pebble_after(3), [on, on])) == (shin, 455, 473)

  saturday = last_day(pebble_after(3), [on, on, off])
  expect saturday.wrapped is none and saturday.woke_as.body.struts[shin_id].mass == 483
  expect calcium(last_day(pebble_after(3), [on, on, off, off])) == (43_083, 1036, 27_743, 138)
}

test "after a day of rest it gains 54, though calcium is short" {
  rest = Plan { ..starting_plan, rest_days: [false, false, false, true, false, false, true] }
  thursday = last_day(pebble_after(3), [wrapping(rest)])
  expect under_wrap(thursday) == (shin, 437, 491)
  expect calcium(thursday) == (44_571, 1019, 26_281, 129)
  expect last_day(pebble_after(3), [rest]).woke_as.body.struts[shin_id].mass == 452
}

test "the wrap moves to whichever strut is weakest at each bedtime" {
  plan = wrapping(cinder_plan(9))
  expect under_wrap(last_day(cinder_after(9), [plan]))
    == ("Right hind leg, thigh, backward brace", 480, 534)
  thursday = last_day(cinder_after(9), [plan, plan])
  expect under_wrap(thursday) == ("Left hind leg, thigh, backward brace", 509, 527)
  expect calcium(thursday) == (41_105, 1022, 29_788, 85)
}

test "with calcium for every strut, the other 47 are as they would have been" {
  monday = last_day(cinder_after(63), [wrapping(cinder_plan(63))])
  expect under_wrap(monday) == ("Right hind leg, thigh, front wall", 964, 982)
  expect calcium(monday) == (15_062, 1243, 54_795, 900)

  var masses = last_day(cinder_after(63), [cinder_plan(63)]).woke_as.body.masses()
  expect masses[36] == 979
  masses[36] = 982
  expect monday.woke_as.body.masses() == masses
}

test "of struts that tie, the wrap goes on the one that a checkup names" {
  var masses: List<Mass> = List.filled(strut_count, 500)
  for id in [9, 20, 47] { masses[id] = 400 }
  var goat = Goat { ..Goat(:pebble), body: Body(masses) }
  expect examine(goat.body).weakest == 9
  expect goat.live_day(wrapping(starting_plan), false).wrapped == 9
}

test "the wrap builds nothing that play hasn't asked for, and doesn't stop a strut from thinning" {
  (mass, press, has_rested, morning) = each(
    (400, 0, true, 395),
    (400, 199, false, 395),
    (400, 200, false, 400),
    (400, 400, true, 400),
    (400, 401, false, 401),
    (400, 419, false, 418),
    (400, 430, true, 430),
    (1290, 2000, true, 1300),
    (150, 0, false, 150),
  )

  var body = Body(List.filled(strut_count, mass))
  body.bear(List.filled_by(strut_count, id => if id == 5 { press } else { 0 }))
  _ = body.pass_night(500, has_rested, wrapped: 5)
  expect body.struts[5].mass == morning
}

test "with less to spare than the wrapped strut asks for, it gets all of that" {
  are_others_loaded = each(true, false)
  var body = Body(List.filled(strut_count, 400))

  // After this many nights with no supper, her body has little over its reserve.
  for _ in 0..60 {
    body.bear(List.filled(strut_count, 400))
    _ = body.pass_night(0, false)
  }

  spare = body.blood - 1000
  expect 0 < spare < 18
  body.bear(List.filled_by(strut_count, id => if id == 47 or are_others_loaded { 900 } else { 0 }))
  flows = body.pass_night(0, false, wrapped: 47)
  expect flows.built == spare and body.masses() == List.filled(47, 400) + [400 + spare]
}

test "the wrap costs no comfort or energy" (kid: Kid, plans: [Plan; 9]) {
  var wrapped = Goat(kid), bare = Goat(kid)
  for number, plan in plans {
    _ = wrapped.live_day(wrapping(plan), plan.rest_days[number % 7])
    _ = bare.live_day(Plan { ..plan, has_wrap: false }, plan.rest_days[number % 7])
    expect wrapped.mood == bare.mood and wrapped.opinions(wrapping(plan)) == bare.opinions(plan)
  }
}
