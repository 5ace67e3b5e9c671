// One kid's whole story, from her birth to her trip.
import json { Json }

import ./checkup { Checkup, examine, names_weakest }
import ./goat { Day, Goat }
import ./kid { Kid }
import ./plan { Plan, days_in_week }
import ./promises { day_lived_by, is_lived, is_newborn }
import ./strut { earth_mass }
import ./week { Week, weeks_of }

pub type Nursery {
  pub readonly goat: Goat,
  pub readonly days: List<Day> = [],
  pub readonly checkup: Checkup? = none,
  pub readonly is_on_earth: Bool = false,
}
  // She was born as any kid is, and only her days have changed her since.
  claim is_newborn(@days.first()?.morning.goat else @goat)
  claim every day in 1..@days.size { identical(@days[day].morning.goat, @days[day - 1].woke_as) }
  claim if @days.last() is some(day) { identical(@goat, day.woke_as) }
  // Each day was lived by its own plan, and the first was a Monday.
  claim every number, day in @days { is_lived(day, day.plan, day.plan.rest_days[number % 7]) }
  // Nothing else has a say in a day, such as where the keeper stopped, or a checkup.
  claim identical(@days.first()?.morning.goat else @goat, Goat(@goat.kid))
  claim every number, day in @days {
    is_rest_day = day.plan.rest_days[number % 7]
    day_lived_by(day.morning.goat, day.plan, is_rest_day) returns _
      and identical(day, day_lived_by(day.morning.goat, day.plan, is_rest_day))
  }
  // A checkup is never out of date.
  claim if @checkup is some(checkup) { names_weakest(checkup, @goat.body) }
  // She's never on Earth without one, or with a strut that can't hold her up there.
  claim if @is_on_earth { @checkup is not none }
  claim if @is_on_earth { @goat.body.struts.all(strut => strut.mass >= earth_mass) }

pub fn Nursery.new(kid: Kid) -> Nursery { Nursery { goat: Goat(kid) } }

// The last of these may be unfinished.
pub fn Nursery.weeks(self) -> List<Week> { weeks_of(@days) }

// Everything that a keeper can do. Older saves have whole weeks, which are seven days by one plan.
pub type Deed = play_week(Plan) | play_day(Plan) | examine | fly

pub Deed is Json

// The plan for each day that a deed asks for.
spec fn days_asked(deed: Deed) -> [Plan] {
  match deed {
    :play_week(plan) => [plan; 7]
    :play_day(plan) => [plan]
    :examine | :fly => []
  }
}

// A deed that isn't allowed changes nothing.
pub fn Nursery.apply(edit self, deed: Deed) {
  // The trip comes only after a checkup, and is never refused to a goat who's ready.
  spec is_ready = old @goat.body.struts.all(strut => strut.mass >= earth_mass)
  spec was_examined = old @checkup is not none
  claim @is_on_earth == (old @is_on_earth or (deed == :fly and was_examined and is_ready))
  claim (@checkup is not none)
    == (old @is_on_earth or deed == :examine or (deed == :fly and was_examined))
  claim @goat.kid == old @goat.kid

  // Only days in the nursery change her. They're the ones that were planned, and the earlier ones
  // stay as they were.
  spec lived = old @days.size
  claim if days_asked(deed).size > 0 and not old @is_on_earth {
    @days.size == lived + days_asked(deed).size
      and identical(@days[..lived], old @days)
      and every at, plan in days_asked(deed) { @days[lived + at].plan == plan }
  } else {
    identical(@days, old @days) and identical(@goat, old @goat)
  }

  if @is_on_earth { return }
  match deed {
    :play_week(plan) => for _ in 0..days_in_week { @live_day(plan) }
    :play_day(plan) => @live_day(plan)
    :examine => @checkup = examine(@goat.body)
    :fly => @is_on_earth = @checkup is some(checkup) and checkup.is_passed()
  }
}

fn Nursery.live_day(edit self, plan: Plan) {
  proved require not @is_on_earth
  claim @days.last() is some(day) and day.plan == plan and identical(@days, old @days + [day])
  claim @checkup is none and not @is_on_earth and @goat.kid == old @goat.kid

  @checkup = none
  @days.push(@goat.live_day(plan, plan.rest_days[@days.size % days_in_week]))
}

// Only the keeper's deeds are saved. The goat is worked out from them again, by the same rules, so
// no saved text can give her bone that she didn't earn.
pub data Story { kid: Kid = :pebble, deeds: List<Deed> = [] }

pub Story is Json

// Whether nobody has played a day, flown or started over between the two. A checkup doesn't count.
pub fn Story.is_as_far_as(self, seen: Story) -> Bool {
  @kid == seen.kid
    and @deeds.filter(it => it != :examine) == seen.deeds.filter(it => it != :examine)
}

// `seen` is the story that these deeds follow on from, if that matters. Returns false, and changes
// nothing, if this one has moved on since.
pub fn Story.add(edit self, deeds: [Deed], seen: Story?) -> Bool {
  claim result == (seen is not some(it) or (old self).is_as_far_as(it))
  claim @kid == old @kid
  claim if result { @deeds == old @deeds + deeds } else { identical(self, old self) }

  // Days that were asked for earlier never go to another kid, or land on other days of her life.
  claim if result and seen is some(it) {
    it.kid == @kid and plans_in(it.deeds) == plans_in(old @deeds)
  }

  if seen is some(it) and not @is_as_far_as(it) { return false }

  // The two differ only in checkups, so they ask for the same days.
  if seen is some(it) {
    proof checkups_ask_for_no_days(it.deeds)
    proof checkups_ask_for_no_days(@deeds)
  }

  @deeds.extend(deeds)
  true
}

// `given_up` is the story that the keeper has agreed to lose, if any. Returns false, and changes
// nothing, if this one has days to lose and isn't that one.
pub fn Story.start_over(edit self, kid: Kid, given_up: Story?) -> Bool {
  claim identical(self, if result { Story { kid, deeds: [] } } else { old self })
  claim if given_up == old self { result }

  // No day is ever lost unless the keeper agreed to lose it.
  claim every at, deed in old @deeds {
    if days_asked(deed).size > 0 and given_up != old self { @deeds.get(at) == deed }
  }

  if @deeds.any(deed => deed is :play_week(_) | :play_day(_)) and given_up != self { return false }
  self = Story { kid }
  true
}

pub fn Story.replay(self) -> Nursery {
  // The page replays the save whenever it opens, so a panic here would lose the goat for good.
  claim never panics
  claim terminates
  claim is_told_by(result, @kid, @deeds)
  claim flies_when_told(result, @deeds)

  var nursery = Nursery(@kid)
  for done, deed in @deeds {
    invariant is_told_by(nursery, @kid, @deeds[..done])
    invariant flies_when_told(nursery, @deeds[..done])

    nursery.apply(deed)
  }

  nursery
}

// She's the kid that was chosen, and has lived the days that were planned, in order. Only those
// that were planned after her trip are left out. No checkup or trip is made up, and one that
// ends the story isn't ignored.
spec fn is_told_by(nursery: Nursery, kid: Kid, deeds: [Deed]) -> Bool {
  planned = plans_in(deeds)
  nursery.goat.kid == kid
    and nursery.days.size <= planned.size
    and (nursery.is_on_earth or nursery.days.size == planned.size)
    and (every number, day in nursery.days { day.plan == planned[number] })
    and (nursery.checkup is none or deeds.has(:examine))
    and (not nursery.is_on_earth or deeds.has(:fly))
    and (deeds.last() != :examine or nursery.checkup is not none)
    and (deeds.last() != :fly
      or nursery.is_on_earth
      or not (nursery.checkup?.is_passed() else false))
}

// Her days end at a trip that the keeper asked for, and never go on past one that she had earned.
spec fn flies_when_told(nursery: Nursery, deeds: [Deed]) -> Bool {
  is_asked_for = any at in 0..deeds.size {
    deeds[at] == :fly and plans_in(deeds[..at]).size == nursery.days.size
  }

  is_granted = every at in 1..deeds.size {
    lived = plans_in(deeds[..at]).size
    if deeds[at - 1] == :examine and deeds[at] == :fly and is_ready_after(nursery, lived) {
      nursery.is_on_earth and nursery.days.size == lived
    }
  }

  (not nursery.is_on_earth or is_asked_for) and is_granted
}

pub spec fn plans_in(deeds: [Deed]) -> [Plan] { deeds.flat_map(deed => days_asked(deed)) }

proof fn checkups_ask_for_no_days(deeds: [Deed]) {
  claim plans_in(deeds.filter(it => it != :examine)) == plans_in(deeds)

  if deeds.size > 0 { checkups_ask_for_no_days(deeds[..deeds.size - 1]) }
}

spec fn is_ready_after(nursery: Nursery, days: Int) -> Bool {
  nursery.days.get(days - 1) is some(day)
    and day.woke_as.body.struts.all(strut => strut.mass >= 1000)
}
