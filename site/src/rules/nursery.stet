// One kid's whole life, from her birth to her trip. How it's saved is in story.stet.
import ./checkup { Checkup, examine, names_weakest }
import ./deed { Deed, days_asked }
import ./goat { Day, Goat }
import ./kid { Kid }
import ./plan { Plan, days_in_week }
import ./promises { is_lived }
import ./strut { earth_mass }
import ./week { Week, weeks_of }

pub type Nursery {
  pub readonly goat: Goat,
  pub readonly days: List<Day> = [],
  pub readonly checkup: Checkup? = none,
  pub readonly is_on_earth: Bool = false,
}
  // She was born as her kid always is, and only her days have changed her since.
  claim identical(@days.first()?.morning.goat else @goat, Goat(@goat.kid))
  claim every day in 1..@days.size { identical(@days[day].morning.goat, @days[day - 1].woke_as) }
  claim if @days.last() is some(day) { identical(@goat, day.woke_as) }
  // Each day was lived by its own plan, and the first was a Monday. Nothing else has a say in a
  // day, such as where the keeper stopped, or a checkup. life.stet proves the promises from these.
  claim every number, day in @days { is_as_planned(day, day.plan.rest_days[number % 7]) }
  // A checkup is never out of date.
  claim if @checkup is some(checkup) { names_weakest(checkup, @goat.body) }
  // She's never on Earth without one, or with a strut that can't hold her up there.
  claim if @is_on_earth { @checkup is not none }
  claim if @is_on_earth { @goat.body.struts.all(strut => strut.mass >= earth_mass) }

// The day is just what the code makes of its goat and plan. A proof knows nothing of a call that
// runs out of memory, so `returns _` records that this one doesn't. That isn't assumed: a nursery
// proves it as it lives the day, by making the same call.
spec fn is_as_planned(day: Day, is_rest_day: Bool) -> Bool {
  day_lived_by(day.morning.goat, day.plan, is_rest_day) returns _
    and identical(day, day_lived_by(day.morning.goat, day.plan, is_rest_day))
}

// A claim can't call a method that edits, so this is a plain function.
fn day_lived_by(take goat: Goat, plan: Plan, is_rest_day: Bool) -> Day {
  claim is_lived(result, plan, is_rest_day)
  claim never panics
  claim terminates

  goat.live_day(plan, is_rest_day)
}

pub fn Nursery.new(kid: Kid) -> Nursery { Nursery { goat: Goat(kid) } }

// The last of these may be unfinished.
pub fn Nursery.weeks(self) -> List<Week> { weeks_of(@days) }

// A deed that isn't allowed changes nothing.
pub fn Nursery.apply(edit self, deed: Deed) {
  // The trip comes only after a checkup, and is never refused to a goat who's ready.
  spec is_ready = old @goat.body.struts.all(strut => strut.mass >= earth_mass)
  spec was_examined = old @checkup is not none
  claim @is_on_earth == (old @is_on_earth or (deed == :fly and was_examined and is_ready))
  claim (@checkup is not none)
    == (old @is_on_earth or deed == :examine or (deed == :fly and was_examined))
  claim @goat.kid == old @goat.kid

  // Only days in the nursery change her. They're the ones that were planned, and the earlier ones
  // stay as they were.
  spec lived = old @days.size
  claim if days_asked(deed).size > 0 and not old @is_on_earth {
    @days.size == lived + days_asked(deed).size
      and identical(@days[..lived], old @days)
      and every at, plan in days_asked(deed) { @days[lived + at].plan == plan }
  } else {
    identical(@days, old @days) and identical(@goat, old @goat)
  }

  if @is_on_earth { return }
  match deed {
    :play_week(plan) => for _ in 0..days_in_week { @live_day(plan) }
    :play_day(plan) => @live_day(plan)
    :examine => @checkup = examine(@goat.body)
    :fly => @is_on_earth = @checkup is some(checkup) and checkup.is_passed()
  }
}

fn Nursery.live_day(edit self, plan: Plan) {
  proved require not @is_on_earth
  claim @days.last() is some(day) and day.plan == plan and identical(@days, old @days + [day])
  claim @checkup is none and not @is_on_earth and @goat.kid == old @goat.kid

  @checkup = none
  @days.push(@goat.live_day(plan, plan.rest_days[@days.size % days_in_week]))
}
