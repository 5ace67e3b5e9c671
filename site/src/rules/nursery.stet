// One kid's whole story, from her birth to her trip.
import json { Json }

import ./checkup { Checkup, examine, names_weakest }
import ./goat { Goat }
import ./kid { Kid }
import ./plan { Plan }
import ./promises { is_newborn }
import ./strut { earth_mass }
import ./week { Week, live_week }

pub type Nursery {
  pub readonly goat: Goat,
  pub readonly weeks: List<Week> = [],
  pub readonly checkup: Checkup? = none,
  pub readonly is_on_earth: Bool = false,
}
  // She was born as any kid is, and only her weeks have changed her since.
  claim is_newborn(@weeks.first()?.first_goat() else @goat)
  claim every week in 1..@weeks.size {
    identical(@weeks[week].first_goat(), @weeks[week - 1].last_goat())
  }
  claim if @weeks.last() is some(week) { identical(@goat, week.last_goat()) }
  // A checkup is never out of date.
  claim if @checkup is some(checkup) { names_weakest(checkup, @goat.body) }
  // She's never on Earth without one, or with a strut that can't hold her up there.
  claim if @is_on_earth { @checkup is not none }
  claim if @is_on_earth { @goat.body.struts.all(strut => strut.mass >= earth_mass) }

pub fn Nursery.new(kid: Kid) -> Nursery { Nursery { goat: Goat(kid) } }

// Everything that a keeper can do.
pub type Deed = play_week(Plan) | examine | fly

pub Deed is Json

// A deed that isn't allowed changes nothing.
pub fn Nursery.apply(edit self, deed: Deed) {
  // The trip comes only after a checkup, and is never refused to a goat who's ready.
  spec is_ready = old @goat.body.struts.all(strut => strut.mass >= earth_mass)
  spec was_examined = old @checkup is not none
  claim @is_on_earth == (old @is_on_earth or (deed == :fly and was_examined and is_ready))
  claim (@checkup is not none)
    == (old @is_on_earth or deed == :examine or (deed == :fly and was_examined))
  claim @goat.kid == old @goat.kid

  // Only a week in the nursery changes her. It's the one that was planned, and the earlier ones
  // stay as they were.
  claim if deed is :play_week(plan) and not old @is_on_earth {
    @weeks.last() is some(week) and week.plan == plan and identical(@weeks, old @weeks + [week])
  } else {
    identical(@weeks, old @weeks) and identical(@goat, old @goat)
  }

  if @is_on_earth { return }
  match deed {
    :play_week(plan) => {
      @checkup = none
      @weeks.push(live_week(edit @goat, plan))
    }
    :examine => @checkup = examine(@goat.body)
    :fly => @is_on_earth = @checkup is some(checkup) and checkup.is_passed()
  }
}

// Only the keeper's deeds are saved. The goat is worked out from them again, by the same rules, so
// no saved text can give her bone that she didn't earn.
pub data Story { kid: Kid = :pebble, deeds: List<Deed> = [] }

pub Story is Json

// `given_up` is the story that the keeper has agreed to lose, if any. Returns false, and changes
// nothing, if this one has weeks to lose and isn't that one.
pub fn Story.start_over(edit self, kid: Kid, given_up: Story?) -> Bool {
  claim identical(self, if result { Story { kid, deeds: [] } } else { old self })
  claim if given_up == old self { result }

  // No week is ever lost unless the keeper agreed to lose it.
  claim every at, deed in old @deeds {
    if deed is :play_week(_) and given_up != old self { @deeds.get(at) == deed }
  }

  if @deeds.any(deed => deed is :play_week(_)) and given_up != self { return false }
  self = Story { kid }
  true
}

pub fn Story.replay(self) -> Nursery {
  // The page replays the save whenever it opens, so a panic here would lose the goat for good.
  claim never panics
  claim terminates
  claim is_told_by(result, @kid, @deeds)
  claim flies_when_told(result, @deeds)

  var nursery = Nursery(@kid)
  for done, deed in @deeds {
    invariant is_told_by(nursery, @kid, @deeds[..done])
    invariant flies_when_told(nursery, @deeds[..done])

    nursery.apply(deed)
  }

  nursery
}

// She's the kid that was chosen, and has lived the weeks that were planned, in order. Only those
// that were planned after her trip are left out. No checkup or trip is made up, and one that
// ends the story isn't ignored.
spec fn is_told_by(nursery: Nursery, kid: Kid, deeds: [Deed]) -> Bool {
  planned = deeds.filter(deed => deed is :play_week(_))
  nursery.goat.kid == kid
    and nursery.weeks.size <= planned.size
    and (nursery.is_on_earth or nursery.weeks.size == planned.size)
    and (every number, week in nursery.weeks { planned[number] == :play_week(week.plan) })
    and (nursery.checkup is none or deeds.has(:examine))
    and (not nursery.is_on_earth or deeds.has(:fly))
    and (deeds.last() != :examine or nursery.checkup is not none)
    and (deeds.last() != :fly
      or nursery.is_on_earth
      or not (nursery.checkup?.is_passed() else false))
}

// Her weeks end at a trip that the keeper asked for, and never go on past one that she had earned.
spec fn flies_when_told(nursery: Nursery, deeds: [Deed]) -> Bool {
  is_asked_for = any at in 0..deeds.size {
    deeds[at] == :fly and weeks_in(deeds[..at]) == nursery.weeks.size
  }

  is_granted = every at in 1..deeds.size {
    lived = weeks_in(deeds[..at])
    if deeds[at - 1] == :examine and deeds[at] == :fly and is_ready_after(nursery, lived) {
      nursery.is_on_earth and nursery.weeks.size == lived
    }
  }

  (not nursery.is_on_earth or is_asked_for) and is_granted
}

spec fn weeks_in(deeds: [Deed]) -> Int { deeds.count(deed => deed is :play_week(_)) }

spec fn is_ready_after(nursery: Nursery, weeks: Int) -> Bool {
  nursery.weeks.get(weeks - 1) is some(week)
    and week.last_goat().body.struts.all(strut => strut.mass >= 1000)
}
