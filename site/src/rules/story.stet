// The save. Only the keeper's deeds are saved. The goat is worked out from them again, by the same
// rules, so no saved text can give her bone that she didn't earn.
import json { Json }

import ./deed { Deed, checkups_ask_for_no_days, days_asked, plans_in }
import ./kid { Kid }
import ./nursery { Nursery }

pub data Story { kid: Kid = :pebble, deeds: List<Deed> = [] }

pub Story is Json

// Whether nobody has played a day, flown or started over between the two. A checkup doesn't count.
pub fn Story.is_as_far_as(self, seen: Story) -> Bool {
  @kid == seen.kid
    and @deeds.filter(it => it != :examine) == seen.deeds.filter(it => it != :examine)
}

// `seen` is the story that these deeds follow on from, if that matters. Returns false, and changes
// nothing, if this one has moved on since.
pub fn Story.add(edit self, deeds: [Deed], seen: Story?) -> Bool {
  claim result == (seen is not some(it) or (old self).is_as_far_as(it))
  claim @kid == old @kid
  claim if result { @deeds == old @deeds + deeds } else { identical(self, old self) }

  // Days that were asked for earlier never go to another kid, or land on other days of her life.
  claim if result and seen is some(it) {
    it.kid == @kid and plans_in(it.deeds) == plans_in(old @deeds)
  }

  if seen is some(it) and not @is_as_far_as(it) { return false }

  // The two differ only in checkups, so they ask for the same days.
  if seen is some(it) {
    proof checkups_ask_for_no_days(it.deeds)
    proof checkups_ask_for_no_days(@deeds)
  }

  @deeds.extend(deeds)
  true
}

// `given_up` is the story that the keeper has agreed to lose, if any. Returns false, and changes
// nothing, if this one has days to lose and isn't that one.
pub fn Story.start_over(edit self, kid: Kid, given_up: Story?) -> Bool {
  claim identical(self, if result { Story { kid, deeds: [] } } else { old self })
  claim if given_up == old self { result }

  // No day is ever lost unless the keeper agreed to lose it.
  claim every at, deed in old @deeds {
    if days_asked(deed).size > 0 and given_up != old self { @deeds.get(at) == deed }
  }

  if @deeds.any(deed => deed is :play_week(_) | :play_day(_)) and given_up != self { return false }
  self = Story { kid }
  true
}

pub fn Story.replay(self) -> Nursery {
  // The page replays the save whenever it opens, so a panic here would lose the goat for good.
  claim never panics
  claim terminates
  claim is_told_by(result, @kid, @deeds)
  claim flies_when_told(result, @deeds)

  var nursery = Nursery(@kid)
  for done, deed in @deeds {
    invariant is_told_by(nursery, @kid, @deeds[..done])
    invariant flies_when_told(nursery, @deeds[..done])

    nursery.apply(deed)
  }

  nursery
}

// She's the kid that was chosen, and has lived the days that were planned, in order. Only those
// that were planned after her trip are left out. No checkup or trip is made up, and one that
// ends the story isn't ignored.
spec fn is_told_by(nursery: Nursery, kid: Kid, deeds: [Deed]) -> Bool {
  planned = plans_in(deeds)
  nursery.goat.kid == kid
    and nursery.days.size <= planned.size
    and (nursery.is_on_earth or nursery.days.size == planned.size)
    and (every number, day in nursery.days { day.plan == planned[number] })
    and (nursery.checkup is none or deeds.has(:examine))
    and (not nursery.is_on_earth or deeds.has(:fly))
    and (deeds.last() != :examine or nursery.checkup is not none)
    and (deeds.last() != :fly
      or nursery.is_on_earth
      or not (nursery.checkup?.is_passed() else false))
}

// Her days end at a trip that the keeper asked for, and never go on past one that she had earned.
spec fn flies_when_told(nursery: Nursery, deeds: [Deed]) -> Bool {
  is_asked_for = any at in 0..deeds.size {
    deeds[at] == :fly and plans_in(deeds[..at]).size == nursery.days.size
  }

  is_granted = every at in 1..deeds.size {
    lived = plans_in(deeds[..at]).size
    if deeds[at - 1] == :examine and deeds[at] == :fly and is_ready_after(nursery, lived) {
      nursery.is_on_earth and nursery.days.size == lived
    }
  }

  (not nursery.is_on_earth or is_asked_for) and is_granted
}

spec fn is_ready_after(nursery: Nursery, days: Int) -> Bool {
  nursery.days.get(days - 1) is some(day)
    and day.woke_as.body.struts.all(strut => strut.mass >= 1000)
}
