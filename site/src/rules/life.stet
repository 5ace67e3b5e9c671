// The rules that span several days, proved for any day of any nursery. Days are counted from her
// birth, and run on from one week to the next.
import ./anatomy { StrutId }
import ./body { Body }
import ./checkup { examine }
import ./deed { plans_in }
import ./goat { Session }
import ./nursery { Nursery }
import ./promises {
  accounts_for, at_bedtime, follows, grows_if_loaded, has_calcium_for_all, is_lived, is_newborn,
  wraps_her_weakest,
}
import ./story { Story }
import ./week { total_flows }

pub proof fn she_begins_as_a_newborn(nursery: Nursery) {
  claim is_newborn(nursery.days.first()?.morning.goat else nursery.goat)
}

pub proof fn every_day_keeps_its_promises(nursery: Nursery) {
  claim every number, day in nursery.days {
    is_lived(day, day.plan, day.plan.rest_days[number % 7])
  }
}

spec fn press_of_game(session: Session, id: StrutId) -> Int {
  if session.pastime is :play(_) { session.presses[id] } else { 0 }
}

// The hardest that a game pressed a strut on one day. Nothing did before she was born.
spec fn press_on_day(nursery: Nursery, number: Int, id: StrutId) -> Int {
  if number < 0 { return 0 }
  day = nursery.days[number]
  max(press_of_game(day.morning, id), press_of_game(day.afternoon, id))
}

pub proof fn bone_follows_recent_play(nursery: Nursery, number: Int, id: StrutId) {
  require 0 <= number < nursery.days.size

  spec day = nursery.days[number]
  spec before = day.morning.goat.body.struts[id].mass
  spec after = day.woke_as.body.struts[id].mass
  spec earlier = max(press_on_day(nursery, number - 1, id), press_on_day(nursery, number - 2, id))
  spec hardest = max(press_on_day(nursery, number, id), earlier)

  // A strut thickens only if a game of the last three days pressed it harder than it was built for.
  claim if after > before { hardest > before }

  // And then it does thicken, if there's calcium enough.
  claim if hardest > before and has_calcium_for_all(day) { after > before or after == 1300 }

  // It thins just when none pressed it even half that hard.
  claim if hardest * 2 < before { after < before or after == 150 } else { after >= before }
  claim 150 <= after <= 1300

  remembers(nursery, number, id)
  night_of(nursery, number, id)
}

// The wrap never goes on a strut while another is weaker, and never builds bone that play didn't
// ask for. Playtimes don't change a strut's mass, so a checkup at bedtime names what the morning's
// would.
pub proof fn the_wrap_only_helps_play(nursery: Nursery, number: Int) {
  require 0 <= number < nursery.days.size

  spec day = nursery.days[number]
  spec (before, after) = (day.morning.goat.body, day.woke_as.body)
  claim (day.wrapped is not none) == day.plan.has_wrap
  claim if day.wrapped is some(id) {
    id == examine(before).weakest and before.struts.all(it => it.mass >= before.struts[id].mass)
  }

  claim if day.wrapped is some(id) and after.struts[id].mass > before.struts[id].mass {
    any ago in 0..3 {
      press_on_day(nursery, number - ago, id) >= after.struts[id].mass
    }
  }

  if day.wrapped is some(id) {
    prove wraps_her_weakest(day, day.plan, day.plan.rest_days[number % 7])
    prove at_bedtime(day)[examine(before).weakest].mass == examine(before).mass
    remembers(nursery, number, id)
    night_of(nursery, number, id)
  }
}

// Each morning, a strut remembers the games of the two days before and nothing else.
proof fn remembers(nursery: Nursery, number: Int, id: StrutId) {
  require 0 <= number < nursery.days.size

  spec strut = nursery.days[number].morning.goat.body.struts[id]
  claim strut.today == 0
  claim strut.yesterday == press_on_day(nursery, number - 1, id)
  claim strut.day_before == press_on_day(nursery, number - 2, id)

  if number > 0 {
    remembers(nursery, number - 1, id)
    night_of(nursery, number - 1, id)
  }
}

proof fn night_of(nursery: Nursery, number: Int, id: StrutId) {
  require 0 <= number < nursery.days.size

  spec day = nursery.days[number]
  spec strut = day.morning.goat.body.struts[id]
  spec evening = at_bedtime(day)[id]
  spec morning = day.woke_as.body.struts[id]
  claim evening.today == max(strut.today, press_on_day(nursery, number, id))
  claim follows(evening, morning)
  claim if has_calcium_for_all(day) {
    grows_if_loaded(evening, morning, day.plan.rest_days[number % 7], day.wrapped == id)
  }
}

// Two saves that ask for the same plans on the same days give the same days, however they're split
// into deeds and whatever checkups come between. Only a trip can cut one of them short.
pub proof fn stopping_changes_nothing(one: Story, other: Story) {
  require one.kid == other.kid and plans_in(one.deeds) == plans_in(other.deeds)

  spec (a, b) = (one.replay(), other.replay())
  claim every number in 0..min(a.days.size, b.days.size) {
    identical(a.days[number], b.days[number])
  }

  claim a.is_on_earth or b.is_on_earth or identical(a.goat, b.goat)
}

// The ledger adds up the nights of a week that have been shown so far.
pub proof fn ledger_adds_up(nursery: Nursery, number: Int, nights: Int) {
  require 0 <= number < nursery.weeks().size
  require 1 <= nights <= nursery.weeks()[number].days.size

  spec week = nursery.weeks()[number]
  spec (before, after) = (week.days[0].morning.goat.body, week.days[nights - 1].woke_as.body)
  claim if total_flows(week.days[..nights]) returns total { accounts_for(total, before, after) }

  nights_add_up(nursery, 7 * number, 7 * number + nights)
}

proof fn nights_add_up(nursery: Nursery, from: Int, to: Int) {
  require 0 <= from < to <= nursery.days.size

  spec (before, after) = (nursery.days[from].morning.goat.body, nursery.days[to - 1].woke_as.body)
  spec days = nursery.days[from..to]
  spec eaten = days.sum(day => day.flows.eaten)
  spec built = days.sum(day => day.flows.built)
  spec thinned = days.sum(day => day.flows.thinned)
  spec passed = days.sum(day => day.flows.passed)
  spec composted = days.sum(day => day.flows.composted)
  claim after.food == before.food - eaten + composted
  claim after.bone() == before.bone() + built - thinned
  claim after.waste == before.waste + passed - composted
  claim eaten >= 0 and built >= 0 and thinned >= 0 and passed >= 0 and composted >= 0

  spec day = nursery.days[to - 1]
  prove accounts_for(day.flows, day.morning.goat.body, after)
  if to - 1 > from { nights_add_up(nursery, from, to - 1) }
}

pub proof fn calcium_is_never_made_or_lost(her: Body) {
  claim her.bone() == her.struts.sum(strut => strut.mass)
  claim her.food + her.blood + her.bone() + her.waste == 72_000
  claim [her.food, her.blood, her.bone(), her.waste].all(account => account >= 0)
}

pub proof fn no_weak_goat_is_on_earth(nursery: Nursery) {
  claim if nursery.is_on_earth {
    every id in 0..48 { nursery.goat.body.struts[id].mass >= 1000 }
  }

  claim if nursery.is_on_earth { nursery.checkup is not none and nursery.days.size > 0 }
  claim if nursery.checkup is some(checkup) {
    checkup.is_passed() == every id in 0..48 { nursery.goat.body.struts[id].mass >= 1000 }
  }
}
