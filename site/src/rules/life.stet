// The rules that span several days, proved for any day of any nursery. Days are counted from her
// birth, and run on from one week to the next.
import ./anatomy { StrutId }
import ./body
import ./goat { Day, Session }
import ./nursery { Nursery }
import ./promises { at_bedtime, has_calcium_for_all, is_lived }

spec fn day_of(nursery: Nursery, number: Int) -> Day { nursery.weeks[number / 7].days[number % 7] }

spec fn press_of_game(session: Session, id: StrutId) -> Int {
  if session.pastime is :play(_) { session.presses[id] } else { 0 }
}

// The hardest that a game pressed a strut on one day. Nothing did before she was born.
spec fn press_on_day(nursery: Nursery, number: Int, id: StrutId) -> Int {
  if number < 0 { return 0 }
  day = day_of(nursery, number)
  max(press_of_game(day.morning, id), press_of_game(day.afternoon, id))
}

pub proof fn bone_follows_recent_play(nursery: Nursery, number: Int, id: StrutId) {
  require 0 <= number < 7 * nursery.weeks.size

  spec day = day_of(nursery, number)
  spec before = day.morning.goat.body.struts[id].mass
  spec after = day.woke_as.body.struts[id].mass
  spec earlier = max(press_on_day(nursery, number - 1, id), press_on_day(nursery, number - 2, id))
  spec hardest = max(press_on_day(nursery, number, id), earlier)

  // A strut thickens only if a game of the last three days pressed it harder than it was built for.
  claim if after > before { hardest > before }

  // It thins if none pressed it at all, and thickens if one loaded it and there's calcium enough.
  claim if hardest == 0 { after < before or after == 150 }
  claim if hardest > before and has_calcium_for_all(day) { after > before or after == 1300 }

  // Play that's at least half of what a strut is built for never costs it any bone.
  claim if hardest * 2 >= before { after >= before }
  claim 150 <= after <= 1300

  remembers(nursery, number, id)
  night_of(nursery, number, id)
}

// Each morning, a strut remembers the games of the two days before and nothing else.
proof fn remembers(nursery: Nursery, number: Int, id: StrutId) {
  require 0 <= number < 7 * nursery.weeks.size

  spec strut = day_of(nursery, number).morning.goat.body.struts[id]
  claim strut.today == 0
  claim strut.yesterday == press_on_day(nursery, number - 1, id)
  claim strut.day_before == press_on_day(nursery, number - 2, id)

  if number > 0 {
    remembers(nursery, number - 1, id)
    night_of(nursery, number - 1, id)
    prove identical(day_of(nursery, number).morning.goat, day_of(nursery, number - 1).woke_as)
  }
}

proof fn night_of(nursery: Nursery, number: Int, id: StrutId) {
  require 0 <= number < 7 * nursery.weeks.size

  spec day = day_of(nursery, number)
  spec strut = day.morning.goat.body.struts[id]
  spec evening = at_bedtime(day)[id]
  spec morning = day.woke_as.body.struts[id]
  claim evening.today == max(strut.today, press_on_day(nursery, number, id))
  claim body.follows(evening, morning)
  claim if has_calcium_for_all(day) {
    body.grows_if_loaded(evening, morning, nursery.weeks[number / 7].plan.rest_days[number % 7])
  }

  spec plan = nursery.weeks[number / 7].plan
  prove is_lived(day, plan, plan.rest_days[number % 7])
}
