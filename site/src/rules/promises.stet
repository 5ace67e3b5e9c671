// What every day and night of her life keeps to, in the terms of README.md. None of this runs: it's
// what the claims on the code say. Figures are written out here and in life.stet, and not imported,
// so that a change to one of the code's constants breaks a proof.
import ./anatomy { StrutId, strut_count }
import ./body { Body, Flows }
import ./games { Game, Manner, Offer, is_on_offer, offers, presses }
import ./goat { Day, Goat, Session }
import ./mood { Mood }
import ./plan { Bags, Plan, Ration }
import ./strut { Strut }

// Every day of every Nursery keeps this, as life.stet proves.
pub spec fn is_lived(day: Day, plan: Plan, is_rest_day: Bool) -> Bool {
  opaque

  is_her_choice(day.morning, plan, is_rest_day)
    and is_her_choice(day.afternoon, plan, is_rest_day)
    and is_pressed_by_her_game(day.morning, plan.bags)
    and is_pressed_by_her_game(day.afternoon, plan.bags)
    and carries_on(day.morning, day.afternoon.goat)
    and day.woke_as.kid == day.morning.goat.kid
    and day.afternoon.goat.mood == mood_after(day.morning, plan.bags)
    and day.woke_as.mood == mood_on_waking(day.afternoon, plan, is_rest_day)
    and tires_of_games(day)
    and (not is_rest_day or restores_energy(day))
    and bone_follows_use(day, is_rest_day)
    and wraps_her_weakest(day, plan, is_rest_day)
    and calcium_is_counted(day, plan.ration)
}

// She naps on a day of rest. Otherwise she plays the most appealing game on offer, or floats if
// none is over 90.
pub spec fn is_her_choice(session: Session, plan: Plan, is_rest_day: Bool) -> Bool {
  match session.pastime {
    :nap => is_rest_day
    :float => not is_rest_day and none_appeals_over(90, session.goat, plan)
    :play(offer) => {
      best = appeal(session.goat, offer, plan.bags)
      not is_rest_day
        and is_on_offer(plan.floor, offer)
        and best > 90
        and none_appeals_over(best, session.goat, plan)
    }
  }
}

spec fn appeal(goat: Goat, offer: Offer, bags: Bags) -> Int {
  goat.mood.novelty(offer.game) + goat.mood.opinion(goat.kid, offer, bags).comfort
}

spec fn none_appeals_over(limit: Int, goat: Goat, plan: Plan) -> Bool {
  every offer: Offer {
    if is_on_offer(plan.floor, offer) { appeal(goat, offer, plan.bags) <= limit }
  }
}

// The presses are those of the game that she picked, played on the bones and with the vigor that
// she had then, in the plan's saddlebags. Floating and napping press nothing.
pub spec fn is_pressed_by_her_game(session: Session, bags: Bags) -> Bool {
  goat = session.goat
  :play(offer) = session.pastime else return session.presses.all(press => press == 0)
  manner = Manner { spared_side: goat.kid.spared_side, bags, vigor: goat.mood.vigor() }
  session.presses == presses(offer.game, manner, goat.body.masses())
}

// She comes out of a playtime as she went in, but for its presses and what it did to her mood.
pub spec fn carries_on(session: Session, next: Goat) -> Bool {
  (before, after) = (session.goat.body, next.body)
  next.kid == session.goat.kid
    and (after.food, after.blood, after.waste) == (before.food, before.blood, before.waste)
    and (every id in 0..strut_count {
      strut = before.struts[id]
      after.struts[id] == Strut { ..strut, today: max(strut.today, session.presses[id]) }
    })
    and takes_its_toll(session, next.mood)
}

// A game costs her energy, and more of its own novelty than the 2 that a night in sight gives back.
// Nothing else costs either.
spec fn takes_its_toll(session: Session, after: Mood) -> Bool {
  before = session.goat.mood
  novelty_falls = every game: Game {
    if plays(session, game) {
      after.novelty(game) + 2 < before.novelty(game)
    } else {
      after.novelty(game) == before.novelty(game)
    }
  }

  novelty_falls
    and if session.pastime is :play(_) {
      after.energy < before.energy or after.energy == 0
    } else {
      after.energy >= before.energy
    }
}

spec fn plays(session: Session, game: Game) -> Bool {
  session.pastime is :play(offer) and offer.game == game
}

// Her mood changes by each playtime and by the night, and in no other way. These two take Mood's
// own sums on trust. A claim can't call a method that edits, so they're plain functions.
pub fn mood_after(session: Session, bags: Bags) -> Mood {
  var mood = session.goat.mood
  if session.pastime is :play(offer) { mood.play(offer.game, bags) }
  if session.pastime == :float { mood.float() }
  mood
}

fn mood_on_waking(afternoon: Session, plan: Plan, is_rest_day: Bool) -> Mood {
  var mood = mood_after(afternoon, plan.bags)
  mood.sleep(offers(plan.floor), is_rest_day)
  mood
}

// A night never makes up for a game: she wakes with less novelty for just those that she played.
pub spec fn tires_of_games(day: Day) -> Bool {
  (morning, noon, next) = (day.morning.goat.mood, day.afternoon.goat.mood, day.woke_as.mood)
  every game: Game {
    is_played = plays(day.morning, game) or plays(day.afternoon, game)
    (next.novelty(game) < morning.novelty(game)) == is_played
      and (next.novelty(game) < noon.novelty(game)) == plays(day.afternoon, game)
  }
}

spec fn restores_energy(day: Day) -> Bool {
  day.woke_as.mood.energy >= min(day.morning.goat.mood.energy + 60, 100)
}

// Her struts at bedtime, when they have the day's presses as well as those that they remember.
pub spec fn at_bedtime(day: Day) -> [Strut] {
  range_list(0, strut_count).map(id => {
    strut = day.morning.goat.body.struts[id]
    Strut { ..strut, today: max(strut.today, day.press_on(id)) }
  })
}

// Her body keeps 1,000 mg that her bones can't have.
spec fn spare_calcium(day: Day) -> Int { day.morning.goat.body.blood + day.flows.eaten - 1000 }

pub spec fn has_calcium_for_all(day: Day) -> Bool { day.flows.wanted <= spare_calcium(day) }

// The night answers the day's play.
pub spec fn bone_follows_use(day: Day, is_rest_day: Bool) -> Bool {
  (before, after) = (at_bedtime(day), day.woke_as.body.struts)
  day.flows.wanted == asked_for(before, is_rest_day, day.wrapped)
    and (every id in 0..strut_count { follows(before[id], after[id]) })
    and if has_calcium_for_all(day) {
      every id in 0..strut_count {
        grows_if_loaded(before[id], after[id], is_rest_day, day.wrapped == id)
      }
    } else {
      day.flows.built >= spare_calcium(day) - 48
    }
}

// The hardest press of the last three days.
spec fn hardest_press(strut: Strut) -> Int {
  max(strut.today, max(strut.yesterday, strut.day_before))
}

// What a night may do to a strut.
pub spec fn follows(evening: Strut, morning: Strut) -> Bool {
  hardest = hardest_press(evening)
  thickens_only_if_loaded = morning.mass <= max(evening.mass, hardest)
  thins_if_unused =
    hardest * 2 >= evening.mass or morning.mass < evening.mass or morning.mass == 150
  keeps_if_used = hardest * 2 < evening.mass or morning.mass >= evening.mass
  forgets =
    (morning.today, morning.yesterday, morning.day_before) == (0, evening.today, evening.yesterday)
  thickens_only_if_loaded and thins_if_unused and keeps_if_used and forgets
}

// A loaded strut gets all that it asked for. How much that is goes by Strut's own sum, on trust.
pub spec fn grows_if_loaded(
  evening: Strut,
  morning: Strut,
  has_rested: Bool,
  is_wrapped: Bool,
) -> Bool {
  hardest = hardest_press(evening)
  if hardest <= evening.mass { return true }
  morning.mass == evening.mass + evening.appetite(has_rested, is_wrapped: is_wrapped)
    and (morning.mass > evening.mass or morning.mass == 1300)
}

// A wrapped strut that's loaded gains the full rate, whatever the others ask for. Only its press,
// the ceiling and the calcium that she can spare hold it back.
pub spec fn is_served_first(evening: Strut, morning: Strut, has_rested: Bool, spare: Int) -> Bool {
  hardest = hardest_press(evening)
  if hardest <= evening.mass { return true }
  full_rate = if has_rested { 54 } else { 18 }
  morning.mass == min(evening.mass + min(full_rate, spare), min(hardest, 1300))
}

// All that her struts ask for in a night.
pub spec fn asked_for(struts: [Strut], has_rested: Bool, wrapped: StrutId?) -> Int {
  range_list(0, struts.size).sum(id => struts[id].appetite(has_rested, is_wrapped: wrapped == id))
}

// What was added to the struts that thickened.
pub spec fn gained(evening: [Strut], morning: [Strut]) -> Int {
  opaque

  range_list(0, min(evening.size, morning.size))
    .sum(id => max(morning[id].mass - evening[id].mass, 0))
}

// The wrap is on just when the plan says so. It goes on her weakest strut, or on the first of those
// that tie, as a checkup does.
pub spec fn wraps_her_weakest(day: Day, plan: Plan, is_rest_day: Bool) -> Bool {
  id = day.wrapped else return not plan.has_wrap
  struts = at_bedtime(day)
  plan.has_wrap
    and (every other in 0..strut_count { struts[other].mass >= struts[id].mass })
    and (every earlier in 0..id { struts[earlier].mass > struts[id].mass })
    and is_served_first(struts[id], day.woke_as.body.struts[id], is_rest_day, spare_calcium(day))
}

// She eats the plan's feed while it lasts, and the day reports just what moved.
pub spec fn calcium_is_counted(day: Day, ration: Ration) -> Bool {
  (before, flows, after) = (day.morning.goat.body, day.flows, day.woke_as.body)
  accounts_for(flows, before, after)
    and flows.eaten == min(ration.calcium, before.food)
    and flows.built == gained(at_bedtime(day), after.struts)
}

pub spec fn accounts_for(flows: Flows, before: Body, after: Body) -> Bool {
  after.food == before.food - flows.eaten + flows.composted
    and after.blood == before.blood + flows.eaten + flows.thinned - flows.built - flows.passed
    and after.bone() == before.bone() + flows.built - flows.thinned
    and after.waste == before.waste + flows.passed - flows.composted
    and [flows.eaten, flows.built, flows.thinned, flows.passed, flows.composted].all(it => it >= 0)
}

// Nothing has pressed her yet, and every game is new to her.
pub spec fn is_newborn(goat: Goat) -> Bool {
  goat.body.struts.all(
    strut => (strut.today, strut.yesterday, strut.day_before) == (0, 0, 0) and strut.mass < 1000
  ) and goat.mood == Mood { energy: 100, boredom: [0; 7] }
}
