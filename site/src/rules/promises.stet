// What every day of her life keeps to, in the terms of README.md. None of this runs: it's what the
// claims on a day, a week and a nursery say. The figures are written out here, and not imported, so
// that a change to one of the code's constants breaks a proof.
import ./games { Manner, Offer, is_on_offer, presses }
import ./goat { Day, Goat, Session }
import ./plan { Bags, Plan }

pub spec fn is_lived(day: Day, plan: Plan, is_rest_day: Bool) -> Bool {
  opaque

  is_her_choice(day.morning, plan, is_rest_day)
    and is_her_choice(day.afternoon, plan, is_rest_day)
    and is_pressed_by_her_game(day.morning, plan.bags)
    and is_pressed_by_her_game(day.afternoon, plan.bags)
}

// She naps on a day of rest. Otherwise she plays the most appealing game on offer, or floats if
// none is over 90.
pub spec fn is_her_choice(session: Session, plan: Plan, is_rest_day: Bool) -> Bool {
  match session.pastime {
    :nap => is_rest_day
    :float => not is_rest_day and none_appeals_over(90, session.goat, plan)
    :play(offer) => {
      best = appeal(session.goat, offer, plan.bags)
      not is_rest_day
        and is_on_offer(plan.floor, offer)
        and best > 90
        and none_appeals_over(best, session.goat, plan)
    }
  }
}

spec fn appeal(goat: Goat, offer: Offer, bags: Bags) -> Int {
  goat.mood.novelty(offer.game) + goat.mood.opinion(goat.kid, offer, bags).comfort
}

spec fn none_appeals_over(limit: Int, goat: Goat, plan: Plan) -> Bool {
  every offer: Offer {
    if is_on_offer(plan.floor, offer) { appeal(goat, offer, plan.bags) <= limit }
  }
}

// The presses are those of the game that she picked, played on the bones and with the vigor that
// she had then, in the plan's saddlebags. Floating and napping press nothing.
pub spec fn is_pressed_by_her_game(session: Session, bags: Bags) -> Bool {
  goat = session.goat
  :play(offer) = session.pastime else return session.presses.all(press => press == 0)
  manner = Manner { spared_side: goat.kid.spared_side, bags, vigor: goat.mood.vigor() }
  session.presses == presses(offer.game, manner, goat.body.masses())
}
