// A goat, and a day of her life: two playtimes or a rest, and then a night.
import ./anatomy { StrutId }
import ./body { Body, Flows }
import ./checkup { examine }
import ./games { Manner, Offer, Presses, no_presses, offers, presses }
import ./kid { Kid }
import ./mood { Mood, Opinion, pick }
import ./plan { Bags, Plan }
import ./promises {
  at_bedtime, carries_on, is_her_choice, is_lived, is_newborn, is_pressed_by_her_game, mood_after,
  tires_of_games,
}

pub data Goat { kid: Kid, body: Body, mood: Mood }

pub fn Goat.new(kid: Kid) -> Goat {
  claim is_newborn(result)

  Goat { kid, body: Body(kid.masses_at_birth()), mood: Mood {} }
}

pub fn Goat.opinions(self, plan: Plan) -> List<Opinion> {
  offers(plan.floor).map(offer => @mood.opinion(@kid, offer, plan.bags))
}

pub fn Goat.manner(self, bags: Bags) -> Manner {
  Manner { spared_side: @kid.spared_side, bags, vigor: @mood.vigor() }
}

pub type Pastime = play(Offer) | float | nap

// One playtime. `goat` is how she was when it began.
pub type Session {
  pub readonly goat: Goat,
  pub readonly pastime: Pastime,
  pub readonly presses: Presses,
}
  // Only a game presses on her legs.
  claim @pastime is :play(_) or @presses.all(press => press == 0)

fn Goat.begin_session(self, plan: Plan, is_rest_day: Bool) -> Session {
  claim identical(result.goat, self) and is_her_choice(result, plan, is_rest_day)
  claim is_pressed_by_her_game(result, plan.bags)

  if is_rest_day {
    return Session { goat: self, pastime: :nap, presses: no_presses() }
  }

  best = pick(@opinions(plan))
    else return Session { goat: self, pastime: :float, presses: no_presses() }
  pressed = presses(best.offer.game, @manner(plan.bags), @body.masses())
  Session { goat: self, pastime: :play(best.offer), presses: pressed }
}

fn Goat.spend_session(edit self, plan: Plan, is_rest_day: Bool) -> Session {
  claim identical(result.goat, old self) and carries_on(result, self)
  claim @mood == mood_after(result, plan.bags)
  claim is_her_choice(result, plan, is_rest_day) and is_pressed_by_her_game(result, plan.bags)

  session = @begin_session(plan, is_rest_day)
  @body.bear(session.presses)
  match session.pastime {
    :play(offer) => @mood.play(offer.game, plan.bags)
    :float => @mood.float()
    :nap => {}
  }

  session
}

// `wrapped` is the strut that wore the warm wrap that night.
pub data Day {
  plan: Plan,
  morning: Session,
  afternoon: Session,
  wrapped: StrutId?,
  flows: Flows,
  woke_as: Goat,
}

pub fn Day.is_rest(self) -> Bool { @morning.pastime == :nap }

pub fn Day.press_on(self, id: StrutId) -> Int { max(@morning.presses[id], @afternoon.presses[id]) }

pub fn Goat.live_day(edit self, plan: Plan, is_rest_day: Bool) -> Day {
  claim identical(result.morning.goat, old self) and identical(result.woke_as, self)
  claim result.plan == plan and is_lived(result, plan, is_rest_day)

  morning = @spend_session(plan, is_rest_day)
  afternoon = @spend_session(plan, is_rest_day)
  spec evening = @body.struts
  wrapped = if plan.has_wrap { some(examine(@body).weakest) } else { none }
  flows = @body.pass_night(plan.ration.calcium, is_rest_day, wrapped: wrapped)
  @mood.sleep(offers(plan.floor), is_rest_day)
  day = Day { plan, morning, afternoon, wrapped, flows, woke_as: self }

  // The night was given just the struts that the day's claims describe.
  prove identical(at_bedtime(day), evening)
  prove tires_of_games(day)
  day
}
