// A week that she has lived, and the totals that the page shows for it.
import ./body { Flows }
import ./games { Game }
import ./goat { Day, Goat, Session }
import ./plan { Plan, days_in_week }
import ./promises { is_lived }

pub type Week { pub readonly plan: Plan, pub readonly days: List<Day> }
  // Each of its seven days was lived by its plan.
  claim @days.size == days_in_week
  claim every day in 0..days_in_week { is_lived(@days[day], @plan, @plan.rest_days[day]) }
  // She begins each as she woke from the one before.
  claim every day in 1..days_in_week { identical(@days[day].morning.goat, @days[day - 1].woke_as) }

pub fn live_week(edit goat: Goat, plan: Plan) -> Week {
  claim result.plan == plan
  claim identical(result.first_goat(), old goat) and identical(result.last_goat(), goat)

  var days = List<Day>()
  for is_rest_day in plan.rest_days { days.push(goat.live_day(plan, is_rest_day)) }
  Week { plan, days }
}

pub fn Week.sessions(self) -> List<Session> { @days.flat_map(day => [day.morning, day.afternoon]) }

pub fn Week.games_played(self) -> Int { @sessions().count(it => it.pastime is :play(_)) }
pub fn Week.times_floated(self) -> Int { @sessions().count(it => it.pastime == :float) }
pub fn Week.days_rested(self) -> Int { @plan.rest_days.count(it => it) }

pub fn Week.times_played(self, game: Game) -> Int {
  @sessions().count(it => it.pastime is :play(offer) and offer.game == game)
}

pub fn Week.first_goat(self) -> Goat { @days[0].morning.goat }
pub fn Week.last_goat(self) -> Goat { @days[days_in_week - 1].woke_as }

pub fn Week.bone_gained(self) -> Int { @last_goat().body.bone() - @first_goat().body.bone() }

pub fn total_flows(days: [Day]) -> Flows {
  Flows {
    eaten: days.sum(day => day.flows.eaten),
    built: days.sum(day => day.flows.built),
    thinned: days.sum(day => day.flows.thinned),
    passed: days.sum(day => day.flows.passed),
    composted: days.sum(day => day.flows.composted),
    wanted: days.sum(day => day.flows.wanted),
  }
}
