// A week that she has lived or begun, and the totals that the page shows for it.
import ./body { Flows }
import ./games { Game }
import ./goat { Day, Goat, Session }
import ./plan { Plan, days_in_week }

// Its days so far, from Monday.
pub data Week { days: List<Day> } where 1 <= days.size <= days_in_week

// Splits the days since her birth, which was on a Monday.
pub fn weeks_of(days: [Day]) -> List<Week> {
  claim result.size == (days.size + 6) / 7
  claim every number, week in result {
    identical(week.days, days[7 * number..min(7 * number + 7, days.size)])
  }

  List.filled_by(days.size.ceil_div(days_in_week), number => {
    monday = number * days_in_week
    Week { days: days[monday..min(monday + days_in_week, days.size)] }
  })
}

pub fn Week.is_finished(self) -> Bool { @days.size == days_in_week }

pub fn Week.sessions(self) -> List<Session> { @days.flat_map(day => [day.morning, day.afternoon]) }

pub fn Week.games_played(self) -> Int { @sessions().count(it => it.pastime is :play(_)) }
pub fn Week.times_floated(self) -> Int { @sessions().count(it => it.pastime == :float) }
pub fn Week.days_rested(self) -> Int { @days.count(day => day.is_rest()) }

pub fn Week.times_played(self, game: Game) -> Int {
  @sessions().count(it => it.pastime is :play(offer) and offer.game == game)
}

pub fn Week.first_goat(self) -> Goat { @days[0].morning.goat }
pub fn Week.last_goat(self) -> Goat { @days[@days.size - 1].woke_as }
pub fn Week.last_plan(self) -> Plan { @days[@days.size - 1].plan }

pub fn Week.bone_gained(self) -> Int { @last_goat().body.bone() - @first_goat().body.bone() }

pub fn total_flows(days: [Day]) -> Flows {
  Flows {
    eaten: days.sum(day => day.flows.eaten),
    built: days.sum(day => day.flows.built),
    thinned: days.sum(day => day.flows.thinned),
    passed: days.sum(day => day.flows.passed),
    composted: days.sum(day => day.flows.composted),
    wanted: days.sum(day => day.flows.wanted),
  }
}
