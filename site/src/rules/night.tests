// Every night's bones, with the wrap on or off, against a plain model.
import ./goat { Day }
import ./kid { Kid }
import ./plan { Plan }
import ./story { Story }

// A night worked out from the rules in README.md, with none of the code's own sums.
fn masses_by_hand(day: Day) -> List<Int> {
  body = day.morning.goat.body
  masses = body.masses()
  presses = List.filled_by(48, id => max(body.struts[id].recent_press(), day.press_on(id)))
  wrapped = if day.plan.has_wrap { masses.find(masses.min() else 0) } else { none }
  asks = List.filled_by(48, id => {
    overload = max(presses[id] - masses[id], 0)
    rate = if wrapped == id { 18 } else { min(4 + overload / 10, 18) }
    min(rate * (if day.is_rest() { 3 } else { 1 }), min(overload, 1300 - masses[id]))
  })

  spare = body.blood + min(day.plan.ration.calcium, body.food) - 1000
  first = wrapped.map(id => asks[id]) else 0
  (left, others) = (max(spare - first, 0), asks.sum() - first)
  List.filled_by(48, id => {
    if presses[id] * 2 < masses[id] { return max(masses[id] - 5, 150) }
    if wrapped == id { return masses[id] + min(first, spare) }
    masses[id] + (if others <= left { asks[id] } else { asks[id] * left / others })
  })
}

test "every night matches one that's worked out by hand" (kid: Kid, plans: [Plan; 5]) {
  for day in Story { kid, deeds: plans.map(plan => :play_week(plan)) }.replay().days {
    expect day.woke_as.body.masses() == masses_by_hand(day)
  }
}
