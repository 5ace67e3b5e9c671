// Keepers who play by a fixed method, for tests of whole games.
import ./advice { advise }
import ./anatomy { strut_count }
import ./checkup { examine }
import ./games { toy_for }
import ./goat { Goat }
import ./kid { Kid }
import ./plan { Bags, Plan, Ration, Toy, floor_of }
import ./week { live_week }

pub const two_rests: [Bool; 7] = [false, false, true, false, false, false, true]

const diving_toys: List<Toy> = [:climbing_ramp, :trampoline]

// The toys for the games that the vet would advise for her weakest struts, from left to right. It
// leaves out any game that bores her, and a dive that there's no room for.
pub fn advised_toys(goat: Goat) -> List<Toy> {
  var toys = List<Toy>()
  for id in List.filled_by(strut_count, id => id).sorted_by(id => goat.body.struts[id].mass) {
    game = advise(goat, id, Bags {}).game
    if goat.mood.novelty(game) <= 50 { continue }
    if toy_for(game) is some(toy) {
      if not toys.has(toy) { toys.push(toy) }
    } else {
      others = toys.filter(toy => not diving_toys.has(toy))
      if others.size <= 1 { toys = others + diving_toys }
    }

    if toys.size == 3 { break }
  }

  toys
}

// Follows the vet's advice, and keeps the rest of `habits`. Returns the plans that got her to pass.
pub fn coach(kid: Kid, habits: Plan, most_weeks: Int) -> List<Plan>? {
  var goat = Goat(kid), plans = List<Plan>()
  while not examine(goat.body).is_passed() {
    if plans.size == most_weeks { return none }
    plan = Plan { ..habits, floor: floor_of(advised_toys(goat)) }
    _ = live_week(edit goat, plan)
    plans.push(plan)
  }

  plans
}

pub fn habits(rocks: Int, rest_days: [Bool; 7] = two_rests, ration: Ration = :hearty) -> Plan {
  Plan { bags: Bags { left: rocks, right: rocks }, ration, rest_days }
}
