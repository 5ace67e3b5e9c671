import ./anatomy { strut_count }
import ./body { Body, total_calcium }
import ./goat { Goat }
import ./keepers { habits }
import ./plan { Plan, Toy, floor_of }
import ./week { live_week }

const three: List<Toy> = [:climbing_ramp, :boulder, :trampoline]

fn tip(toys: [Toy], usual: Plan, take goat: Goat = Goat(:pebble)) -> Tip {
  tip_for(live_week(edit goat, Plan { ..usual, floor: floor_of(toys) }))
}

expect tip([], habits(0)) == :no_games
expect tip(three, habits(2, rest_days: [false; 7])) == :tired
expect tip([:boulder], habits(2)) == :bored
expect tip(three, habits(2, ration: :light)) == :hungry
expect tip(three, habits(2, ration: :rich)) == :going_well

test "a strong goat is told to carry more" {
  strong = Goat { ..Goat(:pebble), body: Body(List.filled(strut_count, 1100)) }
  expect tip(three, habits(0), strong) == :too_easy
}

test "a missed supper is reported" {
  var goat = Goat(:pebble)
  _ = goat.body.pass_night(total_calcium, false)
  expect tip(three, habits(2), goat) == :empty_store
}
