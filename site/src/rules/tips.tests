import ./anatomy { strut_count }
import ./body { Body, total_calcium }
import ./goat { Goat }
import ./keepers { habits }
import ./plan { Bags, Plan, Toy, floor_of }
import ./strut { Mass }
import ./week { live_week }

const three: List<Toy> = [:climbing_ramp, :boulder, :trampoline]

fn tip(toys: [Toy], usual: Plan, take goat: Goat = Goat(:pebble)) -> Tip {
  tip_for(live_week(edit goat, Plan { ..usual, floor: floor_of(toys) }))
}

expect tip([], habits(0)) == :no_games
expect tip(three, habits(2, rest_days: [false; 7])) == :tired
expect tip([:boulder], habits(2)) == :bored
expect tip(three, habits(2, ration: :light)) == :hungry
expect tip(three, habits(2, ration: :rich)) == :going_well

fn grown_to(mass: Mass) -> Goat {
  Goat { ..Goat(:pebble), body: Body(List.filled(strut_count, mass)) }
}

expect tip([:climbing_ramp, :boulder, :seesaw], habits(0), grown_to(950)) == :too_easy
expect tip([], habits(0), grown_to(1035)) == :ready
expect tip([], habits(0), grown_to(1034)) == :no_games

test "a missed supper is reported" {
  var goat = Goat(:pebble)
  _ = goat.body.pass_night(total_calcium, false)
  expect tip(three, habits(2), goat) == :empty_store
}

test "a week that only cost her bone didn't go well, even in full saddlebags" {
  usual = habits(3, rest_days: [false, true, false, true, false, true, true])
  floors = [floor_of([:boulder, :skid_ramp]), floor_of([:seesaw, :climbing_ramp])]
  var goat = Goat(:cinder)
  for number in 0..8 {
    _ = live_week(edit goat, Plan { ..usual, floor: floors[number % 2] })
  }

  week = live_week(edit goat, Plan { ..usual, floor: floors[0] })
  expect (total_flows(week.days).built, total_flows(week.days).thinned) == (0, 315)
  expect tip_for(week) == :no_gain
}

fn tip_after_change(usual: Plan, sunday: Plan, take goat: Goat = Goat(:pebble)) -> Tip {
  days = List.filled_by(7, day => {
    plan = if day == 6 { sunday } else { usual }
    goat.live_day(plan, plan.rest_days[day])
  })

  tip_for(Week { days })
}

test "richer feed is advised by Sunday's plan, and a change of feed isn't an empty store" {
  light = Plan { ..habits(0, ration: :light), floor: floor_of([:climbing_ramp, :trampoline]) }
  expect tip_after_change(light, Plan { ..light, ration: :rich }) == :going_well
  expect tip_after_change(light, light) == :hungry
}

test "a short supper is reported, even if she ate more that week than Sunday's feed comes to" {
  var goat = Goat(:pebble)
  _ = goat.body.pass_night(total_calcium, false)
  rich = Plan { ..habits(2, ration: :rich), floor: floor_of(three) }
  expect tip_after_change(rich, Plan { ..rich, ration: :light }, goat) == :empty_store
}

test "more rocks are advised unless Sunday's bags were full" {
  empty = Plan { ..habits(0), floor: floor_of([:climbing_ramp, :boulder, :seesaw]) }
  full = Plan { ..empty, bags: Bags { left: 3, right: 3 } }
  expect tip_after_change(empty, empty, grown_to(950)) == :too_easy
  expect tip_after_change(empty, full, grown_to(950)) != :too_easy
}

expect Tip.no_gain.words.ends_with("which game she needs.")
