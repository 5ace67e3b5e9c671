// The saves that tests begin from. They need no browser, so the rules' tests use them too.
import ./deed { Deed }
import ./keepers { coach, habits }
import ./kid { Kid }
import ./plan { Plan, Toy, floor_of }
import ./story { Story }

// The plan as the page first sets it. It's written out again, so that a change there is noticed.
pub const starting_plan = Plan {
  floor: floor_of([:climbing_ramp, :trampoline]),
  rest_days: [false, false, false, false, false, false, true],
}

pub fn pebble_after(days: Int) -> Story {
  Story { deeds: List.filled(days, Deed.play_day(starting_plan)) }
}

// Cinder has full bags and two rests, and her toys change every week. Days are counted from 0.
pub fn cinder_plan(day: Int) -> Plan {
  toys: List<Toy> = if day / 7 % 2 == 0 {
    [:climbing_ramp, :trampoline, :skid_ramp]
  } else {
    [:boulder, :tug_rope, :seesaw]
  }

  Plan { ..habits(3), floor: floor_of(toys) }
}

// It takes 73 days to make her ready.
pub fn cinder_after(days: Int) -> Story {
  Story { kid: :cinder, deeds: List.filled_by(days, day => Deed.play_day(cinder_plan(day))) }
}

// Pebble is strong enough after this, but hasn't had her checkup.
pub fn well_raised() -> Story {
  plans = coach(:pebble, habits(2, ration: :rich), 16) else panic("the vet's advice didn't work")
  Story { deeds: plans.map(plan => :play_week(plan)) }
}

// Pebble has bounced and skidded, so the forward braces of her shins are thin beside their walls.
pub fn lopsided() -> Story {
  week = Plan { ..habits(3, ration: :rich), floor: floor_of([:skid_ramp, :trampoline]) }
  Story { deeds: List.filled(4, Deed.play_week(week)) }
}

// Pebble has climbed, bounced and dived for four weeks, in full saddlebags. They're empty now.
pub fn four_weeks_of_diving() -> Story {
  week = Plan { ..habits(3), floor: floor_of([:climbing_ramp, :trampoline]) }
  Story { deeds: List.filled(4, Deed.play_week(week)) }
}

// With nothing on the pads and no days of rest, she has only floated.
pub fn floated_for(weeks: Int, kid: Kid) -> Story {
  Story { kid, deeds: List.filled(weeks, Deed.play_week(Plan {})) }
}

pub fn followed_by(story: Story, deeds: [Deed]) -> Story {
  Story { ..story, deeds: story.deeds + deeds }
}

// She has her checkup and flies, if she's ready.
pub fn flown(story: Story) -> Story { followed_by(story, [:examine, :fly]) }
