import ./keepers { coach, habits }
import ./samples { flown }
import ./story { Story }

fn raised(kid: Kid) -> Nursery {
  plans = coach(kid, habits(2), 16) else panic("the vet's advice didn't get her there")
  Story { kid, deeds: plans.map(plan => :play_week(plan)) }.replay()
}

test "every kid can get to Earth in 16 weeks, by following the vet's advice" {
  kid = each(Kid.all)
  var nursery = raised(kid)
  nursery.apply(:examine)
  nursery.apply(:fly)
  expect nursery.is_on_earth
}

test "even a strong goat can't fly without a checkup, and a week of play undoes one" {
  var nursery = raised(:pebble)
  nursery.apply(:fly)
  expect not nursery.is_on_earth
  nursery.apply(:examine)
  nursery.apply(:play_week(Plan {}))
  expect nursery.checkup is none
}

test "a newborn fails her checkup, and stays on the moon" {
  nursery = flown(Story {}).replay()
  expect nursery.checkup?.is_passed() == false and not nursery.is_on_earth
}

test "each day goes by its own plan, and rests if that plan marks its weekday" (plans: [Plan; 9]) {
  nursery = Story { deeds: plans.map(plan => :play_day(plan)) }.replay()
  var goat = Goat(:pebble)
  for number, weekday in [0, 1, 2, 3, 4, 5, 6, 0, 1] {
    is_rest_day = plans[number].rest_days[weekday]
    expect nursery.days[number] == goat.live_day(plans[number], is_rest_day)
    expect nursery.days[number].is_rest() == is_rest_day
  }

  expect nursery.weeks().map(week => (week.days.size, week.is_finished()))
    == [(7, true), (2, false)]
}

test "the next day ends a checkup, and no day is lived after her trip" {
  var nursery = raised(:pebble)
  rest = Plan { rest_days: [true; 7] }
  for deed in [Deed.examine, :play_day(rest), :fly] { nursery.apply(deed) }
  expect nursery.checkup is none and not nursery.is_on_earth
  for deed in [Deed.examine, :fly, :play_day(rest)] { nursery.apply(deed) }
  expect nursery.is_on_earth and nursery.days.size % 7 == 1
}
