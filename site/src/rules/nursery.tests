import json

import ./keepers { coach, habits }
import ./plan { Bags, floor_of }
import ./week { live_week }

fn raised(kid: Kid) -> Nursery {
  plans = coach(kid, habits(2), 16) else panic("the vet's advice didn't get her there")
  Story { kid, deeds: plans.map(plan => :play_week(plan)) }.replay()
}

test "every kid can get to Earth in 16 weeks, by following the vet's advice" {
  kid = each(Kid.all)
  var nursery = raised(kid)
  nursery.apply(:examine)
  nursery.apply(:fly)
  expect nursery.is_on_earth
}

test "even a strong goat can't fly without a checkup, and a week of play undoes one" {
  var nursery = raised(:pebble)
  nursery.apply(:fly)
  expect not nursery.is_on_earth
  nursery.apply(:examine)
  nursery.apply(:play_week(Plan {}))
  expect nursery.checkup is none
}

test "a newborn fails her checkup, and stays on the moon" {
  nursery = Story { deeds: [:examine, :fly] }.replay()
  expect nursery.checkup?.is_passed() == false and not nursery.is_on_earth
}

test "any story can be saved and replayed" (kid: Kid, deeds: [Deed; 4]) {
  story = Story { kid, deeds }
  expect json.try_decode<Story>(json.encode(story)) == story
  (weeks, days) = (deeds.count(it => it is :play_week(_)), deeds.count(it => it is :play_day(_)))
  expect story.replay().days.size == 7 * weeks + days
}

test "a week gives the same days however it's split, and with any checkups between" (
  kid: Kid,
  weeks: [(Plan, [Bool; 7]); 2],
) {
  var goat = Goat(kid), whole = Story { kid }, split = Story { kid }, expected = List<Week>()
  for (plan, checkups) in weeks {
    expected.push(live_week(edit goat, plan))
    whole.deeds.push(:play_week(plan))
    for has_checkup in checkups {
      if has_checkup { split.deeds.push(:examine) }
      split.deeds.push(:play_day(plan))
    }
  }

  expect whole.replay().weeks() == expected and split.replay().weeks() == expected
  expect split.replay().goat == goat
}

test "each day goes by its own plan, and rests if that plan marks its weekday" (plans: [Plan; 9]) {
  nursery = Story { deeds: plans.map(plan => :play_day(plan)) }.replay()
  var goat = Goat(:pebble)
  for number, weekday in [0, 1, 2, 3, 4, 5, 6, 0, 1] {
    is_rest_day = plans[number].rest_days[weekday]
    expect nursery.days[number] == goat.live_day(plans[number], is_rest_day)
    expect nursery.days[number].is_rest() == is_rest_day
  }

  expect nursery.weeks().map(week => (week.days.size, week.is_finished()))
    == [(7, true), (2, false)]
}

test "the next day ends a checkup, and no day is lived after her trip" {
  var nursery = raised(:pebble)
  rest = Plan { rest_days: [true; 7] }
  for deed in [Deed.examine, :play_day(rest), :fly] { nursery.apply(deed) }
  expect nursery.checkup is none and not nursery.is_on_earth
  for deed in [Deed.examine, :fly, :play_day(rest)] { nursery.apply(deed) }
  expect nursery.is_on_earth and nursery.days.size % 7 == 1
}

test "a single day isn't given up without agreement" {
  monday = Story { deeds: [:play_day(Plan {})] }
  var story = copy monday
  expect not story.start_over(:toffee, none) and story == monday
  expect story.start_over(:toffee, monday) and story == Story { kid: :toffee }
}
