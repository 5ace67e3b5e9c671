import json

import ./goat { Goat }
import ./plan { Plan }
import ./week { Week, live_week }

test "any story can be saved and replayed" (kid: Kid, deeds: [Deed; 4]) {
  story = Story { kid, deeds }
  expect json.try_decode<Story>(json.encode(story)) == story
  (weeks, days) = (deeds.count(it => it is :play_week(_)), deeds.count(it => it is :play_day(_)))
  expect story.replay().days.size == 7 * weeks + days
}

test "a week gives the same days however it's split, and with any checkups between" (
  kid: Kid,
  weeks: [(Plan, [Bool; 7]); 2],
) {
  var goat = Goat(kid), whole = Story { kid }, split = Story { kid }, expected = List<Week>()
  for (plan, checkups) in weeks {
    expected.push(live_week(edit goat, plan))
    whole.deeds.push(:play_week(plan))
    for has_checkup in checkups {
      if has_checkup { split.deeds.push(:examine) }
      split.deeds.push(:play_day(plan))
    }
  }

  expect whole.replay().weeks() == expected and split.replay().weeks() == expected
  expect split.replay().goat == goat
}

test "a single day isn't given up without agreement" {
  monday = Story { deeds: [:play_day(Plan {})] }
  var story = copy monday
  expect not story.start_over(:toffee, none) and story == monday
  expect story.start_over(:toffee, monday) and story == Story { kid: :toffee }
}
