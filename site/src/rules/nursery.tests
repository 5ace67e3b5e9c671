import json

import ./keepers { coach, habits }

fn raised(kid: Kid) -> Nursery {
  plans = coach(kid, habits(2), 16) else panic("the vet's advice didn't get her there")
  Story { kid, deeds: plans.map(plan => :play_week(plan)) }.replay()
}

test "every kid can get to Earth in 16 weeks, by following the vet's advice" {
  kid = each(Kid.all)
  var nursery = raised(kid)
  nursery.apply(:examine)
  nursery.apply(:fly)
  expect nursery.is_on_earth
}

test "even a strong goat can't fly without a checkup, and a week of play undoes one" {
  var nursery = raised(:pebble)
  nursery.apply(:fly)
  expect not nursery.is_on_earth
  nursery.apply(:examine)
  nursery.apply(:play_week(Plan {}))
  expect nursery.checkup is none
}

test "a newborn fails her checkup, and stays on the moon" {
  nursery = Story { deeds: [:examine, :fly] }.replay()
  expect nursery.checkup?.is_passed() == false and not nursery.is_on_earth
}

test "any story can be saved and replayed" (kid: Kid, deeds: [Deed; 4]) {
  story = Story { kid, deeds }
  expect json.try_decode<Story>(json.encode(story)) == story
  expect story.replay().weeks.size == deeds.count(deed => deed is :play_week(_))
}
