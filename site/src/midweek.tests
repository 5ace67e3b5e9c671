// What the page shows while she waits between days.
import test_tabs { css }

import ./rules/keepers { habits }
import ./rules/nursery { Deed, Story }
import ./rules/plan { Bags, Plan, Ration }
import ./rules/stories { cinder_after, flown, pebble_after, well_raised }
import ./visits { expect_wednesday_goat, open_nursery, save_elsewhere, saved, store_plan, text_of }

with test_tabs

test "after Wednesday, every panel counts her three days" {
  tab = open_nursery(pebble_after(3))
  expect_wednesday_goat(tab)
}

test "the days that she has lived show what they were, whatever the plan now says" {
  tab = open_nursery(Story { deeds: List.filled(3, Deed.play_day(habits(0))) })
  plan = Plan { rest_days: [true, false, false, true, false, false, false] }
  store_plan(tab, plan)
  expect text_of(tab, ".day small") == "Play | Play | Rest | Rest | Play | Play | Play"
  expect tab.is_disabled("Rest on Wednesday") and tab.is_enabled("Rest on Thursday")
}

test "the slider's Now is the week so far, and each new day brings it back there" {
  tab = open_nursery(Story { deeds: [:play_week(Plan {}), :play_day(Plan {})] })
  tab.type("Strut", "Left foreleg, cannon, front wall")

  // It was born with 521 mg, and loses 5 a night.
  expect text_of(tab, ".exposure, .reading span")
    == "X-ray so far in week 2: 0 thicker, 48 thinner | 481 of 1,000 mg"
  expect text_of(tab, ".movements").starts_with("Over 1 night she ate 500 mg")
  tab.type("Week of the X-ray", "1")
  expect text_of(tab, ".exposure, .reading span")
    == "X-ray after week 1: 0 thicker, 48 thinner | 486 of 1,000 mg"
  save_elsewhere(tab, Story {
    deeds: [:play_week(Plan {}), :play_day(Plan {}), :play_day(Plan {})],
  })

  expect text_of(tab, ".reading span") == "476 of 1,000 mg"
}

test "the diary gives each change of rocks or feed, in order" {
  rations = [Ration.hearty, :hearty, :hearty, :rich, :rich, :light, :light, :light]
  rocks = [0, 1, 0, 0, 0, 0, 2, 2]
  plans = List.filled_by(8, day => Plan { ration: rations[day], bags: Bags { right: rocks[day] } })
  tab = open_nursery(Story { deeds: plans.map(plan => :play_day(plan)) })
  cells = tab.texts(css(".diary tbody :is(td, th)"))
  expect cells[..6] == ["Week 2 (1 day)", "None", "2", "0", "0 left, 2 right", "Light"]
  expect cells[8] == "Week 1" and cells[13] == "Hearty; Rich from Thu; Light from Sat"
  expect cells[12]
    == "0 left, 0 right; 0 left, 1 right from Tue; 0 left, 0 right from Wed; 0 left, 2 right from Sun"
}

test "she can pass her checkup midweek and fly, and the ending counts only the days that she lived" {
  set_time_limit(2m)
  tab = open_nursery(cinder_after(72))
  expect text_of(tab, ".caption span") == "Change anything for the days that are left."
  tab.click("Earth checkup")
  expect text_of(tab, ".weakest :is(strong, span)")
    == "Right hind leg, thigh, front wall | 98% of Earth strength"
  expect tab.is_disabled("Fly to Earth")
  tab.click("Back to the nursery")

  save_elsewhere(tab, cinder_after(73))
  expect text_of(tab, ".caption span").ends_with("Take her for her Earth checkup!")
  tab.click("Earth checkup")
  expect text_of(tab, ".weakest :is(strong, span)")
    == "Right hind leg, thigh, front wall | 103% of Earth strength"
  tab.click("Fly to Earth")
  expect text_of(tab, ".ending dd") == "10 + 3 days | 99 | 5 | 21"
}

test "after a midweek trip, that week's X-ray is the one at her trip, with the same counts" {
  set_time_limit(2m)
  tab = open_nursery(cinder_after(73))
  tab.click("Earth checkup")
  expect text_of(tab, ".exposure") == "X-ray so far in week 11: 36 thicker, 4 thinner"
  tab.click("Fly to Earth")
  expect text_of(tab, ".exposure") == "X-ray at her trip: 36 thicker, 4 thinner"
  tab.type("Week of the X-ray", "10")
  expect text_of(tab, ".exposure").starts_with("X-ray after week 10: ")
}

test "after a trip at the end of a week, the X-ray still names that week" {
  set_time_limit(2m)
  story = well_raised()
  tab = open_nursery(flown(story))
  expect tab.is_visible("Pebble is standing on Earth")
  expect text_of(tab, ".exposure").starts_with("X-ray after week {story.deeds.size}: ")
}

test "starting over names the weeks and days that would be lost, and declining keeps them" {
  (days, lost) = each((1, "1 day"), (3, "3 days"), (9, "1 week and 2 days"))
  tab = open_nursery(pebble_after(days))
  tab.click("New kid")
  tab.click("Raise Toffee")
  expect tab.is_visible("Pebble's {lost} of play will be forgotten.")
  tab.press("escape")
  expect saved(tab) == pebble_after(days)
}
