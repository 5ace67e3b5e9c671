import test_tabs { css }

import ../rules/plan { Bags, Plan, Ration }
import ../rules/samples { cinder_after }
import ../rules/story { Story }
import ../visits { empty_the_nursery, open_nursery, skip_a_week, text_of }

with test_tabs

test "the diary has a row for each finished week, with the latest first" {
  set_time_limit(2m)
  tab = open_nursery()
  expect tab.count(css(".diary")) == 0
  empty_the_nursery(tab)
  tab.click("1 in right bag")
  skip_a_week(tab)

  // Each of 48 struts lost 35 mg, which takes the weakest from 401 to 366.
  floated = "Week 1 | None | 12 | 1 | 0 left, 1 right | Hearty | -1,680 mg | 36%"
  expect text_of(tab, ".diary tbody :is(td, th)") == floated

  // With five days of rest, she has just four playtimes, and the ramp is still fresh for them all.
  tab.drag("Climbing ramp", css("#pad-1"))
  for day in ["Wednesday", "Thursday", "Friday", "Saturday"] { tab.click("Rest on {day}") }
  tab.click("Play week 2")
  expect text_of(tab, ".diary tbody :is(td, th)") == floated
  tab.click("Skip")
  expect text_of(tab, ".diary tbody :is(td, th)").starts_with("Week 2 | Climbing ×4 | 0 | 5 | ")
}

test "the diary's last column is in view on a tablet" {
  tab = open_nursery()
  tab.resize(820, 900)
  skip_a_week(tab)
  last = tab.bounding_box(css(".diary tbody td:last-child"))
  expect last.x + last.width < 820.0
}

test "the diary gives each change of rocks or feed, in order" {
  rations = [Ration.hearty, :hearty, :hearty, :rich, :rich, :light, :light, :light]
  rocks = [0, 1, 0, 0, 0, 0, 2, 2]
  plans = List.filled_by(8, day => Plan { ration: rations[day], bags: Bags { right: rocks[day] } })
  tab = open_nursery(Story { deeds: plans.map(plan => :play_day(plan)) })
  cells = tab.texts(css(".diary tbody :is(td, th)"))
  expect cells[..6] == ["Week 2 (1 day)", "None", "2", "0", "0 left, 2 right", "Light"]
  expect cells[8] == "Week 1" and cells[13] == "Hearty; Rich from Thu; Light from Sat"
  expect cells[12]
    == "0 left, 0 right; 0 left, 1 right from Tue; 0 left, 0 right from Wed; 0 left, 2 right from Sun"
}

test "the diary has 25 weeks to a page" {
  set_time_limit(2m)
  tab = open_nursery(cinder_after(200))
  titles = css(".diary tbody tr > :first-child")
  expect tab.texts(titles) == ["Week 29 (4 days)"] + List.filled_by(24, i => "Week {28 - i}")
  tab.click("Next page")
  expect tab.texts(titles) == ["Week 4", "Week 3", "Week 2", "Week 1"]
}
