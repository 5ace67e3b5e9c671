import test_tabs { css }

import ../visits { empty_the_nursery, open_nursery, skip_a_week, text_of }

with test_tabs

test "the shelf shows each toy's novelty" {
  set_time_limit(2m)
  tab = open_nursery()
  empty_the_nursery(tab)
  tab.drag("Skid ramp", css("#pad-1"))
  for day in ["Tuesday", "Wednesday", "Thursday", "Friday", "Saturday"] {
    tab.click("Rest on {day}")
  }

  skip_a_week(tab)

  // Two games cost 16 each, and seven nights with the ramp in sight give back 2 each.
  expect text_of(tab, ".toy .novelty").replace("Novelty ", "") == "100 | 100 | 82 | 100 | 100 | 100"
  expect text_of(tab, ".toy.out strong") == "Skid ramp"
  expect text_of(tab, ".caption strong") == "Week 1: 2 games, 0 floats"
}
