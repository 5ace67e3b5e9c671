import test_tabs { css }

import ../pixels { amber, beside, pale, violet }
import ../rules/samples { cinder_after, flown, well_raised }
import ../visits { empty_the_nursery, open_nursery, skip_a_week, text_of }

with test_tabs

// Struts 8 and 32 are the front walls of her left fore and hind cannons, and she's born with 521
// and 459 mg in them.
test "pointing at a toy marks what it would load, in the saddlebags that are packed" {
  tab = open_nursery()
  tab.hover("Trampoline")
  expect beside(tab, 8, 2.6) == amber and beside(tab, 32, 2.3) == amber

  // The boulder is hard on her forelegs, but not on her hind legs.
  tab.click("3 in left bag")
  tab.hover("Boulder")
  expect beside(tab, 8, 2.6) == amber and beside(tab, 32, 2.3) != amber

  // This count was worked out apart from the page, by the force method.
  expect text_of(tab, ".exposure") == "When she's fresh, the boulder loads 14 struts"
  tab.hover(css("h1"))
  expect beside(tab, 8, 2.6) != amber
}

test "a week of floating shows every strut as thinning" {
  tab = open_nursery()
  empty_the_nursery(tab)
  skip_a_week(tab)
  expect text_of(tab, ".exposure") == "X-ray after week 1: 0 thicker, 48 thinner"
  expect beside(tab, 8, 2.4) == violet
  tab.type("Strut", "Left foreleg, cannon, front wall")
  expect text_of(tab, ".reading > *") == "48% of Earth strength | 486 of 1,000 mg"
}

test "a strut that has been bounced on is drawn thicker" {
  set_time_limit(2m)
  tab = open_nursery()
  expect beside(tab, 8, 0.0) == pale and beside(tab, 8, 2.0) != pale
  tab.click("Rich")
  tab.click("Rest on Wednesday")
  skip_a_week(tab)
  skip_a_week(tab)
  expect beside(tab, 8, 2.0) == pale
}

test "after a midweek trip, that week's X-ray is the one at her trip, with the same counts" {
  set_time_limit(2m)
  tab = open_nursery(cinder_after(73))
  tab.click("Earth checkup")
  expect text_of(tab, ".exposure") == "X-ray so far in week 11: 36 thicker, 4 thinner"
  tab.click("Fly to Earth")
  expect text_of(tab, ".exposure") == "X-ray at her trip: 36 thicker, 4 thinner"
  tab.type("Week of the X-ray", "10")
  expect text_of(tab, ".exposure").starts_with("X-ray after week 10: ")
}

test "after a trip at the end of a week, the X-ray still names that week" {
  set_time_limit(2m)
  story = well_raised()
  tab = open_nursery(flown(story))
  expect tab.is_visible("Pebble is standing on Earth")
  expect text_of(tab, ".exposure").starts_with("X-ray after week {story.deeds.size}: ")
}
