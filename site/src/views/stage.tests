import test_tabs { css, wait }

import ../draw/point { at }
import ../pixels { bag_teal, color_in, fur, ramp_red }
import ../visits { empty_the_nursery, open_nursery }

with test_tabs

test "a toy is drawn on the pad that it's put on" {
  tab = open_nursery()
  wait(500ms)
  expect color_in(tab, :nursery, at(275.0, 320.0)) == ramp_red
  expect color_in(tab, :nursery, at(735.0, 320.0)) != ramp_red
  tab.drag("Climbing ramp", css("#pad-2"))
  wait(500ms)
  expect color_in(tab, :nursery, at(275.0, 320.0)) != ramp_red
  expect color_in(tab, :nursery, at(735.0, 320.0)) == ramp_red
}

test "she's drawn at the toy that she picked, wearing the bag on the side that we see" {
  set_time_limit(2m)
  tab = open_nursery()
  empty_the_nursery(tab)
  tab.drag("Boulder", css("#pad-2"))
  tab.click("2 in right bag")
  tab.click("Play week 1")

  // The boulder is at its furthest 2.04 seconds in, with her body 29 short of the pad's middle.
  wait(2s)
  expect color_in(tab, :nursery, at(693.0, 290.0)) == bag_teal
  expect color_in(tab, :nursery, at(715.0, 275.0)) == fur
}

test "on a day of rest she's drawn in her bed" {
  set_time_limit(2m)
  tab = open_nursery()
  tab.click("Rest on Monday")
  expect color_in(tab, :nursery, at(88.0, 306.0)) != fur
  tab.click("Play week 1")
  wait(1250ms)
  expect color_in(tab, :nursery, at(88.0, 306.0)) == fur
}
