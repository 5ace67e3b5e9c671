import test_tabs { BrowserTab, css, wait }

import ../visits { empty_the_nursery, open_nursery }

with test_tabs

fn color(tab: BrowserTab, x: F64, y: F64) -> (Int, Int, Int) {
  scale = tab.bounding_box(css("#nursery")).width / scenery.width
  pixel = tab.color_at(css("#nursery"), x * scale, y * scale)
  (pixel.r, pixel.g, pixel.b)
}

const ramp_red = (194, 82, 60)
const fur_white = (255, 250, 240)
const bag_teal = (47, 156, 154)

test "a toy is drawn on the pad that it's put on" {
  tab = open_nursery()
  wait(500ms)
  expect color(tab, 275.0, 320.0) == ramp_red and color(tab, 735.0, 320.0) != ramp_red
  tab.drag("Climbing ramp", css("#pad-2"))
  wait(500ms)
  expect color(tab, 275.0, 320.0) != ramp_red and color(tab, 735.0, 320.0) == ramp_red
}

test "she's drawn at the toy that she picked, wearing the bag on the side that we see" {
  set_time_limit(2m)
  tab = open_nursery()
  empty_the_nursery(tab)
  tab.drag("Boulder", css("#pad-2"))
  tab.click("2 in right bag")
  tab.click("Play week 1")

  // The boulder is at its furthest 2.04 seconds in, with her body 29 short of the pad's middle.
  wait(2s)
  expect color(tab, 693.0, 290.0) == bag_teal and color(tab, 715.0, 275.0) == fur_white
}

test "on a day of rest she's drawn in her bed" {
  set_time_limit(2m)
  tab = open_nursery()
  tab.click("Rest on Monday")
  expect color(tab, 88.0, 306.0) != fur_white
  tab.click("Play week 1")
  wait(1250ms)
  expect color(tab, 88.0, 306.0) == fur_white
}
