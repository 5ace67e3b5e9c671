import test_tabs { wait }

import ./rules/samples { pebble_after }
import ./visits { expect_wednesday_goat, open_nursery, text_of, wait_for }

with test_tabs

test "the week is shown beat by beat, and the panels follow it" {
  set_time_limit(2m)
  tab = open_nursery()
  tab.click("Play week 1")
  expect text_of(tab, ".caption strong") == "Monday morning"
  expect text_of(tab, ".caption span").starts_with("Bouncing loads ")
  expect text_of(tab, ".calcium dd") == "46,561 | 2,000 | 23,439 | 0"

  // One bounce has cost 15 of her energy, and 16 of its novelty.
  wait(3s)
  expect text_of(tab, ".caption strong") == "Monday afternoon"
  expect text_of(tab, ".energy p:first-child span") == "85"
  expect text_of(tab, ".picked strong") == "Bouncing"
  expect text_of(tab, "b.novelty") == "100 | 84 | 100"

  wait(2500ms)
  expect text_of(tab, ".caption strong") == "Monday night"
  expect text_of(tab, ".movements").starts_with("Over 1 night she ate 500 mg")
  expect text_of(tab, ".today strong") == "Mon"
}

test "the diary gives away nothing of the days that are being shown" {
  set_time_limit(2m)
  tab = open_nursery(pebble_after(3))
  diary = text_of(tab, ".diary tbody")
  tab.click("Finish week 1")
  expect text_of(tab, ".caption strong") == "Thursday morning"
  expect text_of(tab, ".movements").starts_with("Over 3 nights")
  for beat in ["Thursday morning", "Friday night", "Sunday night"] {
    wait_for(tab, beat)
    expect text_of(tab, ".diary tbody") == diary
  }

  wait_for(tab, "Week 1: 11 games, 1 float")
  expect text_of(tab, ".calcium dd") == "43,083 | 1,028 | 27,749 | 140"
}

test "after Wednesday, every panel counts her three days" {
  tab = open_nursery(pebble_after(3))
  expect_wednesday_goat(tab)
}
