import test_tabs { css, wait }

import ./visits { empty_the_nursery, open_nursery, skip_a_week, text_of }

with test_tabs

test "the week is shown beat by beat, and the panels follow it" {
  set_time_limit(2m)
  tab = open_nursery()
  tab.click("Play week 1")
  expect text_of(tab, ".caption strong") == "Monday morning"
  expect text_of(tab, ".caption span").starts_with("Bouncing loads ")
  expect text_of(tab, ".calcium dd") == "46,561 | 2,000 | 23,439 | 0"

  // One bounce has cost 15 of her energy, and 16 of its novelty.
  wait(3s)
  expect text_of(tab, ".caption strong") == "Monday afternoon"
  expect text_of(tab, ".energy p:first-child span") == "85"
  expect text_of(tab, ".picked strong") == "Bouncing"
  expect text_of(tab, "b.novelty") == "100 | 84 | 100"

  wait(2500ms)
  expect text_of(tab, ".caption strong") == "Monday night"
  expect text_of(tab, ".movements").starts_with("Over 1 night she ate 500 mg")
  expect text_of(tab, ".today strong") == "Mon"
}

test "the plan is locked while a week is shown, and Fast gets through it sooner" {
  set_time_limit(2m)
  tab = open_nursery()
  empty_the_nursery(tab)
  tab.click("Play week 1")
  for control in ["Boulder", "Rich", "Rest on Monday", css("#play")] {
    expect tab.is_disabled(control)
  }

  expect text_of(tab, ".caption span") == "No game tempts her, so she floats."
  wait(3500ms)
  expect text_of(tab, ".caption span") == "Struts: 0 thicker, 48 thinner."
  tab.click("Fast")
  wait(10s)
  expect tab.is_visible("Play week 2") and not tab.is_disabled("Boulder")
}

test "a double click plays one week, and a reload in the middle of it keeps the week" {
  tab = open_nursery()
  tab.double_click("Play week 1")
  wait(1s)
  tab.reload()
  expect tab.is_visible("Play week 2")
  skip_a_week(tab)
  expect tab.is_visible("Play week 3") and tab.is_focused("Play week 3")
}
