import test_tabs { css, wait }

import ./visits { empty_the_nursery, expect_wednesday_goat, open_nursery, text_of, wait_for }

with test_tabs

test "the plan is locked while a week is shown, and Fast gets through it sooner" {
  set_time_limit(2m)
  tab = open_nursery()
  empty_the_nursery(tab)
  tab.click("Play week 1")
  for control in ["Boulder", "Rich", "Rest on Monday", css("#play")] {
    expect tab.is_disabled(control)
  }

  expect text_of(tab, ".caption span") == "No game tempts her, so she floats."
  wait(3500ms)
  expect text_of(tab, ".caption span") == "Struts: 0 thicker, 48 thinner."
  tab.click("Fast")
  wait(10s)
  expect tab.is_visible("Play week 2") and not tab.is_disabled("Boulder")
}

test "a double click plays one week, and a reload in the middle of it keeps the days that began" {
  tab = open_nursery()
  tab.double_click("Play week 1")
  wait(1s)
  tab.reload()
  expect text_of(tab, ".caption strong") == "Week 1, after Monday: 2 games, 0 floats"
  tab.double_click("Finish week 1")
  tab.click("Skip")
  expect tab.is_visible("Play week 2") and tab.is_focused("Play week 2")
}

test "a reload on Wednesday afternoon leaves her waiting after Wednesday" {
  set_time_limit(2m)
  tab = open_nursery()
  tab.click("Play week 1")
  wait_for(tab, "Wednesday afternoon")
  tab.reload()
  wait(10s)
  expect_wednesday_goat(tab)
}

test "a day of rest has its own captions, and Fast lasts from show to show, until a reload" {
  set_time_limit(2m)
  tab = open_nursery()
  for control in ["Rest on Monday", "Play Monday"] { tab.click(control) }
  expect text_of(tab, ".caption span")
    == "She rests, and tonight her struts can build three times as fast."
  wait_for(tab, "Monday night")
  expect text_of(tab, ".caption span") == "Struts: 0 thicker, 48 thinner."
  wait(3s)
  for control in ["Play Tuesday", "Fast", "Skip", "Play Wednesday"] { tab.click(control) }
  expect tab.attribute("Fast", "aria-pressed") == "true"
  tab.reload()
  tab.click("Play Thursday")
  expect tab.attribute("Fast", "aria-pressed") == "false"
}
