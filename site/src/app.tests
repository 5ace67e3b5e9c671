import test_tabs { css, role, wait }

import ./rules/samples { lopsided }
import ./visits { open_nursery, skip_a_week, text_of }

with test_tabs

test "the handbook opens and closes" {
  tab = open_nursery()
  tab.click("How to play")
  expect tab.is_visible("About Pebble") and tab.is_visible("Step in between days")
  expect tab.is_visible("The warm wrap")
  tab.click("Got it")
  expect not tab.is_visible("About Pebble")
}

test "Tab reaches everything that has a tooltip, and shows it" {
  set_time_limit(2m)
  tab = open_nursery(lopsided())
  tab.focus("How to play")
  var shown = 0
  for _ in 0..100 {
    tab.press("tab")
    if tab.is_focused("How to play") { break }
    if tab.count(css("[data-tip]:focus")) == 0 { continue }
    wait(500ms)
    expect tab.attribute(css(":focus"), "data-tip") == text_of(tab, "[role=tooltip]")
    shown += 1
  }

  expect shown == tab.count(css("[data-tip]"))
  expect shown > 0 and tab.is_focused("How to play")
}

test "the page fits a phone, and shows the X-ray right under the nursery during a week" {
  set_time_limit(2m)
  tab = open_nursery()
  tab.resize(360, 800)
  skip_a_week(tab)
  expect not tab.overflows_horizontally(css("html")) and tab.is_visible("Boulder")
  tab.click("Play week 2")
  expect not tab.overflows_horizontally(css("html")) and not tab.is_visible("Boulder")
}

test "random clicks and reloads never break the page" {
  set_time_limit(2m)
  tab = open_nursery()
  tab.run_random_steps(60)
}
