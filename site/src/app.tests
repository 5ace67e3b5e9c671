import test_tabs { css, wait }

import ./rules/stories { lopsided }
import ./visits { agree_to_start_over, open_nursery, skip_a_week, text_of }

with test_tabs

test "starting over asks first, and then forgets the weeks and the plan" {
  set_time_limit(2m)
  tab = open_nursery()
  tab.click("Rich")
  skip_a_week(tab)
  tab.click("New kid")
  tab.click("Raise Cinder")
  expect tab.is_visible("Pebble's 1 week of play will be forgotten.")
  tab.press("escape")
  expect tab.is_visible("Play week 2")

  // This time it's done in the middle of a week.
  tab.click("Play week 2")
  tab.click("New kid")
  tab.click("Raise Cinder")
  agree_to_start_over(tab)
  wait(1s)
  expect tab.is_visible("Cinder would rather float") and tab.is_visible("Play week 1")
  expect text_of(tab, ".segmented [aria-pressed=true]") == "0 | 0 | Hearty"

  // Bouncing is what Cinder likes least.
  expect text_of(tab, "b.comfort") == "60 | 66 | 64"
}

test "the handbook opens and closes" {
  tab = open_nursery()
  tab.click("How to play")
  expect tab.is_visible("About Pebble") and tab.is_visible("Step in between days")
  expect tab.is_visible("The warm wrap")
  tab.click("Got it")
  expect not tab.is_visible("About Pebble")
}

test "Tab reaches everything that has a tooltip, and shows it" {
  set_time_limit(2m)
  tab = open_nursery(lopsided())
  tab.focus("How to play")
  var shown = 0
  for _ in 0..100 {
    tab.press("tab")
    if tab.is_focused("How to play") { break }
    if tab.count(css("[data-tip]:focus")) == 0 { continue }
    wait(500ms)
    expect tab.attribute(css(":focus"), "data-tip") == text_of(tab, "[role=tooltip]")
    shown += 1
  }

  expect shown == tab.count(css("[data-tip]"))
  expect shown > 0 and tab.is_focused("How to play")
}

test "the page fits a phone, and shows the X-ray right under the nursery during a week" {
  set_time_limit(2m)
  tab = open_nursery()
  tab.resize(360, 800)
  skip_a_week(tab)
  expect not tab.overflows_horizontally(css("html")) and tab.is_visible("Boulder")
  tab.click("Play week 2")
  expect not tab.overflows_horizontally(css("html")) and not tab.is_visible("Boulder")
}

test "random clicks and reloads never break the page" {
  set_time_limit(2m)
  tab = open_nursery()
  tab.run_random_steps(60)
}
