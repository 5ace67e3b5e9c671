import test_tabs { BrowserTab, css, wait }

import ../rules/samples { floated_for, flown, pebble_after, well_raised }
import ../rules/story { Story }
import ../visits {
  agree_to_start_over, chosen_strut, is_hand_empty, open_nursery, save_elsewhere, saved,
  skip_a_week, text_of, wait_for,
}

with test_tabs

test "starting over asks first, and then forgets the weeks and the plan" {
  set_time_limit(2m)
  tab = open_nursery()
  tab.click("Rich")
  skip_a_week(tab)
  tab.click("New kid")
  tab.click("Raise Cinder")
  expect tab.is_visible("Pebble's 1 week of play will be forgotten.")
  tab.press("escape")
  expect tab.is_visible("Play week 2")

  // This time it's done in the middle of a week.
  tab.click("Play week 2")
  tab.click("New kid")
  tab.click("Raise Cinder")
  agree_to_start_over(tab)
  wait(1s)
  expect tab.is_visible("Cinder would rather float") and tab.is_visible("Play week 1")
  expect text_of(tab, ".segmented [aria-pressed=true]") == "0 | 0 | Hearty"

  // Bouncing is what Cinder likes least.
  expect text_of(tab, "b.comfort") == "60 | 66 | 64"
}

test "starting over names the weeks and days that would be lost, and declining keeps them" {
  (days, lost) = each((1, "1 day"), (3, "3 days"), (9, "1 week and 2 days"))
  tab = open_nursery(pebble_after(days))
  tab.click("New kid")
  tab.click("Raise Toffee")
  expect tab.is_visible("Pebble's {lost} of play will be forgotten.")
  tab.press("escape")
  expect saved(tab) == pebble_after(days)
}

test "no day begins while the keeper is asked about starting over" {
  set_time_limit(2m)
  tab = open_nursery()
  tab.click("Play week 1")
  tab.click("New kid")
  tab.click("Raise Toffee")
  wait(15s)
  expect tab.is_visible("Pebble's 1 day of play will be forgotten.")
  if each(true, false) {
    tab.click("Start over")
    wait(15s)
    expect tab.is_visible("Toffee would rather float") and tab.count(css("dialog[open]")) == 0
  } else {
    tab.press("escape")
    wait_for(tab, "Tuesday morning")
  }
}

test "agreeing to give up one kid doesn't give up another that a second tab has raised since" {
  tab = open_nursery(floated_for(1, :pebble))
  tab.click("New kid")
  tab.click("Raise Cinder")
  save_elsewhere(tab, floated_for(9, :toffee))
  agree_to_start_over(tab)
  expect tab.is_visible("Toffee's 9 weeks of play will be forgotten.")
  tab.press("escape")
  expect saved(tab) == floated_for(9, :toffee) and tab.is_visible("Play week 10")
}

test "a tab that still shows a newborn asks before it gives up weeks that it hadn't heard of" {
  tab = open_nursery()
  save_elsewhere(tab, floated_for(9, :toffee), is_heard: false)
  tab.click("New kid")
  tab.click("Raise Cinder")
  expect saved(tab) == floated_for(9, :toffee)
  expect tab.is_visible("Toffee's 9 weeks of play will be forgotten.")
}

// When the other tab saves.
type Timing = before_choosing | while_choosing | while_asked

// Chooses Cinder and agrees to every question. Returns the last question, if there was one.
fn start_over_beside(tab: BrowserTab, other: Story, timing: Timing, is_heard: Bool) -> Text? {
  if timing == :before_choosing { save_elsewhere(tab, other, is_heard: is_heard) }
  tab.click("New kid")
  if timing == :while_choosing { save_elsewhere(tab, other, is_heard: is_heard) }
  tab.click("Raise Cinder")
  if timing == :while_asked { save_elsewhere(tab, other, is_heard: is_heard) }

  var question: Text? = none
  for _ in 0..2 {
    if tab.count(css("dialog[open]")) == 0 { break }
    question = text_of(tab, "dialog p")
    agree_to_start_over(tab)
    wait(1s)
  }

  question
}

test "whatever another tab saves and whenever, the weeks that are lost were the last asked about" {
  set_time_limit(2m)
  (shown, timing) = each(
    (0, Timing.before_choosing),
    (0, :while_choosing),
    (2, :before_choosing),
    (2, :while_choosing),
    (2, :while_asked),
  )

  tab = open_nursery()
  for (other, question) in [
    (floated_for(3, :pebble), "Pebble's 3 weeks of play will be forgotten."),
    (floated_for(1, :pebble), "Pebble's 1 week of play will be forgotten."),
    (floated_for(2, :toffee), "Toffee's 2 weeks of play will be forgotten."),
  ] {
    for is_heard in [true, false] {
      save_elsewhere(tab, floated_for(shown, :pebble))
      expect start_over_beside(tab, other, timing, is_heard) == question
      expect saved(tab) == Story { kid: :cinder } and tab.count(css("dialog[open]")) == 0
    }
  }
}

test "starting over works when the browser's storage is full" {
  tab = open_nursery(floated_for(1, :pebble))
  tab.set_storage_full(true)
  skip_a_week(tab)
  tab.click("New kid")
  tab.click("Raise Cinder")
  expect tab.is_visible("Pebble's 2 weeks of play will be forgotten.")
  agree_to_start_over(tab)
  expect tab.is_visible("Cinder would rather float")
}

test "a goat on Earth isn't forgotten without asking" {
  set_time_limit(2m)
  story = flown(well_raised())
  tab = open_nursery(story)
  tab.click(each("New kid", "Raise another kid"))
  tab.click("Raise Toffee")
  expect tab.is_visible("Pebble's {story.deeds.size - 2} weeks of play will be forgotten.")
  tab.press("escape")
  expect saved(tab) == story and tab.is_visible("Pebble is standing on Earth")
}

test "a kid with no weeks is swapped without a question, even after a checkup" {
  tab = open_nursery(Story { deeds: [:examine] })
  tab.click("New kid")
  tab.click("Raise Toffee")
  expect saved(tab) == Story { kid: :toffee } and tab.is_visible("Toffee would rather float")
}

test "a new kid begins with an empty hand, no strut chosen and nothing previewed" {
  tab = open_nursery()
  tab.click("Boulder")
  tab.type("Strut", "Left foreleg, cannon, front wall")
  for control in ["New kid", "Raise Toffee"] { tab.click(control) }
  tab.hover(css("h1"))
  expect is_hand_empty(tab) and chosen_strut(tab) is none
  expect text_of(tab, ".exposure") == "X-ray at birth. Point at a toy to see what it loads."
}
