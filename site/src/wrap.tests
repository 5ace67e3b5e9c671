// The warm wrap, as the keeper meets it. Its figures are tested in rules/wrap.tests.
import test_tabs { BrowserTab, css, role, wait }

import ./rules/samples { pebble_after }
import ./visits {
  empty_the_nursery, open_nursery, open_on_phone, saved, skip_a_week, skip_days, text_of, wait_for,
}

with test_tabs

const wrap = role(:switch, "Warm wrap")

// Plays a day to its end, and returns what its night's caption said.
fn watch_night(tab: BrowserTab, day: Str) -> Text {
  tab.click("Play {day}")
  wait_for(tab, "{day} night")
  caption = text_of(tab, ".caption span")
  wait(2s)
  caption
}

test "the wrap is named each night, is kept after a reload, and can be taken off between days" {
  set_time_limit(2m)
  tab = open_nursery(pebble_after(3))
  expect not tab.is_checked(wrap)
  tab.click(wrap)
  expect watch_night(tab, "Thursday")
    == "Struts: 41 thicker, 0 thinner. Wrapped: Left hind leg, shin, forward brace."
  for _ in 0..2 {
    tab.type("Strut", "Left hind leg, shin, forward brace")
    expect text_of(tab, ".reading span") == "455 of 1,000 mg"
    expect text_of(tab, ".calcium dd") == "44,571 | 1,015 | 26,286 | 128"
    expect tab.is_checked(wrap)
    tab.reload()
  }

  tab.type("Strut", "Left hind leg, shin, forward brace")
  skip_days(tab, ["Friday"])
  expect text_of(tab, ".reading span") == "473 of 1,000 mg"
  tab.click(wrap)
  expect watch_night(tab, "Saturday").ends_with(" thinner.")
  expect text_of(tab, ".reading span") == "483 of 1,000 mg"
  skip_days(tab, ["Sunday"])
  expect text_of(tab, ".calcium dd") == "43,083 | 1,036 | 27,743 | 138"
}

test "the wrap is named even if its strut thins, and only at night" {
  set_time_limit(2m)
  tab = open_nursery()
  empty_the_nursery(tab)
  tab.click(wrap)
  tab.click("Play Monday")
  expect text_of(tab, ".caption span") == "No game tempts her, so she floats."
  wait_for(tab, "Monday night")
  expect text_of(tab, ".caption span").starts_with("Struts: 0 thicker, 48 thinner. Wrapped: Left ")
}

test "a wrap that's turned on and off again changes nothing" {
  tab = open_nursery(pebble_after(3))
  for _ in 0..2 { tab.click(wrap) }
  skip_a_week(tab)
  expect text_of(tab, ".calcium dd") == "43,083 | 1,028 | 27,749 | 140"
  expect saved(tab) == pebble_after(7)
}

test "a new kid starts with the wrap off" {
  tab = open_nursery()
  tab.click(wrap)
  expect tab.is_checked(wrap)
  for control in ["New kid", "Raise Cinder"] { tab.click(control) }
  expect tab.is_visible("Cinder would rather float") and not tab.is_checked(wrap)
}

test "the days that are being shown keep their wrap, whatever another tab does to it" {
  set_time_limit(2m)
  (first, second) = (open_nursery(), open_nursery())
  first.click(wrap)
  first.click("Play week 1")
  expect first.is_disabled(wrap) and second.is_checked(wrap)
  second.click(wrap)
  expect first.is_checked(wrap)
  first.click("Skip")
  expect saved(first).map(story => story.replay().days.count(day => day.wrapped is not none)) == 7
  expect first.is_enabled(wrap) and not first.is_checked(wrap)
}

test "the keyboard goes from the feed to the wrap's tooltip, and then works its switch" {
  tab = open_nursery()
  tab.press_in("Rich", "tab")
  wait(1s)
  expect text_of(tab, "[role=tooltip]").starts_with("Each bedtime it goes on her weakest strut.")
  for key in ["tab", "space"] { tab.press(key) }
  expect tab.is_checked(wrap) and text_of(tab, ".wrap label") == "On"
  tab.press("space")
  expect not tab.is_checked(wrap) and text_of(tab, ".wrap label") == "Off"
}

test "the switch is level with the feed at any width, and a finger works it" {
  set_time_limit(2m)
  tab = open_on_phone()
  tab.tap(css(".wrap label"))
  expect tab.is_checked(wrap)
  for width in [320, 390, 660, 980, 1280] {
    tab.resize(width, 800)
    (feed, switch) =
      (tab.bounding_box(css(".feed .segmented")), tab.bounding_box(css(".wrap label")))
    expect (switch.y, switch.height) == (feed.y, feed.height) and switch.x > feed.x + feed.width
    expect not tab.overflows_horizontally(css("html, .planner, .choice, .wrap label"))
  }
}

test "on a phone, the longer caption of a wrapped night doesn't move the picture" {
  set_time_limit(2m)
  tab = open_on_phone()
  tab.resize(each(320, 390), 800)
  for control in [css(".wrap label"), css("#play-day")] { tab.tap(control) }
  gap = tab.bounding_box(css("#nursery")).y - tab.bounding_box(css("#controls")).y
  wait_for(tab, "Monday night")
  expect text_of(tab, ".caption span").contains("Wrapped: ")
  expect tab.bounding_box(css("#nursery")).y - tab.bounding_box(css("#controls")).y == gap
}
