import test_tabs { css, role, wait }

import ./rules/keepers { habits }
import ./rules/old_save { old_save }
import ./rules/samples { cinder_after, cinder_plan, flown, followed_by, pebble_after }
import ./visits {
  agree_to_start_over, open_nursery, save_elsewhere, saved, skip_a_week, store_plan, text_of,
  wait_for,
}

with test_tabs

test "two tabs keep one goat, even when both play a week at once" {
  set_time_limit(2m)
  first = open_nursery()
  second = open_nursery()
  first.click("Play week 1")
  second.click("Finish week 1")
  first.click("Skip")
  expect saved(first) == pebble_after(2)
  second.click("Skip")
  expect first.is_visible("Play week 2") and second.is_visible("Play week 2")
  expect text_of(first, ".calcium dd") == text_of(second, ".calcium dd")
  expect saved(first) == pebble_after(7)
}

test "a fresh start in another tab on Tuesday leaves both with a kid who has lived no day" {
  set_time_limit(2m)
  first = open_nursery()
  second = open_nursery()
  first.click("Play week 1")
  wait_for(first, "Tuesday morning")
  for control in ["New kid", "Raise Toffee"] { second.click(control) }
  agree_to_start_over(second)
  wait(1m)
  for tab in [first, second] {
    expect tab.is_visible("Toffee would rather float") and tab.is_visible("Play week 1")
  }

  expect saved(first) == Story { kid: :toffee }
}

test "whatever another tab does, heard or not, only a checkup lets this one play on" {
  set_time_limit(2m)
  (is_heard, is_skipped) = (each(true, false), each(true, false))
  tab = open_nursery()
  friday = cinder_after(75)
  saturday = Deed.play_day(habits(3))
  for (other, plays_on) in [
    (followed_by(friday, [saturday]), false),
    (flown(friday), false),
    (Story { ..friday, kid: :toffee }, false),
    (Story { kid: :cinder }, false),
    (followed_by(friday, [:examine]), true),
  ] {
    save_elsewhere(tab, cinder_after(74))
    plan = cinder_plan(74)
    store_plan(tab, plan)
    tab.click("Finish week 11")
    expect saved(tab) == friday
    save_elsewhere(tab, other, is_heard: is_heard)

    // Once her trip is heard of, the ending takes the place of the buttons.
    has_buttons = not (is_heard and other.deeds.has(:fly))
    if is_skipped and has_buttons { tab.click("Skip") } else { wait(17s) }
    added = List.filled(if plays_on { 2 } else { 0 }, Deed.play_day(plan))
    expect saved(tab) == followed_by(other, added)
    expect tab.count(css(".playing")) == 0
  }
}

test "a fresh start in another tab stops this one, even if it then plays the very same day" {
  set_time_limit(2m)
  tab = open_nursery()
  tab.click("Play week 1")
  save_elsewhere(tab, Story {})
  save_elsewhere(tab, pebble_after(1))
  wait(10s)
  expect saved(tab) == pebble_after(1)
  skip_a_week(tab)
  expect saved(tab) == pebble_after(7)
}

test "the days that were asked for keep their plan, whatever another tab does to it" {
  set_time_limit(2m)
  tab = open_nursery()
  tab.click("Play week 1")
  store_plan(tab, habits(3))
  wait_for(tab, "Tuesday morning")
  tab.click("Skip")
  expect saved(tab) == pebble_after(7)
  expect text_of(tab, ".segmented [aria-pressed=true]") == "3 | 3 | Hearty"
}

test "a tab that hasn't heard of the latest days goes on from them, and no further than Sunday" {
  tab = open_nursery(pebble_after(1))
  save_elsewhere(tab, pebble_after(5), is_heard: false)
  tab.click("Finish week 1")
  expect text_of(tab, ".caption strong") == "Saturday morning"
  tab.click("Skip")
  expect saved(tab) == pebble_after(7)
}

test "a tab that hasn't heard of her trip doesn't show her last day again" {
  set_time_limit(2m)
  tab = open_nursery(cinder_after(73))
  save_elsewhere(tab, flown(cinder_after(73)), is_heard: false)
  tab.click("Finish week 11")
  expect text_of(tab, ".exposure").starts_with("X-ray at her trip")
  expect text_of(tab, ".ending dd") == "10 + 3 days | 99 | 5 | 21"
}

test "a week that's being shown outlasts a fresh start in another tab" {
  set_time_limit(2m)
  tab = open_nursery()
  tab.click("Play week 1")
  tab.store(:local, "moon-goat-story", `{"kid":"cinder"}`)
  wait(3s)
  tab.click("Skip")
  expect tab.is_visible("Cinder would rather float")
}

test "a damaged save starts a new game" {
  tab = open_nursery()
  tab.store(:local, "moon-goat-story", `{"deeds":[{"play_week":{"bags":{"left":99}}}]}`)
  tab.store(:local, "moon-goat-plan", `{"floor":{"toys":["boulder","boulder",null]}}`)
  tab.reload()
  expect tab.is_visible("Play week 1") and tab.is_visible("Left pad: Climbing ramp")
}

test "the game goes on when the browser's storage is full" {
  set_time_limit(2m)
  tab = open_nursery()
  tab.set_storage_full(true)
  skip_a_week(tab)
  skip_a_week(tab)
  expect tab.is_visible("Play week 3")
}

test "two years of weeks are replayed" {
  set_time_limit(2m)
  week = Deed.play_week(Plan { ..habits(1), floor: floor_of([:boulder, :tug_rope, :trampoline]) })
  tab = open_nursery(Story { deeds: List.filled(104, week) })
  skip_a_week(tab)
  expect tab.is_visible("Play week 106") and text_of(tab, ".total") == "72,000 mg in all"
}

// The tests of the rules run as native code, and the page as JavaScript. These figures are from the
// last week of each file in rules/old_save.
test "an old save gives the same goat in the browser" {
  set_time_limit(2m)
  (kid, calcium) = each(
    ("pebble", "200 | 2,510 | 61,352 | 7,938"),
    ("cinder", "196 | 2,633 | 61,359 | 7,812"),
    ("toffee", "208 | 2,179 | 61,375 | 8,238"),
  )

  tab = open_nursery()
  tab.store(:local, "moon-goat-story", old_save(kid))
  tab.reload()
  expect text_of(tab, ".calcium dd") == calcium
  expect text_of(tab, ".ending h2").lower_ascii() == "{kid} is standing on earth"
  expect text_of(tab, ".ending dl div:first-child dd") == "32"
}

test "a plan that was saved before there was a wrap is still read" {
  tab = open_nursery()
  floor = `"floor":{"toys":[null,"tug_rope",null]}`
  days = `"rest_days":[true,false,false,true,false,false,false]`
  bags = `"bags":{"left":3,"right":1}`
  tab.store(:local, "moon-goat-plan", "\{{floor},{bags},\"ration\":\"light\",{days}}")
  tab.reload()
  expect tab.is_visible("Left pad: empty") and tab.is_visible("Middle pad: Tug rope")
  expect text_of(tab, ".segmented [aria-pressed=true]") == "3 | 1 | Light"
  expect text_of(tab, ".day small") == "Rest | Play | Play | Rest | Play | Play | Play"
  expect not tab.is_checked(role(:switch, "Warm wrap"))
}

test "a save that can't be read is reported, and left alone until the keeper plays on" {
  unreadable = `{"kid":"toffee","deeds":[{"play_week":{}},"groom"]}`
  tab = open_nursery()
  expect tab.count(css(".alert")) == 0
  tab.store(:local, "moon-goat-story", unreadable)
  tab.reload()
  expect text_of(tab, ".alert").starts_with("The goat that's saved in this browser can't be read")
  expect tab.stored(:local, "moon-goat-story") == unreadable
  skip_a_week(tab)
  expect tab.count(css(".alert")) == 0
  expect tab.stored(:local, "moon-goat-story.unread") == unreadable
}
