import test_tabs { css, open_tab, wait }

import ./rules/keepers { habits }
import ./rules/old_save { old_save }
import ./visits { open_nursery, skip_a_week, text_of }

with test_tabs

test "two tabs keep one goat, even when both play a week at once" {
  set_time_limit(2m)
  first = open_nursery()
  second = open_nursery()
  first.click("Play week 1")
  second.click("Play week 2")
  first.click("Skip")
  second.click("Skip")
  expect first.is_visible("Play week 3") and second.is_visible("Play week 3")
  expect text_of(first, ".calcium dd") == text_of(second, ".calcium dd")
}

test "a week that's being shown outlasts a fresh start in another tab" {
  set_time_limit(2m)
  tab = open_nursery()
  tab.click("Play week 1")
  tab.store(:local, "moon-goat-story", `{"kid":"cinder"}`)
  wait(3s)
  tab.click("Skip")
  expect tab.is_visible("Cinder would rather float")
}

test "a damaged save starts a new game" {
  tab = open_nursery()
  tab.store(:local, "moon-goat-story", `{"deeds":[{"play_week":{"bags":{"left":99}}}]}`)
  tab.store(:local, "moon-goat-plan", `{"floor":{"toys":["boulder","boulder",null]}}`)
  tab.reload()
  expect tab.is_visible("Play week 1") and tab.is_visible("Left pad: Climbing ramp")
}

test "the game goes on when the browser's storage is full" {
  set_time_limit(2m)
  tab = open_nursery()
  tab.set_storage_full(true)
  skip_a_week(tab)
  skip_a_week(tab)
  expect tab.is_visible("Play week 3")
}

test "two years of weeks are replayed" {
  set_time_limit(2m)
  week = Deed.play_week(Plan { ..habits(1), floor: floor_of([:boulder, :tug_rope, :trampoline]) })
  tab = open_nursery(Story { deeds: List.filled(104, week) })
  skip_a_week(tab)
  expect tab.is_visible("Play week 106") and text_of(tab, ".total") == "72,000 mg in all"
}

// The tests of the rules run as native code, and the page as JavaScript. These figures are from the
// last week of each file in rules/old_save.
test "an old save gives the same goat in the browser" {
  set_time_limit(2m)
  (kid, calcium) = each(
    ("pebble", "200 | 2,510 | 61,352 | 7,938"),
    ("cinder", "196 | 2,633 | 61,359 | 7,812"),
    ("toffee", "208 | 2,179 | 61,375 | 8,238"),
  )

  tab = open_nursery()
  tab.store(:local, "moon-goat-story", old_save(kid))
  tab.reload()
  expect text_of(tab, ".calcium dd") == calcium
  expect text_of(tab, ".ending h2").lower_ascii() == "{kid} is standing on earth"
  expect text_of(tab, ".ending dl div:first-child dd") == "32"
}

test "an old plan for next week is still read" {
  tab = open_nursery()
  floor = `"floor":{"toys":[null,"tug_rope",null]}`
  days = `"rest_days":[true,false,false,true,false,false,false]`
  bags = `"bags":{"left":3,"right":1}`
  tab.store(:local, "moon-goat-plan", "\{{floor},{bags},\"ration\":\"light\",{days}}")
  tab.reload()
  expect tab.is_visible("Left pad: empty") and tab.is_visible("Middle pad: Tug rope")
  expect text_of(tab, ".segmented [aria-pressed=true]") == "3 | 1 | Light"
  expect text_of(tab, ".day small") == "Rest | Play | Play | Rest | Play | Play | Play"
}

test "a save that can't be read is reported, and left alone until the keeper plays on" {
  unreadable = `{"kid":"toffee","deeds":[{"play_week":{}},"groom"]}`
  tab = open_nursery()
  expect tab.count(css(".alert")) == 0
  tab.store(:local, "moon-goat-story", unreadable)
  tab.reload()
  expect text_of(tab, ".alert").starts_with("The goat that's saved in this browser can't be read")
  expect tab.stored(:local, "moon-goat-story") == unreadable
  skip_a_week(tab)
  expect tab.count(css(".alert")) == 0
  expect tab.stored(:local, "moon-goat-story.unread") == unreadable
}
