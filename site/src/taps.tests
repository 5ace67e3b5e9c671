// Taps and clicks that land on a button that has only just come under them.
import test_tabs { BrowserTab, css, wait }

import ./draw/point { Point, at }
import ./rules/nursery { Story }
import ./visits { cinder_after, days_saved, open_on_phone, save_elsewhere, saved }

with test_tabs

// Taps this point of the screen, whatever is there.
fn tap_at(tab: BrowserTab, point: Point) {
  layer = css(if tab.count(css("dialog[open]")) > 0 { "dialog[open]" } else { "html" })
  box = tab.bounding_box(layer)
  tab.finger_down(layer, point.x - box.x, point.y - box.y)
  tab.finger_up()
}

test "a slow double tap on a kid doesn't agree to start over" {
  set_time_limit(2m)
  tab = open_on_phone(height: 700)
  save_elsewhere(tab, cinder_after(30))
  tab.tap("New kid")
  wait(1s)
  gap = each(450ms, 900ms)
  tap_at(tab, at(300.0, 412.0))
  wait(gap)
  tap_at(tab, at(300.0, 412.0))
  expect saved(tab) == cinder_after(30)
  expect tab.is_visible("Cinder's 4 weeks and 2 days of play will be forgotten.")
  wait(1500ms - gap)
  tab.tap("Start over")
  expect saved(tab) == Story { kid: :toffee } and tab.is_visible("Toffee would rather float")
}

test "a slow double tap on a kid doesn't play her first week" {
  set_time_limit(2m)
  tab = open_on_phone(height: 700)
  tab.tap("New kid")
  wait(1s)
  tap_at(tab, at(280.0, 224.0))
  wait(600ms)
  tap_at(tab, at(280.0, 224.0))
  expect (days_saved(tab) else 0) == 0
  expect tab.is_visible("Pebble would rather float")
  wait(900ms)
  tab.tap("Play week 1")
  expect days_saved(tab) == 1 and tab.is_visible("Monday morning")
}
