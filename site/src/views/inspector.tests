import json
import test_tabs { BrowserTab, css, wait }

import ../draw/point { at }
import ../visits {
  cinder_after, cinder_plan, open_nursery, open_on_phone, press_for, save_elsewhere, text_of,
}

with test_tabs

const slider = "Week of the X-ray"
const shin_brace = "Left hind leg, shin, forward brace"

fn row(game: Str) -> Text { css(".appeal", showing: game) }
fn reading(tab: BrowserTab) -> Text { text_of(tab, ".exposure, .reading span") }

fn raise_cinder(tab: BrowserTab) {
  save_elsewhere(tab, cinder_after(35))
  tab.store(:local, "moon-goat-plan", json.encode(cinder_plan(34)))
  tab.type("Strut", shin_brace)
}

fn drag_to_birth(tab: BrowserTab) {
  box = tab.bounding_box(slider)
  (now, birth) = (at(box.width - 8.0, box.height / 2.0), at(2.0, box.height / 2.0))
  press_for(tab, :finger, slider, 0s, point: now, path: [birth])
}

test "a finger on the slider ends a row's preview, and another tap on the row brings it back" {
  set_time_limit(2m)
  tab = open_on_phone(height: 844)
  raise_cinder(tab)
  tab.tap(row("Climbing"))
  wait(1s)
  drag_to_birth(tab)
  expect reading(tab) == "X-ray at birth | 500 of 1,000 mg"
  tab.tap(row("Climbing"))
  expect reading(tab) == "When she's fresh, the climbing ramp loads 10 struts | 804 of 1,000 mg"
}

test "a key on the slider lets go of the toy in the hand" {
  set_time_limit(2m)
  tab = open_nursery()
  raise_cinder(tab)
  tab.click("Boulder")
  tab.press_in(slider, "left")
  expect reading(tab) == "X-ray after week 4: 46 thicker, 0 thinner | 717 of 1,000 mg"
  expect tab.count(css(".inviting")) == 0
  for pad in ["Left pad: Climbing ramp", "Middle pad: Trampoline", "Right pad: Skid ramp"] {
    expect tab.is_visible(pad)
  }
}
