// The slider under the X-ray, which looks back at earlier weeks.
import test_tabs { BrowserTab, TestColor, css, wait }

import ../draw/point { at }
import ../pixels { beside }
import ../rules/plan { Plan }
import ../rules/samples { cinder_after, cinder_plan, floated_for }
import ../rules/story { Story }
import ../visits {
  Pointer, chosen_strut, open_nursery, open_on_phone, press_for, row, save_elsewhere, skip_a_week,
  store_plan, text_of,
}

with test_tabs

const slider = "Week of the X-ray"
const shin_brace = "Left hind leg, shin, forward brace"

fn reading(tab: BrowserTab) -> Text { text_of(tab, ".exposure, .reading span") }

fn raise_cinder(tab: BrowserTab) {
  save_elsewhere(tab, cinder_after(35))
  store_plan(tab, cinder_plan(34))
  tab.type("Strut", shin_brace)
}

fn drag_to_birth(tab: BrowserTab, pointer: Pointer) {
  box = tab.bounding_box(slider)
  (now, birth) = (at(box.width - 8.0, box.height / 2.0), at(2.0, box.height / 2.0))
  press_for(tab, pointer, slider, 0s, point: now, path: [birth])
}

test "the slider looks back at earlier X-rays, until another week is played" {
  tab = open_nursery(floated_for(2, :pebble))
  tab.type("Strut", "Left foreleg, cannon, front wall")
  expect text_of(tab, ".reading span") == "451 of 1,000 mg"
  tab.type(slider, "1")
  expect text_of(tab, ".exposure") == "X-ray after week 1: 0 thicker, 48 thinner"
  expect text_of(tab, ".reading span") == "486 of 1,000 mg"
  tab.type(slider, "0")
  expect text_of(tab, ".exposure, .reading span") == "X-ray at birth | 521 of 1,000 mg"
  skip_a_week(tab)
  expect text_of(tab, ".exposure").starts_with("X-ray after week 3")
  expect tab.value(slider) == "3"
}

test "the slider's Now is the week so far, and each new day brings it back there" {
  tab = open_nursery(Story { deeds: [:play_week(Plan {}), :play_day(Plan {})] })
  tab.type("Strut", "Left foreleg, cannon, front wall")

  // It was born with 521 mg, and loses 5 a night.
  expect text_of(tab, ".exposure, .reading span")
    == "X-ray so far in week 2: 0 thicker, 48 thinner | 481 of 1,000 mg"
  expect text_of(tab, ".movements").starts_with("Over 1 night she ate 500 mg")
  tab.type(slider, "1")
  expect text_of(tab, ".exposure, .reading span")
    == "X-ray after week 1: 0 thicker, 48 thinner | 486 of 1,000 mg"
  save_elsewhere(tab, Story {
    deeds: [:play_week(Plan {}), :play_day(Plan {}), :play_day(Plan {})],
  })

  expect text_of(tab, ".reading span") == "476 of 1,000 mg"
}

test "an earlier week has no advice, and a checkup brings the slider back to Now" {
  set_time_limit(2m)
  tab = open_nursery()
  raise_cinder(tab)
  expect tab.count(css(".advice")) == 1
  tab.type(slider, "2")
  expect reading(tab) == "X-ray after week 2: 48 thicker, 0 thinner | 637 of 1,000 mg"
  expect tab.count(css(".advice")) == 0
  for control in ["Earth checkup", "Back to the nursery"] { tab.click(control) }
  expect tab.value(slider) == "5"
  expect reading(tab) == "X-ray after week 5: 46 thicker, 0 thinner | 692 of 1,000 mg"
  expect chosen_strut(tab) == "Right hind leg, thigh, front wall"
}

test "a finger on the slider ends a row's preview, and another tap on the row brings it back" {
  set_time_limit(2m)
  tab = open_on_phone(height: 844)
  raise_cinder(tab)
  tab.tap(row("Climbing"))
  wait(1s)
  drag_to_birth(tab, :finger)
  expect reading(tab) == "X-ray at birth | 500 of 1,000 mg"
  tab.tap(row("Climbing"))
  expect reading(tab) == "When she's fresh, the climbing ramp loads 10 struts | 804 of 1,000 mg"
}

test "a key on the slider lets go of the toy in the hand" {
  set_time_limit(2m)
  tab = open_nursery()
  raise_cinder(tab)
  tab.click("Boulder")
  tab.press_in(slider, "left")
  expect reading(tab) == "X-ray after week 4: 46 thicker, 0 thinner | 717 of 1,000 mg"
  expect tab.count(css(".inviting")) == 0
  for pad in ["Left pad: Climbing ramp", "Middle pad: Trampoline", "Right pad: Skid ramp"] {
    expect tab.is_visible(pad)
  }
}

// Every way to ask for a preview.
type Asking = point_at_toy | point_at_row | tap_row | tab_to_row | click_toy | tap_toy | click_pad

fn ask(tab: BrowserTab, asking: Asking) {
  tab.hover(css("h1"))
  match asking {
    :point_at_toy => tab.hover("Boulder")
    :point_at_row => tab.hover(row("Climbing"))
    :tap_row => tab.tap(row("Climbing"))
    :tab_to_row => tab.press_in(row("Climbing"), "tab")
    :click_toy => tab.click("Boulder")
    :tap_toy => tab.tap("Boulder")
    :click_pad => tab.click("Left pad: Climbing ramp")
  }
}

// The caption, the figure, and the edge of a strut that has thickened since her birth.
fn all_shown(tab: BrowserTab) -> (Text, TestColor) { (reading(tab), beside(tab, 8, 2.6)) }

test "whatever is previewed, the slider shows its own week, until a preview is asked for again" {
  set_time_limit(2m)

  // With no pointer, it's moved by a key.
  pointer: Pointer? = each(some(Pointer.finger), some(Pointer.mouse), none)
  tab = open_nursery()
  raise_cinder(tab)
  tab.type(slider, "0")
  at_birth = all_shown(tab)
  for asking in Asking.all {
    tab.type(slider, "5")
    ask(tab, asking)
    preview = all_shown(tab)
    expect preview.0.starts_with("When she's fresh") and preview.1 != at_birth.1

    if pointer is some(it) { drag_to_birth(tab, it) } else { tab.press_in(slider, "home") }
    wait(1s)
    expect all_shown(tab) == at_birth and tab.count(css(".inviting")) == 0
    ask(tab, asking)
    expect all_shown(tab) == preview
  }
}

test "a mouse that lets go of the slider over a toy hasn't asked for it, until it moves" {
  set_time_limit(2m)
  tab = open_nursery()
  raise_cinder(tab)
  (box, toy) = (tab.bounding_box(slider), tab.bounding_box("Seesaw"))
  over_toy = at(toy.x + 30.0 - box.x, toy.y + 30.0 - box.y)
  press_for(tab, :mouse, slider, 0s, point: at(box.width - 8.0, 9.0), path: [over_toy])
  wait(1s)
  expect reading(tab) == "X-ray at birth | 500 of 1,000 mg"
  tab.hover("Seesaw")
  expect reading(tab).starts_with("When she's fresh, the seesaw loads")
}
