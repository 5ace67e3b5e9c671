import test_tabs { BrowserTab, TestColor, becomes_true, css, wait }

import ./draw/point { at }
import ./pixels { amber, beside, color_in, fur }
import ./rules/samples { flown, well_raised }
import ./rules/story { Story }
import ./visits { open_nursery, text_of }

with test_tabs

fn open_with(is_reduced: Bool, story: Story? = none) -> BrowserTab {
  tab = open_nursery(story)
  tab.set_reduced_motion(is_reduced)
  tab.reload()
  tab
}

// The colors along a line across a canvas, `depth` of the way down it.
fn line_across(tab: BrowserTab, canvas: Literal, depth: F64) -> List<TestColor> {
  box = tab.bounding_box(css(canvas))
  List.filled_by(30, i => tab.color_at(css(canvas), box.width * F64(i) / 30.0, box.height * depth))
}

fn moves(tab: BrowserTab, canvas: Literal, depth: F64) -> Bool {
  wait(500ms)
  before = line_across(tab, canvas, depth)
  expect before.all(color => color.a == 255)  // A canvas that's blank would be still too.
  wait(2s)
  line_across(tab, canvas, depth) != before
}

test "she drifts about the nursery, unless less motion is asked for" {
  set_time_limit(2m)
  is_reduced = each(false, true)
  tab = open_with(is_reduced)
  expect moves(tab, "#nursery", 0.4) == not is_reduced
  tab.set_reduced_motion(not is_reduced)
  expect moves(tab, "#nursery", 0.4) == is_reduced
}

test "she wobbles at her checkup, unless less motion is asked for" {
  set_time_limit(2m)
  is_reduced = each(false, true)
  tab = open_with(is_reduced)
  tab.click("Earth checkup")
  expect moves(tab, ".report canvas", 0.6) == not is_reduced
}

test "with less motion, the ending is a still picture of her in the meadow" {
  set_time_limit(2m)
  is_reduced = each(false, true)
  tab = open_with(is_reduced, flown(well_raised()))
  wait(500ms)

  // Her flank is here once she has walked out of the rocket.
  expect (color_in(tab, :earth, at(450.0, 278.0)) == fur) == is_reduced
  expect moves(tab, "#earth", 0.4) == not is_reduced
}

test "the ending stops if less motion is asked for while it plays" {
  set_time_limit(2m)
  tab = open_with(false, flown(well_raised()))
  expect moves(tab, "#earth", 0.4)
  tab.set_reduced_motion(true)
  expect not moves(tab, "#earth", 0.4)
}

test "with less motion, a week still plays to its end" {
  set_time_limit(2m)
  tab = open_with(true)
  tab.click("Play week 1")
  wait(3s)
  expect text_of(tab, ".caption strong") == "Monday afternoon"
  tab.click("Fast")
  wait(15s)
  expect tab.is_visible("Play week 2")
}

const frame = 250ms

// Points of the nursery. Her fur is at one of the first three, in a still picture.
const on_trampoline = at(505.0, 280.0)
const in_bed = at(88.0, 306.0)
const afloat = at(275.0, 146.0)
const far_floor = at(830.0, 360.0)

// Enough of the nursery to show any move of hers, and any darkening.
fn nursery_sample(tab: BrowserTab) -> List<TestColor> {
  line_across(tab, "#nursery", 0.72)
    + [on_trampoline, in_bed, afloat, far_floor].map(point => color_in(tab, :nursery, point))
}

// The marks of a wall that bouncing and diving load, and of a brace that climbing does.
fn xray_sample(tab: BrowserTab) -> List<TestColor> {
  [8, 34].map(id => beside(tab, id, 2.6, part: 0.25))
}

fn title(tab: BrowserTab) -> Text { text_of(tab, ".caption strong") }

// Watches every frame until the caption's title changes. Returns whether the nursery changed
// meanwhile, and whether the X-ray did.
fn changes_in_beat(tab: BrowserTab) -> (Bool, Bool) {
  (beat, nursery, xray) = (title(tab), nursery_sample(tab), xray_sample(tab))
  var has_moved = false, has_pulsed = false
  loop {
    wait(frame)
    if title(tab) != beat { return (has_moved, has_pulsed) }
    has_moved = has_moved or nursery_sample(tab) != nursery
    has_pulsed = has_pulsed or xray_sample(tab) != xray
  }
}

fn start_week(tab: BrowserTab) {
  tab.click("Play week 1")
  wait(frame)
}

test "with less motion, she's still at her toy, and then asleep in a bright nursery" {
  set_time_limit(2m)
  tab = open_with(true)
  wait(frame)
  by_day = color_in(tab, :nursery, far_floor)
  start_week(tab)
  expect text_of(tab, ".caption > *") == "Monday morning | Bouncing loads 40 struts."
  expect color_in(tab, :nursery, on_trampoline) == fur and color_in(tab, :nursery, afloat) != fur
  expect xray_sample(tab)[0] == amber
  expect changes_in_beat(tab) == (false, false)
  expect becomes_true(3s, () => title(tab) == "Monday night")
  expect color_in(tab, :nursery, in_bed) == fur and color_in(tab, :nursery, on_trampoline) != fur
  expect color_in(tab, :nursery, far_floor) == by_day
  expect changes_in_beat(tab) == (false, false)

  // Nor does she leap from her toy when the week is skipped.
  tab.click("Skip")
  wait(frame)
  expect color_in(tab, :nursery, afloat) == fur
}

test "with less motion, neither picture changes within any playtime or night of a fast week" {
  set_time_limit(2m)
  tab = open_with(true)
  start_week(tab)
  tab.click("Fast")
  for _ in 0..21 {
    if title(tab) == "Saturday afternoon" { expect color_in(tab, :nursery, afloat) == fur }
    expect changes_in_beat(tab) == (false, false)
  }

  expect title(tab).starts_with("Week 1") and color_in(tab, :nursery, afloat) == fur
}

test "for everyone else she moves, the marks pulse, and the night is dark" {
  set_time_limit(2m)
  tab = open_with(false)
  start_week(tab)
  by_day = color_in(tab, :nursery, far_floor)
  expect changes_in_beat(tab) == (true, true)
  expect becomes_true(3s, () => title(tab) == "Monday night")
  wait(500ms)
  expect color_in(tab, :nursery, far_floor).r < by_day.r - 50
}

test "a change of the setting takes effect within the playtime" {
  set_time_limit(2m)
  is_reduced = each(false, true)
  tab = open_with(not is_reduced)
  start_week(tab)
  tab.set_reduced_motion(is_reduced)
  wait(frame)
  expect title(tab) == "Monday morning"
  expect changes_in_beat(tab) == (not is_reduced, not is_reduced)
}

test "a week ends the same, whether it's watched or skipped, and whatever the setting" {
  set_time_limit(2m)
  (is_reduced, is_skipped) = each((true, false), (true, true), (false, false))
  tab = open_with(is_reduced)
  tab.click("Play week 1")
  if is_skipped {
    tab.click("Skip")
  } else {
    // The pace is the same too: 11 games, a float, two naps and seven nights take 39.25 seconds.
    wait(39s)
    expect title(tab) == "Sunday night"
    wait(500ms)
  }

  expect title(tab) == "Week 1: 11 games, 1 float"
  expect text_of(tab, ".calcium dd") == "43,083 | 1,028 | 27,749 | 140"
}
