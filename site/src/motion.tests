import test_tabs { BrowserTab, TestColor, css, wait }

import ./rules/nursery { Story }
import ./visits { open_nursery, text_of, well_raised }

with test_tabs

fn open_with(is_reduced: Bool, story: Story? = none) -> BrowserTab {
  tab = open_nursery(story)
  tab.set_reduced_motion(is_reduced)
  tab.reload()
  tab
}

// The colors along a line across a canvas, `depth` of the way down it.
fn line_across(tab: BrowserTab, canvas: Literal, depth: F64) -> List<TestColor> {
  box = tab.bounding_box(css(canvas))
  List.filled_by(30, i => tab.color_at(css(canvas), box.width * F64(i) / 30.0, box.height * depth))
}

fn moves(tab: BrowserTab, canvas: Literal, depth: F64) -> Bool {
  wait(500ms)
  before = line_across(tab, canvas, depth)
  expect before.all(color => color.a == 255)  // A canvas that's blank would be still too.
  wait(2s)
  line_across(tab, canvas, depth) != before
}

test "she drifts about the nursery, unless less motion is asked for" {
  set_time_limit(2m)
  is_reduced = each(false, true)
  tab = open_with(is_reduced)
  expect moves(tab, "#nursery", 0.4) == not is_reduced
  tab.set_reduced_motion(not is_reduced)
  expect moves(tab, "#nursery", 0.4) == is_reduced
}

test "she wobbles at her checkup, unless less motion is asked for" {
  set_time_limit(2m)
  is_reduced = each(false, true)
  tab = open_with(is_reduced)
  tab.click("Earth checkup")
  expect moves(tab, ".report canvas", 0.6) == not is_reduced
}

test "with less motion, the ending is a still picture of her in the meadow" {
  set_time_limit(2m)
  is_reduced = each(false, true)
  tab = open_with(is_reduced, Story { deeds: well_raised().deeds + [:examine, :fly] })
  wait(500ms)

  // Her flank is here once she has walked out of the rocket.
  scale = tab.bounding_box(css("#earth")).width / 840.0
  flank = tab.color_at(css("#earth"), 450.0 * scale, 278.0 * scale)
  expect ((flank.r, flank.g, flank.b) == (255, 250, 240)) == is_reduced
  expect moves(tab, "#earth", 0.4) == not is_reduced
}

test "the ending stops if less motion is asked for while it plays" {
  set_time_limit(2m)
  tab = open_with(false, Story { deeds: well_raised().deeds + [:examine, :fly] })
  expect moves(tab, "#earth", 0.4)
  tab.set_reduced_motion(true)
  expect not moves(tab, "#earth", 0.4)
}

test "with less motion, a week still plays to its end" {
  set_time_limit(2m)
  tab = open_with(true)
  tab.click("Play week 1")
  wait(3s)
  expect text_of(tab, ".caption strong") == "Monday afternoon"
  tab.click("Fast")
  wait(15s)
  expect tab.is_visible("Play week 2")
}
