import test_tabs { BoundingBox, BrowserTab, css, wait }

import ../draw/point { Point, at }
import ../draw/scenery
import ../rules/plan { warm_pad }
import ../rules/samples { cinder_after, pebble_after }
import ../visits {
  days_saved, expect_wednesday_goat, open_nursery, open_on_phone, save_elsewhere, skip_a_week,
  skip_days, text_of, wait_for,
}

with test_tabs

fn open_after_wednesday() -> BrowserTab {
  tab = open_nursery()
  skip_days(tab, ["Monday", "Tuesday", "Wednesday"])
  tab
}

test "three days are played one at a time, and are the same after a reload" {
  set_time_limit(2m)
  tab = open_nursery()
  expect text_of(tab, ".controls button") == "Play Monday | Play week 1"
  skip_days(tab, ["Monday", "Tuesday"])
  tab.click("Play Wednesday")
  expect tab.is_disabled(css("#play-day")) and tab.is_disabled(css("#play"))
  wait(15s)
  expect_wednesday_goat(tab)
  tab.reload()
  expect_wednesday_goat(tab)
  expect text_of(tab, ".controls button") == "Play Thursday | Finish week 1"
}

test "with nothing changed, the rest of the week gives what a whole week does" {
  set_time_limit(2m)
  tab = open_after_wednesday()
  if each(true, false) {
    skip_a_week(tab)
  } else {
    skip_days(tab, ["Thursday", "Friday", "Saturday", "Sunday"])
  }

  expect text_of(tab, ".caption strong") == "Week 1: 11 games, 1 float"
  expect text_of(tab, ".calcium dd") == "43,083 | 1,028 | 27,749 | 140"
  expect text_of(tab, ".controls button") == "Play Monday | Play week 2"
}

test "a plan that's changed after Wednesday counts from Thursday, and is next week's too" {
  set_time_limit(2m)
  tab = open_after_wednesday()
  for pad, toy in ["Skid ramp", "Boulder", "Tug rope"] { tab.drag(toy, css("#pad-{pad}")) }
  for control in ["2 in left bag", "2 in right bag", "Rich", "Rest on Thursday"] {
    tab.click(control)
  }

  skip_a_week(tab)
  expect text_of(tab, ".caption strong") == "Week 1: 10 games, 0 floats"
  expect text_of(tab, ".caption span").starts_with("That went well")
  expect text_of(tab, ".calcium dd") == "41,884 | 1,080 | 28,863 | 173"
  expect tab.texts(css(".toy .novelty"))[1] == "Novelty 86"
  expect tab.texts(css(".diary tbody :is(td, th)"))[3..6]
    == ["2", "0 left, 0 right; 2 left, 2 right from Thu", "Hearty; Rich from Thu"]
  expect text_of(tab, ".toy.out strong") == "Skid ramp | Boulder | Tug rope"
  expect text_of(tab, ".segmented [aria-pressed=true]") == "2 | 2 | Rich"
  expect text_of(tab, ".day:enabled small") == "Play | Play | Play | Rest | Play | Play | Rest"
}

test "rich feed on Sunday alone changes the week's tip, and isn't taken for an empty store" {
  set_time_limit(2m)
  tab = open_nursery()
  for control in ["Rest on Wednesday", "Light", "Play week 1", "Fast"] { tab.click(control) }
  wait_for(tab, "Saturday morning")
  for control in ["Stop tonight", "Skip"] { tab.click(control) }
  is_changed = each(true, false)
  if is_changed { tab.click("Rich") }
  skip_days(tab, ["Sunday"])
  if is_changed {
    expect text_of(tab, ".caption span").starts_with("That went well")
    expect tab.texts(css(".calcium dd"))[0] == "44,273" and tab.is_visible("Light; Rich from Sun")
  } else {
    expect text_of(tab, ".caption span").ends_with("Richer feed would help.")
  }
}

test "Stop tonight shows the rest of the day and its night, with or without motion, and no more" {
  set_time_limit(2m)
  (is_skipped, is_reduced) = each((false, false), (false, true), (true, false))
  tab = open_nursery()
  tab.set_reduced_motion(is_reduced)
  tab.click("Play week 1")
  wait_for(tab, "Wednesday morning")
  tab.double_click("Stop tonight")
  expect tab.attribute("Stop tonight", "aria-pressed") == "true"
  if is_skipped {
    tab.click("Skip")
  } else {
    for beat in ["Wednesday afternoon", "Wednesday night"] { wait_for(tab, beat) }
    wait(10s)
  }

  expect_wednesday_goat(tab)

  // The stop is forgotten at the next press.
  tab.click("Finish week 1")
  expect tab.attribute("Stop tonight", "aria-pressed") == "false"
  wait_for(tab, "Friday morning")
}

test "Stop tonight on Sunday just ends the week" {
  set_time_limit(2m)
  tab = open_nursery(pebble_after(6))
  tab.click("Finish week 1")
  tab.click("Stop tonight")
  wait(10s)
  expect text_of(tab, ".caption strong") == "Week 1: 11 games, 1 float" and days_saved(tab) == 7
}

test "no Play button is ever where Skip or Stop tonight was, at any width" {
  set_time_limit(2m)
  tab = open_nursery()
  tab.resize(each(320, 390, 700, 720, 980, 1280), 800)

  // These end at the longest name of a day, and at a tip.
  for (days, button) in [(1, "#play-day"), (73, "#play")] {
    save_elsewhere(tab, cinder_after(days))
    tab.click(css(button))
    before = [tab.bounding_box("Skip"), tab.bounding_box("Stop tonight")]
    expect not tab.overflows_horizontally(css("html, .stage-bar, .controls button"))
    tab.click("Skip")
    expect not tab.overflows_horizontally(css("html, .stage-bar, .controls button"))
    for box in tab.bounding_boxes(css(".controls button")) {
      expect before.all(it => not it.overlaps(box))
    }
  }
}

// Where a square around this point of the nursery's picture is on the screen.
fn square_around(tab: BrowserTab, center: Point, reach: F64) -> BoundingBox {
  picture = tab.bounding_box(css("#nursery"))
  scale = picture.width / scenery.width
  (corner, side) = ((center - at(reach, reach)) * scale, 2.0 * reach * scale)
  BoundingBox { x: picture.x + corner.x, y: picture.y + corner.y, width: side, height: side }
}

test "at 1280 wide, no button covers the sun lamp or the Earth" {
  set_time_limit(2m)

  // The second has the longest labels, and a scroll bar takes up to 17 from the width.
  (story, play) = each((pebble_after(3), "Play Thursday"), (cinder_after(72), "Play Wednesday"))
  tab = open_nursery(story)
  tab.resize(each(1280, 1263), 900)
  for control in [play, "Skip"] {
    lamp = square_around(tab, at(scenery.pad_center(warm_pad).x, 27.0), 27.0)
    earth = square_around(tab, scenery.earth_center, 40.0)
    for box in tab.bounding_boxes(css(".controls button")) {
      expect not box.overlaps(lamp) and not box.overlaps(earth)
    }

    expect not tab.overflows_horizontally(css(".controls, .controls button"))
    tab.click(control)
  }
}

test "a finger stops her for the night" {
  tab = open_on_phone()
  for control in ["Play week 1", "Stop tonight", "Skip"] { tab.tap(control) }
  expect tab.is_visible("Play Tuesday")
}

test "the keyboard plays, stops and skips, and a late key plays nothing" {
  set_time_limit(2m)
  tab = open_nursery()
  tab.press_in("Play week 1", "enter")
  for key in ["tab", "tab", "enter"] { tab.press(key) }
  expect tab.is_focused("Stop tonight")
  if each(true, false) { tab.press("tab") }
  wait(10s)
  for key in ["enter", "space"] { tab.press(key) }
  expect days_saved(tab) == 1

  for key in ["tab", "enter", "tab", "tab", "tab"] { tab.press(key) }
  expect tab.is_focused("Skip")
  tab.key_down("enter")
  tab.key_repeat("enter")
  tab.key_up("enter")
  expect days_saved(tab) == 2 and tab.is_focused("Play Wednesday")
}
