import test_tabs { BrowserTab, css, wait }

import ./draw/point { Point, at }
import ./visits {
  Pointer, is_hand_empty, open_nursery, open_on_phone, pads, press_for, store_plan, text_of,
}

with test_tabs

test "a toy is picked up and put on a pad, and is still there after a reload" {
  tab = open_nursery()
  expect pads(tab) == ["Climbing ramp", "Trampoline", "empty"]
  tab.click("Boulder")
  tab.click("Right pad: empty")
  tab.click("Seesaw")
  tab.click("Left pad: Climbing ramp")
  tab.reload()
  expect pads(tab) == ["Seesaw", "Trampoline", "Boulder"]
}

test "toys on the floor can be swapped, and put away" {
  tab = open_nursery()
  tab.click("Left pad: Climbing ramp")
  tab.click("Middle pad: Trampoline")
  expect pads(tab) == ["Trampoline", "Climbing ramp", "empty"]
  tab.click("Put away Trampoline")
  expect pads(tab) == ["empty", "Climbing ramp", "empty"]
}

test "a toy is let go by Escape, or by a second click" {
  tab = open_nursery()
  tab.click("Boulder")
  expect tab.count(css(".inviting")) == 3
  tab.press("escape")
  expect tab.count(css(".inviting")) == 0
  tab.click("Boulder")
  tab.click("Boulder")
  expect tab.count(css(".inviting")) == 0
}

test "playing a day, or a checkup, empties the hand and leaves the pads as they were" {
  tab = open_nursery()
  tab.click("Boulder")
  expect not is_hand_empty(tab)
  for control in each(["Play Monday", "Skip"], ["Earth checkup", "Back to the nursery"]) {
    tab.click(control)
  }

  expect pads(tab) == ["Climbing ramp", "Trampoline", "empty"] and is_hand_empty(tab)
}

test "the keyboard picks a toy up, and puts it on a pad" {
  tab = open_nursery()
  tab.press_in("Boulder", "enter")
  tab.press_in("Middle pad: Trampoline", "space")
  expect pads(tab) == ["Climbing ramp", "Boulder", "empty"] and is_hand_empty(tab)
}

test "a toy can be dragged to a pad, and one that's dropped elsewhere stays where it was" {
  tab = open_nursery()
  tab.drag("Tug rope", css("#pad-2"))
  tab.drag("Left pad: Climbing ramp", css("#pad-1"))
  tab.drag("Seesaw", css("h1"))
  tab.drag("Right pad: Tug rope", css("h1"))
  expect pads(tab) == ["Trampoline", "Climbing ramp", "Tug rope"]
  expect tab.count(css(".inviting")) == 0
}

// An unsteady click moves far enough to begin a drag, and should still work as a click.
test "a drag that ends where it began picks the toy up" {
  tab = open_nursery()
  tab.point_at("Left pad: Climbing ramp", 40.0, 60.0)
  tab.pointer_down()
  tab.point_at("Left pad: Climbing ramp", 90.0, 60.0)
  expect tab.count(css(".carried")) == 1
  tab.pointer_up()
  expect tab.count(css(".carried")) == 0 and tab.count(css(".inviting")) == 3
  expect pads(tab) == ["Climbing ramp", "Trampoline", "empty"]
}

// A finger lifts a toy by resting on it.
fn lift_by_finger(tab: BrowserTab, toy: Str) {
  tab.finger_down(toy, 30.0, 30.0)
  wait(1s)
  expect tab.count(css(".carried")) == 1
}

fn slide_to_pad(tab: BrowserTab, pad: Int) { tab.finger_move(css("#pad-{pad}"), 30.0, 30.0) }

fn scrolled(tab: BrowserTab) -> F64 { -tab.bounding_box(css("html")).y }

test "a finger drags a toy from the shelf to a pad, and the page doesn't scroll" {
  tab = open_on_phone()
  lift_by_finger(tab, "Boulder")
  before = scrolled(tab)
  slide_to_pad(tab, 2)
  tab.finger_up()
  expect pads(tab) == ["Climbing ramp", "Trampoline", "Boulder"] and is_hand_empty(tab)
  expect scrolled(tab) == before
}

test "a finger drags a toy from one pad to another, even by lifting it over them" {
  tab = open_on_phone()
  lift_by_finger(tab, "Left pad: Climbing ramp")
  before = scrolled(tab)
  tab.finger_move(css("#pad-0"), 40.0, each(30.0, -60.0, -300.0))
  slide_to_pad(tab, 1)
  tab.finger_up()
  expect scrolled(tab) == before
  expect pads(tab) == ["Trampoline", "Climbing ramp", "empty"] and is_hand_empty(tab)
}

test "a finger that moves at once scrolls the page, and takes no toy" {
  tab = open_on_phone()
  start = each("Boulder", "Left pad: Climbing ramp")
  tab.finger_down(start, 30.0, 30.0)
  before = scrolled(tab)
  tab.finger_move(start, 30.0, -100.0)
  tab.finger_up()
  expect scrolled(tab) > before
  expect pads(tab) == ["Climbing ramp", "Trampoline", "empty"] and is_hand_empty(tab)
}

test "a drag by finger that's interrupted moves nothing" {
  tab = open_on_phone()
  lift_by_finger(tab, "Boulder")
  slide_to_pad(tab, 2)
  tab.cancel_touch()
  expect pads(tab) == ["Climbing ramp", "Trampoline", "empty"] and is_hand_empty(tab)
}

test "a tap picks a toy up, and another puts it on a pad" {
  tab = open_on_phone()
  tab.tap("Boulder")
  expect text_of(tab, ".exposure").starts_with("When she's fresh, the boulder loads")
  tab.tap("Right pad: empty")
  expect pads(tab) == ["Climbing ramp", "Trampoline", "Boulder"] and is_hand_empty(tab)
  expect text_of(tab, ".exposure").starts_with("X-ray at birth")
}

test "a slow tap or an unsteady click on Put it here puts the toy there" {
  set_time_limit(2m)
  (toy, after) = each(
    ("Boulder", "Climbing ramp, Boulder, empty"),
    ("Left pad: Climbing ramp", "Trampoline, Climbing ramp, empty"),
  )

  (pointer, time, drift) = each(
    (Pointer.finger, 300ms, 0.0),
    (Pointer.finger, 2s, 0.0),
    (Pointer.mouse, 0s, 6.0),
    (Pointer.mouse, 0s, 20.0),
  )

  tab = if pointer == :finger { open_on_phone() } else { open_nursery() }
  tab.click(toy)
  press_for(tab, pointer, css("#pad-1"), time, path: [at(20.0 + drift, 20.0)])
  expect pads(tab).join(", ") == after and is_hand_empty(tab)
}

fn hold_from_the_first_plan(tab: BrowserTab, toy: Str) {
  store_plan(tab, none)
  wait(1s)
  tab.click(toy)
}

test "with a toy in the hand, any press that begins and ends on a pad does what a click does" {
  set_time_limit(2m)

  // The ramp is put back on its own pad, swapped with another toy, and moved to an empty pad.
  (toy, pad) = each(("Climbing ramp", 0), ("Climbing ramp", 1), ("Climbing ramp", 2), ("Seesaw", 0))
  pointer = each(Pointer.finger, :mouse)
  tab = if pointer == :finger { open_on_phone() } else { open_nursery() }
  target = css("#pad-{pad}")
  hold_from_the_first_plan(tab, toy)
  tab.click(target)
  clicked = pads(tab)

  // The last press is in the corner where the button that puts the toy away will appear.
  box = tab.bounding_box(target)
  (start, corner) = (at(20.0, 20.0), at(box.width - 10.0, box.height - 10.0))
  for (time, point, path) in [
    (1s, start, List<Point>()),
    (0s, start, [at(45.0, 20.0)].list()),
    (0s, at(20.0, 50.0), [start].list()),
    (1s, start, [corner].list()),
    (1s, start, [at(-30.0, 20.0), at(30.0, 20.0)].list()),
    (1s, corner, List<Point>()),
  ] {
    hold_from_the_first_plan(tab, toy)
    press_for(tab, pointer, target, time, point: point, path: path)
    expect pads(tab) == clicked and is_hand_empty(tab)
  }
}

test "with a toy in the hand, a press that leaves its pad still scrolls, or drags the pad's toy" {
  set_time_limit(2m)
  tab = open_on_phone()
  tab.tap("Boulder")
  before = scrolled(tab)
  press_for(tab, :finger, css("#pad-{each(1, 2)}"), 0s, path: [at(20.0, -100.0)])
  expect scrolled(tab) > before and text_of(tab, ".toy[aria-pressed=true] strong") == "Boulder"
  expect pads(tab) == ["Climbing ramp", "Trampoline", "empty"]

  lift_by_finger(tab, "Left pad: Climbing ramp")
  slide_to_pad(tab, 2)
  tab.finger_up()
  expect pads(tab) == ["empty", "Trampoline", "Climbing ramp"] and is_hand_empty(tab)
}

test "a quick double tap on Put it here doesn't put the toy away again" {
  tab = open_on_phone()
  tab.tap("Boulder")
  wait(1s)
  box = tab.bounding_box(css("#pad-2"))
  for _ in 0..2 {
    press_for(tab, :finger, css("#pad-2"), 0s, point: at(box.width - 12.0, box.height - 12.0))
  }

  expect pads(tab) == ["Climbing ramp", "Trampoline", "Boulder"]
}

test "a toy that one finger drags onto the pad that another is pressing is put there" {
  tab = open_on_phone()
  lift_by_finger(tab, "Boulder")
  tab.finger_down(css("#pad-1"), 50.0, 30.0, finger: 2)
  wait(1s)
  slide_to_pad(tab, 1)
  for finger in [1, 2] { tab.finger_up(finger: finger) }
  expect pads(tab) == ["Climbing ramp", "Boulder", "empty"] and is_hand_empty(tab)
}
