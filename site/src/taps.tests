// Taps and clicks that land on a button that has only just come under them.
import test_tabs { BoundingBox, BrowserTab, becomes_true, css, wait }

import ./draw/point { Point, at }
import ./rules/samples { cinder_after, pebble_after }
import ./rules/story { Story }
import ./visits {
  Pointer, days_saved, open_nursery, open_on_phone, press_for, save_elsewhere, saved,
}

with test_tabs

// Taps this point of the screen, whatever is there.
fn tap_at(tab: BrowserTab, point: Point, pointer: Pointer = :finger) {
  layer = css(if tab.count(css("dialog[open]")) > 0 { "dialog[open]" } else { "html" })
  box = tab.bounding_box(layer)
  press_for(tab, pointer, layer, 0ms, point: point - at(box.x, box.y))
}

fn middle_of(box: BoundingBox) -> Point { at(box.x + box.width / 2.0, box.y + box.height / 2.0) }

fn covers(box: BoundingBox, point: Point) -> Bool {
  box.x < point.x < box.x + box.width and box.y < point.y < box.y + box.height
}

test "a slow double tap on a kid doesn't agree to start over" {
  set_time_limit(2m)
  tab = open_on_phone(height: 700)
  save_elsewhere(tab, cinder_after(30))
  tab.tap("New kid")
  wait(1s)
  gap = each(450ms, 900ms)
  tap_at(tab, at(300.0, 412.0))
  wait(gap)
  tap_at(tab, at(300.0, 412.0))
  expect saved(tab) == cinder_after(30)
  expect tab.is_visible("Cinder's 4 weeks and 2 days of play will be forgotten.")
  wait(1500ms - gap)
  tab.tap("Start over")
  expect saved(tab) == Story { kid: :toffee } and tab.is_visible("Toffee would rather float")
}

test "a slow double tap on a kid doesn't play her first week" {
  set_time_limit(2m)
  tab = open_on_phone(height: 700)
  tab.tap("New kid")
  wait(1s)
  tap_at(tab, at(280.0, 224.0))
  wait(600ms)
  tap_at(tab, at(280.0, 224.0))
  expect (days_saved(tab) else 0) == 0
  expect tab.is_visible("Pebble would rather float")
  wait(900ms)
  tab.tap("Play week 1")
  expect days_saved(tab) == 1 and tab.is_visible("Monday morning")
}

// Who is in the nursery when a kid is chosen.
type Occupant = newborn | waiting | playing

fn choose_toffee(tab: BrowserTab, occupant: Occupant) {
  save_elsewhere(tab, pebble_after(if occupant == :newborn { 0 } else { 3 }))
  tab.reload()
  if occupant == :playing { tab.click("Finish week 1") }
  for control in ["New kid", "Raise Toffee"] { tab.click(control) }
}

test "for a second after a kid is chosen, no press of a finger or a mouse changes the save" {
  set_time_limit(2m)

  // The slow press begins within the second, and ends after it.
  (pointer, held_for) = (each(Pointer.finger, :mouse), each(0ms, 300ms))
  tab = open_nursery()
  for (occupant, controls) in [
    (Occupant.newborn, ["Play Monday"].list()),
    (Occupant.newborn, ["Play week 1"].list()),
    (Occupant.waiting, ["Start over"].list()),
    (Occupant.waiting, ["Cancel", "Play Thursday"].list()),
    (Occupant.waiting, ["Cancel", "Finish week 1"].list()),
    (Occupant.playing, ["Start over"].list()),
    (Occupant.playing, ["Cancel", "Skip"].list()),
  ] {
    choose_toffee(tab, occupant)
    before = saved(tab)
    wait(950ms)
    for control in controls {
      press_for(tab, pointer, control, if control == "Cancel" { 0ms } else { held_for })
    }

    expect saved(tab) == before

    // The same press works once the second is over.
    wait(600ms)
    press_for(tab, pointer, controls[controls.size - 1], held_for)
    expect saved(tab) != before
  }
}

test "the keyboard agrees or plays at once, even after a stray click" {
  set_time_limit(2m)
  (occupant, control, days) =
    each((Occupant.waiting, "Start over", 0), (:newborn, "Play week 1", 1))
  tab = open_nursery()
  for key in ["enter", "space"] {
    choose_toffee(tab, occupant)
    wait(600ms)
    tab.click(control)
    tab.press_in(control, key)
    expect saved(tab)?.kid == :toffee and days_saved(tab) == days
  }
}

test "a slow double tap on Start over doesn't play, where a Play button lies under it" {
  set_time_limit(2m)
  tab = open_on_phone()
  tab.resize(320, 460)
  choose_toffee(tab, :waiting)
  wait(1500ms)
  point = middle_of(tab.bounding_box("Start over"))
  tap_at(tab, point)
  expect covers(tab.bounding_box("Play week 1"), point)
  wait(900ms)
  tap_at(tab, point)
  expect saved(tab) == Story { kid: :toffee }
}

test "a slow double tap on Start over doesn't agree to a question about another tab's goat" {
  set_time_limit(2m)
  tab = open_on_phone()
  choose_toffee(tab, :waiting)
  wait(1500ms)
  save_elsewhere(tab, cinder_after(3))
  for _ in 0..2 {
    tab.tap("Start over")
    wait(900ms)
  }

  expect saved(tab) == cinder_after(3)
  expect tab.is_visible("Cinder's 3 days of play will be forgotten.")
}

fn scroll_down(tab: BrowserTab, distance: F64) {
  before = tab.bounding_box(css("html")).y
  tab.scroll_by(css("#nursery"), 0.0, distance)
  expect (before - tab.bounding_box(css("html")).y - distance).abs() < 1.0
}

fn wait_for_the_show_to_end(tab: BrowserTab) {
  expect becomes_true(10s, () => tab.count(css(".playing")) == 0)
}

test "on a scrolled page, a late tap on Skip or Stop tonight leaves her waiting after Monday" {
  set_time_limit(2m)
  tab = open_on_phone(height: 700)
  tab.tap("Play Monday")
  scroll_down(tab, each(190.0, 230.0, 260.0))
  point = middle_of(tab.bounding_box(each("Skip", "Stop tonight")))
  wait_for_the_show_to_end(tab)
  wait(400ms)
  tap_at(tab, point)
  expect days_saved(tab) == 1 and tab.is_visible("Play Tuesday")
}

test "on a scrolled page, a slow double tap on Skip plays one week" {
  set_time_limit(2m)
  tab = open_on_phone(height: 700)
  tab.tap("Play week 1")
  scroll_down(tab, each(190.0, 230.0, 260.0))
  point = middle_of(tab.bounding_box("Skip"))
  tap_at(tab, point)
  wait(600ms)
  tap_at(tab, point)
  expect days_saved(tab) == 7 and tab.is_visible("Play week 2")
}

// Scrolls the page until the button's top is this far down the window.
fn bring(tab: BrowserTab, button: Str, top: F64) {
  scroll_down(tab, tab.bounding_box(button).y - top)
}

test "wherever the page moves, nothing plays for a second where Skip or Stop tonight stood" {
  set_time_limit(2m)
  (width, height, pointer) = each(
    (320, 568, Pointer.finger),
    (700, 390, Pointer.finger),
    (720, 500, Pointer.mouse),
    (1280, 720, Pointer.mouse),
  )

  tab = if pointer == :finger { open_on_phone() } else { open_nursery() }
  tab.resize(width, height)
  tab.set_reduced_motion(true)
  for is_skipped in [true, false] {
    save_elsewhere(tab, cinder_after(23))
    tab.click("Play Wednesday")
    bring(tab, "Skip", 10.0)
    boxes = [tab.bounding_box("Skip"), tab.bounding_box("Stop tonight")]
    if is_skipped { tap_at(tab, middle_of(boxes[0]), pointer: pointer) }
    wait_for_the_show_to_end(tab)
    wait(700ms)

    // First the page is where the browser left it, and then it's in the worst place of all.
    for is_moved in [false, true] {
      if is_moved { bring(tab, "Finish week 4", 10.0) }
      for box in boxes {
        for corner in [
          at(box.x + 2.0, box.y + 2.0),
          at(box.x + box.width - 2.0, box.y + box.height - 2.0),
        ] {
          tap_at(tab, corner, pointer: pointer)
        }
      }

      expect days_saved(tab) == 24
    }

    wait(600ms)
    tap_at(tab, middle_of(boxes[0]), pointer: pointer)
    expect days_saved(tab) == 25
    tab.reload()
  }
}
