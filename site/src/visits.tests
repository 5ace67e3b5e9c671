// What the page tests share: ways to open the page, and to read it back.
import json
import test_tabs { BrowserTab, becomes_true, css, open_blank_tab, wait }

import ./draw/point { Point, at }
import ./pixels { in_pixels }
import ./rules/anatomy { strut_name }
import ./rules/plan { Plan }
import ./rules/story { Story }

pub fn open_nursery(story: Story? = none) -> BrowserTab {
  tab = open_blank_tab()
  tab.resize(1280, 900)
  tab.set_frame_rate(4)
  tab.visit("/")
  if story is some(it) { save_elsewhere(tab, it) }
  tab
}

// A tab that's frozen, or in the back/forward cache, doesn't hear what the others save.
pub fn save_elsewhere(tab: BrowserTab, story: Story, is_heard: Bool = true) {
  tab.store(:local, "moon-goat-story", json.encode(story), is_heard: is_heard)
}

// Sets the plan for the days to come, as another tab would. With none, it's as it's first set.
pub fn store_plan(tab: BrowserTab, plan: Plan?) {
  tab.store(:local, "moon-goat-plan", plan.map(it => json.encode(it)))
}

pub fn open_on_phone(height: Int = 800) -> BrowserTab {
  tab = open_blank_tab()
  tab.add_touch_screen()
  tab.resize(390, height)
  tab.set_frame_rate(4)
  tab.visit("/")
  tab
}

// Pebble after three days of the starting plan.
pub fn expect_wednesday_goat(tab: BrowserTab) {
  expect text_of(tab, ".caption > *")
    == "Week 1, after Wednesday: 6 games, 0 floats | Change anything for the days that are left."
  expect text_of(tab, ".energy p:first-child span") == "22"
  expect text_of(tab, ".calcium dd") == "45,067 | 1,122 | 25,680 | 131"
  expect text_of(tab, ".movements").starts_with("Over 3 nights she ate 1,500 mg")
  expect text_of(tab, ".exposure") == "X-ray so far in week 1: 44 thicker, 0 thinner"
  expect text_of(tab, ".diary tbody :is(td, th)")
    == "Week 1 (3 days) | Climbing ×1, Bouncing ×3, Diving ×2 | 0 | 0 | 0 left, 0 right | Hearty | "
      + "2,241 mg | 43%"
  expect text_of(tab, ".day:disabled strong") == "Mon | Tue | Wed"
}

pub fn text_of(tab: BrowserTab, selector: Literal) -> Text { tab.texts(css(selector)).join(" | ") }

// The toy on each pad, from left to right.
pub fn pads(tab: BrowserTab) -> List<Text> {
  [0, 1, 2].map(pad => {
    label = tab.attribute(css("#pad-{pad} .spot"), "aria-label") else panic("a pad has a label")
    label.cut_text(": ").1 else ""
  })
}

pub fn is_hand_empty(tab: BrowserTab) -> Bool { tab.count(css(".carried, .inviting")) == 0 }

pub fn chosen_strut(tab: BrowserTab) -> Text? { strut_name(try tab.value("Strut").to_int()) }

// A game's row, under the pads.
pub fn row(game: Str) -> Text { css(".appeal", showing: game) }

pub fn click_xray(tab: BrowserTab, point: Point) {
  pixel = in_pixels(tab, :xray, point)
  tab.point_at(css("#xray"), pixel.x, pixel.y)
  tab.pointer_down()
  tab.pointer_up()
}

pub type Pointer = finger | mouse

// Presses a point of the target, waits, moves along the path, and lets go.
pub fn press_for(
  tab: BrowserTab,
  pointer: Pointer,
  target: Str,
  time: Duration,
  point: Point = at(20.0, 20.0),
  path: [Point] = [],
) {
  if pointer == :finger {
    tab.finger_down(target, point.x, point.y)
  } else {
    tab.point_at(target, point.x, point.y)
    tab.pointer_down()
  }

  wait(time)
  for next in path.filter(it => it != point) {
    if pointer == :finger {
      tab.finger_move(target, next.x, next.y)
    } else {
      tab.point_at(target, next.x, next.y)
    }
  }

  if pointer == :finger { tab.finger_up() } else { tab.pointer_up() }
}

// Lets the show go on until the caption has this title.
pub fn wait_for(tab: BrowserTab, title: Str) {
  expect becomes_true(1m, () => text_of(tab, ".caption strong") == title)
}

pub fn saved(tab: BrowserTab) -> Story? {
  json.try_decode<Story>(try tab.stored(:local, "moon-goat-story"))
}

pub fn days_saved(tab: BrowserTab) -> Int? { saved(tab).map(story => story.replay().days.size) }

pub fn skip_a_week(tab: BrowserTab) {
  tab.click(css("#play"))
  tab.click("Skip")
}

pub fn skip_days(tab: BrowserTab, days: [Str]) {
  for day in days {
    tab.click("Play {day}")
    tab.click("Skip")
  }
}

// A click can't agree until a second after the kid was chosen.
pub fn agree_to_start_over(tab: BrowserTab) {
  wait(1s)
  tab.click("Start over")
}

pub fn empty_the_nursery(tab: BrowserTab) {
  tab.click("Put away Climbing ramp")
  tab.click("Put away Trampoline")
}
