// The example in README.md, click for click.
import test_tabs { BrowserTab, css, wait }

import ./visits { open_nursery, pads, skip_a_week, skip_days, text_of }

with test_tabs

fn set_out(tab: BrowserTab, toys: [Str]) {
  for pad, toy in toys {
    tab.click(toy)
    tab.click(css("#pad-{pad}"))
  }
}

fn weakest_at_checkup(tab: BrowserTab) -> Text {
  tab.click("Earth checkup")
  text_of(tab, ".weakest :is(strong, span)")
}

test "Cinder gets to Earth just as the README says" {
  set_time_limit(2m)
  tab = open_nursery()
  for control in ["New kid", "Raise Cinder"] { tab.click(control) }
  wait(1s)
  for control in ["Skid ramp", "Right pad: empty"] { tab.click(control) }
  expect pads(tab) == ["Climbing ramp", "Trampoline", "Skid ramp"]
  for control in ["3 in left bag", "3 in right bag", "Rest on Wednesday"] { tab.click(control) }
  skip_a_week(tab)
  expect text_of(tab, ".diary tbody td:nth-last-child(-n+2)") == "4,382 mg | 45%"
  for week in 2..=11 {
    if week % 2 == 0 {
      set_out(tab, ["Boulder", "Tug rope", "Seesaw"])
    } else {
      set_out(tab, ["Climbing ramp", "Trampoline", "Skid ramp"])
    }

    if week < 11 { skip_a_week(tab) }
    if week == 5 {
      expect weakest_at_checkup(tab) == "Right hind leg, thigh, front wall | 69% of Earth strength"
      tab.click("Back to the nursery")
    }
  }

  skip_days(tab, ["Monday", "Tuesday", "Wednesday"])
  expect weakest_at_checkup(tab) == "Right hind leg, thigh, front wall | 103% of Earth strength"
  tab.click("Fly to Earth")
  expect text_of(tab, ".ending dd") == "10 + 3 days | 99 | 5 | 21"
}
