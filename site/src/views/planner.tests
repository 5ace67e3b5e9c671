import test_tabs { role, wait }

import ../rules/deed { Deed }
import ../rules/keepers { habits }
import ../rules/plan { Plan }
import ../rules/story { Story }
import ../visits { open_nursery, store_plan, text_of }

with test_tabs

test "the bags, the feed and the rest days are kept after a reload" {
  tab = open_nursery()
  for control in ["2 in right bag", "Rich", "Rest on Wednesday", "Rest on Sunday"] {
    tab.click(control)
  }

  tab.reload()
  expect text_of(tab, ".segmented [aria-pressed=true]") == "0 | 2 | Rich"
  expect text_of(tab, ".day small") == "Play | Play | Rest | Play | Play | Play | Play"
  expect tab.is_visible("Feed: 800 mg of calcium a day")
}

test "the keyboard can find out that the food store can run out" {
  tab = open_nursery()
  tab.press_in("3 in right bag", "tab")
  wait(1s)
  expect text_of(tab, "[role=tooltip]").ends_with("and the store can run out.")
}

test "the days that she has lived show what they were, whatever the plan now says" {
  tab = open_nursery(Story { deeds: List.filled(3, Deed.play_day(habits(0))) })
  plan = Plan { rest_days: [true, false, false, true, false, false, false] }
  store_plan(tab, plan)
  expect text_of(tab, ".day small") == "Play | Play | Rest | Rest | Play | Play | Play"
  expect tab.is_disabled("Rest on Wednesday") and tab.is_enabled("Rest on Thursday")
}
