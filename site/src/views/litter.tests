import json
import test_tabs { BrowserTab }

import ../rules/nursery { Deed, Story }
import ../rules/plan { Plan }
import ../visits { open_nursery }

with test_tabs

fn raised_for(weeks: Int, kid: Kid) -> Story {
  Story { kid, deeds: List.filled(weeks, Deed.play_week(Plan {})) }
}

// A tab that's frozen, or in the back/forward cache, doesn't hear what the others save.
fn save_elsewhere(tab: BrowserTab, story: Story, is_heard: Bool = true) {
  tab.store(:local, "moon-goat-story", json.encode(story), is_heard: is_heard)
}

fn saved(tab: BrowserTab) -> Story? {
  json.try_decode<Story>(try tab.stored(:local, "moon-goat-story"))
}

test "agreeing to give up one kid doesn't give up another that a second tab has raised since" {
  tab = open_nursery(raised_for(1, :pebble))
  tab.click("New kid")
  tab.click("Raise Cinder")
  save_elsewhere(tab, raised_for(9, :toffee))
  tab.click("Start over")
  expect saved(tab) == raised_for(9, :toffee)
  expect tab.is_visible("Toffee's 9 weeks of play will be forgotten.")
}

test "a tab that still shows a newborn asks before it gives up weeks that it hadn't heard of" {
  tab = open_nursery()
  save_elsewhere(tab, raised_for(9, :toffee), is_heard: false)
  tab.click("New kid")
  tab.click("Raise Cinder")
  expect saved(tab) == raised_for(9, :toffee)
  expect tab.is_visible("Toffee's 9 weeks of play will be forgotten.")
}
