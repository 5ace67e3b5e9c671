import test_tabs { BrowserTab, css, role, wait }

import ./pixels { amber, beside }
import ./rules/plan { Plan }
import ./rules/samples { four_weeks_of_diving }
import ./visits {
  is_hand_empty, open_nursery, open_on_phone, row, save_elsewhere, store_plan, text_of,
}

with test_tabs

const diving = "When she's fresh, diving loads 33 struts"
const bouncing = "When she's fresh, the trampoline loads 26 struts"

fn exposure(tab: BrowserTab) -> Text { text_of(tab, ".exposure") }
fn shows_week_4(tab: BrowserTab) -> Bool { exposure(tab).starts_with("X-ray after week 4: ") }

fn tab_to_diving(tab: BrowserTab) {
  tab.press_in(row("Bouncing"), "tab")
  expect tab.is_focused(row("Diving"))
}

test "pointing at a game's row previews it, in the saddlebags that are packed" {
  tab = open_nursery(four_weeks_of_diving())

  // Strut 28 is the front wall of her left shin, which a dive loads and a bounce doesn't.
  tab.hover(row("Diving"))
  expect exposure(tab) == diving and beside(tab, 28, 4.0) == amber
  tab.hover(row("Bouncing"))
  expect exposure(tab) == bouncing and beside(tab, 28, 4.0) != amber
  tab.hover(css("h1"))
  expect shows_week_4(tab)
  tab.click("3 in left bag")
  tab.click("3 in right bag")
  tab.hover(row("Diving"))
  expect exposure(tab) == "When she's fresh, diving loads 40 struts"
}

test "the pointer can go from one row to the next while a tooltip shows" {
  tab = open_nursery(four_weeks_of_diving())
  for (game, caption) in [("Bouncing", bouncing), ("Diving", diving), ("Bouncing", bouncing)] {
    tab.hover(row(game))
    wait(1s)
    expect tab.is_visible(css("[role=tooltip]")) and exposure(tab) == caption
  }
}

test "a row that's clicked is left when the mouse moves away" {
  tab = open_nursery(four_weeks_of_diving())
  tab.click(row("Diving"))
  expect exposure(tab) == diving
  tab.hover(css("h1"))
  expect shows_week_4(tab)
}

test "Tab previews each row, until the focus leaves them" {
  tab = open_nursery(four_weeks_of_diving())
  tab.press_in(row("Climbing"), "tab")
  expect exposure(tab) == bouncing
  tab.press("tab")
  expect exposure(tab) == diving

  // That closes the tooltip, but the focus is still on the row.
  tab.press("escape")
  expect exposure(tab) == diving
  tab.press("tab")
  expect shows_week_4(tab)
}

test "a tap previews a row, until something else is tapped" {
  tab = open_on_phone()
  save_elsewhere(tab, four_weeks_of_diving())
  for (game, caption) in [("Diving", diving), ("Diving", diving), ("Bouncing", bouncing)] {
    tab.tap(row(game))
    wait(1s)
    expect exposure(tab) == caption
  }

  tab.tap(css("h1"))
  expect shows_week_4(tab)
}

test "of the pointer and the focus, the later is previewed, and then the one that stays" {
  tab = open_nursery(four_weeks_of_diving())
  pointed = each(row("Climbing"), "Boulder")
  tab.hover(pointed)
  its_preview = exposure(tab)
  expect its_preview.starts_with("When she's fresh, the ")
  tab_to_diving(tab)
  expect exposure(tab) == diving
  tab.hover(css("h1"))
  expect exposure(tab) == diving
  tab.hover(pointed)
  expect exposure(tab) == its_preview
  tab.hover(css("h1"))
  expect exposure(tab) == diving
}

test "a toy in the hand, or a week that's being shown, comes before a row" {
  tab = open_nursery(four_weeks_of_diving())
  tab.click("Trampoline")
  tab.hover(row("Diving"))
  expect exposure(tab) == bouncing
  tab.press("escape")
  expect exposure(tab) == diving
  tab.click("Play week 5")
  tab.hover(row("Diving"))
  expect exposure(tab) == "Live X-ray"
}

test "a row's preview ends if its game is taken away, and doesn't come back with it" {
  tab = open_nursery(four_weeks_of_diving())
  if each(false, true) { tab_to_diving(tab) } else { tab.hover(row("Diving")) }
  expect exposure(tab) == diving
  store_plan(tab, Plan {})
  expect shows_week_4(tab)
  tab.hover(css("h1"))
  store_plan(tab, none)
  expect tab.is_visible(row("Diving")) and shows_week_4(tab)
}

test "a toy that's pointed at stops being previewed once the keeper is done with the toys" {
  tab = open_nursery(four_weeks_of_diving())
  tab.hover("Trampoline")
  expect exposure(tab) == bouncing
  for (control, key) in each(
    [("Boulder", "escape")].list(),
    [("Boulder", "enter"), ("Right pad: empty", "enter")].list(),
  ) {
    tab.press_in(control, key)
  }

  expect shows_week_4(tab)
}

test "a second click lets go of a toy, but it's still previewed while it's pointed at" {
  tab = open_nursery(four_weeks_of_diving())
  for _ in 0..2 { tab.click("Trampoline") }
  expect is_hand_empty(tab) and exposure(tab) == bouncing
}
