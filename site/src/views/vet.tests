import test_tabs { css, wait }

import ../pixels { beside }
import ../rules/deed { Deed }
import ../rules/keepers { habits }
import ../rules/plan { Floor, Plan }
import ../rules/samples { cinder_after, flown, followed_by, lopsided, well_raised }
import ../rules/story { Story }
import ../visits {
  agree_to_start_over, chosen_strut, open_nursery, save_elsewhere, saved, skip_a_week, skip_days,
  text_of,
}

with test_tabs

test "a newborn's checkup names her weakest strut, outlines it, and refuses the trip" {
  tab = open_nursery()
  expect text_of(tab, ".readiness span") == "0 of 48 struts ready"
  expect tab.attribute(css(".bars i:first-child"), "style") == "height: 57%;"
  expect tab.attribute(css(".bars i:last-child"), "style") == "height: 40%;"
  tab.click("Earth checkup")

  // Of the masses that she's born with, the least is the 401 of strut 30.
  expect text_of(tab, ".weakest > *")
    == "Her weakest strut | Left hind leg, shin, forward brace | 40% of Earth strength"
  expect text_of(tab, "dialog .advice b") == "climbing ramp"
  expect tab.is_visible("Not yet, Pebble") and tab.is_disabled("Fly to Earth")
  tab.click("Back to the nursery")
  expect tab.value("Strut") == "30" and not tab.is_visible("Not yet, Pebble")
}

test "the vet says how hard a newborn's weakest strut is pressed today, and gives it no limit" {
  tab = open_nursery()
  tab.click("Earth checkup")
  expect text_of(tab, ".weakest strong") == "Left hind leg, shin, forward brace"
  expect text_of(tab, "dialog .advice")
    == "The climbing ramp presses it hardest. "
      + "With today's bones, that presses it to 79% of Earth strength. "
      + "For a harder press, add rocks to her saddlebags, left side first."
}

test "the vet advises a dive for newborn Cinder, and judges by the dive's press" {
  tab = open_nursery(Story { kid: :cinder })
  tab.click("Earth checkup")
  expect text_of(tab, ".weakest strong") == "Right foreleg, cannon, front wall"

  // A bounce presses it to 876, and a dive to 897.
  expect text_of(tab, "dialog .advice")
    == "Diving presses it hardest, with the trampoline just right of the climbing ramp. "
      + "With today's bones, that presses it to 89% of Earth strength. "
      + "For a harder press, add rocks to her saddlebags, right side first."
}

test "the vet gives a hard press as today's, and doesn't promise where the strut will end up" {
  var floor = Floor()
  floor.place(:skid_ramp, 1)
  week = Plan { ..habits(2), floor, rest_days: [false, false, false, false, false, false, true] }
  tab = open_nursery(Story { kid: :cinder, deeds: List.filled(9, Deed.play_week(week)) })
  for control in ["2 in left bag", "2 in right bag", "Earth checkup"] { tab.click(control) }
  expect text_of(tab, ".weakest :is(strong, span)")
    == "Left foreleg, arm, front wall | 15% of Earth strength"

  advice = "The boulder presses it hardest. "
    + "With today's bones, that presses it to 109% of Earth strength if she's fresh. "
    + "Check again as she grows."
  expect text_of(tab, "dialog .advice") == advice
  tab.click("Back to the nursery")
  expect text_of(tab, ".xray .advice") == advice
}

test "the vet doesn't ask for more rocks in a bag that's full" {
  tab = open_nursery(lopsided())
  tab.click("3 in left bag")
  tab.click("Earth checkup")
  expect text_of(tab, ".weakest strong") == "Left hind leg, shin, forward brace"
  expect text_of(tab, "dialog .advice").ends_with("add rocks to her saddlebags, right side first.")
}

test "a strong goat is examined, flies, and is still on Earth after a reload" {
  set_time_limit(2m)
  story = well_raised()
  tab = open_nursery(story)
  expect text_of(tab, ".readiness span") == "48 of 48 struts ready"
  expect beside(tab, 8, 0.0).g == 242  // A strut that's ready is green.
  expect not tab.is_visible("Fly to Earth")
  tab.click("Earth checkup")
  expect tab.is_visible("Pebble is cleared for Earth")
  tab.click("Fly to Earth")
  wait(8s)
  tab.reload()
  expect tab.is_visible("Pebble is standing on Earth") and tab.count(css("#play")) == 0

  // Each week had two days of rest, and ten playtimes.
  [weeks, games, floats, rests] =
    tab.texts(css(".ending dd")).filter_map(it => it.to_int()) else panic("there are four figures")
  expect weeks == story.deeds.size and games + floats == weeks * 10 and rests == weeks * 2
  expect games > floats

  tab.click("Raise another kid")
  tab.click("Raise Toffee")
  agree_to_start_over(tab)
  expect tab.is_visible("Toffee would rather float")
}

test "a pass doesn't outlast weeks of floating" {
  set_time_limit(2m)
  tab = open_nursery(well_raised())
  tab.click("Earth checkup")
  tab.press("escape")
  tab.click("Put away Climbing ramp")
  tab.click("Put away Trampoline")
  for _ in 0..4 { skip_a_week(tab) }
  tab.click("Earth checkup")
  expect tab.is_visible("Not yet, Pebble") and tab.is_disabled("Fly to Earth")
}

test "a saved story that claims a trip doesn't get a weak goat to Earth" {
  tab = open_nursery(flown(Story {}))
  expect tab.is_visible("Play week 1") and not tab.is_visible("Pebble is standing on Earth")
}

test "a report that another tab's week has closed doesn't open again by itself" {
  tab = open_nursery()
  tab.click("Earth checkup")
  expect tab.is_visible("Not yet, Pebble")
  save_elsewhere(tab, Story { deeds: [:examine, :play_week(Plan {})] })
  tab.click("Play week 2")
  save_elsewhere(tab, Story {
    deeds: [:examine, :play_week(Plan {}), :play_week(Plan {}), :examine],
  })

  expect not tab.is_visible("Not yet, Pebble")
}

test "whatever another tab does, a report opens only when it's asked for in this one" {
  set_time_limit(2m)
  examined = followed_by(well_raised(), [:examine])
  moves = each(
    [followed_by(examined, [:play_week(Plan {})])].list(),
    [Story { kid: :cinder }].list(),
    [flown(well_raised()), Story {}].list(),
  )

  tab = open_nursery(examined)
  tab.click("Earth checkup")
  for story in moves {
    for deeds in [story.deeds, story.deeds + [:examine]] {
      save_elsewhere(tab, Story { ..story, deeds })
      expect tab.count(css(".report")) == 0
    }
  }

  tab.click("Earth checkup")
  expect tab.count(css(".report")) == 1
}

test "she can pass her checkup midweek and fly, and the ending counts only the days that she lived" {
  set_time_limit(2m)
  tab = open_nursery(cinder_after(72))
  expect text_of(tab, ".caption span") == "Change anything for the days that are left."
  tab.click("Earth checkup")
  expect text_of(tab, ".weakest :is(strong, span)")
    == "Right hind leg, thigh, front wall | 98% of Earth strength"
  expect tab.is_disabled("Fly to Earth")
  tab.click("Back to the nursery")

  save_elsewhere(tab, cinder_after(73))
  expect text_of(tab, ".caption span").ends_with("Take her for her Earth checkup!")
  tab.click("Earth checkup")
  expect text_of(tab, ".weakest :is(strong, span)")
    == "Right hind leg, thigh, front wall | 103% of Earth strength"
  tab.click("Fly to Earth")
  expect text_of(tab, ".ending dd") == "10 + 3 days | 99 | 5 | 21"
}

test "the next day ends a checkup" {
  set_time_limit(2m)
  tab = open_nursery(cinder_after(73))
  tab.click("Earth checkup")
  tab.press("escape")
  skip_days(tab, ["Thursday"])
  expect saved(tab).map(story => story.replay().checkup is none) == true
}

test "on Earth there's no checkup, and a strut is read out with no advice" {
  set_time_limit(2m)
  tab = open_nursery(cinder_after(73))
  for control in ["Earth checkup", "Fly to Earth"] { tab.click(control) }
  expect chosen_strut(tab) is none and not tab.is_visible("Earth checkup")
  tab.type("Strut", "Right hind leg, thigh, front wall")
  expect text_of(tab, ".reading > *") == "103% of Earth strength | 1,039 of 1,000 mg"
  expect tab.count(css(".advice")) == 0
}
