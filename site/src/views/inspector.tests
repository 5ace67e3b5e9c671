// What the inspector reads out and advises for a strut. Its slider is in slider.tests.
import test_tabs
import ../draw/point { at }
import ../rules/advice { hardest_presses }
import ../rules/anatomy { strut_name }
import ../rules/kid { Kid }
import ../rules/plan { Bags }
import ../rules/samples { four_weeks_of_diving, lopsided }
import ../rules/story { Story }
import ../visits { click_xray, empty_the_nursery, open_nursery, text_of }

with test_tabs

test "the X-ray reads out a strut that's chosen from the list, or clicked" {
  tab = open_nursery()
  tab.type("Strut", "Left hind leg, shin, forward brace")
  expect text_of(tab, ".reading > *") == "40% of Earth strength | 401 of 1,000 mg"
  click_xray(tab, at(240.0, 380.0))
  expect text_of(tab, ".reading > *") == ""

  // The leftmost leg is her left hind, and this is the top right of the cross in its middle bone.
  click_xray(tab, at(88.0, 161.0))
  expect text_of(tab, ".reading > *") == "40% of Earth strength | 401 of 1,000 mg"
}

test "the advice for a strut names its toy, and follows the saddlebags" {
  tab = open_nursery()
  tab.type("Strut", "Left hind leg, cannon, backward brace")
  expect text_of(tab, ".advice b") == "tug rope"
  expect text_of(tab, ".advice").ends_with("add rocks to her saddlebags, left side first.")
  tab.click("2 in left bag")
  expect text_of(tab, ".advice")
    .ends_with("123% of Earth strength if she's fresh. Check again as she grows.")
}

test "the advice says to check again from a press of 100%, and to add rocks below that" {
  tab = open_nursery()
  tab.type("Strut", "Right hind leg, shin, forward brace")
  expect text_of(tab, ".advice")
    == "The climbing ramp presses it hardest. "
      + "With today's bones, that presses it to 100% of Earth strength if she's fresh. "
      + "Check again as she grows."
  tab.type("Strut", "Left hind leg, shin, forward brace")
  expect text_of(tab, ".advice")
    == "The climbing ramp presses it hardest. "
      + "With today's bones, that presses it to 79% of Earth strength. "
      + "For a harder press, add rocks to her saddlebags, left side first."
}

test "a dive is advised where it presses hardest, whatever is on the pads" {
  tab = open_nursery(four_weeks_of_diving())
  if each(false, true) { empty_the_nursery(tab) }
  tab.type("Strut", "Left hind leg, shin, front wall")
  expect text_of(tab, ".reading span") == "887 of 1,000 mg"
  expect text_of(tab, ".advice")
    == "Diving presses it hardest, with the trampoline just right of the climbing ramp. "
      + "With today's bones, that presses it to 100% of Earth strength if she's fresh. "
      + "Check again as she grows."
}

test "any strut's advice gives the press that play gives it today, and not where it will end up" {
  set_time_limit(2m)
  (story, bags) = each(
    (Story {}, Bags {}),
    (Story { kid: :toffee }, Bags { right: 1 }),
    (Story { ..lopsided(), kid: :cinder }, Bags { left: 2 }),
  )

  tab = open_nursery(story)
  tab.click("{bags.left} in left bag")
  tab.click("{bags.right} in right bag")
  goat = story.replay().goat
  for id, press in hardest_presses(goat, bags) {
    tab.type("Strut", strut_name(id))
    mass = goat.body.struts[id].mass
    today = "With today's bones, that presses it to {press / 10}% of Earth strength"
    expected: Text = if mass >= 1000 {
      "It's strong enough, but it will thin if it isn't used."
    } else if press <= mass {
      "Even that is too light to thicken it now, so add rocks to her saddlebags, left side first."
    } else if press < 1000 {
      "{today}. For a harder press, add rocks to her saddlebags, left side first."
    } else {
      "{today} if she's fresh. Check again as she grows."
    }

    // The first sentence names the game. Another test checks which bag is named.
    (game, rest) = text_of(tab, ".advice").cut_text(". ")
    expect game.contains("presses it hardest") and not game.bytes.any(c => c.is_digit())
    expect rest?.replace("right side", "left side") == expected
  }
}

test "with any saddlebags, the advice names one with room, and the strut's own if that has any" {
  set_time_limit(2m)
  (kid, strut, own, other) = each(
    (Kid.pebble, "Left hind leg, shin, forward brace", "left", "right"),
    (:cinder, "Right hind leg, shin, forward brace", "right", "left"),
  )

  // Each strut is on the side that she spares, and is pressed too lightly, so the advice asks for
  // rocks until both bags are full.
  tab = open_nursery(Story { ..lopsided(), kid })
  tab.type("Strut", strut)
  for in_own in 0..=3 {
    tab.click("{in_own} in {own} bag")
    for in_other in 0..=3 {
      tab.click("{in_other} in {other} bag")
      advice = text_of(tab, ".advice")
      expect advice.contains("{own} side first") == (in_own < 3)
      expect advice.contains("{other} side first") == (in_own == 3 and in_other < 3)
    }
  }
}

test "with full bags, the advice for a strut that's shielded by its walls is to keep at it" {
  tab = open_nursery(lopsided())
  for control in ["3 in left bag", "3 in right bag"] { tab.click(control) }
  tab.type("Strut", "Left hind leg, shin, forward brace")
  expect text_of(tab, ".reading span") == "351 of 1,000 mg"
  expect text_of(tab, ".advice")
    == "The climbing ramp presses it hardest. "
      + "Keep at it. It will take more of her weight as it thickens."
}
