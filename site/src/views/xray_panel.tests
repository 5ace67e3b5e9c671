import test_tabs { TestColor }

import ../draw/lattice { along }
import ../draw/point { at }
import ../visits { click_xray, open_nursery, text_of, xray_color }

with test_tabs

test "the X-ray reads out a strut that's chosen from the list, or clicked" {
  tab = open_nursery()
  tab.type("Strut", "Left hind leg, shin, forward brace")
  expect text_of(tab, ".reading > *") == "40% of Earth strength | 401 mg"
  click_xray(tab, at(240.0, 380.0))
  expect text_of(tab, ".reading > *") == ""

  // The leftmost leg is her left hind, and this is the top right of the cross in its middle bone.
  click_xray(tab, at(88.0, 161.0))
  expect text_of(tab, ".reading > *") == "40% of Earth strength | 401 mg"
}

test "a newborn's struts are drawn pale" {
  expect xray_color(open_nursery(), along(20, 0.5)) == TestColor { r: 196, g: 220, b: 255, a: 255 }
}
