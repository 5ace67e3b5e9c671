import test_tabs { css }

import ../visits { open_nursery, text_of }

with test_tabs

test "her opinions follow the toys, the lamp and the saddlebags" {
  tab = open_nursery()
  expect text_of(tab, ".appeal strong") == "Climbing | Bouncing | Diving"

  // Bouncing is her favorite, for 10 more, and the lamp adds 12 to both games in the middle.
  expect text_of(tab, "b.comfort") == "60 | 86 | 64"
  tab.click("3 in left bag")
  tab.click("1 in right bag")

  // Four rocks cost 12, and being two out of balance costs 6.
  expect text_of(tab, "b.comfort") == "42 | 68 | 46"
  expect tab.attribute(css(".games:nth-child(2) i.comfort"), "style") == "width: 21%;"
  tab.drag("Left pad: Climbing ramp", css("#pad-1"))
  expect text_of(tab, ".appeal strong") == "Bouncing | Climbing"
  expect text_of(tab, "b.comfort") == "56 | 54"
}
