import test_tabs
import ../visits { empty_the_nursery, open_nursery, skip_a_week, text_of }

with test_tabs

test "the ledger shows a week of floating on light feed, as worked out by hand" {
  tab = open_nursery()
  expect text_of(tab, ".calcium dt") == "Food | Body | Bone | Waste"
  expect text_of(tab, ".calcium dd") == "46,561 | 2,000 | 23,439 | 0"
  empty_the_nursery(tab)
  tab.click("Light")
  skip_a_week(tab)

  // She eats 7 × 250, and each of her 48 struts loses 7 × 5. Her body fills to its limit of 3,000.
  expect text_of(tab, ".calcium dd") == "44,944 | 3,000 | 21,759 | 2,297"
  expect text_of(tab, ".total") == "72,000 mg in all"
  expect text_of(tab, ".movements")
    == "Over 7 nights she ate 1,750 mg and passed 2,430. Her bones took 0 and gave back 1,680. "
      + "Compost returned 133."
  expect text_of(tab, ".caption strong") == "Week 1: 0 games, 12 floats"
  expect tab.is_visible("Play week 2")
}
