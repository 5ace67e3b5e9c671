// What the X-ray shows: how thick each strut is, and which ones are marked.
import ./rules/anatomy { strut_count }
import ./rules/goat { Goat }
import ./rules/strut { Trend }

pub data Film { masses: List<Int>, marks: List<Trend> }

pub fn Film.count(self, mark: Trend) -> Int { @marks.count(it => it == mark) }

// Marks the struts that have gained or lost bone.
pub fn of_change(before: Goat, after: Goat) -> Film {
  (earlier, masses) = (before.body.masses(), after.body.masses())
  Film { masses, marks: List.filled_by(strut_count, id => change(earlier[id], masses[id])) }
}

fn change(before: Int, after: Int) -> Trend {
  if after > before { :thickening } else if after < before { :thinning } else { :holding }
}
