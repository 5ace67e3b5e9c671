// What the X-ray shows: how thick each strut is, and which ones are marked.
import ./rules/anatomy { strut_count }
import ./rules/games { Presses }
import ./rules/goat { Goat }
import ./rules/strut { Trend, trend }

pub data Film { masses: List<Int>, marks: List<Trend> }

pub fn Film.count(self, mark: Trend) -> Int { @marks.count(it => it == mark) }

// Marks the struts that have gained or lost bone.
pub fn of_change(before: Goat, after: Goat) -> Film {
  (earlier, masses) = (before.body.masses(), after.body.masses())
  Film { masses, marks: List.filled_by(strut_count, id => change(earlier[id], masses[id])) }
}

// Marks the struts that these presses load.
pub fn of_presses(goat: Goat, presses: Presses) -> Film {
  masses = goat.body.masses()
  marks = List.filled_by(strut_count, id => {
    if trend(masses[id], presses[id]) == :thickening { Trend.thickening } else { :holding }
  })

  Film { masses, marks }
}

fn change(before: Int, after: Int) -> Trend {
  if after > before { :thickening } else if after < before { :thinning } else { :holding }
}
