// One strut of bone, and how it answers the presses that it remembers.
import ./games { Press }

// A strut's mass is the calcium in it, in milligrams.
pub const thinnest = 150
pub const thickest = 1300
pub type Mass = Int where thinnest <= it <= thickest

// A strut with this much can hold her up on Earth.
pub const earth_mass = 1000

const nightly_loss = 5
const most_nightly_growth = 18
const rest_bonus = 3

// It remembers the hardest press of each of the last three days.
pub data Strut { mass: Mass, today: Press = 0, yesterday: Press = 0, day_before: Press = 0 }

pub fn Strut.recent_press(self) -> Press { max(@today, max(@yesterday, @day_before)) }

pub type Trend = thickening | holding | thinning

// A press loads a strut if it's more than the strut is built for.
pub fn trend(mass: Int, press: Int) -> Trend {
  if press > mass { :thickening } else if press * 2 >= mass { :holding } else { :thinning }
}

pub fn Strut.trend(self) -> Trend { trend(@mass, @recent_press()) }

// The calcium that it asks for tonight. It never grows past the press that it's answering, even
// in the warm wrap, which only brings it up to the full rate.
pub fn Strut.appetite(self, has_rested: Bool, is_wrapped: Bool = false) -> Int {
  claim 0 <= result <= thickest - @mass
  claim (result > 0) == (@recent_press() > @mass and @mass < thickest)
  claim result == 0 or @mass + result <= @recent_press()
  claim result <= (if has_rested { 54 } else { 18 })

  if @trend() != :thickening { return 0 }
  overload = @recent_press() - @mass
  usual = if is_wrapped { most_nightly_growth } else { min(4 + overload / 10, most_nightly_growth) }
  min(if has_rested { usual * rest_bonus } else { usual }, min(overload, thickest - @mass))
}

// The calcium that it gives up tonight.
pub fn Strut.loss(self) -> Int {
  claim 0 <= result <= @mass - thinnest

  if @trend() == :thinning { min(nightly_loss, @mass - thinnest) } else { 0 }
}

// The strut on the next morning, when its oldest press is forgotten.
pub fn Strut.next_morning(self, mass: Mass) -> Strut {
  Strut { mass, today: 0, yesterday: @today, day_before: @yesterday }
}

// Rounding down means that 100 is never shown for a strut that's short of it.
pub fn percent_of_earth(mass: Mass) -> Int {
  claim (result >= 100) == (mass >= earth_mass)

  mass * 100 / earth_mass
}

expect Strut { mass: 400, today: 400 }.appetite(false) == 0
expect Strut { mass: 400, today: 402 }.appetite(true) == 2
expect Strut { mass: 400, yesterday: 450 }.appetite(false) == 9
expect Strut { mass: 400, day_before: 2000 }.appetite(false) == 18
expect Strut { mass: 400, day_before: 2000 }.appetite(true) == 54
expect Strut { mass: 400, yesterday: 450 }.appetite(false, is_wrapped: true) == 18
expect Strut { mass: 400, yesterday: 460 }.appetite(true, is_wrapped: true) == 54
expect Strut { mass: 600, today: 300 }.loss() == 0
expect Strut { mass: 600, today: 299 }.loss() == 5
expect Strut { mass: 152 }.loss() == 2
