// The picture at the checkup. Elastic cords bring her weight up to what it would be on Earth, and
// the weaker her weakest strut is, the more her knees give.
import ../rules/kid { Kid }
import ../rules/plan { Bags }
import ../rules/strut { earth_mass }
import ./choreography { standing }
import ./figure
import ./pen { Pen }
import ./point { at }
import ./pose { Pose }

pub const width = 400.0
pub const height = 170.0

pub fn paint(pen: Pen, kid: Kid, weakest_mass: Int, seconds: F64) {
  shortfall = F64(max(earth_mass - weakest_mass, 0)) / F64(earth_mass)
  pull = min(seconds, 1.0)
  wobble = shortfall * pull * 0.22 * (seconds * 16.0).sin()
  pose = Pose {
    bend: 0.15 + shortfall.sqrt() * 1.1 * pull,
    stride: wobble,
    nod: shortfall - 0.2,
    ear_lift: 0.8 - 1.4 * shortfall,
  }

  pen.wash(at(0.0, 0.0), at(width, height), "#17324a", "#285a70")
  pen.curve("M44 32 v28 M30 46 h28", 9.0, "#ff8aa3")
  pen.curve("M120 150 H280", 14.0, "#c4dcff")
  body = standing(at(194.0, 143.0), pose)
  for anchor in [134.0, 266.0] { pen.line([at(anchor, 146.0), body.place()], 3.0, "#ffb24d") }
  figure.paint(pen, kid, body, Bags {})
  paint_dial(pen, pull)
}

fn paint_dial(pen: Pen, pull: F64) {
  pen.placed(at(338.0, 66.0), () => {
    pen.shape("M-40 6 V0 A40 40 0 0 1 40 0 V6 Z", "#f4f7ff")
    pen.placed(
      at(0.0, 0.0),
      turn: 2.4 * pull - 1.2,
      draw: () => pen.curve("M0 0 V-32", 3.0, "#e2556f"),
    )
    pen.disc(at(0.0, 0.0), 4.0, "#27305a")
    pen.write("Moon", at(-28.0, 18.0), 11, "#c4dcff")
    pen.write("Earth", at(28.0, 18.0), 11, "#c4dcff")
  })
}
