// Paints one frame of the nursery.
import ../rules/plan { Plan, pad_count }
import ../rules/kid { Kid }
import ./figure
import ./pose
import ./pen { Pen }
import ./scenery { pad_center }
import ./toys

pub fn paint(pen: Pen, kid: Kid, plan: Plan, seconds: F64) {
  scenery.paint(pen, seconds)
  for pad in 0..pad_count {
    toy = plan.floor.toys[pad] else continue
    pen.placed(pad_center(pad), () => toys.paint(pen, toy))
  }

  figure.paint(pen, kid, pose.floating(seconds), plan.bags)
}
