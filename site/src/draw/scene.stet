// Paints one frame of the nursery.
import ../rules/kid { Kid }
import ../rules/plan { Bags, Floor, Pad, pad_count }
import ./choreography { Move }
import ./figure
import ./pen { Pen }
import ./point { Point, at }
import ./scenery { height, pad_center, width }
import ./toys

// `darkness` goes from 0 by day to 1 at night.
pub data Scene {
  kid: Kid,
  floor: Floor,
  bags: Bags,
  move: Move,
  pad_in_use: Pad?,
  is_asleep: Bool,
  darkness: F64,
  seconds: F64,
}

pub fn paint(pen: Pen, scene: Scene) {
  scenery.paint(pen, scene.seconds)
  for pad in 0..pad_count {
    toy = scene.floor.toys[pad] else continue
    motion = if scene.pad_in_use == pad { scene.move.motion } else { 0.0 }
    pen.placed(pad_center(pad), () => toys.paint(pen, toy, motion))
  }

  figure.paint(pen, scene.kid, scene.move.pose, scene.bags)
  if scene.darkness > 0.0 {
    pen.faded(
      scene.darkness * 0.45,
      () => pen.wash(at(0.0, 0.0), at(width, height), "#05061a", "#101450"),
    )
  }

  if scene.is_asleep { paint_snores(pen, scene.move.pose.place(), scene.seconds) }
}

fn paint_snores(pen: Pen, sleeper: Point, seconds: F64) {
  for snore in 0..3 {
    age = (seconds * 0.6 + F64(snore) / 3.0).floor_mod(1.0)
    pen.placed(sleeper + at(52.0 + 26.0 * age, -44.0 - 50.0 * age), scale: 0.7 + age, draw: () => {
      pen.faded(1.0 - age, () => pen.write("z", at(0.0, 0.0), 18, "white"))
    })
  }
}
