// How each game looks, from its start at t = 0 to its end at t = 1.
import math { pi, tau }

import ../rules/games { Game, Offer }
import ./point { Point, at }
import ./pose { Pose, hip_drop, leg_half }
import ./scenery { bed, pad_center, pad_width }
import ./toys { knot, mat_height, pivot_height, ramp_height, seesaw_lean }

// `motion` moves the toy, and `strain` is how hard her legs are working, from 0 to 1.
pub data Move { pose: Pose, motion: F64 = 0.0, strain: F64 = 0.0 }

pub fn playing(offer: Offer, t: F64) -> Move {
  var move = match offer.game {
    :climb => climb(t)
    :bounce => bounce((t * 2.0).floor_mod(1.0))
    :skid => skid(t)
    :shove => shove(t)
    :tug => tug(t)
    :teeter => teeter(t)
    :dive => dive(t)
  }

  move.pose.x += pad_center(offer.pad).x
  move.pose.y += pad_center(offer.pad).y
  move
}

// The t that shows each game best in a still picture.
pub table still_moment(game: Game) -> F64 {
  :climb  => 0.45
  :bounce => 0.04
  :skid   => 0.55
  :shove  => 0.4
  :tug    => 0.2
  :teeter => 0.5
  :dive   => 0.52
}

pub fn asleep(seconds: F64) -> Pose {
  breath = (seconds * 2.5).sin()
  Pose { x: bed.x - 8.0, y: bed.y - 27.0 + breath, bend: 1.4, nod: 0.6, eyelid: 1.0 }
}

// A slow lunar leap from one pose to another, which is higher the further it goes.
pub fn leap(from: Pose, to: Pose, t: F64) -> Pose {
  var pose = from.toward(to, ease(t))
  run = to.x - from.x
  lift = (t * pi).sin() * min(run.abs() / 160.0, 1.0)
  pose.y -= 70.0 * lift
  pose.facing += (run.sign() - pose.facing) * min(lift * 2.5, 1.0)
  Pose { ..pose.toward(airborne(pose.place()), lift), facing: pose.facing }
}

fn ease(t: F64) -> F64 { t * t * (3.0 - 2.0 * t) }

// How far t has got through the stretch from `start` to `end`.
pub fn within(t: F64, start: F64, end: F64) -> F64 { ((t - start) / (end - start)).clamp(0.0, 1.0) }

fn airborne(place: Point) -> Pose {
  Pose { x: place.x, y: place.y, fore: 0.8, hind: -0.7, bend: 0.35, ear_lift: 1.2 }
}

// Puts her hooves on the ground at this point.
pub fn standing(ground: Point, pose: Pose) -> Pose {
  height = hip_drop + 3.0 + 2.0 * leg_half * pose.bend.cos() * pose.fore.cos()
  Pose { ..pose, x: ground.x + height * pose.tilt.sin(), y: ground.y - height * pose.tilt.cos() }
}

fn climb(t: F64) -> Move {
  (up, over) = (within(t, 0.0, 0.75), within(t, 0.68, 0.9))
  ground = at(-76.0, -12.0).toward(at(42.0, -ramp_height), up) + at(26.0 * over, 0.0)
  stride = 0.45 * (t * 26.0).sin() * (1.0 - over)
  pose = Pose {
    tilt: -0.51 * (1.0 - over),
    hind: -0.3 * (1.0 - over),
    stride,
    nod: 0.3 - 0.6 * over,
  }

  Move { pose: standing(ground, pose), strain: (0.7 + stride.abs() * 0.7) * (1.0 - over * 0.6) }
}

fn skid(t: F64) -> Move {
  (edge, down) = (within(t, 0.0, 0.25), ease(within(t, 0.2, 1.0)))
  ground = at(-42.0, -ramp_height).toward(at(48.0, -28.0), down) - at(24.0 * (1.0 - edge), 0.0)
  pose = Pose {
    tilt: 0.5 * edge,
    fore: 0.7 * edge,
    hind: 0.6 * edge,
    nod: -0.6 * edge,
    ear_lift: 1.3 * edge,
  }

  Move { pose: standing(ground, pose), strain: edge }
}

// She sinks into the mat, and then sails up and comes down again.
fn bounce(t: F64) -> Move {
  (sink, flight) = ((within(t, 0.0, 0.28) * pi).sin(), within(t, 0.28, 1.0))
  rise = 4.0 * flight * (1.0 - flight)
  pose =
    standing(at(0.0, 22.0 * sink - mat_height - 120.0 * rise), Pose { bend: 0.15 + 0.7 * sink })
  Move { pose: pose.toward(airborne(pose.place()), rise), motion: 22.0 * sink, strain: 1.0 - rise }
}

fn dive(t: F64) -> Move {
  if t >= 0.55 { return bounce(within(t, 0.55, 1.0)) }
  flight = within(t, 0.1, 0.55)
  crouch = (within(t, 0.0, 0.1) * pi).sin()
  rise = 4.0 * flight * (1.0 - flight)
  ground = at(68.0 - pad_width, -ramp_height).toward(at(0.0, -mat_height), flight)
  pose = standing(ground - at(0.0, 130.0 * rise), Pose { bend: 0.15 + 0.6 * crouch + rise })

  // The somersault is counted from upright at both ends, so that nothing unwinds after it.
  turn = (ease(flight) + 0.5).floor_mod(1.0) - 0.5
  Move { pose: Pose { ..pose, tilt: tau * turn, ear_lift: 1.2 * rise }, strain: 0.3 * crouch }
}

fn shove(t: F64) -> Move {
  rolled = 46.0 * (ease(within(t, 0.0, 0.75)) - ease(within(t, 0.75, 1.0)))
  stride = 0.28 * (t * 24.0).sin()
  pose = Pose { x: rolled - 75.0, y: -50.0, tilt: -0.55, fore: 0.95, hind: -0.9, stride, nod: 0.4 }
  Move { pose, motion: rolled, strain: 0.75 + stride.abs() }
}

fn tug(t: F64) -> Move {
  heave = (t * tau).sin().abs()
  pulled = 4.0 + 46.0 * heave
  pose = Pose { fore: 0.65 * heave, hind: 0.55 * heave, nod: 0.55, eyelid: heave * 0.6 }
  Move { pose: standing(at(knot(pulled).x - 60.0, 0.0), pose), motion: pulled, strain: heave }
}

fn teeter(t: F64) -> Move {
  swing = -(t * tau).cos()
  tilt = seesaw_lean * swing
  ground = at(0.0, -pivot_height - 5.0) + at(tilt.cos(), tilt.sin()) * (44.0 * swing)
  pose = Pose { tilt, stride: 0.35 * (t * 22.0).sin(), nod: -tilt, ear_lift: 0.6 }
  Move { pose: standing(ground, pose), motion: tilt + seesaw_lean, strain: 0.5 + swing.abs() / 2.0 }
}
