// How the goat is holding herself. Angles are in radians.
import ./point { Point, at }

pub const leg_half = 17.0
pub const hip_drop = 9.0

// `x` and `y` are the middle of her body, and a positive `tilt` dips her nose. `fore` and `hind`
// swing each pair of legs forward, `stride` parts the near legs from the far ones, and `bend` folds
// them all. `facing` goes from 1, for right, to -1. Any two poses can be blended.
pub data Pose {
  x: F64 = 0.0,
  y: F64 = 0.0,
  tilt: F64 = 0.0,
  facing: F64 = 1.0,
  fore: F64 = 0.0,
  hind: F64 = 0.0,
  stride: F64 = 0.0,
  bend: F64 = 0.15,
  nod: F64 = 0.0,
  ear_lift: F64 = 0.0,
  eyelid: F64 = 0.0,
}

pub Pose is vector

pub fn Pose.place(self) -> Point { at(@x, @y) }
pub fn Pose.toward(self, other: Pose, part: F64) -> Pose { self + (other - self) * part }

// She drifts about under the dome, paddling.
pub fn floating(seconds: F64) -> Pose {
  Pose {
    x: 420.0 + 250.0 * (seconds * 0.22 - 0.7).sin(),
    y: 146.0 + 18.0 * (seconds * 0.7).sin(),
    tilt: 0.32 * (seconds * 0.5).sin() - 0.12,
    facing: ((seconds * 0.22 - 0.7).cos() * 14.0).clamp(-1.0, 1.0),
    fore: 0.55,
    hind: -0.5,
    stride: 0.35 * (seconds * 2.2).sin(),
    bend: 0.45,
    nod: -0.1,
    ear_lift: 0.75 + 0.25 * (seconds * 1.6).sin(),
    eyelid: if seconds.floor_mod(4.0) > 3.85 { 1.0 } else { 0.0 },
  }
}
