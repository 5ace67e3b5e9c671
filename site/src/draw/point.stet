// A place on a canvas, with y pointing down.
pub data Point { x: F64 = 0.0, y: F64 = 0.0 }
pub Point is vector

pub fn at(x: F64, y: F64) -> Point { Point { x, y } }

pub fn Point.length(self) -> F64 { @x.hypot(@y) }
pub fn Point.toward(self, other: Point, part: F64) -> Point { self + (other - self) * part }

pub fn Point.distance_to_line(self, from: Point, to: Point) -> F64 {
  (run, offset) = (to - from, self - from)
  part = (offset.x * run.x + offset.y * run.y) / (run.x * run.x + run.y * run.y)
  (self - from.toward(to, part.clamp(0.0, 1.0))).length()
}

expect at(5.0, 3.0).distance_to_line(at(0.0, 0.0), at(10.0, 0.0)) == 3.0
expect at(13.0, 4.0).distance_to_line(at(0.0, 0.0), at(10.0, 0.0)) == 5.0
