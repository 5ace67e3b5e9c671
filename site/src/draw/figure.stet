// Paints the goat. She's drawn facing right, about the middle of her body.
import ../rules/kid { Kid }
import ../rules/plan { Bags, Rocks }
import ./pen { Pen }
import ./point { Point, at }
import ./pose { Pose, hip_drop, leg_half }

data Coat { fur: Literal, shade: Literal, patch: Literal }

table coat_of(kid: Kid) -> Coat {
  :pebble => Coat { fur: "#fffaf0", shade: "#d9d0c6", patch: "#c98a52" }
  :cinder => Coat { fur: "#b9bcc9", shade: "#8d91a3", patch: "#55586b" }
  :toffee => Coat { fur: "#eab676", shade: "#c48d4e", patch: "#fff3df" }
}

const hoof_color = "#54403a"

pub fn paint(pen: Pen, kid: Kid, pose: Pose, bags: Bags) {
  coat = coat_of(kid)
  (near, far) = if pose.facing < 0.0 { (bags.left, bags.right) } else { (bags.right, bags.left) }

  // Halfway through a turn she's narrow, but never flat.
  stretch = max(pose.facing.abs(), 0.35).copysign(pose.facing)
  pen.placed(pose.place(), turn: pose.tilt, stretch: stretch, draw: () => {
    paint_legs(pen, pose, -1.0, coat.shade)
    if far > 0 {
      pen.placed(at(2.0, -15.0), scale: 0.85, draw: () => paint_bag(pen, far))
    }

    paint_legs(pen, pose, 1.0, coat.fur)
    paint_body(pen, pose, coat)
    if bags.total() > 0 { paint_harness(pen, near) }
    pen.placed(at(24.0, -10.0), turn: pose.nod, draw: () => paint_head(pen, pose, coat))
  })
}

// `side` is 1 for the legs that are nearer to us, and -1 for the others.
fn paint_legs(pen: Pen, pose: Pose, side: F64, color: Str) {
  stride = pose.stride * side
  paint_leg(pen, at(17.0 - 3.0 * side, hip_drop), pose.fore + stride, pose.bend, color)
  paint_leg(pen, at(-17.0 - 3.0 * side, hip_drop), pose.hind - stride, -pose.bend, color)
}

fn paint_leg(pen: Pen, hip: Point, swing: F64, bend: F64, color: Str) {
  knee = hip + at((swing + bend).sin(), (swing + bend).cos()) * leg_half
  foot = knee + at((swing - bend).sin(), (swing - bend).cos()) * leg_half
  pen.line([hip, knee], 9.5, color)
  pen.line([knee, foot], 7.0, color)
  pen.line([knee.toward(foot, 0.85), foot], 7.5, hoof_color)
}

fn paint_body(pen: Pen, pose: Pose, coat: Coat) {
  pen.placed(at(-28.0, -8.0), turn: pose.stride * 0.8, draw: () => {
    pen.shape("M4 4 Q-14 2 -11 -16 Q2 -12 7 -3 Z", coat.fur)
  })

  pen.oval(at(0.0, 0.0), 33.0, 19.0, coat.fur)
  pen.shape("M-29 -9 Q-20 -19 -3 -19 Q-1 -3 -13 0 Q-24 1 -29 -9 Z", coat.patch)
  pen.curve("M-8 16 Q2 18 9 16", 3.0, coat.shade)
}

fn paint_harness(pen: Pen, rocks: Rocks) {
  pen.curve("M0 -18 Q3 0 0 18", 4.0, "#7a4326")
  pen.shape("M-14 -18 Q0 -22 14 -18 L14 -7 H-14 Z", "#e2556f")
  if rocks > 0 { pen.placed(at(0.0, -5.0), () => paint_bag(pen, rocks)) }
}

fn paint_bag(pen: Pen, rocks: Rocks) {
  for rock in 0..rocks {
    top = at((F64(rock) - F64(rocks - 1) / 2.0) * 8.0, -3.0 - F64(rock % 2) * 2.5)
    pen.disc(top, 5.6, "#5d647e")
    pen.disc(top, 4.4, "#c5cadb")
  }

  pen.shape("M-13 -2 H13 Q16 17 0 17 Q-16 17 -13 -2 Z", "#2f9c9a")
  pen.curve("M-12 0 H12", 4.0, "#6fdcd4")
  pen.disc(at(0.0, 7.0), 2.2, "#ffd23f")
}

// Her head is drawn about the base of her neck.
fn paint_head(pen: Pen, pose: Pose, coat: Coat) {
  pen.line([at(-2.0, 4.0), at(8.0, -14.0)], 18.0, coat.fur)
  pen.curve("M-5 -5 Q4 3 13 0", 4.0, "#3d8be0")
  pen.disc(at(11.0, 5.0), 3.8, "#ffd23f")
  pen.shape("M13 -33 Q14 -44 7 -48 Q20 -46 21 -31 Z", "#c7a877")
  pen.shape("M3 -32 Q3 -44 -5 -47 Q9 -47 12 -33 Z", "#ecd3a0")
  pen.shape("M21 -9 Q22 -1 25 2 Q29 -3 29 -10 Z", coat.shade)
  pen.oval(at(12.0, -22.0), 16.0, 14.5, coat.fur)
  pen.oval(at(24.0, -16.0), 12.0, 9.0, coat.fur, turn: 0.3)
  pen.oval(at(33.0, -17.0), 3.0, 2.3, "#f08c9c", turn: 0.8)
  pen.curve("M24 -12 Q28 -9 32 -11", 1.3, hoof_color)
  pen.oval(at(13.0, -14.5), 4.0, 2.6, "rgb(255 130 150 / 0.4)")
  paint_eye(pen, pose.eyelid > 0.5)
  pen.placed(at(2.0, -27.0), turn: pose.ear_lift * 1.1 - 0.8, draw: () => {
    pen.oval(at(-12.0, 0.0), 14.0, 6.0, coat.patch)
    pen.oval(at(-13.0, 0.5), 9.0, 2.8, "#f5b0b4")
  })
}

fn paint_eye(pen: Pen, is_shut: Bool) {
  if is_shut { return pen.curve("M13 -23 Q17 -19 21 -23", 1.8, "#2b2030") }
  pen.oval(at(17.0, -23.5), 3.6, 4.3, "#2b2030")
  pen.disc(at(18.2, -25.2), 1.4, "white")
}
