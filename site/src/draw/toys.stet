// The toys. Each is drawn about the middle of its pad, at floor level.
import ../rules/plan { Toy }
import ./pen { Pen }
import ./point { Point, at }

pub const ramp_height = 78.0
pub const mat_height = 38.0
pub const pivot_height = 34.0
pub const seesaw_lean = 0.3

// `motion` is how far she has sunk, rolled, pulled or tipped it, and is 0 for a toy at rest.
pub fn paint(pen: Pen, toy: Toy, motion: F64 = 0.0) {
  match toy {
    :climbing_ramp => paint_climbing_ramp(pen)
    :trampoline => paint_trampoline(pen, motion)
    :skid_ramp => paint_skid_ramp(pen)
    :boulder => paint_boulder(pen, motion)
    :tug_rope => paint_tug_rope(pen, motion)
    :seesaw => paint_seesaw(pen, motion)
  }
}

fn paint_climbing_ramp(pen: Pen) {
  pen.shape("M-92 2 L42 -74 H92 V2 Z", "#c2523c")
  pen.shape("M34 2 V-22 a20 20 0 0 1 40 0 V2 Z", "#7c2f2a")
  pen.curve("M-94 2 L42 -74 H94", 8.0, "#ff8f6b")
  for cleat in 1..=6 {
    pen.disc(at(-94.0, -2.0).toward(at(42.0, -ramp_height), F64(cleat) / 7.0), 3.5, "#ffe3c2")
  }
}

fn paint_skid_ramp(pen: Pen) {
  pen.curve(
    "M-86 0 V-72 M-46 0 V-72 M-86 -18 H-46 M-86 -38 H-46 M-86 -56 H-46 M20 0 V-36",
    6.0,
    "#1f7f86",
  )
  pen.curve("M-92 -72 H-42 L88 0 H98", 12.0, "#36c2c0")
  pen.curve("M-90 -76 H-41 L88 -4", 3.0, "#c6fff7")
}

fn paint_trampoline(pen: Pen, sag: F64) {
  pen.curve("M-66 -36 L-76 2 M66 -36 L76 2 M-34 -34 L-38 -4 M34 -34 L38 -4", 6.0, "#6b5bb8")
  pen.oval(at(0.0, -mat_height), 78.0, 12.0, "#a98bff")
  pen.oval(at(0.0, -mat_height), 66.0, 7.5, "#2c2658")
  if sag > 0.0 {
    pen.shape("M-62 -38 Q0 {sag * 2.0 - 34.0} 62 -38 Z", "#2c2658")
  }

  pen.curve("M-76 -37 Q0 -15 76 -37", 5.0, "#c8b4ff")
}

fn paint_boulder(pen: Pen, rolled: F64) {
  pen.placed(at(14.0 + rolled, -36.0), turn: rolled / 38.0, draw: () => {
    pen.disc(at(0.0, 0.0), 39.0, "#6f7690")
    pen.disc(at(0.0, 0.0), 36.0, "#b4bacf")
    for (x, y, size) in [
      (-13.0, -13.0, 10.0), (16.0, 6.0, 8.0), (-9.0, 19.0, 6.0), (13.0, -20.0, 4.0),
    ] {
      pen.disc(at(x, y), size, "#d3d8e8")
      pen.disc(at(x + 0.8, y + 0.8), size - 1.6, "#8b92ac")
    }
  })
}

// Where the rope's knot is, once she has it in her mouth and has pulled it this far.
pub fn knot(pulled: F64) -> Point { at(30.0 - pulled, -46.0) }

fn paint_tug_rope(pen: Pen, pulled: F64) {
  top = at(66.0 - pulled / 5.0, -84.0)
  tie = at(66.0, 0.0).toward(top, 0.75)
  end = if pulled > 0.0 { knot(pulled) } else { at(-48.0, -6.0) }
  slack = if pulled > 0.0 { tie.toward(end, 0.5) } else { at(30.0, 12.0) }
  rope = "M{tie.x} {tie.y} Q{slack.x} {slack.y} {end.x} {end.y}"
  pen.oval(at(66.0, 0.0), 20.0, 6.0, "#3e7a3f")
  pen.line([at(66.0, -2.0), top], 11.0, "#6fc35f")
  pen.disc(top, 9.0, "#c9f28a")
  pen.curve(rope, 8.0, "#a2622c")
  pen.curve(rope, 4.5, "#ffedbd")
  pen.disc(tie, 7.5, "#ffedbd")
  pen.disc(end, 9.0, "#ff6b8b")
}

fn paint_seesaw(pen: Pen, tip: F64) {
  pen.shape("M-24 2 L-5 -34 H5 L24 2 Z", "#3f74c9")
  pen.placed(at(0.0, -pivot_height), turn: tip - seesaw_lean, draw: () => {
    pen.curve("M-92 0 H92", 10.0, "#ffd23f")
    pen.curve("M-92 0 H-74 M74 0 H92", 10.0, "#5c9dff")
  })

  pen.disc(at(0.0, -pivot_height), 4.0, "#27488a")
}
