// The nursery dome, and the moon outside it.
import random

import ../rules/plan { Pad, pad_count, warm_pad }
import ./pen { Pen }
import ./point { Point, at }

pub const width = 840.0
pub const height = 370.0
pub const floor_level = 334.0

// The page's own buttons and labels are laid over columns of these widths.
const bed_width = 150.0
pub const pad_width = 230.0

pub const bed = at(bed_width / 2.0 + 4.0, floor_level)

// It hangs low enough to clear the two rows of buttons that lie over the sky.
pub const earth_center = at(716.0, 138.0)

pub fn pad_center(pad: Pad) -> Point { at(bed_width + pad_width * (F64(pad) + 0.5), floor_level) }

data Star { place: Point, radius: F64, phase: F64 }

const stars = scatter_stars()

fn scatter_stars() -> List<Star> {
  var luck = random.new(11)
  List.filled_by(90, _ => Star {
    place: at(luck.float() * width, luck.float() * 240.0),
    radius: 0.5 + luck.float() * luck.float() * 1.4,
    phase: luck.float() * 6.0,
  })
}

pub fn paint(pen: Pen, seconds: F64) {
  pen.wash(at(0.0, 0.0), at(width, height), "#070a1f", "#2b2f66")
  for star in stars {
    twinkle = 0.65 + 0.35 * (seconds * 1.3 + star.phase).sin()
    pen.disc(star.place, star.radius, "rgb(235 240 255 / {twinkle.to_fixed(2)})")
  }

  pen.placed(earth_center, () => paint_earth(pen))
  paint_hills(pen)
  paint_dome(pen)
  paint_floor(pen)
  pen.placed(at(pad_center(warm_pad).x, 0.0), () => paint_lamp(pen))
  pen.placed(bed, () => paint_bed(pen))
}

fn paint_earth(pen: Pen) {
  for halo in [52.0, 45.0, 40.0] { pen.disc(at(0.0, 0.0), halo, "rgb(110 170 255 / 0.08)") }
  pen.disc(at(0.0, 0.0), 36.0, "#3d8be0")
  pen.shape(
    "M-24 -22 q12 -12 22 -6 q4 8 -6 12 q-2 10 -10 10 q6 8 8 18 q-2 12 -8 12 q-8 -12 -6 -24 q-8 -10 0 -22 Z",
    "#6cc47c",
  )
  pen.shape("M8 -12 q10 -12 21 -6 q7 12 4 22 q-8 2 -8 14 q-8 6 -11 -2 q2 -10 -6 -14 Z", "#6cc47c")
  pen.curve(
    "M-28 -4 q10 -5 20 -1 M4 -24 q8 -4 14 0 M-4 22 q9 4 18 0",
    3.5,
    "rgb(255 255 255 / 0.75)",
  )
  pen.shape("M-25.5 25.5 A36 36 0 0 0 25.5 -25.5 A52 52 0 0 1 -25.5 25.5 Z", "rgb(7 10 40 / 0.45)")
}

fn paint_hills(pen: Pen) {
  pen.shape(
    "M0 236 Q60 196 130 226 T270 220 T420 232 T580 214 T720 230 T840 212 V330 H0 Z",
    "#454b78",
  )
  pen.shape("M0 264 Q110 238 220 258 T470 256 T700 260 T840 250 V330 H0 Z", "#646a96")
  for (x, y, size) in [
    (176.0, 274.0, 26.0), (372.0, 283.0, 17.0), (612.0, 279.0, 30.0), (800.0, 272.0, 15.0),
  ] {
    pen.oval(at(x, y), size, size / 4.5, "#7d83ae")
    pen.oval(at(x, y + 1.0), size - 4.0, size / 4.5 - 2.0, "#535985")
  }
}

fn paint_dome(pen: Pen) {
  ribs = "M-30 300 Q-10 40 240 -30 M150 300 Q160 70 340 -30 M380 300 Q382 90 410 -30 "
    + "M610 300 Q600 70 490 -30 M840 300 Q820 40 590 -30 M-20 176 Q420 96 860 176 M-20 80 Q420 -16 860 80"
  pen.curve(ribs, 3.0, "rgb(180 215 255 / 0.13)")
}

fn paint_floor(pen: Pen) {
  pen.wash(at(0.0, 296.0), at(width, 24.0), "#c9bba8", "#a8957f")
  pen.line([at(0.0, 296.0), at(width, 296.0)], 4.0, "#efe4d3")
  pen.wash(at(0.0, 318.0), at(width, height - 318.0), "#d9a866", "#b07c42")
  for pad in 0..pad_count {
    pen.oval(pad_center(pad) + at(0.0, 3.0), 106.0, 14.0, "#96663a")
    pen.oval(pad_center(pad), 106.0, 13.0, if pad == warm_pad { "#ffe0a0" } else { "#ecc992" })
  }
}

fn paint_lamp(pen: Pen) {
  for spread in [112.0, 88.0, 60.0] {
    beam = [at(-20.0, 40.0), at(20.0, 40.0), at(spread, floor_level), at(-spread, floor_level)]
    pen.polygon(beam, "rgb(255 214 130 / 0.06)")
  }

  pen.line([at(0.0, 0.0), at(0.0, 20.0)], 3.0, "#8b93b8")
  pen.disc(at(0.0, 40.0), 10.0, "#fff3c4")
  pen.shape("M-27 41 Q-24 17 0 17 Q24 17 27 41 Z", "#f08a5d")
}

// Behind her straw is the planter where the waste is composted and her greens are grown.
fn paint_bed(pen: Pen) {
  for stalk in 0..7 {
    pen.placed(
      at(F64(stalk) * 15.0 - 52.0, -50.0),
      scale: 0.8 + F64(stalk * 5 % 3) * 0.2,
      draw: () => {
        pen.curve("M0 0 V-24", 2.0, "#3f9160")
        pen.shape(
          "M0 -10 q-12 -2 -11 -13 q11 1 11 13 M0 -19 q12 -2 11 -14 q-11 2 -11 14",
          "#62c883",
        )
      },
    )
  }

  pen.shape("M-64 -54 H50 L46 -34 H-60 Z", "#b5623f")
  pen.shape("M-66 6 Q-70 -18 -40 -16 Q0 -24 40 -16 Q68 -18 64 6 Q0 18 -66 6 Z", "#f2cf6b")
  pen.curve(
    "M-54 -2 l16 -8 M-28 6 l18 -5 M4 -10 l18 4 M22 6 l18 -7 M44 -8 l22 -12 M-58 -12 l-12 -10",
    2.0,
    "#c99b34",
  )
}
