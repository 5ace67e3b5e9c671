// The ending: her rocket comes down in a meadow, and she walks out.
import math { pi }
import random

import ../rules/kid { Kid }
import ../rules/plan { Bags }
import ./choreography { standing, within }
import ./figure
import ./pen { Pen }
import ./point { Point, at }
import ./pose { Pose }
import ./scenery { height, width }

const ground = 322.0
const touchdown = 2.5

// By now she has walked to the middle of the meadow.
pub const settled = 6.5

pub fn paint(pen: Pen, kid: Kid, seconds: F64) {
  paint_sky(pen, seconds)
  paint_meadow(pen, seconds)
  if seconds > touchdown { figure.paint(pen, kid, stroll(seconds), Bags {}) }
  altitude = 400.0 * (1.0 - within(seconds, 0.0, touchdown)).powi(2)
  pen.placed(at(140.0, ground - altitude), () => paint_rocket(pen, altitude > 0.0, seconds))
  pen.placed(at(560.0 + 46.0 * (seconds * 0.8).sin(), 218.0 + 22.0 * (seconds * 1.7).cos()), () => {
    paint_butterfly(pen, seconds)
  })
}

// Her hops are short and quick here.
fn stroll(seconds: F64) -> Pose {
  walked = within(seconds, touchdown, settled)
  stride = if walked < 1.0 { 0.4 * (seconds * 9.0).sin() } else { 0.0 }
  hop = (within(max(seconds - settled, 0.0).floor_mod(2.6), 1.6, 2.0) * pi).sin()
  pose = Pose { stride, tilt: -0.2 * hop, nod: -0.3 * walked, ear_lift: hop, fore: 0.4 * hop }
  standing(at(130.0 + 320.0 * walked, ground - 24.0 * hop), pose)
}

fn paint_sky(pen: Pen, seconds: F64) {
  pen.wash(at(0.0, 0.0), at(width, height), "#3f9bea", "#e2f5ff")
  pen.disc(at(730.0, 96.0), 24.0, "rgb(255 255 255 / 0.8)")
  for (x, y, size) in [(722.0, 89.0, 6.0), (739.0, 102.0, 4.5), (726.0, 108.0, 3.0)] {
    pen.disc(at(x, y), size, "rgb(110 160 215 / 0.35)")
  }

  for (x, y) in [(120.0, 140.0), (480.0, 70.0), (760.0, 160.0)] {
    pen.placed(at((x + seconds * 5.0).floor_mod(width + 160.0) - 80.0, y), () => {
      pen.shape(
        "M-52 14 a16 16 0 0 1 6 -30 a26 26 0 0 1 48 -8 a20 20 0 0 1 32 10 a14 14 0 0 1 8 28 Z",
        "white",
      )
    })
  }
}

data Flower { place: Point, color: Literal }

const flowers = scatter_flowers()

fn scatter_flowers() -> List<Flower> {
  var luck = random.new(5)
  colors: List<Literal> = ["white", "#ffd23f", "#ff8aa3"]
  List.filled_by(54, i => Flower {
    place: at(luck.float() * width, 296.0 + luck.float() * 72.0),
    color: colors[i % 3],
  })
}

fn paint_meadow(pen: Pen, seconds: F64) {
  pen.shape("M230 270 L390 150 L470 214 L560 168 L720 270 Z", "#93b6d8")
  pen.shape("M390 150 L426 179 L402 176 L388 188 L376 174 L354 177 Z", "white")
  pen.shape("M0 240 Q160 196 340 246 T840 226 V370 H0 Z", "#8fd17a")
  pen.shape("M0 286 Q240 252 480 280 T840 270 V370 H0 Z", "#5db85c")
  for flower in flowers {
    head = flower.place + at(2.0 * (seconds * 1.5 + flower.place.x).sin(), -10.0)
    pen.line([flower.place, head], 1.5, "#348a45")
    pen.disc(head, 3.6, flower.color)
    pen.disc(head, 1.3, "#e08a1e")
  }
}

fn paint_rocket(pen: Pen, is_burning: Bool, seconds: F64) {
  if is_burning {
    pen.shape("M-24 -16 Q0 {90.0 + 20.0 * (seconds * 14.0).sin()} 24 -16 Z", "#ffb24d")
  }

  pen.shape("M-48 -84 Q-86 -50 -78 2 L-40 -22 Z M48 -84 Q86 -50 78 2 L40 -22 Z", "#e2556f")
  pen.shape("M-46 -8 Q-84 -130 0 -204 Q84 -130 46 -8 Z", "#f4f7ff")
  pen.shape("M-36 -162 Q-22 -186 0 -204 Q22 -186 36 -162 Q0 -172 -36 -162 Z", "#e2556f")
  pen.disc(at(0.0, -116.0), 23.0, "#8b93b8")
  pen.disc(at(0.0, -116.0), 17.0, "#7cc4ff")
  pen.curve("M-46 -10 H46", 7.0, "#8b93b8")
}

fn paint_butterfly(pen: Pen, seconds: F64) {
  spread = 2.0 + 5.0 * (seconds * 9.0).sin().abs()
  for side in [-1.0, 1.0] {
    pen.oval(at(side * spread, 0.0), spread, 7.0, "#ff9d2e", turn: 0.4 * side)
  }

  pen.curve("M0 -5 V6", 2.0, "#54403a")
}
