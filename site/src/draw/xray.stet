// Paints the X-ray.
import ../film { Film }
import ../rules/anatomy { Bone, Leg, StrutId, strut_count }
import ../rules/strut { Trend, earth_mass }
import ./lattice { Edge, column, ends, frame, height, width }
import ./pen { Pen }
import ./point { Point, at }

const young_bone = "#c4dcff"
const ready_bone = "#6ff2b8"
const joint_color = "#7396c9"
const hoof_color = "#3d5f8f"

// `glow` is how brightly the marks shine, from 0 to 1.
pub fn paint(pen: Pen, film: Film, glow: F64, chosen: StrutId?) {
  pen.wash(at(0.0, 0.0), at(width, height), "#040a18", "#0a1c38")
  for leg in Leg.all { paint_flesh(pen, leg) }

  // The faint band behind a strut is the thickness that Earth asks of it.
  every_strut: List<StrutId> = List.filled_by(strut_count, id => id)
  for id in every_strut {
    stroke(pen, id, thickness(earth_mass), "rgb(150 190 255 / 0.13)")
  }

  paint_struts(pen, film, glow, every_strut)

  if chosen is some(id) {
    stroke(pen, id, 18.5, "white")
    stroke(pen, id, 15.0, "#0a1630")
    paint_struts(pen, film, glow, [id])
  }

  for leg in Leg.all { paint_joints(pen, leg) }
}

fn thickness(mass: Int) -> F64 { F64(mass) / 125.0 - 1.0 }

fn stroke(pen: Pen, id: StrutId, line_width: F64, color: Str) {
  (bottom, top) = ends(id)
  pen.line([bottom, top], line_width, color)
}

fn paint_struts(pen: Pen, film: Film, glow: F64, ids: [StrutId]) {
  pen.faded(glow, () => for id in ids { paint_mark(pen, id, film.masses[id], film.marks[id]) })
  for id in ids {
    mass = film.masses[id]
    stroke(pen, id, thickness(mass), if mass >= earth_mass { ready_bone } else { young_bone })
  }
}

fn paint_mark(pen: Pen, id: StrutId, mass: Int, mark: Trend) {
  color = match mark {
    :thickening => "#ff9d2e"
    :thinning => "#b45cff"
    :holding => return
  }

  pen.faded(0.16, () => stroke(pen, id, thickness(mass) + 12.0, color))
  stroke(pen, id, thickness(mass) + 4.0, color)
}

fn paint_flesh(pen: Pen, leg: Leg) {
  (upper, middle, lower) = (frame(leg, :upper), frame(leg, :middle), frame(leg, :lower))
  spine = [
    upper.top.center + at(0.0, 8.0),
    upper.bottom.center,
    middle.bottom.center,
    lower.bottom.center - at(0.0, 6.0),
  ]

  // Each layer is a little narrower and adds to the last, as soft tissue does on film.
  for margin in [0.0, 8.0] {
    for joint in 0..3 {
      pen.line(spine[..joint + 2], 104.0 - 14.0 * F64(joint) - margin, "rgb(70 130 220 / 0.045)")
    }
  }

  pen.write(leg.label.replace(" leg", "").replace("leg", ""), at(column(leg), 368.0), 13, "#8fb0dd")
}

fn paint_joints(pen: Pen, leg: Leg) {
  for bone in Bone.all {
    paint_bone_end(pen, frame(leg, bone).top, -1.0)
    paint_bone_end(pen, frame(leg, bone).bottom, 1.0)
  }

  pen.placed(frame(leg, :lower).bottom.center, () => {
    pen.shape("M-21 16 Q-8 13 1 16 L4 38 L-23 38 Q-27 26 -21 16 Z", hoof_color)
    pen.shape("M4 16 Q14 13 21 16 Q32 25 35 38 L8 38 Z", hoof_color)
  })
}

// A bone ends in two knuckles. `outward` is 1 if they point down, and -1 if they point up.
fn paint_bone_end(pen: Pen, edge: Edge, outward: F64) {
  pen.oval(edge.center + at(0.0, 3.0 * outward), edge.half_width, 6.0, joint_color)
  for side in [-1.0, 1.0] {
    knuckle = edge.center + at(side * (edge.half_width - 4.0), 3.5 * outward)
    pen.oval(knuckle, 12.5, 7.5, joint_color, turn: 0.25 * side * outward)
    pen.oval(knuckle - at(0.0, 1.5), 7.0, 3.0, "rgb(220 235 255 / 0.22)")
  }
}
