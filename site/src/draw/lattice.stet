// Where each strut lies on the X-ray. The four legs stand side by side, with her nose to the right.
import ../rules/anatomy { Bone, Leg, StrutId, site_of, slope, strut_count }
import ./point { Point, at }

pub const width = 480.0
pub const height = 384.0

const hoof_level = 314.0
const bone_length = 74.0
const joint_gap = 24.0

// The picture exaggerates the bend of a leg, so that a foreleg can be told from a hind one.
const exaggeration = 1.9

pub table column(leg: Leg) -> F64 {
  :left_hind  => 62.0
  :right_hind => 178.0
  :left_fore  => 302.0
  :right_fore => 416.0
}

// One end of a bone, where its struts meet a joint.
pub data Edge { center: Point, half_width: F64 }

pub fn Edge.front(self) -> Point { @center + at(@half_width, 0.0) }
pub fn Edge.back(self) -> Point { @center - at(@half_width, 0.0) }

pub data Frame { top: Edge, bottom: Edge }

// A leg is built up from its hoof, and widens as it goes.
pub fn frame(leg: Leg, bone: Bone) -> Frame {
  bottom = match bone {
    :lower => Edge { center: at(column(leg), hoof_level), half_width: 19.0 }
    :middle => across_joint(frame(leg, :lower).top)
    :upper => across_joint(frame(leg, :middle).top)
  }

  rise = at(slope(leg.end, bone) * exaggeration, -1.0) * bone_length
  Frame { top: Edge { center: bottom.center + rise, half_width: bottom.half_width + 3.5 }, bottom }
}

fn across_joint(edge: Edge) -> Edge { Edge { ..edge, center: edge.center - at(0.0, joint_gap) } }

// The strut's bottom, and then its top.
pub fn ends(id: StrutId) -> (Point, Point) {
  site = site_of(id)
  Frame { top, bottom } = frame(site.leg, site.bone)
  match site.member {
    :front_wall => (bottom.front(), top.front())
    :back_wall => (bottom.back(), top.back())
    :forward_brace => (bottom.back(), top.front())
    :backward_brace => (bottom.front(), top.back())
  }
}

pub fn along(id: StrutId, part: F64) -> Point {
  (bottom, top) = ends(id)
  bottom.toward(top, part)
}

// The nearest strut, if one is within reach of a fingertip.
pub fn strut_near(point: Point) -> StrutId? {
  var nearest: StrutId? = none, least = 18.0
  for id in 0..strut_count {
    (bottom, top) = ends(id)
    distance = point.distance_to_line(bottom, top)
    if distance < least { (nearest, least) = (id, distance) }
  }

  nearest
}

expect strut_near(at(240.0, 380.0)) is none

test "pointing at a strut finds that strut" {
  id = each(0..strut_count)
  expect strut_near(along(id, 0.3)) == id
}
