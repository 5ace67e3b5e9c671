// The names of the parts of a goat's legs. Each of her four legs has three bones, and each bone is
// a lattice of four struts: two walls, and two braces that cross between them.

pub type Side = left | right
pub type End = fore | hind

pub table Leg | side: Side | end: End | label: Str {
  left_fore   | :left      | :fore    | "Left foreleg"
  right_fore  | :right     | :fore    | "Right foreleg"
  left_hind   | :left      | :hind    | "Left hind leg"
  right_hind  | :right     | :hind    | "Right hind leg"
}

pub type Bone = upper | middle | lower

// A forward brace has its top toward her nose, and a backward brace has its top toward her tail.
pub table Member | label: Str {
  front_wall     | "front wall"
  back_wall      | "back wall"
  forward_brace  | "forward brace"
  backward_brace | "backward brace"
}

pub table bone_name(end: End, bone: Bone) -> Str {
  :fore | :upper  => "arm"
  :fore | :middle => "forearm"
  :hind | :upper  => "thigh"
  :hind | :middle => "shin"
  _     | :lower  => "cannon"
}

// How far a bone's top is ahead of its bottom, for each unit of its height.
pub table slope(end: End, bone: Bone) -> F64 {
  :fore | :upper  => 0.12
  :fore | :middle => -0.08
  :hind | :upper  => -0.12
  :hind | :middle => 0.14
  _     | :lower  => 0.0
}

pub const strut_count = 48

// Struts are numbered leg by leg, and in each leg bone by bone.
pub type StrutId = Int where 0 <= it < strut_count

pub data Site { leg: Leg, bone: Bone, member: Member }

pub fn site_of(id: StrutId) -> Site {
  claim result.id() == id

  Site { leg: Leg.all[id / 12], bone: Bone.all[id / 4 % 3], member: Member.all[id % 4] }
}

pub fn Site.id(self) -> StrutId { Int(@leg) * 12 + Int(@bone) * 4 + Int(@member) }

pub fn strut_name(id: StrutId) -> Text {
  site = site_of(id)
  "{site.leg.label}, {bone_name(site.leg.end, site.bone)}, {site.member.label}"
}

expect strut_name(0) == "Left foreleg, arm, front wall"
expect strut_name(30) == "Left hind leg, shin, forward brace"
expect strut_name(47) == "Right hind leg, cannon, backward brace"
expect Set.of(List.filled_by(strut_count, id => strut_name(id))).size == strut_count
