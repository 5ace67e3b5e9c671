// What the keeper decides: the toys, saddlebags, feed, days of rest and warm wrap. Each day is
// lived by the plan that stands then, and is a day of rest if that plan marks its weekday.
import json { Json }

import ./anatomy { Side }

pub table Toy   | label: Str {
  climbing_ramp | "Climbing ramp"
  trampoline    | "Trampoline"
  skid_ramp     | "Skid ramp"
  boulder       | "Boulder"
  tug_rope      | "Tug rope"
  seesaw        | "Seesaw"
}

// The calcium in a day's feed, in milligrams.
pub table Ration | label: Str | calcium: Int {
  light          | "Light"    | 250
  hearty         | "Hearty"   | 500
  rich           | "Rich"     | 800
}

pub const pad_count = 3
pub const days_in_week = 7
pub const most_rocks = 3

// The pads are numbered from left to right, and the sun lamp hangs over the middle one.
pub type Pad = Int where 0 <= it < pad_count
pub const warm_pad = 1

pub type Weekday = Int where 0 <= it < days_in_week
pub type Rocks = Int where 0 <= it <= most_rocks

// The moon rocks in each of her two saddlebags.
pub data Bags { left: Rocks = 0, right: Rocks = 0 }

pub fn Bags.on(self, side: Side) -> Rocks {
  if side == :left { @left } else { @right }
}

pub fn Bags.total(self) -> Int { @left + @right }
pub fn Bags.are_full(self) -> Bool { @left == most_rocks and @right == most_rocks }

pub type Floor { pub readonly toys: [Toy?; 3] = [none; 3] }
  // The nursery has just one of each toy.
  claim every a in 0..pad_count {
    every b in 0..a { @toys[a] is none or @toys[a] != @toys[b] }
  }

pub fn Floor.new() -> Floor { Floor {} }

pub fn Floor.pad_of(self, toy: Toy) -> Pad? {
  for pad in 0..pad_count {
    if @toys[pad] == toy { return pad }
  }

  none
}

// If the toy was on another pad, the two pads swap. Otherwise, what was here goes to the shelf.
pub fn Floor.place(edit self, toy: Toy, pad: Pad) {
  claim @toys[pad] == toy
  claim every other in 0..pad_count {
    before = old @toys[other]
    other == pad or @toys[other] == (if before == toy { old @toys[pad] } else { before })
  }

  if @pad_of(toy) is some(from) { @toys[from] = @toys[pad] }
  @toys[pad] = toy
}

pub fn Floor.clear(edit self, pad: Pad) { @toys[pad] = none }

pub data Plan {
  floor: Floor = Floor(),
  bags: Bags = Bags {},
  ration: Ration = :hearty,
  rest_days: [Bool; 7] = [false; 7],
  has_wrap: Bool = false,
}

pub Toy is Json
pub Ration is Json
pub Bags is Json
pub Floor is Json
pub Plan is Json

// Sets out toys from the left.
pub fn floor_of(toys: [Toy]) -> Floor {
  require toys.size <= pad_count

  var floor = Floor()
  for pad, toy in toys { floor.place(toy, pad) }
  floor
}

test "a toy from the shelf replaces the one on its pad" {
  var floor = floor_of([:boulder, :seesaw])
  floor.place(:tug_rope, 0)
  expect floor.toys == [some(:tug_rope), some(:seesaw), none]
}

test "a toy that's moved swaps with the one on its new pad" {
  var floor = floor_of([:boulder, :seesaw])
  floor.place(:boulder, 1)
  floor.place(:seesaw, 2)
  expect floor.toys == [none, some(:boulder), some(:seesaw)]
}
