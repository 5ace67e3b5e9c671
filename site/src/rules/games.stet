// The games that she can play, and how hard each one presses on each of her struts.
import ./anatomy { Bone, End, Leg, Side, slope, strut_count }
import ./plan { Bags, Floor, Pad, Toy, pad_count }
import ./truss { Wrench }

// `effort` is the energy that a game takes, and `ease` is how comfortable she finds it.
pub table Game | label: Str  | effort: Int | ease: Int {
  climb        | "Climbing"  | 13          | 60
  bounce       | "Bouncing"  | 15          | 64
  skid         | "Skidding"  | 12          | 60
  shove        | "Shoving"   | 14          | 56
  tug          | "Tugging"   | 14          | 56
  teeter       | "Teetering" | 8           | 68
  dive         | "Diving"    | 22          | 52
}

pub table game_on(toy: Toy) -> Game {
  :climbing_ramp => :climb
  :trampoline    => :bounce
  :skid_ramp     => :skid
  :boulder       => :shove
  :tug_rope      => :tug
  :seesaw        => :teeter
}

// The toy whose own game this is. A dive has none, since it takes two.
pub fn toy_for(game: Game) -> Toy? {
  claim if result is some(toy) { game_on(toy) == game } else { game == :dive }

  Toy.all.first_where(toy => game_on(toy) == game)
}

pub data Offer { game: Game, pad: Pad }

// Each toy offers its own game. She can also dive off the climbing ramp, if the trampoline is just
// beyond its high end.
pub spec fn is_on_offer(floor: Floor, offer: Offer) -> Bool {
  toy = floor.toys[offer.pad] else return false
  if offer.game != :dive { return offer.game == game_on(toy) }
  toy == :trampoline and offer.pad > 0 and floor.toys[offer.pad - 1] == :climbing_ramp
}

pub fn offers(floor: Floor) -> List<Offer> {
  claim every offer: Offer { result.has(offer) == is_on_offer(floor, offer) }

  var found = List<Offer>()
  for pad in 0..pad_count {
    toy = floor.toys[pad] else continue
    found.push(Offer { game: game_on(toy), pad })
    if toy == :trampoline and pad > 0 and floor.toys[pad - 1] == :climbing_ramp {
      found.push(Offer { game: :dive, pad })
    }
  }

  found
}

// The ground's push on one hoof. `lean` is how far it points forward for each unit that it points
// up, so it's positive when she drives ahead and negative when she brakes.
data Footfall { weight: F64, lean: F64 }

fn step(weight: F64, lean: F64) -> Footfall { Footfall { weight, lean } }

table footfalls(game: Game, end: End) -> List<Footfall> {
  :climb  | :fore => [step(500.0, 0.6)]
  :climb  | :hind => [step(1200.0, 0.8)]
  :bounce | _     => [step(2900.0, 0.0)]
  :skid   | :fore => [step(1200.0, -0.8)]
  :skid   | :hind => [step(500.0, -0.6)]
  :shove  | :fore => [step(1200.0, 0.8)]
  :shove  | :hind => [step(500.0, 0.6)]
  :tug    | :fore => [step(500.0, -0.6)]
  :tug    | :hind => [step(1200.0, -0.8)]
  :teeter | _     => [step(850.0, 0.5), step(850.0, -0.5)]
  :dive   | :fore => [step(3200.0, -0.12)]
  :dive   | :hind => [step(3200.0, 0.12)]
}

// How a game is played. She spares the legs on one side, and `vigor` is 100 when she's fresh.
pub data Manner { spared_side: Side, bags: Bags, vigor: Int }

fn Manner.weight_on(self, side: Side) -> F64 {
  habit = if side == @spared_side { 0.93 } else { 1.05 }
  cargo = 1.0 + 0.12 * F64(@bags.on(side)) + 0.03 * F64(@bags.total())
  habit * cargo * F64(@vigor) / 100.0
}

// A press is measured by the bone that it would take to carry it, in milligrams of calcium.
pub type Press = Int where it >= 0
pub type Presses = List<Press> where it.size == strut_count

pub fn no_presses() -> Presses { List.filled(strut_count, 0) }

// The hardest press on each strut in one game, given each strut's mass. A pull doesn't count.
pub fn presses(game: Game, manner: Manner, masses: [Int]) -> Presses {
  require masses.size == strut_count
  claim never panics

  var hardest = List<Press>()
  for leg_number, leg in Leg.all {
    invariant hardest.size == leg_number * 12

    for bone_number, bone in Bone.all {
      invariant hardest.size == leg_number * 12 + bone_number * 4

      thicknesses = masses[hardest.size..hardest.size + 4].map(mass => F64(mass))
      pushes = footfalls(game, leg.end).map(footfall => {
        force = force_on(footfall, slope(leg.end, bone)) * manner.weight_on(leg.side)
        truss.share(force, thicknesses)
      })

      for member in 0..4 {
        invariant hardest.size == leg_number * 12 + bone_number * 4 + member

        most = pushes.map(push => push[member]).max() else panic("every game has a footfall")
        hardest.push(most.round().to_int_clamped(low: 0))
      }
    }
  }

  hardest
}

// Her tendons take most of the bending, so a force passes this close to the middle of a bone.
const lever = 0.5

fn force_on(footfall: Footfall, slope: F64) -> Wrench {
  size = footfall.weight / (1.0 + slope * slope).sqrt()
  across = size * (footfall.lean - slope)
  Wrench { across, along: size * (1.0 + footfall.lean * slope), turning: across * lever }
}
