import ./anatomy { Member, Site }
import ./plan { floor_of }

const even = List.filled(strut_count, 500)
const plain = Manner { spared_side: :left, bags: Bags {}, vigor: 100 }

fn on_cannon(game: Game, leg: Leg, manner: Manner = plain) -> List<Int> {
  all = presses(game, manner, even)
  Member.all.map(member => all[Site { leg, bone: :lower, member }.id()])
}

// A cannon is upright, so of 2900 × 1.05, a wall takes 250/756 and a brace takes 160/756.
expect on_cannon(:bounce, :right_fore) == [1007, 1007, 644, 644]

// 1260 along the bone gives 417 and 267. 1008 across it adds ±168 to the walls and ±840 to the
// braces, which leaves one brace pulled.
expect on_cannon(:climb, :right_hind) == [585, 249, 1107, 0]
expect on_cannon(:tug, :right_hind) == [249, 585, 0, 1107]
expect on_cannon(:shove, :right_fore) == [585, 249, 1107, 0]
expect on_cannon(:skid, :right_fore) == [249, 585, 0, 1107]

test "a saddlebag weighs mostly on its own side" {
  laden = Manner { ..plain, bags: Bags { left: 2 } }
  expect on_cannon(:bounce, :left_fore)[0] == 892
  expect on_cannon(:bounce, :left_fore, laden)[0] == 1159   // That's 30% more.
  expect on_cannon(:bounce, :right_fore, laden)[0] == 1067  // That's 6% more.
}

expect on_cannon(:bounce, :right_fore, Manner { ..plain, vigor: 50 })[0] == 503

test "she can dive only if the trampoline is just right of the climbing ramp" {
  expect games_on([:seesaw, :climbing_ramp, :trampoline]) == [:teeter, :climb, :bounce, :dive]
  expect games_on([:trampoline, :climbing_ramp]) == [:bounce, :climb]
  expect games_on([:climbing_ramp, :seesaw, :trampoline]) == [:climb, :teeter, :bounce]
  expect games_on([]) == []
}

fn games_on(toys: [Toy]) -> List<Game> { offers(floor_of(toys)).map(offer => offer.game) }
