// How she feels about each game, and which one she picks.
import ./games { Game, Offer }
import ./kid { Kid }
import ./plan { Bags, warm_pad }

pub type Percent = Int where 0 <= it <= 100

// A game has to be more appealing than this, or she'd rather float.
pub const floating_appeal = 90

pub const boredom_per_game = 16

// Her boredom with each game is in the order of `Game.all`.
pub data Mood { energy: Percent = 100, boredom: [Percent; 7] = [0; 7] }

pub fn Mood.novelty(self, game: Game) -> Percent { 100 - @boredom[Int(game)] }

// A tired kid plays softly.
pub fn Mood.vigor(self) -> Percent { min(55 + @energy * 3 / 5, 100) }

// What she thinks of a game that's on offer.
pub data Opinion { offer: Offer, novelty: Percent, comfort: Percent }

pub fn Opinion.appeal(self) -> Int { @novelty + @comfort }

pub fn Mood.opinion(self, kid: Kid, offer: Offer, bags: Bags) -> Opinion {
  claim result.offer == offer and result.novelty == @novelty(offer.game)

  // No game is so comfortable that she'd go on with it once its novelty is all but gone.
  claim result.comfort + 2 < floating_appeal

  game = offer.game
  taste = if game == kid.favorite { 10 } else if game == kid.least_favorite { -10 } else { 0 }
  warmth = if offer.pad == warm_pad { 12 } else { 0 }
  burden = 3 * bags.total() + 3 * (bags.left - bags.right).abs()
  weariness = (100 - @energy) * 2 / 5
  comfort = (game.ease + taste + warmth - burden - weariness).clamp(0, 100)
  Opinion { offer, novelty: @novelty(game), comfort }
}

// Returns none if she'd rather float. Of two games that tie, she takes the one that's listed first.
pub fn pick(opinions: [Opinion]) -> Opinion? {
  claim (result is none) == opinions.all(it => it.novelty + it.comfort <= floating_appeal)
  claim if result is some(best) {
    opinions.has(best)
      and opinions.all(it => it.novelty + it.comfort <= best.novelty + best.comfort)
  }

  opinions.filter(it => it.appeal() > floating_appeal).max_by(it => it.appeal())
}

pub fn Mood.play(edit self, game: Game, bags: Bags) {
  // She tires of a game each time that she plays it, and of no other.
  claim @novelty(game) < old @novelty(game) or @novelty(game) == 0
  claim every other: Game { other == game or @novelty(other) == old @novelty(other) }
  claim @energy < old @energy or @energy == 0

  @boredom[Int(game)] = min(@boredom[Int(game)] + boredom_per_game, 100)
  @energy = max(@energy - game.effort - bags.total() / 2, 0)
}

pub fn Mood.float(edit self) { @energy = min(@energy + 2, 100) }

// A game that's out of her sight gets its novelty back much sooner than one that's left out.
pub fn Mood.sleep(edit self, in_sight: [Offer], has_rested: Bool) {
  claim every game: Game { old @novelty(game) <= @novelty(game) }
  claim every offer in in_sight { @novelty(offer.game) <= old @novelty(offer.game) + 2 }
  claim if has_rested { @energy >= min(old @energy + 60, 100) }

  @energy = min(@energy + (if has_rested { 60 } else { 8 }), 100)
  for game in Game.all {
    recovery = if in_sight.any(offer => offer.game == game) { 2 } else { 7 }
    @boredom[Int(game)] = max(@boredom[Int(game)] - recovery, 0)
  }
}
