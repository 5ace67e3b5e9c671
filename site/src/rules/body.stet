// Her bones, and the calcium that they're made of. The nursery is sealed, so calcium only ever
// moves: from food to her body, between her body and her bones, on to waste, and back to food by
// way of the greenhouse. All of it is counted in whole milligrams.
import ./anatomy { StrutId, strut_count }
import ./games { Presses }
import ./promises { asked_for, follows, gained, grows_if_loaded, is_served_first }
import ./shares { share_out }
import ./strut { Mass, Strut }

pub const total_calcium = 72_000

// Her body keeps a reserve that her bones can't have, and passes anything over its limit.
pub const blood_reserve = 1000
const blood_limit = 3000

// Each night she passes a tenth of what's over her reserve, and a fortieth of the waste is
// composted.
const passed_share = 10
const composted_share = 40

pub type Calcium = Int where 0 <= it <= total_calcium

pub type Body {
  pub readonly struts: List<Strut>,
  pub readonly food: Calcium,
  pub readonly blood: Calcium,
  pub readonly waste: Calcium,
}
  claim @struts.size == strut_count
  claim @food + @blood + bone_in(@struts) + @waste == total_calcium
  claim @blood >= blood_reserve

fn bone_in(struts: [Strut]) -> Int { struts.sum(strut => strut.mass) }

pub fn Body.bone(self) -> Int { bone_in(@struts) }

pub fn Body.masses(self) -> List<Int> {
  claim result.size == strut_count and every id in 0..strut_count { result[id] == @struts[id].mass }

  @struts.map(strut => strut.mass)
}

// Whatever isn't in her at birth is in the food store.
pub fn Body.new(masses: [Mass]) -> Body {
  require masses.size == strut_count

  struts = masses.map(mass => Strut { mass })
  blood = 2 * blood_reserve
  Body { struts, food: total_calcium - blood - bone_in(struts), blood, waste: 0 }
}

// Takes the presses of one game.
pub fn Body.bear(edit self, presses: Presses) {
  claim every id in 0..strut_count {
    before = old @struts[id]
    @struts[id] == Strut { ..before, today: max(before.today, presses[id]) }
  }

  claim (@food, @blood, @waste) == old (@food, @blood, @waste)

  for id in 0..strut_count { @struts[id].today = max(@struts[id].today, presses[id]) }
}

// The calcium that moved. `wanted` is what her struts asked for, which may be more than was built.
pub data Flows {
  eaten: Int = 0,
  built: Int = 0,
  thinned: Int = 0,
  passed: Int = 0,
  composted: Int = 0,
  wanted: Int = 0,
}

// She has her supper, and her bones are rebuilt as she sleeps.
pub fn Body.pass_night(
  edit self,
  ration: Calcium,
  has_rested: Bool,
  wrapped: StrutId? = none,
) -> Flows {
  // Each account changes by just what's reported.
  claim @food == old @food - result.eaten + result.composted
  claim @blood == old @blood + result.eaten + result.thinned - result.built - result.passed
  claim @bone() == old @bone() + result.built - result.thinned
  claim @waste == old @waste + result.passed - result.composted
  claim result.eaten == min(ration, old @food)
  claim result.thinned >= 0 and result.passed >= 0 and result.composted >= 0
  claim result.built == gained(old @struts, @struts)
  claim result.wanted == asked_for(old @struts, has_rested, wrapped)
  claim every id in 0..strut_count { follows(old @struts[id], @struts[id]) }

  // While she has the calcium to spare, no loaded strut is left out.
  spec spare = old @blood + result.eaten - blood_reserve
  claim if result.wanted <= spare {
    every id in 0..strut_count {
      grows_if_loaded(old @struts[id], @struts[id], has_rested, wrapped == id)
    }
  }

  // Otherwise they share it out, all but what's lost to rounding.
  claim if result.wanted > spare { result.built >= spare - strut_count }

  // Either way, the wrapped strut comes first.
  claim if wrapped is some(id) {
    is_served_first(old @struts[id], @struts[id], has_rested, spare)
  }

  eaten = min(ration, @food)
  flows = remodel(edit @struts, @blood + eaten - blood_reserve, has_rested, wrapped)
  blood = @blood + eaten + flows.thinned - flows.built
  passed = max((blood - blood_reserve) / passed_share, blood - blood_limit)
  composted = @waste.ceil_div(composted_share)

  @food = @food - eaten + composted
  @blood = blood - passed
  @waste = @waste - composted + passed
  Flows { ..flows, eaten, passed, composted }
}

fn remodel(edit struts: List<Strut>, spare: Calcium, has_rested: Bool, wrapped: StrutId?) -> Flows {
  require struts.size == strut_count
  claim struts.size == old struts.size
  claim 0 <= result.built <= spare and result.thinned >= 0
  claim bone_in(struts) == bone_in(old struts) + result.built - result.thinned
  claim every id in 0..struts.size { follows(old struts[id], struts[id]) }
  claim result.built == gained(old struts, struts)
  claim result.wanted == asked_for(old struts, has_rested, wrapped)
  claim if result.wanted > spare { result.built >= spare - struts.size }
  claim if result.wanted <= spare {
    every id in 0..struts.size {
      grows_if_loaded(old struts[id], struts[id], has_rested, wrapped == id)
    }
  }

  claim if wrapped is some(id) {
    is_served_first(old struts[id], struts[id], has_rested, spare)
  }

  appetites =
    List.filled_by(struts.size, id => struts[id].appetite(has_rested, is_wrapped: wrapped == id))
  growths = share_out(appetites, spare, wrapped)
  var built = 0, thinned = 0
  spec evening = struts
  for id, growth in growths {
    // The struts that are done have had their night, and `built` is what they gained.
    invariant every done in 0..id { follows(evening[done], struts[done]) }
    invariant every done in 0..id {
      max(struts[done].mass - evening[done].mass, 0) == growths[done]
    }

    invariant built == gained(evening[..id], struts[..id]) and built == growths[..id].sum()

    prove 0 <= growth <= struts[id].appetite(has_rested, is_wrapped: wrapped == id)
    loss = struts[id].loss()
    spec finished = struts[..id]
    struts[id] = struts[id].next_morning(struts[id].mass + growth - loss)

    // These steps spare the prover a long search for the invariant about `gained`.
    prove identical(struts[..id + 1][..id], finished)
    prove identical(evening[..id + 1][..id], evening[..id])
    prove max(struts[id].mass - evening[id].mass, 0) == growth and follows(evening[id], struts[id])
    proof gained_by_last(evening[..id + 1], struts[..id + 1])
    built += growth
    thinned += loss
  }

  Flows { built, thinned, wanted: appetites.sum() }
}

proof fn gained_by_last(evening: [Strut], morning: [Strut]) {
  require evening.size == morning.size > 0

  spec last = evening.size - 1
  claim gained(evening, morning)
    == gained(evening[..last], morning[..last]) + max(morning[last].mass - evening[last].mass, 0)
}
