// How a night's spare calcium is shared among the struts that ask for it.
import ./body { Calcium }
import ./strut { thickest }

// The wrapped strut is served first, and the others share what's left.
pub fn share_out(appetites: [Int], spare: Calcium, wrapped: Int?) -> List<Int> {
  proved require appetites.all(it => 0 <= it <= thickest)
  proved require wrapped is not some(id) or 0 <= id < appetites.size
  claim is_shared(result, appetites, spare)
  claim if wrapped is some(id) { result[id] == min(appetites[id], spare) }

  id = wrapped else return share_evenly(appetites, spare)
  first_share = min(appetites[id], spare)
  var others = appetites.list()
  others[id] = 0
  var shares = share_evenly(others, spare - first_share)
  shares[id] = first_share
  shares
}

// If there's too little, each gets the same fraction of what it asked for.
fn share_evenly(appetites: [Int], spare: Calcium) -> List<Int> {
  proved require appetites.all(it => 0 <= it <= thickest)
  claim is_shared(result, appetites, spare)

  wanted = appetites.sum()
  if wanted <= spare { return appetites.list() }
  var shares = List<Int>()
  for id, appetite in appetites {
    invariant shares.size == id and every done in 0..id { 0 <= shares[done] <= appetites[done] }

    // Rounding costs each strut less than a milligram of its share.
    invariant shares.sum() * wanted <= appetites[..id].sum() * spare <= (shares.sum() + id) * wanted

    shares.push(appetite * spare / wanted)
  }

  shares
}

// None gets more than it asked for. They get all that they ask, or else all that there is, but for
// what's lost to rounding.
spec fn is_shared(shares: [Int], appetites: [Int], spare: Int) -> Bool {
  shares.size == appetites.size
    and (every id in 0..shares.size { 0 <= shares[id] <= appetites[id] })
    and shares.sum() <= spare
    and if appetites.sum() <= spare {
      shares == appetites
    } else {
      shares.sum() >= spare - shares.size
    }
}

expect share_out([10, 20, 30], 60, 0) == [10, 20, 30]
expect share_out([10, 20, 30], 31, none) == [5, 10, 15]
expect share_out([10, 20, 30], 40, 1) == [5, 20, 15]
expect share_out([10, 20, 30], 7, 2) == [0, 0, 7]
expect share_out([0, 0, 30], 7, 2) == [0, 0, 7]
