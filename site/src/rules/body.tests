import ./games { no_presses }

fn newborn() -> Body { Body(List.filled(strut_count, 400)) }

fn pressing(ids: [Int], press: Int) -> Presses {
  List.filled_by(strut_count, id => if ids.has(id) { press } else { 0 })
}

test "one night's calcium, worked out by hand" {
  var body = newborn()
  expect (body.food, body.blood, body.bone(), body.waste) == (50_800, 2000, 19_200, 0)

  // Two struts gain 18 each and 46 lose 5 each. That leaves 2694, of which 1694 is over her
  // reserve.
  body.bear(pressing([3, 20], 900))
  flows = body.pass_night(500, false)
  expect flows == Flows { eaten: 500, built: 36, thinned: 230, passed: 169, wanted: 36 }
  expect (body.food, body.blood, body.bone(), body.waste) == (50_300, 2525, 19_006, 169)
  expect body.pass_night(0, false).composted == 5
}

test "a press is answered for three nights, and then the strut thins" {
  var body = newborn()
  body.bear(pressing([7], 900))
  body.bear(no_presses())
  var masses = List<Int>()
  for _ in 0..5 {
    _ = body.pass_night(500, false)
    masses.push(body.struts[7].mass)
  }

  expect masses == [418, 436, 454, 449, 444]
}

test "when calcium is short, the struts share it evenly and her reserve is kept" {
  var body = newborn()
  body.bear(List.filled(strut_count, 900))
  flows = body.pass_night(200, true)
  expect (flows.wanted, flows.built) == (48 * 54, 1200)
  expect body.masses() == List.filled(strut_count, 425)
  expect body.blood == blood_reserve
}

test "overfeeding empties the store, and after that she eats only what's composted" {
  var body = newborn()
  _ = body.pass_night(total_calcium, false)
  expect (body.food, body.blood) == (0, 3000)
  first = body.pass_night(800, false)
  expect first.eaten == 0
  expect body.pass_night(total_calcium, false).eaten == first.composted
}
