// The vet's examination, which decides whether she may go to Earth.
import ./anatomy { StrutId, strut_count }
import ./body { Body }
import ./strut { Mass, earth_mass }

// Only `examine` can make one of these.
pub type Checkup { pub readonly weakest: StrutId, pub readonly mass: Mass }

pub fn Checkup.is_passed(self) -> Bool { @mass >= earth_mass }

pub spec fn names_weakest(checkup: Checkup, body: Body) -> Bool {
  checkup.mass == body.struts[checkup.weakest].mass
    and body.struts.all(strut => checkup.mass <= strut.mass)
}

// Of struts that tie, it names the first.
pub fn examine(body: Body) -> Checkup {
  claim names_weakest(result, body)
  claim every id in 0..result.weakest { body.struts[id].mass > result.mass }
  claim result.is_passed() == body.struts.all(strut => strut.mass >= earth_mass)

  var weakest: StrutId = 0
  for id in 1..strut_count {
    if body.struts[id].mass < body.struts[weakest].mass { weakest = id }
  }

  Checkup { weakest, mass: body.struts[weakest].mass }
}

pub fn ready_count(body: Body) -> Int { body.struts.count(strut => strut.mass >= earth_mass) }

test "one thin strut fails the checkup, however thick the others are" {
  var masses: List<Mass> = List.filled(strut_count, 1300)
  masses[47] = 999
  checkup = examine(Body(masses))
  expect (checkup.weakest, checkup.is_passed(), ready_count(Body(masses))) == (47, false, 47)

  masses[47] = 1000
  masses[5] = 1000
  expect examine(Body(masses)).weakest == 5 and examine(Body(masses)).is_passed()
}
