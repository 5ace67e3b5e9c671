type Thickness = Int where 100 <= it <= 2000

const even: List<F64> = [1.0, 1.0, 1.0, 1.0]

fn rounded(pushes: [F64]) -> List<F64> { pushes.map(push => push.round_to(2) + 0.0) }

// The bone sinks by d. A wall pushes d / 4 and a brace 0.8 d / 5, so 756 = 2 d (0.25 + 0.128).
expect rounded(share(Wrench { along: 756.0 }, even)) == [250.0, 250.0, 160.0, 160.0]

// Only the braces can carry a force across the bone, and only the walls can stop it from turning.
expect rounded(share(Wrench { across: 12.0 }, even)) == [0.0, 0.0, 10.0, -10.0]
expect rounded(share(Wrench { turning: 30.0 }, even)) == [10.0, -10.0, 0.0, 0.0]

test "thicker braces take weight off the walls" {
  pushes = share(Wrench { along: 1012.0 }, [1.0, 1.0, 2.0, 2.0])
  expect rounded(pushes) == [250.0, 250.0, 320.0, 320.0]
}

test "the pushes balance any force" (across: i8, along: i8, turning: i8, struts: [Thickness; 4]) {
  force = Wrench { across: F64(across), along: F64(along), turning: F64(turning) }
  [front, back, forward, backward] = share(force, struts.map(n => F64(n))) else panic("four struts")
  expect (0.6 * (forward - backward)).is_near(force.across, 0.000001)
  expect (front + back + 0.8 * (forward + backward)).is_near(force.along, 0.000001)
  expect (1.5 * (front - back)).is_near(force.turning, 0.000001)
}
