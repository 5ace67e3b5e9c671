// How one bone shares a force among its four struts, by the stiffness method.
//
// The struts join two rigid ends. Under a force, one end slides, sinks and turns a little against
// the other, and each strut pushes back by how much that shortens it, times its stiffness. This
// finds the one movement at which their pushes balance the force.
import ./anatomy { Member }

// A force on a bone, or a movement of its end, in the bone's own directions.
pub data Wrench { across: F64 = 0.0, along: F64 = 0.0, turning: F64 = 0.0 }
pub Wrench is vector

// A bone is 3 units wide and 4 long, so a brace is 5 long. `line` is what a push of 1 in the strut
// does to the bone's end.
table line(member: Member) -> Wrench {
  :front_wall     => Wrench { along: 1.0, turning: 1.5 }
  :back_wall      => Wrench { along: 1.0, turning: -1.5 }
  :forward_brace  => Wrench { across: 0.6, along: 0.8 }
  :backward_brace => Wrench { across: -0.6, along: 0.8 }
}

table length(member: Member) -> F64 {
  :front_wall or :back_wall => 4.0
  else                      => 5.0
}

// Returns the push in each strut, in the order of `Member.all`. It's negative in one that's pulled.
// Every thickness has to be above zero.
pub fn share(force: Wrench, thicknesses: [F64]) -> List<F64> {
  claim result.size == 4

  stiffnesses = Member.all.map(member => thicknesses[Int(member)] / length(member))

  // These are the columns of the bone's stiffness matrix.
  var sliding = Wrench {}, sinking = Wrench {}, turning = Wrench {}
  for member in Member.all {
    push = line(member) * stiffnesses[Int(member)]
    sliding += push * line(member).across
    sinking += push * line(member).along
    turning += push * line(member).turning
  }

  // Cramer's rule solves the three equations.
  movement = Wrench {
    across: determinant(force, sinking, turning),
    along: determinant(sliding, force, turning),
    turning: determinant(sliding, sinking, force),
  } / determinant(sliding, sinking, turning)

  Member.all.map(member => stiffnesses[Int(member)] * dot(line(member), movement))
}

fn dot(a: Wrench, b: Wrench) -> F64 {
  a.across * b.across + a.along * b.along + a.turning * b.turning
}

fn determinant(a: Wrench, b: Wrench, c: Wrench) -> F64 {
  a.across * (b.along * c.turning - b.turning * c.along)
    - a.along * (b.across * c.turning - b.turning * c.across)
    + a.turning * (b.across * c.along - b.along * c.across)
}
