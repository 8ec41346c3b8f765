// Angles from 0° to 180°, such as the one between two directions. They're compared exactly.
import big { Integer }
import ./angle { Angle }
import ./ideal
import ./space { Vector }

// As a fraction, this is the square of the cosine, with a minus sign if the arc is over 90°.
pub data Arc { adjacent_squared: Integer, hypotenuse_squared: Integer }
  where hypotenuse_squared.sign() > 0
    and adjacent_squared.magnitude.compare(hypotenuse_squared.magnitude) <= 0

pub spec fn Arc.value(self) -> ideal.Arc {
  ideal.Arc {
    adjacent_squared: @adjacent_squared.value(),
    hypotenuse_squared: @hypotenuse_squared.value(),
  }
}

pub fn of(acute: Angle) -> Arc {
  claim result.value() == acute.value().arc() and result.value().is_acute()

  Arc {
    adjacent_squared: acute.hypotenuse_squared.sub(acute.opposite_squared),
    hypotenuse_squared: acute.hypotenuse_squared,
  }
}

pub fn between(a: Vector, b: Vector) -> Arc {
  claim result.value() == a.value().arc_to(b.value()) and result.value().is_valid()

  Arc {
    adjacent_squared: signed_square(a.dot(b)),
    hypotenuse_squared: a.length_squared().mul(b.length_squared()),
  }
}

pub fn signed_square(n: Integer) -> Integer {
  claim result.value() == ideal.signed_square(n.value())

  n.mul(n.abs())
}

pub fn Arc.is_below(self, other: Arc) -> Bool {
  claim result == @value().is_below(other.value())

  mine = @adjacent_squared.mul(other.hypotenuse_squared)
  theirs = other.adjacent_squared.mul(@hypotenuse_squared)
  mine.compare(theirs) > 0
}

pub fn smallest(arcs: [Arc]) -> Arc {
  require not arcs.is_empty()

  claim any arc in arcs { arc.value() == result.value() }
  claim every arc in arcs { not arc.value().is_below(result.value()) }

  var least = 0
  for at in 1..arcs.size {
    invariant every i in 0..at { not arcs[i].value().is_below(arcs[least].value()) }

    if arcs[at].is_below(arcs[least]) {
      prove every i in 0..=at { not arcs[i].value().is_below(arcs[at].value()) } by {
        ideal.arcs_are_ordered(arcs[i].value(), arcs[at].value(), arcs[least].value())
      }

      least = at
    }
  }

  arcs[least]
}

pub fn largest(arcs: [Arc]) -> Arc {
  require not arcs.is_empty()

  claim any arc in arcs { arc.value() == result.value() }
  claim every arc in arcs { not result.value().is_below(arc.value()) }

  var most = 0
  for at in 1..arcs.size {
    invariant every i in 0..at { not arcs[most].value().is_below(arcs[i].value()) }

    if arcs[most].is_below(arcs[at]) { most = at }
  }

  arcs[most]
}

// The arc may not be over 90°.
pub fn Arc.doubled(self) -> Arc {
  require @adjacent_squared.sign() >= 0

  claim result.value() == @value().doubled()

  Arc {
    adjacent_squared: signed_square(@adjacent_squared.sub(@opposite_squared())),
    hypotenuse_squared: @hypotenuse_squared.mul(@hypotenuse_squared),
  }
}

// Returns -1, 0 or 1, as a + b is less than, equal to or more than `total`. Neither a nor b may be
// over 90°.
pub fn compare_sum(a: Arc, b: Arc, total: Arc) -> Int {
  require a.adjacent_squared.sign() >= 0, b.adjacent_squared.sign() >= 0

  claim (result < 0) == ideal.sum_is_below(a.value(), b.value(), total.value())

  // The cosine of a + b is cos a cos b - sin a sin b. These are the squares of its two terms and of
  // the total's cosine, over one denominator.
  cosines = a.adjacent_squared.mul(b.adjacent_squared).mul(total.hypotenuse_squared)
  sines = a.opposite_squared().mul(b.opposite_squared()).mul(total.hypotenuse_squared)
  target = total.adjacent_squared.mul(a.hypotenuse_squared.mul(b.hypotenuse_squared))
  proof ideal.sum_by_roots(
    a.value(),
    b.value(),
    total.value(),
    cosines.value(),
    sines.value(),
    target.value(),
  )
  -compare_roots(cosines, sines, target)
}

fn Arc.opposite_squared(self) -> Integer {
  claim result.value() == @hypotenuse_squared.value() - @adjacent_squared.value()

  @hypotenuse_squared.sub(@adjacent_squared)
}

// Returns the sign of √x - √y - √z, where a negative z stands for -√|z|.
fn compare_roots(x: Integer, y: Integer, z: Integer) -> Int {
  claim (result > 0) == ideal.roots_exceed(x.value(), y.value(), z.value())

  if z.sign() >= 0 { compare_to_roots(x, y, z) } else { -compare_to_roots(y, x, z.neg()) }
}

// Compares √x with √y + √z. Squaring twice leaves no roots.
fn compare_to_roots(x: Integer, y: Integer, z: Integer) -> Int {
  claim (result > 0) == (ideal.root_excess(x.value(), y.value(), z.value()) > 0)
  claim (result < 0) == (ideal.root_excess(x.value(), y.value(), z.value()) < 0)

  signed_square(x.sub(y).sub(z)).compare(y.mul(z).mul_int(4))
}

// This is only a guess, and mustn't decide anything.
pub fn Arc.rough_degrees(self) -> F64 {
  ratio = @adjacent_squared.divide_to_float(@hypotenuse_squared) else panic("a cosine is at most 1")
  size = ratio.abs().sqrt()
  (if ratio < 0.0 { -size } else { size }).acos().to_degrees()
}
