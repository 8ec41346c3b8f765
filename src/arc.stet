// Angles from 0° to 180°, such as the one between two directions. They're compared exactly.
import big { Integer }
import ./angle { Angle }
import ./space { Vector }

// As a fraction, this is the square of the cosine, with a minus sign if the arc is over 90°.
pub data Arc { adjacent_squared: Integer, hypotenuse_squared: Integer }
  where hypotenuse_squared.sign() > 0
    and adjacent_squared.magnitude.compare(hypotenuse_squared.magnitude) <= 0

pub fn of(acute: Angle) -> Arc {
  Arc {
    adjacent_squared: acute.hypotenuse_squared.sub(acute.opposite_squared),
    hypotenuse_squared: acute.hypotenuse_squared,
  }
}

pub fn between(a: Vector, b: Vector) -> Arc {
  Arc {
    adjacent_squared: signed_square(a.dot(b)),
    hypotenuse_squared: a.length_squared().mul(b.length_squared()),
  }
}

fn signed_square(n: Integer) -> Integer { n.mul(n.abs()) }

pub fn Arc.is_below(self, other: Arc) -> Bool {
  mine = @adjacent_squared.mul(other.hypotenuse_squared)
  theirs = other.adjacent_squared.mul(@hypotenuse_squared)
  mine.compare(theirs) > 0
}

pub fn smallest(arcs: [Arc]) -> Arc {
  require not arcs.is_empty()

  var least = 0
  for at in 1..arcs.size {
    if arcs[at].is_below(arcs[least]) { least = at }
  }

  arcs[least]
}

pub fn largest(arcs: [Arc]) -> Arc {
  require not arcs.is_empty()

  var most = 0
  for at in 1..arcs.size {
    if arcs[most].is_below(arcs[at]) { most = at }
  }

  arcs[most]
}

// Returns -1, 0 or 1, as a + b is less than, equal to or more than `total`. Neither a nor b may be
// over 90°.
pub fn compare_sum(a: Arc, b: Arc, total: Arc) -> Int {
  require a.adjacent_squared.sign() >= 0, b.adjacent_squared.sign() >= 0

  // The cosine of a + b is cos a cos b - sin a sin b. These are the squares of its two terms and of
  // the total's cosine, over one denominator.
  cosines = a.adjacent_squared.mul(b.adjacent_squared).mul(total.hypotenuse_squared)
  sines = a.opposite_squared().mul(b.opposite_squared()).mul(total.hypotenuse_squared)
  target = total.adjacent_squared.mul(a.hypotenuse_squared.mul(b.hypotenuse_squared))
  -compare_roots(cosines, sines, target)
}

fn Arc.opposite_squared(self) -> Integer { @hypotenuse_squared.sub(@adjacent_squared) }

// Returns the sign of √x - √y - √z, where a negative z stands for -√|z|. Squaring twice leaves no
// roots.
fn compare_roots(x: Integer, y: Integer, z: Integer) -> Int {
  (sum, product) = (x.add(y), x.mul(y).mul_int(4))
  if x.compare(y) >= 0 {
    signed_square(sum.sub(z)).compare(product)
  } else {
    product.compare(signed_square(sum.add(z)))
  }
}

// This is only a guess, and mustn't decide anything.
pub fn Arc.rough_degrees(self) -> F64 {
  ratio = @adjacent_squared.divide_to_float(@hypotenuse_squared) else panic("a cosine is at most 1")
  size = ratio.abs().sqrt()
  (if ratio < 0.0 { -size } else { size }).acos().to_degrees()
}
