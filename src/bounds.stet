// Compares angles with a number of degrees, with no rounding. An arc can't hold most degrees, so
// they're kept between two arcs, which are brought closer until a comparison is settled.
import big { Integer }
import ./angle { Amount, Degrees, Hundredths }
import ./arc { Arc }
import ./rounding

// The two cosines have `bits` binary places.
pub type Bounds { degrees: Degrees, bits: Size, low: Arc, high: Arc }

const first_bits = 128
const first_pi = scaled_pi(first_bits)

pub fn Bounds.new(degrees: Degrees, bits: Size = first_bits) -> Bounds {
  if rounding.is_exact(degrees) {
    exact = arc.of(rounding.angle_of(degrees))
    return Bounds { degrees, bits, low: exact, high: exact }
  }

  pi = if bits == first_bits { first_pi } else { scaled_pi(bits) }
  cosine = scaled_cosine(divide(pi.mul_int(degrees.units), 180_000_000_000), bits)

  // Each term of each series is off by a unit or two, which comes to less than half of this.
  slack = 16 * bits
  Bounds {
    degrees,
    bits,
    low: of_cosine(cosine.add_int(slack), bits),
    high: of_cosine(cosine.sub_int(slack), bits),
  }
}

// Whether the degrees pass a test that's passed by every angle up to some limit. The limit may be
// an arc, or the difference of two. Neither can equal degrees that an arc can't hold (Niven's
// theorem), so this always ends.
pub fn Bounds.pass(self, test: fn(Arc) -> Bool) -> Bool {
  if not test(@low) { return false }
  if test(@high) { return true }
  Bounds(@degrees, 2 * @bits).pass(test)
}

// Returns the first hundredth of a degree that fails such a test, or 90 if none does. The search
// starts from `guess`, which only affects its speed.
pub fn first_to_fail(guess: F64, test: fn(Arc) -> Bool) -> Hundredths {
  var count = (guess * 100.0).ceil().to_int_clamped(0, 90_00)
  while count < 90_00 and of_hundredths(count).pass(test) { count += 1 }
  while count > 0 and not of_hundredths(count - 1).pass(test) { count -= 1 }
  Hundredths.units(count)
}

fn of_hundredths(count: Int) -> Bounds { Bounds(Amount.units(count * 10_000_000)) }

fn of_cosine(scaled: Integer, bits: Size) -> Arc {
  Arc { adjacent_squared: scaled.mul(scaled), hypotenuse_squared: scaled_one(2 * bits) }
}

// A scaled number is multiplied by 2 to the power of `bits`.
fn scaled_one(bits: Size) -> Integer { Integer.from_int(1).shl(bits) }

// This is Machin's formula.
fn scaled_pi(bits: Size) -> Integer {
  scaled_arccotangent(5, bits).mul_int(16).sub(scaled_arccotangent(239, bits).mul_int(4))
}

// arccot x = 1/x - 1/3x³ + 1/5x⁵ - …
fn scaled_arccotangent(x: Int, bits: Size) -> Integer {
  var sum = Integer.from_int(0), power = divide(scaled_one(bits), x), n = 1
  while not power.is_zero() {
    sum = sum.add(divide(power, n))
    power = divide(power, -x * x)
    n += 2
  }

  sum
}

// cos x = 1 - x²/2! + x⁴/4! - …
fn scaled_cosine(radians: Integer, bits: Size) -> Integer {
  square = radians.mul(radians).shr(bits)
  var sum = Integer.from_int(0), term = scaled_one(bits), n = 1
  while not term.is_zero() {
    sum = sum.add(term)
    term = divide(term.mul(square).shr(bits), -n * (n + 1))
    n += 2
  }

  sum
}

// Rounds toward 0, so that a series' terms run out whatever their signs.
fn divide(n: Integer, divisor: Int) -> Integer {
  n.div_rem_truncated(Integer.from_int(divisor))?.quotient else panic("no divisor is 0")
}
