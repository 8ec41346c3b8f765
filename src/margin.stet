// A safety margin, which is added to each belt slope to allow for jolts, starts and stops.
import ./angle { Amount, Angle, Degrees, Typed }
import ./conveyor { Slope }
import ./gradient { Gradient }
import ./ideal
import ./rounding

pub type Margin { pub readonly slope: Slope }

pub Margin is Shown {
  fn text(self) -> Text { @slope.label }
}

pub Margin is FromText {
  misfit =
    "must be from 0 to 45 degrees (2.5) or a grade from 0% to 100%, with at most 9 decimal places"

  fn read(text: Str) -> Margin? {
    claim match Slope.read(text) {
      some(slope) if is_in_range(slope.typed) => result is some(margin) and margin.slope == slope
      else => result is none
    }

    slope = try Slope.read(text)
    match slope.typed {
      :degrees(degrees) if 0 <= degrees <= 45 => Margin { slope }
      :grade(grade) if 0 <= grade <= 100 => Margin { slope }
      else => none
    }
  }
}

spec fn is_in_range(typed: Typed) -> Bool {
  (typed is :degrees(degrees) and 0 <= degrees <= 45)
    or (typed is :grade(grade) and 0 <= grade <= 100)
}

// Returns the slopes as they're judged.
pub fn add_to_each(margin: Margin?, slopes: [Slope]) -> List<Slope> {
  claim result.size == slopes.size
  claim every i, slope in slopes {
    result[i] == if margin is some(extra) { extra.add_to(slope) } else { slope }
  }

  slopes.map(slope => if margin is some(extra) { extra.add_to(slope) } else { slope })
}

// The slope keeps its label, and is judged at the sum of the two angles.
pub fn Margin.add_to(self, slope: Slope) -> Slope {
  claim result.label == slope.label and result.angle == sum(slope.typed, @slope.typed)

  Slope { ..slope, angle: sum(slope.typed, @slope.typed) }
}

// A sum of 90° or more is judged as a right angle, which nothing survives.
fn sum(a: Typed, b: Typed) -> Angle {
  claim match (in_degrees(a), in_degrees(b)) {
    (some(first), some(second)) if first + second >= 90 => result.value().is_right()
    (some(first), some(second)) => result == rounding.angle_of(first + second)
    else => result.value().is_sum_of(as_gradient(a).value(), as_gradient(b).value())
  }

  // Degrees are added before they're rounded, so that 12° and 3° are judged just as 15° is.
  if in_degrees(a) is some(first) and in_degrees(b) is some(second) {
    return if first + second < 90 { rounding.angle_of(first + second) } else { angle.right() }
  }

  gradient.sum(as_gradient(a), as_gradient(b))
}

// Let the belt lean from a face's normal by up to the slope, and let a jolt turn gravity by up to
// the margin more, each in any direction. Gravity is then within the angle that's judged, and
// what's proved of an approved pose or side holds within that. (Two angles in degrees are
// simply judged as their sum is.)
pub proof fn allows_for_a_jolt(
  margin: Margin,
  slope: Slope,
  judged: ideal.Angle,
  normal: ideal.Vector,
  steady: ideal.Vector,
  jolted: ideal.Vector,
) {
  spec (belt, jolt) = (as_gradient(slope.typed).value(), as_gradient(margin.slope.typed).value())

  require margin.add_to(slope) returns _ and judged == margin.add_to(slope).angle.value()
  require in_degrees(slope.typed) is none or in_degrees(margin.slope.typed) is none
  require steady.is_within(belt, normal), jolted.is_within(jolt, steady)

  claim judged.is_right() or jolted.is_within(judged, normal)

  ideal.leans_add(jolted, steady, normal, belt, jolt, judged)
}

// 0% and 100% are the only grades that a decimal number of degrees can name.
fn in_degrees(typed: Typed) -> Degrees? {
  claim if typed is :degrees(degrees) { result is some(size) and size.units == degrees.units.abs() }
  claim if typed is :grade(grade) {
    (result is none) == (grade != 0 and grade != 100 and grade != -100)
  }

  claim if typed is :grade(grade) and result is some(size) {
    (size == 0 or size == 45) and rounding.is_at_least(gradient.of_grade(grade).angle(), size)
  }

  match typed {
    :degrees(degrees) => degrees.abs()
    :grade(grade) if grade == 0 => 0
    :grade(grade) if grade == 100 or grade == -100 => 45
    :grade(_) => none
  }
}

fn as_gradient(typed: Typed) -> Gradient {
  claim match typed {
    :degrees(degrees) => result == rounding.gradient_of(degrees.abs())
    :grade(grade) => result.value() == ideal.grade(grade.units)
  }

  match typed {
    :degrees(degrees) => rounding.gradient_of(degrees.abs())
    :grade(grade) => gradient.of_grade(grade)
  }
}
