// A safety margin, which is added to each belt slope to allow for jolts, starts and stops.
import ./angle { Angle, Degrees }
import ./gradient { Gradient }
import ./ideal
import ./rounding
import ./slope { Slope }

pub type Margin { pub readonly slope: Slope }

pub Margin is Shown {
  fn text(self) -> Text { @slope.label() }
}

pub Margin is FromText {
  misfit =
    "must be from 0 to 45 degrees (2.5) or a grade from 0% to 100%, with at most 9 decimal places"

  fn read(text: Str) -> Margin? {
    claim match Slope.read(text) {
      some(slope) if is_in_range(slope) => result is some(margin) and margin.slope == slope
      else => result is none
    }

    slope = try Slope.read(text)
    match slope {
      :degrees(degrees) if 0 <= degrees <= 45 => Margin { slope }
      :grade(grade) if 0 <= grade <= 100 => Margin { slope }
      else => none
    }
  }
}

spec fn is_in_range(slope: Slope) -> Bool {
  (slope is :degrees(degrees) and 0 <= degrees <= 45)
    or (slope is :grade(grade) and 0 <= grade <= 100)
}

// Returns the sum of the two angles. A sum of 90° or more is judged as a right angle, which nothing
// survives.
pub fn Margin.add_to(self, slope: Slope) -> Angle {
  claim match (in_degrees(slope), in_degrees(@slope)) {
    (some(first), some(second)) if first + second >= 90 => result.value().is_right()
    (some(first), some(second)) => result == rounding.angle_of(first + second)
    else => result.value().is_sum_of(as_gradient(slope).value(), as_gradient(@slope).value())
  }

  // Degrees are added before they're rounded, so that 12° and 3° are judged just as 15° is.
  if in_degrees(slope) is some(first) and in_degrees(@slope) is some(second) {
    return if first + second < 90 { rounding.angle_of(first + second) } else { angle.right() }
  }

  gradient.sum(as_gradient(slope), as_gradient(@slope))
}

// Let the belt lean from a face's normal by up to the slope, and let a jolt turn gravity by up to
// the margin more, each in any direction. Gravity is then within the angle that's judged, and
// what's proved of an approved pose or side holds within that. (Two angles in degrees are
// simply judged as their sum is.)
pub proof fn allows_for_a_jolt(
  margin: Margin,
  slope: Slope,
  judged: ideal.Angle,
  normal: ideal.Vector,
  steady: ideal.Vector,
  jolted: ideal.Vector,
) {
  spec (belt, jolt) = (as_gradient(slope).value(), as_gradient(margin.slope).value())

  require margin.add_to(slope) returns _ and judged == margin.add_to(slope).value()
  require in_degrees(slope) is none or in_degrees(margin.slope) is none
  require steady.is_within(belt, normal), jolted.is_within(jolt, steady)

  claim judged.is_right() or jolted.is_within(judged, normal)

  ideal.leans_add(jolted, steady, normal, belt, jolt, judged)
}

// 0% and 100% are the only grades that a decimal number of degrees can name.
fn in_degrees(slope: Slope) -> Degrees? {
  claim if slope is :degrees(degrees) { result is some(size) and size.units == degrees.units.abs() }
  claim if slope is :grade(grade) {
    (result is none) == (grade != 0 and grade != 100 and grade != -100)
  }

  claim if slope is :grade(grade) and result is some(size) {
    (size == 0 or size == 45) and rounding.is_at_least(gradient.of_grade(grade).angle(), size)
  }

  match slope {
    :degrees(degrees) => degrees.abs()
    :grade(grade) if grade == 0 => 0
    :grade(grade) if grade == 100 or grade == -100 => 45
    :grade(_) => none
  }
}

fn as_gradient(slope: Slope) -> Gradient {
  claim match slope {
    :degrees(degrees) => result == rounding.gradient_of(degrees.abs())
    :grade(grade) => result.value() == ideal.grade(grade.units)
  }

  match slope {
    :degrees(degrees) => rounding.gradient_of(degrees.abs())
    :grade(grade) => gradient.of_grade(grade)
  }
}
