// A slope as the user types it. The angles of --margin and --rock are written in the same way.
import ./angle { Amount, Angle }
import ./gradient
import ./ideal
import ./rounding

// A negative slope is a decline.
pub type Slope = degrees(SignedDegrees) | grade(Amount)
pub type SignedDegrees = Amount where -90 < it < 90

pub Slope is Shown {
  fn text(self) -> Text { @label() }
}

pub Slope is FromText {
  misfit = "must be degrees under 90 (12.5) or a grade (20%), with at most 9 decimal places"

  fn read(text: Str) -> Slope? {
    claim if text.strip_suffix("%") is some(number) {
      match Amount.read(number) {
        some(grade) => result is some(slope) and slope == :grade(grade)
        none => result is none
      }
    } else {
      match Amount.read(text.trim_suffix("°")) {
        some(degrees) if -90 < degrees < 90 => result is some(slope) and slope == :degrees(degrees)
        else => result is none
      }
    }

    if text.strip_suffix("%") is some(number) { return :grade(try Amount.read(number)) }
    degrees = try Amount.read(text.trim_suffix("°"))
    :degrees(try SignedDegrees.of(degrees))
  }
}

pub fn Slope.label(self) -> Text {
  claim if self is :degrees(degrees) { result == "{shortest(degrees)}°" }
  claim if self is :grade(grade) { result == "{shortest(grade)}%" }

  match self {
    :degrees(degrees) => "{shortest(degrees)}°"
    :grade(grade) => "{shortest(grade)}%"
  }
}

fn shortest(amount: Amount) -> Text { amount.text().without_trailing_zeros() }

// A product may face any way on the belt, so a decline has the same angle as an incline.
pub fn Slope.angle(self) -> Angle {
  claim if self is :degrees(degrees) {
    rounding.is_at_least(result, degrees.abs()) and result == rounding.angle_of(degrees.abs())
  }

  claim if self is :grade(grade) { result.value() == ideal.grade(grade.units) }

  match self {
    :degrees(degrees) => rounding.angle_of(degrees.abs())
    :grade(grade) => gradient.of_grade(grade).angle()
  }
}
