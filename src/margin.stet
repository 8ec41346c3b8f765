// A safety margin, which is added to each belt slope to allow for jolts, starts and stops.
import ./angle { Amount, Angle, Degrees, Typed }
import ./conveyor { Slope }
import ./gradient { Gradient }

pub type Margin { pub readonly slope: Slope }

pub Margin is Shown {
  fn text(self) -> Text { @slope.label }
}

pub Margin is FromText {
  misfit =
    "must be from 0 to 45 degrees (2.5) or a grade from 0% to 100%, with at most 9 decimal places"

  fn read(text: Str) -> Margin? {
    slope = try Slope.read(text)
    match slope.typed {
      :degrees(degrees) if 0 <= degrees <= 45 => Margin { slope }
      :grade(grade) if 0 <= grade <= 100 => Margin { slope }
      else => none
    }
  }
}

// Returns the slopes as they're judged.
pub fn add_to_each(margin: Margin?, slopes: [Slope]) -> List<Slope> {
  slopes.map(slope => if margin is some(extra) { extra.add_to(slope) } else { slope })
}

// The slope keeps its label, and is judged at the sum of the two angles.
pub fn Margin.add_to(self, slope: Slope) -> Slope {
  Slope { ..slope, angle: sum(slope.typed, @slope.typed) }
}

// A sum of 90° or more is judged as a right angle, which nothing survives.
fn sum(a: Typed, b: Typed) -> Angle {
  // Degrees are added before they're rounded, so that 12° and 3° are judged just as 15° is.
  if in_degrees(a) is some(first) and in_degrees(b) is some(second) {
    return if first + second < 90 { angle.of_degrees(first + second) } else { angle.right() }
  }

  gradient.sum(as_gradient(a), as_gradient(b))
}

// 0% and 100% are the only grades that a decimal number of degrees can name.
fn in_degrees(typed: Typed) -> Degrees? {
  match typed {
    :degrees(degrees) => degrees.abs()
    :grade(grade) if grade == 0 => 0
    :grade(grade) if grade == 100 or grade == -100 => 45
    :grade(_) => none
  }
}

fn as_gradient(typed: Typed) -> Gradient {
  match typed {
    :degrees(degrees) => gradient.of_degrees(degrees.abs())
    :grade(grade) => gradient.of_grade(grade)
  }
}
