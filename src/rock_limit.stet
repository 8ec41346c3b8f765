// The option --rock: how far a product may rock, and still count as lying on the same side. How far
// a group of faces really does rock is in rocking.stet.
import ./angle { Amount }
import ./arc { Arc }
import ./bounds { Bounds }
import ./gradient
import ./slope { Slope }

pub type RockLimit { label: Text, largest_lean: Lean }

// Unlike a slope, this can't be rounded either way, since taking one more face or one fewer can
// each get a side approved.
type Lean = degrees(Bounds) | grade(Arc)

const max_degrees: Amount = 10
const max_grade: Amount = 17.632698070  // The tangent of 10° is 0.176326980708...

pub RockLimit is Shown {
  fn text(self) -> Text { @label }
}

pub RockLimit is FromText {
  misfit = "must be from 0 to 10 degrees (1.5) or a grade in that range (2%), with at most 9 decimal places"

  fn read(text: Str) -> RockLimit? {
    largest_lean: Lean = match try Slope.read(text) {
      :degrees(degrees) if 0 <= degrees <= max_degrees => :degrees(Bounds(degrees))
      :grade(grade) if 0 <= grade <= max_grade => :grade(arc.of(gradient.of_grade(grade).angle()))
      else => return none
    }

    RockLimit { label: text, largest_lean }
  }
}

pub fn RockLimit.allows(self, lean: Arc) -> Bool {
  match @largest_lean {
    :degrees(limit) => not limit.pass(it => it.is_below(lean))
    :grade(limit) => not limit.is_below(lean)
  }
}
