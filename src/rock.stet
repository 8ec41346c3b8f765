// How far a product may rock, and still count as lying on the same side.
import ./angle { Amount }
import ./arc { Arc }
import ./bounds { Bounds }
import ./gradient
import ./slope { Slope }

pub type Rock { label: Text, limit: Limit }

// Unlike a slope, this can't be rounded either way, since taking one more face or one fewer can
// each get a side approved.
type Limit = degrees(Bounds) | grade(Arc)

const max_degrees: Amount = 10
const max_grade: Amount = 17.632698070  // The tangent of 10° is 0.176326980708...

pub Rock is Shown {
  fn text(self) -> Text { @label }
}

pub Rock is FromText {
  misfit = "must be from 0 to 10 degrees (1.5) or a grade in that range (2%), with at most 9 decimal places"

  fn read(text: Str) -> Rock? {
    limit: Limit = match try Slope.read(text) {
      :degrees(degrees) if 0 <= degrees <= max_degrees => :degrees(Bounds(degrees))
      :grade(grade) if 0 <= grade <= max_grade => :grade(arc.of(gradient.of_grade(grade).angle()))
      else => return none
    }

    Rock { label: text, limit }
  }
}

pub fn Rock.allows(self, lean: Arc) -> Bool {
  match @limit {
    :degrees(limit) => not limit.pass(it => it.is_below(lean))
    :grade(limit) => not limit.is_below(lean)
  }
}
