// Small helpers that several modules' tests use.
import ./angle { Amount, Angle, Degrees }
import ./conveyor { JudgedSlope }
import ./hull { Edge }
import ./margin { Margin }
import ./pose { Pose }
import ./product { Product }
import ./rock_limit { RockLimit }
import ./slope { Slope }

pub type MarginGrade = Int where 0 <= it <= 100

pub fn slope_of(text: Str) -> Slope { Slope.read(text) else panic("that's a slope") }

pub fn slopes_of(grades: [i8]) -> List<Slope> { grades.map(grade => slope_of("{grade}%")) }

pub fn margin_of(text: Str) -> Margin { Margin.read(text) else panic("that's a margin") }

pub fn limit_of(text: Str) -> RockLimit {
  RockLimit.read(text) else panic("that's an angle to rock by")
}

pub fn without_margin(text: Str) -> JudgedSlope { JudgedSlope(slope_of(text), none) }

pub fn are_equal(a: Angle, b: Angle) -> Bool { not a.is_below(b) and not b.is_below(a) }

// Generated amounts lean toward the ends, so this spreads them out.
pub fn spread_degrees(bits: u64) -> Degrees {
  Amount.units(Int((bits *% 0x9e37_79b9_7f4a_7c15) % 90_000_000_000))
}

pub fn poses_of(item: Product) -> List<Pose> { item.faces.map(face => pose.on(face, item.center)) }

// Names an edge by its corners, apart from the code that does so for the report.
pub fn ends(edge: Edge) -> Text { "{edge.start.number}-{edge.end.number}" }

// One face mustn't widen the rows of the others, or the report could grow as the square of the
// product. So no line may have more padding than fits on a screen.
pub fn without_padding(report: Str) -> Text {
  var printed = ""
  for line in report.lines() {
    unpadded = line.words().list().join(" ")
    expect line.size - unpadded.size < 80
    printed.add("{unpadded}\n")
  }

  printed
}
