// Belt slopes, and which poses get through them.
import ./angle { Amount, Angle, Degrees, Typed }
import ./gradient
import ./hull { Face }
import ./ideal
import ./pose { Pose, Tipping }
import ./rounding
import ./space { Point }

// `angle` is what the slope is judged at, which a margin makes steeper than what was typed. A
// product may face any way on the belt, so a decline has the same angle as an incline.
pub data Slope { label: Text, typed: Typed, angle: Angle }

pub Slope is Shown {
  fn text(self) -> Text { @label }
}

pub Slope is FromText {
  misfit = "must be degrees under 90 (12.5) or a grade (20%), with at most 9 decimal places"

  fn read(text: Str) -> Slope? {
    claim if text.strip_suffix("%") is some(number) {
      match Amount.read(number) {
        none => result is none
        some(grade) => result is some(slope)
          and slope.angle.value() == ideal.grade(grade.units)
          and slope.label == "{shortest(grade)}%"
          and slope.typed == :grade(grade)
      }
    }

    claim if text.strip_suffix("%") is none {
      match Amount.read(text.trim_suffix("°")) {
        some(degrees) if -90 < degrees < 90 => result is some(slope)
          and rounding.is_at_least(slope.angle, degrees.abs())
          and slope.angle == rounding.angle_of(degrees.abs())
          and slope.label == "{shortest(degrees)}°"
          and slope.typed == :degrees(degrees)
        else => result is none
      }
    }

    typed = try angle.read(text)
    match typed {
      :grade(grade) => Slope {
        label: "{shortest(grade)}%",
        typed,
        angle: gradient.of_grade(grade).angle(),
      }
      :degrees(degrees) if -90 < degrees < 90 => Slope {
        label: "{shortest(degrees)}°",
        typed,
        angle: rounding.angle_of(degrees.abs()),
      }
      :degrees(_) => none
    }
  }
}

fn shortest(amount: Amount) -> Text { amount.text().without_trailing_zeros() }

// At exactly its tipping slope a product balances on an edge, which doesn't count.
pub fn survives(standing: Pose, slope: Slope) -> Bool {
  claim result
    == (standing is :stable(tipping) and slope.angle.value().is_below(tipping.slope.value()))
  claim if slope.angle.value().is_right() { not result }

  standing is :stable(tipping) and slope.angle.is_below(tipping.slope)
}

// With no slopes nothing has been checked, so nothing is approved.
pub fn approves(standing: Pose, slopes: [Slope]) -> Bool {
  claim result == (slopes.size > 0 and every slope in slopes { survives(standing, slope) })

  not slopes.is_empty() and slopes.all(slope => survives(standing, slope))
}

// An approved pose doesn't topple. Let gravity lean from the face's normal in any direction, by as
// much as any listed slope: the product's weight still holds it back from every edge.
pub proof fn approved_pose_never_topples(
  face: Face,
  center: Point,
  slopes: [Slope],
  slope: Slope,
  gravity: ideal.Vector,
) {
  require approves(pose.on(face, center), slopes), slopes.has(slope)
  require gravity.is_within(slope.angle.value(), face.plane.normal.value())

  claim every edge in face.edges { gravity.dot(pose.pivot_normal(edge, center)) > 0 }

  standing = pose.on(face, center)
  prove survives(standing, slope)
  if standing is :stable(tipping) { stays_on_its_face(face, center, tipping, slope, gravity) }
}

pub proof fn stays_on_its_face(
  face: Face,
  center: Point,
  tipping: Tipping,
  slope: Slope,
  gravity: ideal.Vector,
) {
  require pose.is_strictly_inside(face, center), pose.is_weakest(tipping, face, center)
  require slope.angle.value().is_below(tipping.slope.value())
  require gravity.is_within(slope.angle.value(), face.plane.normal.value())

  claim every edge in face.edges { gravity.dot(pose.pivot_normal(edge, center)) > 0 } by {
    ideal.stays_on_its_side(
      gravity,
      face.plane.normal.value(),
      pose.pivot_normal(edge, center),
      slope.angle.value(),
      tipping.slope.value(),
    )
  }
}
