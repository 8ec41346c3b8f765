// Belt slopes as they're judged, and which poses get through them.
import ./angle { Angle }
import ./hull { Face }
import ./ideal
import ./margin { Margin }
import ./pose { Pose, Tipping }
import ./slope { Slope }
import ./space { Point }

// `angle` includes any margin, and `label` shows the slope as it was given.
pub type JudgedSlope { pub readonly label: Text, pub readonly angle: Angle }

pub fn JudgedSlope.new(given: Slope, margin: Margin?) -> JudgedSlope {
  claim result.label == given.label()
  claim result.angle == if margin is some(extra) { extra.add_to(given) } else { given.angle() }

  JudgedSlope {
    label: given.label(),
    angle: if margin is some(extra) { extra.add_to(given) } else { given.angle() },
  }
}

pub fn judged_slopes(given: [Slope], margin: Margin?) -> List<JudgedSlope> {
  claim result.size == given.size
  claim every i, slope in given { result[i] == JudgedSlope(slope, margin) }

  List.filled_by(given.size, i => JudgedSlope(given[i], margin))
}

// At exactly its tipping slope a product balances on an edge, which doesn't count.
pub fn survives(standing: Pose, slope: JudgedSlope) -> Bool {
  claim result
    == (standing is :stable(tipping) and slope.angle.value().is_below(tipping.slope.value()))
  claim if slope.angle.value().is_right() { not result }

  standing is :stable(tipping) and slope.angle.is_below(tipping.slope)
}

// With no slopes nothing has been checked, so nothing is approved.
pub fn approves(standing: Pose, slopes: [JudgedSlope]) -> Bool {
  claim result == (slopes.size > 0 and every slope in slopes { survives(standing, slope) })

  not slopes.is_empty() and slopes.all(slope => survives(standing, slope))
}

// An approved pose doesn't topple. Let gravity lean from the face's normal in any direction, by as
// much as any slope with its margin: the product's weight still holds it back from every edge.
pub proof fn approved_pose_never_topples(
  face: Face,
  center: Point,
  slopes: [JudgedSlope],
  slope: JudgedSlope,
  gravity: ideal.Vector,
) {
  require approves(pose.on(face, center), slopes), slopes.has(slope)
  require gravity.is_within(slope.angle.value(), face.plane.normal.value())

  claim every edge in face.edges { gravity.dot(pose.pivot_normal(edge, center)) > 0 }

  standing = pose.on(face, center)
  prove survives(standing, slope)
  if standing is :stable(tipping) { stays_on_its_face(face, center, tipping, slope, gravity) }
}

pub proof fn stays_on_its_face(
  face: Face,
  center: Point,
  tipping: Tipping,
  slope: JudgedSlope,
  gravity: ideal.Vector,
) {
  require pose.is_strictly_inside(face, center), pose.is_weakest(tipping, face, center)
  require slope.angle.value().is_below(tipping.slope.value())
  require gravity.is_within(slope.angle.value(), face.plane.normal.value())

  claim every edge in face.edges { gravity.dot(pose.pivot_normal(edge, center)) > 0 } by {
    ideal.stays_clear_of_plane(
      gravity,
      face.plane.normal.value(),
      pose.pivot_normal(edge, center),
      slope.angle.value(),
      tipping.slope.value(),
    )
  }
}
