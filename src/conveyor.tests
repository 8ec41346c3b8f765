import ./helpers { without_margin }
import ./hull
import ./shapes { box }
import ./space { Point }

// The center is 20 above a base that ends where x is 40.
fn with_center_at(x: Int) -> Pose { pose.on(hull.build(box(40, 60, 100))[1], Point(x, 30, 20)) }

test "a pose fails at exactly its tipping slope, uphill or down" {
  sign = each("", "-")
  expect survives(with_center_at(20), without_margin("{sign}44.999999999"))
  expect not survives(with_center_at(20), without_margin("{sign}45"))
  expect survives(with_center_at(30), without_margin("{sign}49.999999999%"))
  expect not survives(with_center_at(30), without_margin("{sign}50%"))
}

test "only a stable pose survives a level belt" {
  expect survives(with_center_at(39), without_margin("0"))
  expect not survives(with_center_at(each(40, 41)), without_margin("0"))
}

test "one failed slope refuses a pose, wherever it's listed" {
  var slopes = ["5", "-44", "20%"].map(without_margin)
  expect approves(with_center_at(20), slopes)

  slopes.insert(each(0..4), without_margin("-46"))
  expect not approves(with_center_at(20), slopes)
}

expect not approves(with_center_at(20), [])
