import ./hull
import ./shapes { box }
import ./space { Point }

fn judged(text: Str) -> JudgedSlope {
  JudgedSlope(Slope.read(text) else panic("that's a slope"), none)
}

// The center is 20 above a base that ends where x is 40.
fn with_center_at(x: Int) -> Pose { pose.on(hull.build(box(40, 60, 100))[1], Point(x, 30, 20)) }

test "a pose fails at exactly its tipping slope, uphill or down" {
  sign = each("", "-")
  expect survives(with_center_at(20), judged("{sign}44.999999999"))
  expect not survives(with_center_at(20), judged("{sign}45"))
  expect survives(with_center_at(30), judged("{sign}49.999999999%"))
  expect not survives(with_center_at(30), judged("{sign}50%"))
}

test "only a stable pose survives a level belt" {
  expect survives(with_center_at(39), judged("0"))
  expect not survives(with_center_at(each(40, 41)), judged("0"))
}

test "one failed slope refuses a pose, wherever it's listed" {
  var slopes = ["5", "-44", "20%"].map(text => judged(text))
  expect approves(with_center_at(20), slopes)

  slopes.insert(each(0..4), judged("-46"))
  expect not approves(with_center_at(20), slopes)
}

expect not approves(with_center_at(20), [])
