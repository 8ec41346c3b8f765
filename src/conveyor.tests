import ./hull
import ./shapes { box }
import ./space { Point }

fn slope(text: Str) -> Slope { Slope.read(text) else panic("that's a slope") }

// The center is 20 above a base that ends where x is 40.
fn with_center_at(x: Int) -> Pose { pose.on(hull.build(box(40, 60, 100))[1], Point(x, 30, 20)) }

test "a slope is degrees or a grade" {
  expect slope("12.50").label == "12.5°" and slope("-10°").label == "-10°"
  expect slope("250%").label == "250%" and slope("0").label == "0°" and slope("1e1").label == "10°"
  expect Slope.read(each("", "%", "°", "5°%", "steep", "90", "-90", "1.0000000001")) is none
}

test "a slope is printed as its label" { expect "{slope("+007.250")}" == "7.25°" }

test "a grade and degrees are judged on one scale" {
  expect rounding.floor_degrees(slope("100%").angle) == 45
    and not slope("45").angle.is_below(slope("100%").angle)

  // The tangent of 10° is 0.176326980708...
  sign = each("", "-")
  expect slope("17.632698070%").angle.is_below(slope("{sign}10").angle)
  expect slope("{sign}10").angle.is_below(slope("17.632698071%").angle)
}

test "any amount is read or refused, and reads back from its label" (amount: Amount) {
  for text in ["{amount}", "{amount}%"] {
    given = Slope.read(text) else continue
    expect Slope.read(given.label) == given
  }
}

test "a pose fails at exactly its tipping slope, uphill or down" {
  sign = each("", "-")
  expect survives(with_center_at(20), slope("{sign}44.999999999"))
  expect not survives(with_center_at(20), slope("{sign}45"))
  expect survives(with_center_at(30), slope("{sign}49.999999999%"))
  expect not survives(with_center_at(30), slope("{sign}50%"))
}

test "only a stable pose survives a level belt" {
  expect survives(with_center_at(39), slope("0"))
  expect not survives(with_center_at(each(40, 41)), slope("0"))
}

test "one failed slope refuses a pose, wherever it's listed" {
  var slopes = ["5", "-44", "20%"].map(text => slope(text))
  expect approves(with_center_at(20), slopes)

  slopes.insert(each(0..4), slope("-46"))
  expect not approves(with_center_at(20), slopes)
}

expect not approves(with_center_at(20), [])
