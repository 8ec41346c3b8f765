fn slope(text: Str) -> Slope { Slope.read(text) else panic("that's a slope") }

test "a slope is degrees or a grade" {
  expect slope("12.50").label() == "12.5°" and slope("-10°").label() == "-10°"
  expect slope("250%").label() == "250%"
    and slope("0").label() == "0°"
    and slope("1e1").label() == "10°"
  expect Slope.read(each("", "%", "°", "5°%", "steep", "90", "-90", "1.0000000001")) is none
}

test "a slope is printed as its label" { expect "{slope("+007.250")}" == "7.25°" }

test "a grade and degrees are judged on one scale" {
  expect rounding.floor_degrees(slope("100%").angle()) == 45
    and not slope("45").angle().is_below(slope("100%").angle())

  // The tangent of 10° is 0.176326980708...
  sign = each("", "-")
  expect slope("17.632698070%").angle().is_below(slope("{sign}10").angle())
  expect slope("{sign}10").angle().is_below(slope("17.632698071%").angle())
}

test "any amount is read or refused, and reads back from its label" (amount: Amount) {
  for text in ["{amount}", "{amount}%"] {
    given = Slope.read(text) else continue
    expect Slope.read(given.label()) == given
  }
}
