import ./helpers { slope_of }

test "a slope is degrees or a grade" {
  expect slope_of("12.50").label() == "12.5°" and slope_of("-10°").label() == "-10°"
  expect slope_of("250%").label() == "250%"
    and slope_of("0").label() == "0°"
    and slope_of("1e1").label() == "10°"
  expect Slope.read(each("", "%", "°", "5°%", "steep", "90", "-90", "1.0000000001")) is none
}

test "a slope is printed as its label" { expect "{slope_of("+007.250")}" == "7.25°" }

test "a grade and degrees are judged on one scale" {
  expect rounding.floor_degrees(slope_of("100%").angle()) == 45
    and not slope_of("45").angle().is_below(slope_of("100%").angle())

  // The tangent of 10° is 0.176326980708...
  sign = each("", "-")
  expect slope_of("17.632698070%").angle().is_below(slope_of("{sign}10").angle())
  expect slope_of("{sign}10").angle().is_below(slope_of("17.632698071%").angle())
}

test "any amount is read or refused, and reads back from its label" (amount: Amount) {
  for text in ["{amount}", "{amount}%"] {
    given = Slope.read(text) else continue
    expect Slope.read(given.label()) == given
  }
}
