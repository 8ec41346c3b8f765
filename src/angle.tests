test "an exact angle keeps its value, and any other is rounded down" {
  expect of_gradient(0, 7).floor_degrees() == 0
  expect of_squares(5, 15).floor_degrees() == 30
  expect of_gradient(7, 7).floor_degrees() == 45
  expect of_squares(15, 5).floor_degrees() == 60
  expect of_gradient(1, 2).floor_degrees() == 26.56  // 26.565°
  expect of_gradient(Int.max_value() - 1, Int.max_value()).floor_degrees() == 44.99
  expect of_gradient(Int.min_value(), 1).floor_degrees() == 89.99
}

// The tangents, times 10^18 and rounded down, are 2 - √3, √2 - 1, √(5 - 2√5) and 2 + √3.
test "degrees are rounded up, and only just" {
  known: List<(Degrees, Int)> = [
    (15, 267_949_192_431_122_706),
    (22.5, 414_213_562_373_095_048),
    (36, 726_542_528_005_360_885),
    (75, 3_732_050_807_568_877_293),
  ]
  for (degrees, rise) in known {
    expect of_gradient(rise + 1, 10.pow(18)).is_below(of_degrees(degrees))
    expect of_degrees(degrees).is_below(of_gradient(rise + rise / 10.pow(13), 10.pow(18)))
  }
}

test "the smallest step in degrees gives a steeper angle" (degrees: Degrees) {
  for lower in [degrees, 0, 29.999999999, 30, 44.999999999, 45, 59.999999999, 60, 89.999999998] {
    higher = Degrees.of(lower + Amount.units(1)) else continue
    expect of_degrees(lower).is_below(of_degrees(higher))
  }
}

test "degrees agree with the arctangent" (rise: u16, run: u16) {
  exact = F64(rise).atan2(F64(run) + 1.0).to_degrees()
  shown = F64(of_gradient(rise, Int(run) + 1).floor_degrees().units) / 100.0
  expect exact - 0.01 < shown <= exact
}
