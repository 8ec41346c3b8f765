import ./gradient { Gradient }
import ./helpers { limit_of }

fn allows(text: Str, rise: Int, run: Int) -> Bool {
  limit_of(text).allows(arc.of(Gradient(rise, run).angle()))
}

test "a limit on rocking is written like a slope, from 0° to 10°" {
  for text in ["0", "-0", "0%", "0.000000001", "2°", "10", "1e1", "17.63269807%"] {
    expect RockLimit.read(text) is not none
  }

  for text in ["", "%", "-1", "-0.000000001%", "10.000000001", "17.632698071%", "1.0000000001"] {
    expect RockLimit.read(text) is none
  }
}

test "a lean of exactly the limit is allowed" {
  expect allows("2%", 2, 100) and not allows("2%", 2 * 10.pow(16) + 1, 10.pow(18))
  expect allows("0", 0, 1) and not allows("0", 1, Int.max_value())
}

// The tangent of 10° is 0.1763269807084649734.
test "a limit in degrees isn't rounded either way" {
  expect allows("10", 176_326_980_708_464_973, 10.pow(18))
  expect not allows("10", 176_326_980_708_464_974, 10.pow(18))
}
