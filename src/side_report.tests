// Compares the report under --rock with the slow model in side_model.tests.
import random
import ./helpers { MarginGrade, limit_of, margin_of, slopes_of, without_padding }
import ./product { Product }
import ./report { write }
import ./shapes { Unit, leaning_cone }
import ./side_model
import ./space { Point }

type RockGrade = Int where 0 <= it <= 17
type SmallMargin = Int where 0 <= it <= 10

fn expect_the_model_sides(item: Product, rock: RockGrade, grades: [i8], margin: MarginGrade) {
  faces = without_padding(write(item, []))
  (slopes, limit) = (slopes_of(grades), limit_of("{rock}%"))
  expect without_padding(write(item, slopes, limit))
    == faces + "\n" + side_model.ending(item, rock, grades, none)
  expect without_padding(write(item, slopes, limit, margin_of("{margin}%")))
    == faces + "\n" + side_model.ending(item, rock, grades, margin)
}

// Few drawn slopes come near to a side's tipping slope, so these look for one that does.
fn expect_the_model_warnings(item: Product, rock: RockGrade, margin: SmallMargin, pick: u8) {
  grades = side_model.close_grades(item, rock, margin)
  if grades.is_empty() { return }
  close = grades[pick % grades.size]
  expect_the_model_sides(item, rock, [close - 1], margin)
  expect_the_model_sides(item, rock, [0, -close, 0], margin)
}

test "the sides match a model on a pebble" (
  seed: u64,
  rock: RockGrade,
  grades: [i8; 2],
  margin: MarginGrade,
) {
  var rng = random.new(seed)
  expect_the_model_sides(Product(shapes.pebble(edit rng), Point(0, 0, 0)), rock, grades, margin)
}

test "the sides match a model on a measured carton" (
  seed: u64,
  unit: Unit,
  rock: RockGrade,
  grades: [i8; 2],
  margin: MarginGrade,
) {
  var rng = random.new(seed)
  item = Product(shapes.measured_carton(edit rng, unit), Point(3, -2, 1))
  expect_the_model_sides(item, rock, grades, margin)
}

test "the sides match a model on a cone with many faces, however it leans" {
  (count, offset) = (each(31, 96), each(0, 1, 4, 12))
  expect_the_model_sides(leaning_cone(count, 250_000 * offset), each(5, 17), [1, -10], 3)
}

test "the sides match a model where poses are equally high, along any axes" (
  seed: u64,
  is_pebble: Bool,
  rock: RockGrade,
  grades: [i8; 2],
) {
  var rng = random.new(seed)
  points = if is_pebble { shapes.pebble(edit rng) } else { shapes.keeled_block(edit rng) }
  item = Product(shapes.along_other_axes(edit rng, points), Point(0, 0, 0))
  expect_the_model_sides(item, rock, grades, 0)
}

test "a pebble's warning starts at the grade that a model gives" (
  seed: u64,
  rock: RockGrade,
  margin: SmallMargin,
  pick: u8,
) {
  var rng = random.new(seed)
  expect_the_model_warnings(Product(shapes.pebble(edit rng), Point(0, 0, 0)), rock, margin, pick)
}

test "a measured carton's warning starts at the grade that a model gives" (
  seed: u64,
  rock: RockGrade,
  margin: SmallMargin,
  pick: u8,
) {
  var rng = random.new(seed)
  item = Product(shapes.measured_carton(edit rng, :coarse), Point(3, -2, 1))
  expect_the_model_warnings(item, rock, margin, pick)
}
