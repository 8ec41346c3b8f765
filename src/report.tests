import math { tau }
import random
import ./arc
import ./helpers { ends, limit_of, margin_of, poses_of, slope_of }
import ./hull { Edge, Face }
import ./pose { Pose, Tipping }
import ./rounding
import ./shapes { GridPoint, Unit, box }
import ./side_model
import ./space { Point }

// Turns a point about a slanted axis, scales it by 3,000,000,000 and shifts it.
fn moved(p: Point) -> Point {
  scale = 1_000_000_000
  Point(
    scale * (2 * p.x - p.y + 2 * p.z) + 7,
    scale * (2 * p.x + 2 * p.y - p.z) - 11,
    scale * (2 * p.y + 2 * p.z - p.x) + 13,
  )
}

test "the report doesn't depend on the axes, the origin or the unit" (grid: List<GridPoint>) {
  corners = grid.map(spot => spot.point()) + box(2, 2, 2)
  center = Point(1, 1, 1)
  slopes = ["0", "30", "45", "50%"].map(slope_of)
  expect write(Product(corners.map(moved), moved(center)), slopes)
    == write(Product(corners, center), slopes)
}

// Looks for the other face that has both ends of the edge, and doesn't ask the edge.
fn landing(faces: [Face], poses: [Pose], from: Size, edge: Edge) -> Text {
  for at, face in faces {
    numbers = face.corner_numbers()
    if at == from or not numbers.has(edge.start.number) or not numbers.has(edge.end.number) {
      continue
    }

    return match poses[at] {
      :stable(_) => "F{at + 1}"
      :balanced(_) => "F{at + 1} (balanced)"
      :unstable(_) => "F{at + 1} (unstable)"
    }
  }

  panic("an edge joins two faces")
}

fn model_rows(name: Str, edges: [Edge], corners: Str) -> Text {
  var lines = edges.chunks(4).map(group => group.map(ends).join(", "))
  lines[0] = "{name} {lines[0]} {corners}"
  lines.join("\n") + "\n"
}

fn model_section(title: Str, headings: Str, rows: Str) -> Text {
  if rows.is_empty() { "{title}: none\n\n" } else { "{title}:\n{headings}\n{rows}\n" }
}

// Compares with the two angles as they are, and never works out their sum.
fn model_passes(slope: Slope, margin: Margin?, tipping: Tipping) -> Bool {
  extra = margin else return slope.angle().is_below(tipping.slope)
  arc.compare_sum(arc.of(slope.angle()), arc.of(extra.slope.angle()), arc.of(tipping.slope)) < 0
}

// The whole report, with one space between its columns.
fn model_report(item: Product, slopes: [Slope], margin: Margin?) -> Text {
  poses = poses_of(item)
  var stable = "", balanced = "", unstable = "", approved = ""
  var survivors: List<Text> = List.filled(slopes.size, "")
  for at, face in item.faces {
    name = "F{at + 1}"
    corners = face.edges.map(edge => "{edge.start.number}").join(" ")
    match poses[at] {
      :balanced(edges) => balanced.add(model_rows(name, edges, corners))
      :unstable(edges) => unstable.add(model_rows(name, edges, corners))
      :stable(tipping) => {
        falls = tipping.edges.map(edge => "{ends(edge)} {landing(item.faces, poses, at, edge)}")
        stable.add("{name} {rounding.floor_degrees(tipping.slope)}° {falls[0]} {corners}\n")
        for fall in falls[1..] { stable.add("{fall}\n") }

        passes = slopes.map(slope => model_passes(slope, margin, tipping))
        for i in 0..slopes.size {
          if passes[i] { survivors[i].add(" {name}") }
        }

        if not passes.has(false) { approved.add(" {name}") }
      }
    }
  }

  belts = List.filled_by(slopes.size, i => "{slopes[i]}{or_none(survivors[i])}\n").join("")
  with_margin = margin.map(extra => ", with a margin of {extra}") else ""
  model_section("Stable poses", "Face Tips at Over edge Falls onto Corners", stable)
    + model_section("Balanced exactly on an edge", "Face On edge Corners", balanced)
    + model_section("Unstable faces", "Face Center is beyond edge Corners", unstable)
    + model_section("Belt slopes{with_margin}", "Slope Poses that survive", belts)
    + "Approved for this conveyor:{or_none(approved)}\n"
}

fn or_none(names: Str) -> Str {
  if names.is_empty() { " none" } else { names }
}

// One face mustn't widen the rows of the others, or the report could grow as the square of the
// product. So no line may have more padding than fits on a screen.
fn without_padding(report: Str) -> Text {
  var printed = ""
  for line in report.lines() {
    unpadded = line.words().list().join(" ")
    expect line.size - unpadded.size < 80
    printed.add("{unpadded}\n")
  }

  printed
}

fn slopes_of(grades: [i8]) -> List<Slope> { grades.map(grade => slope_of("{grade}%")) }

type MarginGrade = Int where 0 <= it <= 100

fn expect_the_model_report(item: Product, grades: [i8], margin: MarginGrade) {
  slopes = slopes_of(grades)
  expect without_padding(write(item, slopes)) == model_report(item, slopes, none)

  extra = margin_of("{margin}%")
  expect without_padding(write(item, slopes, margin: extra)) == model_report(item, slopes, extra)
}

test "the printed report matches a model, where poses often tie or balance" (
  grid: List<GridPoint>,
  grades: [i8; 3],
  margin: MarginGrade,
) {
  corners = grid.map(spot => spot.point()) + box(2, 2, 2)
  expect_the_model_report(Product(corners, Point(1, 1, 1)), grades, margin)
}

test "the printed report matches a model on a measured carton" (
  seed: u64,
  unit: Unit,
  grades: [i8; 2],
  margin: MarginGrade,
) {
  var rng = random.new(seed)
  expect_the_model_report(
    Product(shapes.measured_carton(edit rng, unit), Point(3, -2, 1)),
    grades,
    margin,
  )
}

// A cone whose base is nearly round, with a radius of a million. It leans by twice `reach`, so that
// its center is `reach` away from the middle of its base.
fn leaning_cone(sides: Int, reach: Int) -> Product {
  var corners = List.filled_by(sides, i => {
    turn = tau * F64(i) / F64(sides)
    Point(millionths(turn.cos()) - reach, millionths(turn.sin()), -1_000_000)
  })

  corners.push(Point(reach, 0, 1_000_000))
  Product(corners, Point(0, 0, 0))
}

fn millionths(ratio: F64) -> Int { (ratio * 1e6).to_int() else panic("a sine is at most 1") }

type Sides = Int where 3 <= it <= 200
type Reach = Int where 0 <= it <= 12  // In quarters of the radius.

test "the printed report matches a model on a cone with many sides, however it leans" (
  sides: Sides,
  reach: Reach,
  grades: [i8; 2],
  margin: MarginGrade,
) {
  expect_the_model_report(leaning_cone(sides, 250_000 * reach), grades, margin)
}

test "a leaning cone's report takes less than 100 bytes for each side" {
  expect write(leaning_cone(1000, 3_000_000), []).size < 100_000
}

test "a long list of edges goes on in the rows below" {
  expected = """
    Face  Center is beyond edge    Corners
    F2    1-16, 16-15, 15-14, 4-3  1 16 15 14 13 12 11 10 9 8 7 6 5 4 3 2
          3-2, 2-1
    """
  expect write(leaning_cone(16, 2_000_000), []).contains(expected)
}

type RockGrade = Int where 0 <= it <= 17

fn expect_the_model_sides(item: Product, rock: RockGrade, grades: [i8], margin: MarginGrade) {
  faces = without_padding(write(item, []))
  (slopes, limit) = (slopes_of(grades), limit_of("{rock}%"))
  expect without_padding(write(item, slopes, limit))
    == faces + "\n" + side_model.ending(item, rock, grades, none)
  expect without_padding(write(item, slopes, limit, margin_of("{margin}%")))
    == faces + "\n" + side_model.ending(item, rock, grades, margin)
}

test "the sides match a model on a pebble" (
  seed: u64,
  rock: RockGrade,
  grades: [i8; 2],
  margin: MarginGrade,
) {
  var rng = random.new(seed)
  expect_the_model_sides(Product(shapes.pebble(edit rng), Point(0, 0, 0)), rock, grades, margin)
}

test "the sides match a model on a measured carton" (
  seed: u64,
  unit: Unit,
  rock: RockGrade,
  grades: [i8; 2],
  margin: MarginGrade,
) {
  var rng = random.new(seed)
  item = Product(shapes.measured_carton(edit rng, unit), Point(3, -2, 1))
  expect_the_model_sides(item, rock, grades, margin)
}

test "the sides match a model on a cone with many sides, however it leans" {
  (sides, reach) = (each(31, 96), each(0, 1, 4, 12))
  expect_the_model_sides(leaning_cone(sides, 250_000 * reach), each(5, 17), [1, -10], 3)
}

test "the sides match a model where poses are equally high, along any axes" (
  seed: u64,
  is_pebble: Bool,
  rock: RockGrade,
  grades: [i8; 2],
) {
  var rng = random.new(seed)
  points = if is_pebble { shapes.pebble(edit rng) } else { shapes.keeled_block(edit rng) }
  item = Product(shapes.along_other_axes(edit rng, points), Point(0, 0, 0))
  expect_the_model_sides(item, rock, grades, 0)
}

type SmallMargin = Int where 0 <= it <= 10

// Few drawn slopes come near to a side's tipping slope, so these look for one that does.
fn expect_the_model_warnings(item: Product, rock: RockGrade, margin: SmallMargin, pick: u8) {
  grades = side_model.close_grades(item, rock, margin)
  if grades.is_empty() { return }
  close = grades[pick % grades.size]
  expect_the_model_sides(item, rock, [close - 1], margin)
  expect_the_model_sides(item, rock, [0, -close, 0], margin)
}

test "a pebble's warning starts at the grade that a model gives" (
  seed: u64,
  rock: RockGrade,
  margin: SmallMargin,
  pick: u8,
) {
  var rng = random.new(seed)
  expect_the_model_warnings(Product(shapes.pebble(edit rng), Point(0, 0, 0)), rock, margin, pick)
}

test "so does a measured carton's" (seed: u64, rock: RockGrade, margin: SmallMargin, pick: u8) {
  var rng = random.new(seed)
  item = Product(shapes.measured_carton(edit rng, :coarse), Point(3, -2, 1))
  expect_the_model_warnings(item, rock, margin, pick)
}
