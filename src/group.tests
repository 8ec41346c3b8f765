import ./helpers { limit_of, poses_of }
import ./shapes { prism }

// The outline starts with the floor, from left to right, and the center is at the origin. Returns
// the groups on the floor, with each face named by the corner at its left.
fn floor_groups(outline: [(Int, Int)], text: Str) -> Text {
  item = Product(prism(outline, 5000), Point(0, 0, 0))
  gather(item, poses_of(item), limit_of(text))
    .filter(found => item.faces[found.start].plane.normal.z.sign() < 0)
    .map(found => found.faces.map(at => "{item.faces[at].edges[0].start.number}").join(" "))
    .join(", ")
}

// The floor's three faces are stable, and each leans by 2% from the next.
fn bent_floor(left: Int, right: Int) -> List<(Int, Int)> {
  [
    (left - 1000, -100),
    (left, -120),
    (right, -120),
    (right + 1000, -100),
    (right + 1000, 900),
    (left - 1000, 900),
  ]
}

test "a lean is measured from the starting face, which has the lowest center" {
  expect floor_groups(bent_floor(-1, 1), "2%") == "1 2, 3"
  expect floor_groups(bent_floor(-1, 1), "4.01%") == "1 2 3"
  expect floor_groups(bent_floor(-1, 1), "1.99%") == "1, 3, 2"
}

test "a face that's taken stays with its group" {
  expect floor_groups(bent_floor(-2, 1), "2%") == "2 3, 1"
}

test "a face that's nearly opposite doesn't count as leaning a little" {
  expect floor_groups([(-1000, -1), (1000, -1), (0, 2)], "10") == "1"
}
