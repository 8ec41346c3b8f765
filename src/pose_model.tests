// A plain model of the report without --rock. It takes the poses, the slopes and their rounding
// from the code, and works out the tables and the verdict by itself.
import ./arc
import ./helpers { ends, poses_of }
import ./hull { Edge, Face }
import ./margin { Margin }
import ./pose { Pose, Tipping }
import ./product { Product }
import ./rounding
import ./slope { Slope }

// Looks for the other face that has both ends of the edge, and doesn't ask the edge.
fn landing(faces: [Face], poses: [Pose], from: Size, edge: Edge) -> Text {
  for at, face in faces {
    numbers = face.corner_numbers()
    if at == from or not numbers.has(edge.start.number) or not numbers.has(edge.end.number) {
      continue
    }

    return match poses[at] {
      :stable(_) => "F{at + 1}"
      :balanced(_) => "F{at + 1} (balanced)"
      :unstable(_) => "F{at + 1} (unstable)"
    }
  }

  panic("an edge joins two faces")
}

fn unsteady_rows(name: Str, edges: [Edge], corners: Str) -> Text {
  var lines = edges.chunks(4).map(group => group.map(ends).join(", "))
  lines[0] = "{name} {lines[0]} {corners}"
  lines.join("\n") + "\n"
}

fn section(title: Str, headings: Str, rows: Str) -> Text {
  if rows.is_empty() { "{title}: none\n\n" } else { "{title}:\n{headings}\n{rows}\n" }
}

// Compares with the two angles as they are, and never works out their sum.
fn survives(slope: Slope, margin: Margin?, tipping: Tipping) -> Bool {
  extra = margin else return slope.angle().is_below(tipping.slope)
  arc.compare_sum(arc.of(slope.angle()), arc.of(extra.slope.angle()), arc.of(tipping.slope)) < 0
}

// The whole report, with one space between its columns.
pub fn report(item: Product, slopes: [Slope], margin: Margin?) -> Text {
  poses = poses_of(item)
  var stable = "", balanced = "", unstable = "", approved = ""
  var survivors: List<Text> = List.filled(slopes.size, "")
  for at, face in item.faces {
    name = "F{at + 1}"
    corners = face.edges.map(edge => "{edge.start.number}").join(" ")
    match poses[at] {
      :balanced(edges) => balanced.add(unsteady_rows(name, edges, corners))
      :unstable(edges) => unstable.add(unsteady_rows(name, edges, corners))
      :stable(tipping) => {
        falls = tipping.edges.map(edge => "{ends(edge)} {landing(item.faces, poses, at, edge)}")
        stable.add("{name} {rounding.floor_degrees(tipping.slope)}° {falls[0]} {corners}\n")
        for fall in falls[1..] { stable.add("{fall}\n") }

        passes = slopes.map(slope => survives(slope, margin, tipping))
        for i in 0..slopes.size {
          if passes[i] { survivors[i].add(" {name}") }
        }

        if not passes.has(false) { approved.add(" {name}") }
      }
    }
  }

  belts = List.filled_by(slopes.size, i => "{slopes[i]}{or_none(survivors[i])}\n").join("")
  with_margin = margin.map(extra => ", with a margin of {extra}") else ""
  section("Stable poses", "Face Tips at Over edge Falls onto Corners", stable)
    + section("Balanced exactly on an edge", "Face On edge Corners", balanced)
    + section("Unstable faces", "Face Center is beyond edge Corners", unstable)
    + section("Belt slopes{with_margin}", "Slope Poses that survive", belts)
    + "Approved for this conveyor:{or_none(approved)}\n"
}

fn or_none(names: Str) -> Str {
  if names.is_empty() { " none" } else { names }
}
