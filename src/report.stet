// Words the report.
import unicode
import ./conveyor { Slope }
import ./hull { Edge, Face }
import ./pose { Pose, Tipping }
import ./product { Product }

pub fn write(item: Product, slopes: [Slope]) -> Text {
  survey = Survey { faces: item.faces, poses: item.faces.map(face => pose.on(face, item.center)) }
  var sections = survey.pose_sections()
  if not slopes.is_empty() { sections.append(survey.conveyor_sections(slopes)) }
  sections.join("\n")
}

// Each pose is at the same position as its face.
type Survey { faces: [Face], poses: List<Pose> }
type Row = List<Text>

fn Survey.pose_sections(self) -> List<Text> {
  var stable = List<Row>(), balanced = List<Row>(), unstable = List<Row>()
  for at, standing in @poses {
    match standing {
      :stable(tipping) => stable.append(@stable_rows(at, tipping))
      :balanced(edges) => balanced.push([face_name(at), edge_names(edges), @corners(at)])
      :unstable(edges) => unstable.push([face_name(at), edge_names(edges), @corners(at)])
    }
  }

  [
    section("Stable poses", ["Face", "Tips at", "Over edge", "Falls onto", "Corners"], stable),
    section("Balanced exactly on an edge", ["Face", "On edge", "Corners"], balanced),
    section("Unstable faces", ["Face", "Center is beyond edge", "Corners"], unstable),
  ]
}

// Each edge that ties gets a row, and only the first of them describes the face.
fn Survey.stable_rows(self, at: Size, tipping: Tipping) -> List<Row> {
  var rows = List<Row>()
  for edge in tipping.edges {
    (over, onto) = (edge_name(edge), @landing(edge))
    if rows.is_empty() {
      rows.push([face_name(at), "{tipping.slope.floor_degrees()}°", over, onto, @corners(at)])
    } else {
      rows.push(["", "", over, onto])
    }
  }

  rows
}

fn Survey.landing(self, edge: Edge) -> Text {
  name = face_name(edge.neighbor)
  match @poses[edge.neighbor] {
    :stable(_) => name
    :balanced(_) => "{name} (balanced)"
    :unstable(_) => "{name} (unstable)"
  }
}

fn Survey.conveyor_sections(self, slopes: [Slope]) -> List<Text> {
  var rows = List<Row>()
  for slope in slopes {
    rows.push([slope.label, @faces_where(standing => conveyor.survives(standing, slope))])
  }

  approved = @faces_where(standing => conveyor.approves(standing, slopes))
  [
    section("Belt slopes", ["Slope", "Poses that survive"], rows),
    "Approved for this conveyor: {approved}\n",
  ]
}

fn Survey.faces_where(self, passes: fn(Pose) -> Bool) -> Text {
  var names = List<Text>()
  for at, standing in @poses {
    if passes(standing) { names.push(face_name(at)) }
  }

  if names.is_empty() { "none" } else { names.join(" ") }
}

fn Survey.corners(self, at: Size) -> Text {
  @faces[at].corner_numbers().map(number => "{number}").join(" ")
}

fn face_name(at: Size) -> Text { "F{at + 1}" }
fn edge_name(edge: Edge) -> Text { "{edge.start.number}-{edge.end.number}" }
fn edge_names(edges: [Edge]) -> Text { edges.map(edge_name).join(", ") }

fn section(title: Str, take headings: Row, take rows: List<Row>) -> Text {
  if rows.is_empty() { return "{title}: none\n" }
  rows.insert(0, headings)
  "{title}:\n{unicode.format_table(rows, [])}"
}
