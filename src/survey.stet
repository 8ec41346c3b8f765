// What the report says in each of its cells. src/report.stet lays them out.
part side_survey, verdict

import ./conveyor { JudgedSlope }
import ./hull { Edge, Face }
import ./pose { Pose, Tipping }
import ./product { Product }
import ./rock_limit { RockLimit }
import ./rounding
import ./side { Side }

// Each pose is at the same position as its face.
pub type Survey { faces: [Face], pub readonly poses: List<Pose> }

pub fn Survey.new(item: Product) -> Survey {
  claim result.faces == item.faces and result.poses.size == item.faces.size
  claim every at, face in item.faces { result.poses[at] == pose.on(face, item.center) }

  Survey { faces: item.faces, poses: item.faces.map(face => pose.on(face, item.center)) }
}

pub type Row = List<Text>

// Every row of a table is padded to its widest cell, so only the last column may hold a long list.
const edges_per_row = 4

// The rows that describe the face at one position.
pub data Entry { at: Size, rows: List<Row> }

pub data Findings { stable: List<Entry>, balanced: List<Entry>, unstable: List<Entry> }

pub fn Survey.findings(self) -> Findings {
  claim @lists(result.stable, standing => standing is :stable(_))
  claim @lists(result.balanced, standing => standing is :balanced(_))
  claim @lists(result.unstable, standing => standing is :unstable(_))

  Findings {
    stable: @entries_where(standing => standing is :stable(_)),
    balanced: @entries_where(standing => standing is :balanced(_)),
    unstable: @entries_where(standing => standing is :unstable(_)),
  }
}

// A pose doesn't rock, so none is warned of.
pub fn Survey.verdict(self, slopes: [JudgedSlope]) -> Verdict {
  claim result.lists_survivors("F", @poses, slopes, conveyor.survives)
  claim result.approved == names_where("F", @poses, standing => conveyor.approves(standing, slopes))
  claim result.warned is none

  Verdict(
    face_letter,
    @poses,
    slopes,
    survives: conveyor.survives,
    is_approved: standing => conveyor.approves(standing, slopes),
  )
}

// The entries are those of the faces whose poses are of one kind, once each, and each is right.
spec fn Survey.lists(self, entries: [Entry], is_of_kind: fn(Pose) -> Bool) -> Bool {
  entries.map(entry => entry.at) == range_list(0, @poses.size).filter(at => is_of_kind(@poses[at]))
    and every entry in entries { @is_described(entry.at, entry.rows) }
}

spec fn Survey.is_described(self, at: Size, rows: [Row]) -> Bool {
  opaque

  if at >= @poses.size or at >= @faces.size { return false }
  match @poses[at] {
    :stable(tipping) => rows.size == tipping.edges.size
      and rows.size > 0
      and rows[0].size == 5
      and rows[0][0] == name_of_face(at)
      and rows[0][1] == "{rounding.floor_degrees(tipping.slope)}°"
      and rows[0][4] == names_of_corners(@faces[at])
      and every i, edge in tipping.edges {
        rows[i].size >= 4
          and (i == 0 or rows[i][0] == "")
          and rows[i][2] == name_of_edge(edge)
          and @names_landing(rows[i][3], edge)
      }
    :balanced(edges) | :unstable(edges) => rows.size > 0
      and rows[0].size == 3
      and rows[0][0] == name_of_face(at)
      and rows[0][2] == names_of_corners(@faces[at])
      and edges.size <= rows.size * edges_per_row
      and every i, row in rows {
        row.size >= 2
          and (i == 0 or row[0] == "")
          and names_edges_from(row[1], edges, i * edges_per_row)
      }
  }
}

spec fn names_edges_from(cell: Str, edges: [Edge], first: Int) -> Bool {
  opaque

  0 <= first < edges.size
    and cell
      == edges[first..min(first + edges_per_row, edges.size)]
        .map(edge => name_of_edge(edge))
        .join(", ")
}

spec fn Survey.names_landing(self, cell: Str, edge: Edge) -> Bool {
  opaque

  edge.neighbor < @poses.size and match @poses[edge.neighbor] {
    :stable(_) => cell == name_of_face(edge.neighbor)
    :balanced(_) => cell == name_of_face(edge.neighbor) + " (balanced)"
    :unstable(_) => cell == name_of_face(edge.neighbor) + " (unstable)"
  }
}

spec fn name_of_face(at: Int) -> [u8] { name_of("F", at) }

spec fn name_of_edge(edge: Edge) -> [u8] {
  signed_decimal(edge.start.number) + "-" + signed_decimal(edge.end.number)
}

spec fn names_of_corners(face: Face) -> [u8] {
  face.edges.map(edge => signed_decimal(edge.start.number)).join(" ")
}

fn Survey.entries_where(self, is_of_kind: fn(Pose) -> Bool) -> List<Entry> {
  claim @lists(result, is_of_kind)

  positions_where(@poses, is_of_kind).map(at => Entry { at, rows: @rows(at) })
}

fn positions_where<T>(items: [T], passes: fn(T) -> Bool) -> List<Size> {
  claim result == range_list(0, items.size).filter(at => passes(items[at]))

  var positions = List<Size>()
  for at, item in items {
    invariant positions == range_list(0, at).filter(i => passes(items[i]))

    if passes(item) { positions.push(at) }
  }

  positions
}

fn Survey.rows(self, at: Size) -> List<Row> {
  claim @is_described(at, result)

  match @poses[at] {
    :stable(tipping) => @stable_rows(at, tipping)
    :balanced(edges) | :unstable(edges) => @unsteady_rows(at, edges)
  }
}

// The edges take as many rows as they need, and only the first row describes the face.
fn Survey.unsteady_rows(self, at: Size, edges: [Edge]) -> List<Row> {
  proved require at < @poses.size
    and (@poses[at] is :balanced(listed) | :unstable(listed))
    and listed == edges

  claim @is_described(at, result)

  var rows: List<Row> = [[face_name(at), edge_names_from(edges, 0), corner_names(@faces[at])]]
  for i in 1..edges.size.ceil_div(edges_per_row) {
    rows.push(["", edge_names_from(edges, i * edges_per_row)])
  }

  rows
}

// Each edge that ties gets a row, and only the first of them describes the face.
fn Survey.stable_rows(self, at: Size, tipping: Tipping) -> List<Row> {
  proved require at < @poses.size and @poses[at] == :stable(tipping)

  claim @is_described(at, result)

  first = tipping.edges[0]
  var rows: List<Row> = [
    [
      face_name(at),
      "{rounding.floor_degrees(tipping.slope)}°",
      edge_name(first),
      @landing(first),
      corner_names(@faces[at]),
    ],
  ]
  for edge in tipping.edges[1..] { rows.push(["", "", edge_name(edge), @landing(edge)]) }
  rows
}

fn Survey.landing(self, edge: Edge) -> Text {
  claim @names_landing(result, edge)

  name = face_name(edge.neighbor)
  match @poses[edge.neighbor] {
    :stable(_) => name
    :balanced(_) => "{name} (balanced)"
    :unstable(_) => "{name} (unstable)"
  }
}

const face_letter = "F"

fn face_name(at: Size) -> Text {
  claim result == name_of_face(at)

  numbered(face_letter, at)
}

fn edge_name(edge: Edge) -> Text {
  claim result == name_of_edge(edge)

  "{edge.start.number}-{edge.end.number}"
}

fn edge_names_from(edges: [Edge], first: Size) -> Text {
  require first < edges.size

  claim names_edges_from(result, edges, first)

  edges[first..].first_items(edges_per_row).map(edge_name).join(", ")
}

fn corner_names(face: Face) -> Text {
  claim result == names_of_corners(face)

  face.corner_numbers().map(number => "{number}").join(" ")
}
