// What the report says about sides, if the product may rock.
part of survey

// `owners` gives the position of each face's side, if it's in one.
pub type SideSurvey { survey: read Survey, pub readonly sides: List<Side>, owners: List<Size?> }
  claim are_owners(@owners, @sides)

spec fn are_owners(owners: [Size?], sides: [Side]) -> Bool {
  every at, owner in owners {
    match owner {
      some(position) => position < sides.size and sides[position].faces.has(at)
      none => every found in sides { not found.faces.has(at) }
    }
  }
}

pub fn SideSurvey.new(item: Product, survey: Survey, limit: RockLimit) -> SideSurvey {
  claim result.sides == side.find(item, survey.poses, limit) and result.survey.poses == survey.poses

  sides = side.find(item, survey.poses, limit)
  var owners = List<Size?>.filled(item.faces.size, none)
  for position, found in sides {
    spec before = owners
    for i, at in found.faces {
      invariant owners.size == before.size and every face, owner in owners {
        if found.faces[..i].has(face) { owner == position } else { owner == before[face] }
      }

      owners[at] = position
    }
  }

  SideSurvey { survey, sides, owners }
}

pub fn SideSurvey.entries(self) -> List<Entry> {
  claim result.size == @sides.size
  claim every at, entry in result { @is_described(at, entry.rows) }

  List.filled_by(@sides.size, at => Entry { at, rows: @rows(at) })
}

pub fn SideSurvey.verdict(self, slopes: [JudgedSlope]) -> Verdict {
  claim result.lists_survivors("S", @sides, slopes, (found, slope) => found.survives(slope))
  claim result.approved == names_where("S", @sides, found => found.is_approved(slopes))
  claim result.warns_of("S", @sides, found => found.ideal_has_little_to_spare(slopes))

  // The proof needs these calls to be made by a `map`, which shows that each of them returned.
  is_warned = @sides.map(found => found.has_little_to_spare(slopes))
  prove every at, found in @sides { is_warned[at] == found.ideal_has_little_to_spare(slopes) }
  Verdict(
    side_letter,
    @sides,
    slopes,
    survives: (found, slope) => found.survives(slope),
    is_approved: found => found.is_approved(slopes),
    warned: positions_where(is_warned, flag => flag),
  )
}

spec fn SideSurvey.is_described(self, at: Size, rows: [Row]) -> Bool {
  opaque

  if at >= @sides.size { return false }
  found = @sides[at]
  rows.size == found.tipping_edges().size
    and rows.size > 0
    and rows[0].size == 6
    and rows[0][0] == name_of_side(at)
    and rows[0][1] == "{found.floor_tipping_degrees()}°"
    and rows[0][2] == "{found.ceil_rocking_degrees()}°"
    and rows[0][5] == found.faces.map(face => name_of_face(face)).join(" ")
    and every i, edge in found.tipping_edges() {
      rows[i].size >= 5
        and (i == 0 or rows[i][0] == "")
        and rows[i][3] == name_of_edge(edge)
        and @names_landing(rows[i][4], edge)
    }
}

spec fn SideSurvey.names_landing(self, cell: Str, edge: Edge) -> Bool {
  opaque

  if any found in @sides { found.faces.has(edge.neighbor) } {
    any at, found in @sides { found.faces.has(edge.neighbor) and cell == name_of_side(at) }
  } else {
    @survey.names_landing(cell, edge)
  }
}

spec fn name_of_side(at: Int) -> [u8] { name_of("S", at) }

// Each edge that ties gets a row, and only the first of them describes the side.
fn SideSurvey.rows(self, at: Size) -> List<Row> {
  claim @is_described(at, result)

  found = @sides[at]
  edges = found.tipping_edges()
  var rows: List<Row> = [
    [
      side_name(at),
      "{found.floor_tipping_degrees()}°",
      "{found.ceil_rocking_degrees()}°",
      edge_name(edges[0]),
      @landing(edges[0]),
      found.faces.map(face_name).join(" "),
    ],
  ]
  for edge in edges[1..] { rows.push(["", "", "", edge_name(edge), @landing(edge)]) }
  rows
}

fn SideSurvey.landing(self, edge: Edge) -> Text {
  claim @names_landing(result, edge)

  if @owners[edge.neighbor] is some(at) { side_name(at) } else { @survey.landing(edge) }
}

const side_letter = "S"

fn side_name(at: Size) -> Text {
  claim result == name_of_side(at)

  numbered(side_letter, at)
}
