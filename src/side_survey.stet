// What the report says about sides, if the product may rock.
part of survey

// `owners` gives the position of each face's side, if it's in one.
pub type SideSurvey { survey: read Survey, pub readonly sides: List<Side>, owners: List<Size?> }
  claim are_owners(@owners, @sides)

spec fn are_owners(owners: [Size?], sides: [Side]) -> Bool {
  every at, owner in owners {
    match owner {
      some(position) => position < sides.size and sides[position].faces.has(at)
      none => every found in sides { not found.faces.has(at) }
    }
  }
}

pub fn SideSurvey.new(item: Product, survey: Survey, rock: Rock) -> SideSurvey {
  claim result.sides == side.find(item, survey.poses, rock) and result.survey.poses == survey.poses

  sides = side.find(item, survey.poses, rock)
  var owners = List<Size?>.filled(item.faces.size, none)
  for position, found in sides {
    spec before = owners
    for i, at in found.faces {
      invariant owners.size == before.size and every face, owner in owners {
        if found.faces[..i].has(face) { owner == position } else { owner == before[face] }
      }

      owners[at] = position
    }
  }

  SideSurvey { survey, sides, owners }
}

pub fn SideSurvey.entries(self) -> List<Entry> {
  claim result.size == @sides.size
  claim every at, entry in result { @is_described(at, entry.rows) }

  List.filled_by(@sides.size, at => Entry { at, rows: @rows(at) })
}

pub fn SideSurvey.verdict(self, slopes: [JudgedSlope]) -> Verdict {
  claim result.survivors.size == slopes.size
  claim every i, slope in slopes { @names_survivors(result.survivors[i], slope) }
  claim result.approved == @names_where(found => found.is_approved(slopes))
  claim @names_warned(result.warned, slopes)

  Verdict {
    survivors: slopes.map(slope => @slope_row(slope)),
    warned: @warned(slopes),
    approved: @sides_where(found => found.is_approved(slopes)),
  }
}

spec fn SideSurvey.is_described(self, at: Size, rows: [Row]) -> Bool {
  opaque

  if at >= @sides.size { return false }
  found = @sides[at]
  rows.size == found.tipping_edges().size
    and rows.size > 0
    and rows[0].size == 6
    and rows[0][0] == name_of_side(at)
    and rows[0][1] == "{found.floor_tipping_degrees()}°"
    and rows[0][2] == "{found.ceil_rocking_degrees()}°"
    and rows[0][5] == found.faces.map(face => name_of_face(face)).join(" ")
    and every i, edge in found.tipping_edges() {
      rows[i].size >= 5
        and (i == 0 or rows[i][0] == "")
        and rows[i][3] == name_of_edge(edge)
        and @names_landing(rows[i][4], edge)
    }
}

spec fn SideSurvey.names_landing(self, cell: Str, edge: Edge) -> Bool {
  opaque

  if any found in @sides { found.faces.has(edge.neighbor) } {
    any at, found in @sides { found.faces.has(edge.neighbor) and cell == name_of_side(at) }
  } else {
    @survey.names_landing(cell, edge)
  }
}

spec fn name_of_side(at: Int) -> [u8] { "S" + signed_decimal(at + 1) }

pub spec fn SideSurvey.names_where(self, passes: fn(Side) -> Bool) -> [u8] {
  positions = range_list(0, @sides.size).filter(at => passes(@sides[at]))
  if positions.size == 0 { "none" } else { positions.map(at => name_of_side(at)).join(" ") }
}

spec fn SideSurvey.names_survivors(self, row: Row, slope: JudgedSlope) -> Bool {
  opaque

  row.size == 2 and row[0] == slope.label and row[1] == @names_where(found => found.survives(slope))
}

spec fn SideSurvey.names_warned(self, warned: Text?, slopes: [JudgedSlope]) -> Bool {
  if @sides.any(found => found.deserves_warning(slopes)) {
    warned is some(names) and names == @names_where(found => found.deserves_warning(slopes))
  } else {
    warned is none
  }
}

// Each edge that ties gets a row, and only the first of them describes the side.
fn SideSurvey.rows(self, at: Size) -> List<Row> {
  claim @is_described(at, result)

  found = @sides[at]
  edges = found.tipping_edges()
  var rows: List<Row> = [
    [
      side_name(at),
      "{found.floor_tipping_degrees()}°",
      "{found.ceil_rocking_degrees()}°",
      edge_name(edges[0]),
      @landing(edges[0]),
      found.faces.map(face_name).join(" "),
    ],
  ]
  for edge in edges[1..] { rows.push(["", "", "", edge_name(edge), @landing(edge)]) }
  rows
}

fn SideSurvey.landing(self, edge: Edge) -> Text {
  claim @names_landing(result, edge)

  if @owners[edge.neighbor] is some(at) { side_name(at) } else { @survey.landing(edge) }
}

fn SideSurvey.slope_row(self, slope: JudgedSlope) -> Row {
  claim @names_survivors(result, slope)

  [slope.label, @sides_where(found => found.survives(slope))]
}

fn SideSurvey.warned(self, slopes: [JudgedSlope]) -> Text? {
  claim @names_warned(result, slopes)

  var positions = List<Size>()
  for at, found in @sides {
    invariant positions == range_list(0, at).filter(i => @sides[i].deserves_warning(slopes))

    if found.has_little_to_spare(slopes) { positions.push(at) }
  }

  if positions.is_empty() { none } else { positions.map(side_name).join(" ") }
}

fn SideSurvey.sides_where(self, passes: fn(Side) -> Bool) -> Text {
  claim result == @names_where(passes)

  positions = positions_where(@sides, passes)
  if positions.is_empty() { "none" } else { positions.map(side_name).join(" ") }
}

fn side_name(at: Size) -> Text {
  claim result == name_of_side(at)

  "S{at + 1}"
}
