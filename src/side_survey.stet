// What the report says about sides, if the product may rock.
part of survey

// `owners` gives the position of each face's side, if it's in one.
pub type SideSurvey { survey: read Survey, sides: List<Side>, owners: List<Size?> }

pub fn SideSurvey.new(item: Product, survey: Survey, rock: Rock) -> SideSurvey {
  sides = side.find(item, survey.poses, rock)
  var owners = List<Size?>.filled(item.faces.size, none)
  for position, found in sides {
    for at in found.faces { owners[at] = position }
  }

  SideSurvey { survey, sides, owners }
}

pub fn SideSurvey.entries(self) -> List<Entry> {
  List.filled_by(@sides.size, at => Entry { at, rows: @rows(at) })
}

pub fn SideSurvey.verdict(self, slopes: [Slope]) -> Verdict {
  Verdict {
    survivors: slopes.map(slope => @slope_row(slope)),
    approved: @sides_where(found => found.is_approved(slopes)),
  }
}

// Each edge that ties gets a row, and only the first of them describes the side.
fn SideSurvey.rows(self, at: Size) -> List<Row> {
  found = @sides[at]
  edges = found.tipping_edges()
  var rows: List<Row> = [
    [
      side_name(at),
      "{found.floor_tipping_degrees()}°",
      "{found.ceil_rocking_degrees()}°",
      edge_name(edges[0]),
      @landing(edges[0]),
      found.faces.map(face_name).join(" "),
    ],
  ]
  for edge in edges[1..] { rows.push(["", "", "", edge_name(edge), @landing(edge)]) }
  rows
}

fn SideSurvey.landing(self, edge: Edge) -> Text {
  if @owners[edge.neighbor] is some(at) { side_name(at) } else { @survey.landing(edge) }
}

fn SideSurvey.slope_row(self, slope: Slope) -> Row {
  [slope.label, @sides_where(found => found.survives(slope))]
}

fn SideSurvey.sides_where(self, passes: fn(Side) -> Bool) -> Text {
  positions = positions_where(@sides, passes)
  if positions.is_empty() { "none" } else { positions.map(side_name).join(" ") }
}

fn side_name(at: Size) -> Text { "S{at + 1}" }
