// Lays out the report.
import unicode
import ./conveyor { judged_slopes }
import ./margin { Margin }
import ./product { Product }
import ./rock { Rock }
import ./slope { Slope }
import ./survey { Entry, Findings, Row, SideSurvey, Survey, Verdict, names_where }

pub fn write(item: Product, slopes: [Slope], rock: Rock? = none, margin: Margin? = none) -> Text {
  claim if slopes.size > 0 and rock is none {
    result.ends_with(
      "\nApproved for this conveyor: "
        + names_where(
          "F",
          Survey(item).poses,
          standing => conveyor.approves(standing, judged_slopes(slopes, margin)),
        )
        + "\n"
    )
  }

  claim if slopes.size > 0 and rock is some(limit) {
    result.ends_with(
      "\nApproved for this conveyor: "
        + names_where(
          "S",
          SideSurvey(item, Survey(item), limit).sides,
          found => found.is_approved(judged_slopes(slopes, margin)),
        )
        + "\n"
    )
  }

  // Just before the last line, a warning names the approved sides that have little to spare. If
  // there are none, that line comes straight after the slopes.
  claim if slopes.size > 0 and rock is some(limit) {
    (found, steeper) = (SideSurvey(item, Survey(item), limit), judged_slopes(slopes, margin))
    if found.sides.any(side => side.deserves_warning(steeper)) {
      result.ends_with(
        "\nLittle to spare for rocking: "
          + names_where("S", found.sides, side => side.deserves_warning(steeper))
          + "\n\nApproved for this conveyor: "
          + names_where("S", found.sides, side => side.is_approved(steeper))
          + "\n"
      )
    } else {
      result.ends_with(
        slope_table(margin, "Sides that survive", found.verdict(steeper).survivors)
          + "\nApproved for this conveyor: "
          + names_where("S", found.sides, side => side.is_approved(steeper))
          + "\n"
      )
    }
  }

  // A margin changes nothing in the tables of faces and sides, which are made without it.
  claim if rock is none { result.starts_with(face_tables(Survey(item).findings())) }
  claim if rock is some(limit) {
    result.starts_with(
      face_tables(Survey(item).findings())
        + "\n"
        + side_table(SideSurvey(item, Survey(item), limit))
    )
  }

  judged = judged_slopes(slopes, margin)
  poses = Survey(item)
  var text = face_tables(poses.findings())
  if rock is some(limit) {
    sides = SideSurvey(item, poses, limit)
    text.add("\n{side_table(sides)}")
    add_verdict(edit text, margin, "Sides that survive", sides.verdict(judged))
  } else {
    add_verdict(edit text, margin, "Poses that survive", poses.verdict(judged))
  }

  text
}

fn face_tables(take findings: Findings) -> Text {
  Findings { stable, balanced, unstable } = take findings
  [
    section(
      "Stable poses",
      ["Face", "Tips at", "Over edge", "Falls onto", "Corners"],
      all_rows(stable),
    ),
    section("Balanced exactly on an edge", ["Face", "On edge", "Corners"], all_rows(balanced)),
    section("Unstable faces", ["Face", "Center is beyond edge", "Corners"], all_rows(unstable)),
  ].join("\n")
}

fn side_table(sides: SideSurvey) -> Text {
  headings: Row = ["Side", "Tips at", "Rocks by", "Over edge", "Falls onto", "Faces"]
  section("Sides", headings, all_rows(sides.entries()))
}

fn slope_table(margin: Margin?, heading: Str, take survivors: List<Row>) -> Text {
  title = if margin is some(extra) {
    "Belt slopes, with a margin of {extra}"
  } else {
    "Belt slopes"
  }

  section(title, ["Slope", heading], survivors)
}

// With no slopes, there's no verdict.
fn add_verdict(edit text: Text, margin: Margin?, heading: Str, take verdict: Verdict) {
  Verdict { survivors, warned, approved } = take verdict
  if survivors.is_empty() { return }
  text.add("\n{slope_table(margin, heading, survivors)}")
  if warned is some(names) { text.add("\nLittle to spare for rocking: {names}\n") }
  text.add("\nApproved for this conveyor: {approved}\n")
}

fn all_rows(take entries: List<Entry>) -> List<Row> {
  claim result == (old entries).flat_map(entry => entry.rows)

  var rows = List<Row>()
  for entry in take entries { rows.append(take entry.rows) }
  rows
}

fn section(title: Str, take headings: Row, take rows: List<Row>) -> Text {
  if rows.is_empty() { return "{title}: none\n" }
  rows.insert(0, headings)
  "{title}:\n{unicode.format_table(rows, [])}"
}
