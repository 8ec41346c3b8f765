// Lays out the report.
import unicode
import ./conveyor { JudgedSlope, judged_slopes }
import ./margin { Margin }
import ./product { Product }
import ./rock_limit { RockLimit }
import ./slope { Slope }
import ./survey { Entry, Findings, Row, SideSurvey, Survey, Verdict, names_where }

pub fn write(
  item: Product,
  slopes: [Slope],
  rock: RockLimit? = none,
  margin: Margin? = none,
) -> Text {
  claim result.starts_with(opening(item, rock))
  claim if slopes.size > 0 { result.ends_with(ending(item, slopes, rock, margin)) }

  judged = judged_slopes(slopes, margin)
  poses = Survey(item)
  var text = face_tables(poses.findings())
  if rock is some(limit) {
    sides = SideSurvey(item, poses, limit)
    text.add("\n{side_table(sides)}")
    add_verdict(edit text, margin, "Sides that survive", sides.verdict(judged))
  } else {
    add_verdict(edit text, margin, "Poses that survive", poses.verdict(judged))
  }

  text
}

fn face_tables(take findings: Findings) -> Text {
  Findings { stable, balanced, unstable } = take findings
  [
    section(
      "Stable poses",
      ["Face", "Tips at", "Over edge", "Falls onto", "Corners"],
      all_rows(stable),
    ),
    section("Balanced exactly on an edge", ["Face", "On edge", "Corners"], all_rows(balanced)),
    section("Unstable faces", ["Face", "Center is beyond edge", "Corners"], all_rows(unstable)),
  ].join("\n")
}

fn side_table(sides: SideSurvey) -> Text {
  headings: Row = ["Side", "Tips at", "Rocks by", "Over edge", "Falls onto", "Faces"]
  section("Sides", headings, all_rows(sides.entries()))
}

fn slope_table(margin: Margin?, heading: Str, take survivors: List<Row>) -> Text {
  title = if margin is some(extra) {
    "Belt slopes, with a margin of {extra}"
  } else {
    "Belt slopes"
  }

  section(title, ["Slope", heading], survivors)
}

// With no slopes, there's no verdict.
fn add_verdict(edit text: Text, margin: Margin?, heading: Str, take verdict: Verdict) {
  Verdict { survivors, warned, approved } = take verdict
  if survivors.is_empty() { return }
  text.add("\n{slope_table(margin, heading, survivors)}")
  if warned is some(names) { text.add("\nLittle to spare for rocking: {names}\n") }
  text.add("\nApproved for this conveyor: {approved}\n")
}

fn all_rows(take entries: List<Entry>) -> List<Row> {
  claim result == (old entries).flat_map(entry => entry.rows)

  var rows = List<Row>()
  for entry in take entries { rows.append(take entry.rows) }
  rows
}

fn section(title: Str, take headings: Row, take rows: List<Row>) -> Text {
  if rows.is_empty() { return "{title}: none\n" }
  rows.insert(0, headings)
  "{title}:\n{unicode.format_table(rows, [])}"
}

// The rest of this file is for the claims on `write`.

// These are the tables of faces and sides. They're made without the margin, so it can't change
// them.
spec fn opening(item: Product, rock: RockLimit?) -> [u8] {
  faces = face_tables(Survey(item).findings())
  limit = rock else return faces
  faces + "\n" + side_table(SideSurvey(item, Survey(item), limit))
}

// The last line names just the poses or sides that are approved, with the margin.
spec fn ending(item: Product, slopes: [Slope], rock: RockLimit?, margin: Margin?) -> [u8] {
  (poses, judged) = (Survey(item), judged_slopes(slopes, margin))
  if rock is some(limit) {
    return side_ending(SideSurvey(item, poses, limit), judged, margin)
  }

  last_line(names_where("F", poses.poses, standing => conveyor.approves(standing, judged)))
}

// Just before the last line, a warning names the approved sides that have little to spare. If there
// are none, that line comes straight after the slopes.
spec fn side_ending(found: SideSurvey, judged: [JudgedSlope], margin: Margin?) -> [u8] {
  approved = names_where("S", found.sides, side => side.is_approved(judged))
  if found.sides.any(side => side.ideal_has_little_to_spare(judged)) {
    warned = names_where("S", found.sides, side => side.ideal_has_little_to_spare(judged))
    "\nLittle to spare for rocking: " + warned + "\n" + last_line(approved)
  } else {
    slope_table(margin, "Sides that survive", found.verdict(judged).survivors) + last_line(approved)
  }
}

spec fn last_line(approved: [u8]) -> [u8] { "\nApproved for this conveyor: " + approved + "\n" }
