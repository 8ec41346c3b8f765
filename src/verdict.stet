// What the report says about the slopes. It's made in one way for poses and for sides, each of
// which is named by a letter and its position.
part of survey

pub data Verdict {
  survivors: List<Row>,  // Each slope, and what survives it.
  warned: Text?,         // What has little to spare, if anything has.
  approved: Text,
}

// `warned` has the positions of the items that have little to spare.
fn Verdict.new<T>(
  letter: Str,
  items: [T],
  slopes: [JudgedSlope],
  survives: fn(T, JudgedSlope) -> Bool,
  is_approved: fn(T) -> Bool,
  warned: [Size] = [],
) -> Verdict {
  claim result.lists_survivors(letter, items, slopes, survives)
  claim result.approved == names_where(letter, items, is_approved)
  claim if result.warned is some(names) { names == names_at(letter, warned) }
  claim (result.warned is none) == warned.is_empty()

  Verdict {
    survivors: slopes.map(slope => slope_row(letter, items, slope, survives)),
    warned: if warned.is_empty() { none } else { listed(letter, warned) },
    approved: listed(letter, positions_where(items, is_approved)),
  }
}

spec fn Verdict.lists_survivors<T>(
  self,
  letter: Str,
  items: [T],
  slopes: [JudgedSlope],
  survives: fn(T, JudgedSlope) -> Bool,
) -> Bool {
  @survivors.size == slopes.size and every i, slope in slopes {
    names_survivors(@survivors[i], letter, items, slope, survives)
  }
}

spec fn Verdict.warns_of<T>(self, letter: Str, items: [T], is_warned: fn(T) -> Bool) -> Bool {
  if items.any(is_warned) {
    @warned is some(names) and names == names_where(letter, items, is_warned)
  } else {
    @warned is none
  }
}

spec fn names_survivors<T>(
  row: Row,
  letter: Str,
  items: [T],
  slope: JudgedSlope,
  survives: fn(T, JudgedSlope) -> Bool,
) -> Bool {
  opaque

  row.size == 2
    and row[0] == slope.label
    and row[1] == names_where(letter, items, item => survives(item, slope))
}

pub spec fn names_where<T>(letter: Str, items: [T], passes: fn(T) -> Bool) -> [u8] {
  names_at(letter, range_list(0, items.size).filter(at => passes(items[at])))
}

spec fn names_at(letter: Str, positions: [Int]) -> [u8] {
  if positions.size == 0 { "none" } else { positions.map(at => name_of(letter, at)).join(" ") }
}

spec fn name_of(letter: Str, at: Int) -> [u8] { letter + signed_decimal(at + 1) }

fn slope_row<T>(
  letter: Str,
  items: [T],
  slope: JudgedSlope,
  survives: fn(T, JudgedSlope) -> Bool,
) -> Row {
  claim names_survivors(result, letter, items, slope, survives)

  [slope.label, listed(letter, positions_where(items, item => survives(item, slope)))]
}

fn listed(letter: Str, positions: [Size]) -> Text {
  claim result == names_at(letter, positions)

  if positions.is_empty() { "none" } else { positions.map(at => numbered(letter, at)).join(" ") }
}

fn numbered(letter: Str, at: Size) -> Text {
  claim result == name_of(letter, at)

  "{letter}{at + 1}"
}
