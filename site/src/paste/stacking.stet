// Puts the lines of headings over each column together, once they're matched to the columns.
import time

import ./clues { Clue }
import ./prose
import ./resolving

// `found` has a clue for each column, or is empty if the line can't be matched up with them.
pub data HeadingLine { cells: List<Text>, found: List<Clue> }

pub spec fn are_over(lines: [HeadingLine], count: Int) -> Bool {
  every line in lines { line.found.is_empty() or line.found.size == count }
}

// Lower lines are nearer to the figures, and so they win.
pub fn stacked(lines: [HeadingLine], count: Size) -> List<Clue> {
  proved require are_over(lines, count)
  claim result.size == count
  claim every at, clue in result { is_at_stage(clue, trailing_stage(lines, at)) }
  claim every at, clue in result {
    if is_left_open(lines, at) { clue.has_open_end }
  }

  claim every at, clue in result {
    if is_no_result(lines, at) { clue.is_other }
  }

  var columns = List.filled(count, Clue {}), is_binding = false
  var dates = List.filled(count, Clue {})
  for line in lines {
    HeadingLine { cells, found } = line
    if not found.is_empty() { columns = under(found, columns, is_binding) }
    for at, clue in found {
      if columns[at].month is none or dates[at].year is none { continue }
      columns[at].year = year_under_date(clue, dates[at], group_of(found, dates, at)) else continue
      columns[at].is_fiscal = dates[at].is_fiscal
    }

    if found.any(clue => clue.month is not none) { dates = found }
    if cells.find_last_where(cell => goes_beyond_a_quarter(cell)) is some(at) {
      is_binding = at > 0 or not prose.is_headline(cells[0])
    }
  }

  columns
}

fn goes_beyond_a_quarter(text: Str) -> Bool {
  clues.find_all(text).any(clue => clue.may_span_quarters() or clue.is_to_date)
}

// Under "Oct 27, 2024", "Q3 FY25" ends in 2024. A date over several columns is the latest one's.
fn year_under_date(clue: Clue, date: Clue, group: [Clue]) -> Int? {
  if not clue.names_its_period() or clue.month is not none { return none }
  latest = try group.filter(other => not other.is_other).filter_map(other => other.year).max()
  (own, dated) = (try clue.year, try date.year)
  if group.size == 1 or dated < latest { own + dated - latest } else { none }
}

pub fn under_corner(found: [Clue], corner: Clue, text: Str) -> List<Clue> {
  under(found, List.filled(found.size, corner), not prose.is_headline(text))
}

// Puts one line's clues under those from above it. If what's above `is_binding`, it heads these
// columns, and isn't just a report's title.
fn under(found: [Clue], above: [Clue], is_binding: Bool) -> List<Clue> {
  claim result.size == found.size
  claim every at, upper in above {
    every stage: TrailingStage {
      if found.get(at) is some(clue) and is_at_stage(upper, stage) {
        is_at_stage(result[at], next_stage(stage, clue, found))
      }
    }
  }

  claim every at, upper in above {
    if found.get(at) is some(clue) and (clue.has_open_end or upper.has_open_end) {
      result[at].has_open_end
    }
  }

  claim every at, upper in above {
    if found.get(at) is some(clue) and (clue.is_other or upper.is_other) { result[at].is_other }
  }

  pairing = pairing_of(found, above, is_binding)
  List.filled_by(found.size, at => one_under(found, above, pairing, at))
}

// How a whole line stands to what's above it. Under a heading that `is_shared` by every column, the
// line may show that the heading isn't meant for each of them.
data Pairing {
  is_binding: Bool,
  is_shared: Bool,
  // The columns end in different parts of the year, as "Q2" and "Q3" do.
  names_quarters: Bool,
  // One of them is six or nine months by its own account.
  names_lengths: Bool,
  // One of them is the year to date by its own account.
  marks_to_date: Bool,
}

fn pairing_of(found: [Clue], above: [Clue], is_binding: Bool) -> Pairing {
  is_shared = above.all(clue => clue == above[0])
  Pairing {
    is_binding,
    is_shared,
    names_quarters: is_shared and found.any(clue => clue.months_in != found[0].months_in),
    names_lengths: is_shared and found.any(clue => clue.months is some(6 | 9)),
    marks_to_date: is_shared and found.any(clue => clue.is_to_date),
  }
}

// There are three steps, each of which works on what the one before it gives: the period, then "The
// year to date", and then "A trailing year", as README.md's "Which headings are read" calls them.
fn one_under(found: [Clue], above: [Clue], pairing: Pairing, at: Int) -> Clue {
  proved require not pairing.names_quarters or any clue in found { clue.months_in is not none }
  claim every stage: TrailingStage {
    if is_at_stage(above[at], stage) { is_at_stage(result, next_stage(stage, found[at], found)) }
  }

  claim if found[at].has_open_end or above[at].has_open_end { result.has_open_end }
  claim if found[at].is_other or above[at].is_other { result.is_other }

  // Where a trailing length fits no columns, those that are that long themselves account for it.
  upper = if above[at] == clues.maybe_trailing and found.any(is_long) { Clue {} } else { above[at] }
  clue = found[at]

  is_apart = has_other_period(clue, upper, pairing) or trails_apart(found, above, at)
  dated = with_period(clue, upper, is_apart)
  whole = with_to_date(dated, clue, upper, pairing)
  if not upper.is_trailing { return whole }
  group = group_of(found, above, at)
  trailing(with_trailing_word(whole, clue, upper), clue, upper, group, pairing.is_shared)
}

// A title such as "January–September 2026" can't date both Q2 and Q3, or "Q1-Q2".
fn has_other_period(clue: Clue, upper: Clue, pairing: Pairing) -> Bool {
  is_range = clue.may_span_quarters() and clue.months_in is not none
  is_other_length =
    clue.speaks_of_months() and upper.speaks_of_months() and clue.months != upper.months
  has_several =
    clue.may_span_quarters() or (upper.may_span_quarters() and not pairing.names_lengths)
  pairing.names_quarters
    or (is_range and pairing.is_shared and upper.months is none)
    or (is_other_length and has_several)
}

// Nor does a heading that's over other columns too say when "LTM 2025" ends.
fn trails_apart(found: [Clue], above: [Clue], at: Int) -> Bool {
  found[at].has_trailing_word
    and found[at].months == 12
    and found[at].year is not none
    and above[at].names_an_end()
    and group_of(found, above, at).any(other => not other.has_trailing_word)
}

// A column takes all that it lacks from above, or just the year if its period `is_apart`.
fn with_period(clue: Clue, upper: Clue, is_apart: Bool) -> Clue {
  var whole = clue.over(if is_apart { without_period(upper) } else { upper })
  if year_within(clue, upper) is some(year) { (whole.year, whole.is_fiscal) = (year, false) }

  // A quarter that's named above doesn't say where several quarters end, or a dated year to date.
  if clue.may_span_quarters() or (clue.is_to_date and clue.month is not none) {
    whole.months_in = clue.months_in
  }

  whole
}

// Under "Year ended March 31, 2026", a "June 30" that has no year is in 2025.
fn year_within(clue: Clue, heading: Clue) -> Int? {
  if clue.month is none or clue.year is not none { return none }
  if not heading.has_length() or not heading.has_own_date() { return none }
  year = try heading.year
  last = try resolving.end_of(heading, 12)
  own = try resolving.end_of(Clue { ..clue, year }, 12)
  year + (last - own).floor_div(12)
}

// "Year ended June 30, 2025" doesn't date Q1 and Q2, but limits them as a title would.
fn without_period(heading: Clue) -> Clue {
  says_end = heading.has_length() and heading.month is not none and heading.year is not none
  Clue {
    year: heading.year,
    is_fiscal: heading.is_fiscal or (says_end and heading.months == 12),
    reported_to: if says_end { resolving.end_of(heading, 12) } else { none },
    is_restated: heading.is_restated,
    is_other: heading.is_other,
    has_open_end: heading.has_open_end,
  }
}

// A quarter under "Cumulative" is the year to date. Under a heading that only may be, or that has
// several quarters, its length is left open.
fn with_to_date(take whole: Clue, clue: Clue, upper: Clue, pairing: Pairing) -> Clue {
  reaches = not is_overruled(clue, upper, pairing)
  if reaches and upper.may_span_quarters() and pairing.is_binding and clue.months == 3 {
    whole = whole.with_length(3, may_be_several: true)
  }

  whole.is_to_date =
    clue.is_to_date or (reaches and upper.is_to_date and not upper.may_span_quarters())
  whole
}

// Whether the line shows for itself which of its columns are longer than a quarter.
fn is_overruled(clue: Clue, upper: Clue, pairing: Pairing) -> Bool {
  // Q1, Q2 and Q3 are the parts of "Q1-Q3", but each may be "Cumulative" or "Four quarters to".
  fits_any_quarter = upper.months_in is none and (upper.is_to_date or upper.months is not none)
  heads_each = pairing.is_binding and fits_any_quarter and clue.months_in is not none
  pairing.marks_to_date
    or (pairing.names_lengths and upper.speaks_of_months())
    or (pairing.names_quarters and not heads_each)
}

// A word such as "LTM" goes for whatever is under it.
fn with_trailing_word(take whole: Clue, clue: Clue, upper: Clue) -> Clue {
  if not upper.has_trailing_word or clue.has_trailing_word { return whole }
  whole.has_trailing_word = true

  // In "Rolling" over "12M", the twelve months aren't the fiscal year's.
  if clue.months == 12 and not clue.may_span_quarters() { whole.months_in = none }
  whole
}

// Under "LTM" or "Nine months ended", a quarter or a half only says when that length ends.
fn trailing(whole: Clue, clue: Clue, upper: Clue, group: [Clue], is_shared: Bool) -> Clue {
  claim if upper.months == 12 and clue.months == 3 {
    every year_end: time.Month {
      resolving.resolve(result, year_end).1 is none or resolving.resolve(result, year_end).1 == 12
    }
  }

  // Under a heading for the whole table, a single quarter does get those twelve months.
  claim if upper.months == 12
      and clue.months == 3
      and is_shared
      and not clue.is_to_date
      and not clue.may_span_quarters() {
    result == Clue {
      ..whole,
      months: 12,
      spans_quarters: true,
      has_open_length: false,
      is_trailing: true,
    }
  }

  // A date for each column isn't the heading's own.
  if not clue.speaks_of_months() and group.size > 1 and group.count(other => other == clue) == 1 {
    return Clue { ..whole, is_trailing: true }
  }

  is_shorter =
    clue.months == 3 or (clue.months == 6 and clue.months_in is not none and upper.months == 12)
  if not is_shorter { return whole }

  // Nine months over Q1, Q2 and Q3 are just those three.
  are_parts = group.any(other => other.months != 3 or other.months_in != upper.months)
  if (upper.months else 12) != 12 and are_parts { return whole }

  // Headings may have been spread wrongly over the columns, if "Q4" shares one with "FY".
  is_misplaced =
    not is_shared and group.any(other => is_long(other) and (other.months else 12) == upper.months)
  months = if is_misplaced or clue.is_to_date or clue.may_span_quarters() {
    none
  } else {
    upper.months
  }

  Clue { ..whole.with_length(months, may_be_several: true), is_trailing: true }
}

// The columns that are under the same heading as this one.
fn group_of(found: [Clue], above: [Clue], at: Int) -> List<Clue> {
  var group = List<Clue>()
  for other, clue in found {
    if above[other] == above[at] { group.push(clue) }
  }

  group
}

fn is_long(clue: Clue) -> Bool { clue.is_lone_year() or (clue.months else 0) > 3 }

// How far a column's headings have got, from the top, with "LTM" over "Q3" over "2025".
pub type TrailingStage = other | twelve_months | quarter

// After the quarter, a line may add a year or a date, but no other length.
pub spec fn trailing_stage(lines: [HeadingLine], at: Int) -> TrailingStage {
  line = lines.last() else return :other
  above = trailing_stage(lines[..lines.size - 1], at)
  clue = line.found.get(at) else return above
  next_stage(above, clue, line.found)
}

spec fn next_stage(above: TrailingStage, clue: Clue, beside: [Clue]) -> TrailingStage {
  gives_no_length = not clue.has_length() and every other in beside { other.months_in is none }
  if clue.is_trailing and clue.months == 12 { return :twelve_months }
  match above {
    :twelve_months if clue.months == 3 and clue.months_in is not none => :quarter
    :quarter if gives_no_length => :quarter
    else => :other
  }
}

spec fn is_at_stage(clue: Clue, stage: TrailingStage) -> Bool {
  match stage {
    :other => true
    :twelve_months => clue.is_trailing and clue.months == 12
    :quarter =>
      clue.may_span_quarters() and (clue.months else 12) == 12 and clue.months_in is not none
  }
}

pub spec fn is_left_open(lines: [HeadingLine], at: Int) -> Bool {
  any line in lines { line.found.get(at) is some(clue) and clue.has_open_end }
}

pub spec fn is_no_result(lines: [HeadingLine], at: Int) -> Bool {
  any line in lines { line.found.get(at) is some(clue) and clue.is_other }
}
