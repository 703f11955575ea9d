// Puts the clues in a table's headings together, to guess each column's period.
import time

import ../rules/periods { Month, month_of, number_of }
import ./clues { Clue }
import ./currencies
import ./ended
import ./marks
import ./quarters
import ./shares
import ./titles { Parted }
import ./trailing_words

// What the lines above a table say about each column. `positions` are the columns' places among a
// line's cells.
pub fn for_columns(lines: [List<Text>], positions: [Int]) -> List<Clue> {
  claim result.size == positions.size

  // Every column knows when its titles say that the period ended.
  claim if titles.part(unstacked(lines, positions.size), positions) returns split
      and titles.reported_to(split.titles) returns last {
    every clue in result { last is none or clue.reported_to == last }
  }

  // However the titles and the lower lines read, a trailing year never comes out as a quarter.
  claim if titles.part(unstacked(lines, positions.size), positions) returns split
      and read_across(split.headings, positions, split) returns headed {
    every at, clue in result {
      if trailing_stage(headed, at) == :quarter {
        every year_end: time.Month {
          if resolve(clue, year_end) returns period { period.1 is none or period.1 == 12 }
        }
      }
    }
  }

  // No title or other line gives a column the end that one line leaves open.
  claim if titles.part(unstacked(lines, positions.size), positions) returns split
      and read_across(split.headings, positions, split) returns headed {
    every at, clue in result {
      if is_left_open(headed, at) {
        every year_end: time.Month {
          if resolve(clue, year_end) returns period { period.0 is none }
        }
      }
    }
  }

  // No title or other line makes a result of a column that one line marks as something else.
  claim if titles.part(unstacked(lines, positions.size), positions) returns split
      and read_across(split.headings, positions, split) returns headed {
    every at, clue in result {
      if is_no_result(headed, at) { clue.is_other }
    }
  }

  // No column gets a length under two lines that give different ones.
  claim if ended.doubt_in(lines) returns doubt and doubt is not none {
    every clue in result {
      every year_end: time.Month {
        if resolve(clue, year_end) returns period { period.1 is none }
      }
    }
  }

  parted = titles.part(unstacked(lines, positions.size), positions)
  alone = stacked(read_across(parted.headings, positions, parted), positions.size)
  columns = under_titles(parted, alone, positions)
  doubt = ended.doubt_in(lines) else return columns
  columns.map(clue => ended.in_doubt(clue, doubt))
}

fn under_titles(parted: Parted, alone: [Clue], positions: [Int]) -> List<Clue> {
  if parted.titles.is_empty() { return alone }
  mixed = stacked(read_across(parted.mixed, positions, parted), positions.size)
  reported_to = titles.reported_to(parted.titles)
  titled = titles.apply(parted, alone, mixed)
  List.filled_by(alone.size, at => Clue {
    ..titled[at],
    is_other: titled[at].is_other or alone[at].is_other,
    reported_to: reported_to else titled[at].reported_to,
    has_open_end: titled[at].has_open_end
      or titles.lend_a_year(parted.titles, alone[at], titled[at]),
  })
}

// `found` has a clue for each column, or is empty if the line can't be matched up with them.
data HeadingLine { cells: List<Text>, found: List<Clue> }

spec fn are_over(lines: [HeadingLine], count: Int) -> Bool {
  every line in lines { line.found.is_empty() or line.found.size == count }
}

// What decides how a line's headings share the columns. `below` has the lines under it that give
// clues, and `labels` has the text of every line under it. A line that `is_marked` has a heading
// with a word such as "vs" or "pro forma".
data Setting {
  below: [HeadingLine],
  labels: [Text],
  has_years: Bool,
  is_title: Bool,
  is_marked: Bool,
}

fn read_across(lines: [List<Text>], positions: [Int], parted: Parted) -> List<HeadingLine> {
  claim are_over(result, positions.size)

  texts = lines.map(cells => cells.join(" "))
  has_years = parted.mixed.any(cells => not years_in(cells).is_empty())
  var headed = List<HeadingLine>()
  for at, cells in reverse lines {
    speaking = cells.filter(cell => not clues.find_all(cell).is_empty())
    if speaking.is_empty() { continue }
    marked = marked_cells(cells, parted)
    is_marked = not marked.is_empty()
    is_title =
      not is_marked and speaking.all(cell => parted.titles.has(cell) or titles.is_prose(cell))
    setting = Setting { below: headed, labels: texts[at + 1..], has_years, is_title, is_marked }
    var found = across(cells, positions, setting)

    // A title in a spreadsheet's second cell looks like a heading over all the columns. "Company
    // guidance" there does head them.
    says_forecast = clues.says_forecast(texts[at])
    is_over_all = found.all(clue => clue.is_other) or marks.are_in(cells[0])
    if is_title and not says_forecast and speaking.size == 1 and is_over_all {
      found = found.map(clue => Clue { ..clue, is_other: false })
    }

    // A forecast that falls to no column may be any of them.
    if not is_title and says_forecast and not found.any(clue => clue.is_other) {
      found = with_open_ends(found, positions.size)
    }

    // So may a mark, unless it heads them all.
    if is_marked
        and not is_placed(marked, HeadingLine { cells, found }, positions, texts[..at], headed) {
      found = if heads_all(cells, positions.size, setting) {
        List.filled(positions.size, Clue { is_other: true })
      } else {
        with_open_ends(found, positions.size)
      }
    }

    headed.insert(0, HeadingLine { cells, found })
  }

  headed
}

fn with_open_ends(found: [Clue], count: Size) -> List<Clue> {
  List.filled_by(count, at => Clue { ..found.get(at) else Clue {}, has_open_end: true })
}

fn marked_cells(cells: [Text], parted: Parted) -> List<Text> {
  is_alone = cells[1..].count(cell => not cell.is_empty()) == 1
  cells.filter(
    cell => not parted.titles.has(cell) and marks.are_in_heading(cell, is_alone or cell == cells[0])
  )
}

// Whether a line's `marked` cells fall to columns, or may be pieces of a change that does.
fn is_placed(
  marked: [Text],
  line: HeadingLine,
  positions: [Int],
  above: [Text],
  below: [HeadingLine],
) -> Bool {
  HeadingLine { cells, found } = line
  has_other = found.any(clue => clue.is_other)
  if not marked.all(cell => marks.may_be_wrapped(cell)) {
    is_in_corner = marked.has(cells[0])
      and cells[1..].any(cell => not clues.find_all(cell).is_empty())
      and not starts_with_heading(cells, positions)
    return has_other and not is_in_corner
  }

  pieces = marked.sum(cell => clues.find_all(cell).size)
  has_other
    or below.any(lower => lower.found.count(clue => clue.is_other) >= pieces)
    or above
      .map(text => clues.find_all(text))
      .any(upper => upper.count(clue => clue.is_other) >= pieces and upper.any(Clue.names_a_time))
}

// Whether a marked line is about the only column, or has just merged cells that are all marked.
fn heads_all(cells: [Text], count: Int, setting: Setting) -> Bool {
  if count == 1 and not titles.is_worded(cells[0]) { return true }

  // If the copy has no corner, its first cell is over the first column.
  has_corner = clues.find_all(cells[0]).is_empty()
    and setting.below.all(line => clues.find_all(line.cells[0]).is_empty())
  not setting.below.is_empty()
    and has_corner
    and marks.are_in(cells.get(1) else "")
    and cells[1..].all(
      cell => cell.is_empty() or (marks.are_in(cell) and not titles.is_worded(cell))
    )
}

// How far a column's headings have got, from the top, with "LTM" over "Q3" over "2025".
type TrailingStage = other | twelve_months | quarter

// After the quarter, a line may add a year or a date, but no other length.
spec fn trailing_stage(lines: [HeadingLine], at: Int) -> TrailingStage {
  line = lines.last() else return :other
  above = trailing_stage(lines[..lines.size - 1], at)
  clue = line.found.get(at) else return above
  next_stage(above, clue, line.found)
}

spec fn next_stage(above: TrailingStage, clue: Clue, beside: [Clue]) -> TrailingStage {
  gives_no_length = not clue.has_length() and every other in beside { other.months_in is none }
  if clue.is_trailing and clue.months == 12 { return :twelve_months }
  match above {
    :twelve_months if clue.months == 3 and clue.months_in is not none => :quarter
    :quarter if gives_no_length => :quarter
    else => :other
  }
}

spec fn is_at_stage(clue: Clue, stage: TrailingStage) -> Bool {
  match stage {
    :other => true
    :twelve_months => clue.is_trailing and clue.months == 12
    :quarter => clue.spans_quarters and (clue.months else 12) == 12 and clue.months_in is not none
  }
}

spec fn is_left_open(lines: [HeadingLine], at: Int) -> Bool {
  any line in lines { line.found.get(at) is some(clue) and clue.has_open_end }
}

spec fn is_no_result(lines: [HeadingLine], at: Int) -> Bool {
  any line in lines { line.found.get(at) is some(clue) and clue.is_other }
}

// Lower lines are nearer to the figures, and so they win.
fn stacked(lines: [HeadingLine], count: Size) -> List<Clue> {
  proved require are_over(lines, count)
  claim result.size == count
  claim every at, clue in result { is_at_stage(clue, trailing_stage(lines, at)) }
  claim every at, clue in result {
    if is_left_open(lines, at) { clue.has_open_end }
  }

  claim every at, clue in result {
    if is_no_result(lines, at) { clue.is_other }
  }

  var columns = List.filled(count, Clue {}), is_binding = false
  var dates = List.filled(count, Clue {})
  for line in lines {
    HeadingLine { cells, found } = line
    if not found.is_empty() { columns = under(found, columns, is_binding) }
    for at, clue in found {
      if columns[at].month is none or dates[at].year is none { continue }
      columns[at].year = year_under_date(clue, dates[at], group_of(found, dates, at)) else continue
      columns[at].is_fiscal = dates[at].is_fiscal
    }

    if found.any(clue => clue.month is not none) { dates = found }
    if cells.find_last_where(cell => goes_beyond_a_quarter(cell)) is some(at) {
      is_binding = at > 0 or not is_title(cells[0])
    }
  }

  columns
}

// Puts one line's clues under those from above it. If what's above `is_binding`, it heads these
// columns, and isn't just a report's title.
fn under(found: [Clue], above: [Clue], is_binding: Bool) -> List<Clue> {
  claim result.size == found.size
  claim every at, upper in above {
    every stage: TrailingStage {
      if found.get(at) is some(clue) and is_at_stage(upper, stage) {
        is_at_stage(result[at], next_stage(stage, clue, found))
      }
    }
  }

  claim every at, upper in above {
    if found.get(at) is some(clue) and (clue.has_open_end or upper.has_open_end) {
      result[at].has_open_end
    }
  }

  claim every at, upper in above {
    if found.get(at) is some(clue) and (clue.is_other or upper.is_other) { result[at].is_other }
  }

  List.filled_by(found.size, at => one_under(found, above, is_binding, at))
}

fn one_under(found: [Clue], above: [Clue], is_binding: Bool, at: Int) -> Clue {
  claim every stage: TrailingStage {
    if is_at_stage(above[at], stage) { is_at_stage(result, next_stage(stage, found[at], found)) }
  }

  claim if found[at].has_open_end or above[at].has_open_end { result.has_open_end }
  claim if found[at].is_other or above[at].is_other { result.is_other }

  is_shared = above.all(clue => clue == above[0])
  names_quarters = is_shared and found.any(clue => clue.months_in != found[0].months_in)
  names_lengths = is_shared and found.any(clue => clue.months is some(6 | 9))
  marks_to_date = is_shared and found.any(clue => clue.is_to_date)
  clue = found[at]

  // Where a trailing length fits no columns, those that are that long themselves account for it.
  upper = if above[at] == clues.maybe_trailing and found.any(is_long) { Clue {} } else { above[at] }

  // A title such as "January–September 2026" can't date both Q2 and Q3, or "Q1-Q2", so only its
  // year is kept.
  is_other_length =
    clue.speaks_of_months() and upper.speaks_of_months() and clue.months != upper.months
  is_range = clue.spans_quarters and clue.months_in is not none

  // Nor does a heading that's over other columns too say when "LTM 2025" ends.
  is_apart = clue.has_trailing_word
    and clue.months == 12
    and clue.year is not none
    and upper.names_an_end()
    and group_of(found, above, at).any(other => not other.has_trailing_word)
  is_other_period = names_quarters
    or is_apart
    or (is_range and is_shared and upper.months is none)
    or (is_other_length and (clue.spans_quarters or (upper.spans_quarters and not names_lengths)))
  var whole = clue.over(if is_other_period { without_period(upper) } else { upper })
  if year_within(clue, upper) is some(year) { (whole.year, whole.is_fiscal) = (year, false) }
  if clue.spans_quarters or (clue.is_to_date and clue.month is not none) {
    whole.months_in = clue.months_in
  }

  // Q1, Q2 and Q3 are the parts of "Q1-Q3", but each may be "Cumulative" or "Four quarters to".
  fits_any_quarter = upper.months_in is none and (upper.is_to_date or upper.months is not none)
  is_overruled = marks_to_date
    or (names_lengths and upper.speaks_of_months())
    or (names_quarters and not (is_binding and fits_any_quarter and clue.months_in is not none))
  if upper.spans_quarters and is_binding and not is_overruled and clue.months == 3 {
    whole.spans_quarters = true
  }

  whole.is_to_date =
    clue.is_to_date or (upper.is_to_date and not upper.spans_quarters and not is_overruled)

  if not upper.is_trailing { return whole }
  if upper.has_trailing_word and not clue.has_trailing_word {
    whole.has_trailing_word = true

    // In "Rolling" over "12M", the twelve months aren't the fiscal year's.
    if clue.months == 12 and not clue.spans_quarters { whole.months_in = none }
  }

  trailing(whole, clue, upper, group_of(found, above, at), is_shared)
}

// Under "Year ended March 31, 2026", a "June 30" that has no year is in 2025.
fn year_within(clue: Clue, heading: Clue) -> Int? {
  if clue.month is none or clue.year is not none { return none }
  if not heading.has_length() or not heading.has_own_date() { return none }
  year = try heading.year
  year + ((try end_of(heading, 12)) - (try end_of(Clue { ..clue, year }, 12))).floor_div(12)
}

// "Year ended June 30, 2025" doesn't date Q1 and Q2, but limits them as a title would.
fn without_period(heading: Clue) -> Clue {
  says_end = heading.has_length() and heading.month is not none and heading.year is not none
  Clue {
    year: heading.year,
    is_fiscal: heading.is_fiscal or (says_end and heading.months == 12),
    reported_to: if says_end { end_of(heading, 12) } else { none },
    is_restated: heading.is_restated,
    is_other: heading.is_other,
    has_open_end: heading.has_open_end,
  }
}

// The columns that are under the same heading as this one.
fn group_of(found: [Clue], above: [Clue], at: Int) -> List<Clue> {
  var group = List<Clue>()
  for other, clue in found {
    if above[other] == above[at] { group.push(clue) }
  }

  group
}

// Under "Oct 27, 2024", "Q3 FY25" ends in 2024. A date over several columns is the latest one's.
fn year_under_date(clue: Clue, date: Clue, group: [Clue]) -> Int? {
  if not clue.names_its_period() or clue.month is not none { return none }
  latest = try group.filter(other => not other.is_other).filter_map(other => other.year).max()
  (own, dated) = (try clue.year, try date.year)
  if group.size == 1 or dated < latest { own + dated - latest } else { none }
}

fn is_long(clue: Clue) -> Bool { is_lone_year(clue) or (clue.months else 0) > 3 }

// Under "LTM" or "Nine months ended", a quarter or a half only says when that length ends.
fn trailing(whole: Clue, clue: Clue, upper: Clue, group: [Clue], is_shared: Bool) -> Clue {
  claim if upper.months == 12 and clue.months == 3 {
    every year_end: time.Month {
      resolve(result, year_end).1 is none or resolve(result, year_end).1 == 12
    }
  }

  // Under a heading for the whole table, a single quarter does get those twelve months.
  claim if upper.months == 12
      and clue.months == 3
      and is_shared
      and not clue.is_to_date
      and not clue.spans_quarters {
    result == Clue { ..whole, months: 12, spans_quarters: true, is_trailing: true }
  }

  // A date for each column isn't the heading's own.
  if not clue.speaks_of_months() and group.size > 1 and group.count(other => other == clue) == 1 {
    return Clue { ..whole, is_trailing: true }
  }

  is_shorter =
    clue.months == 3 or (clue.months == 6 and clue.months_in is not none and upper.months == 12)
  if not is_shorter { return whole }

  // Nine months over Q1, Q2 and Q3 are just those three.
  are_parts = group.any(other => other.months != 3 or other.months_in != upper.months)
  if (upper.months else 12) != 12 and are_parts { return whole }

  // Headings may have been spread wrongly over the columns, if "Q4" shares one with "FY".
  is_misplaced =
    not is_shared and group.any(other => is_long(other) and (other.months else 12) == upper.months)
  months = if is_misplaced or clue.is_to_date or clue.spans_quarters { none } else { upper.months }
  Clue { ..whole, months, spans_quarters: true, is_trailing: true }
}

fn under_corner(found: [Clue], corner: Clue, text: Str) -> List<Clue> {
  under(found, List.filled(found.size, corner), not is_title(text))
}

fn goes_beyond_a_quarter(text: Str) -> Bool {
  clues.find_all(text).any(clue => clue.spans_quarters or clue.is_to_date)
}

// "Income statement, cumulative" heads the columns, but "Cumulative sales doubled." doesn't.
fn is_title(text: Str) -> Bool {
  if not clues.says_cumulative(text) { return clues.has_other_words(text) }
  text.ends_with(".") and clues.find_all(text).has(clues.maybe_to_date)
}

// A PDF may give each column's date a line to itself. This puts those back on one line. Dates that
// have another year below them aren't the columns'.
fn unstacked(lines: [List<Text>], count: Int) -> List<List<Text>> {
  end = 1 + (lines.find_last_where(cells => not years_in(cells).is_empty()) else return lines)
  if end < count { return lines }
  run = lines[end - count..end]
  if not run.all(cells => cells is [text] and is_one_date(text)) { return lines }
  var joined: List<List<Text>> = lines[..end - count]
  joined.push([run.map(cells => cells[0]).join(" ")])
  joined + lines[end..]
}

// Whether a line has a heading for each of `count` columns. "Change %" may be one or two, and is
// one if the table `may_have_more` columns than its headings name.
pub fn name_as_many(lines: [List<Text>], count: Size, may_have_more: Bool) -> Bool {
  parted = titles.part(unstacked(lines, count), List.filled_by(count, at => at + 1))
  texts = parted.headings.map(cells => cells.join(" "))
  for at, text in texts {
    found = phrases(with_amounts_as_percent(text))
    periods = found.count(Clue.names_a_time)
    changes = if not may_have_more {
      found.size - periods
    } else if marks.go_with_a_period(text) {
      0
    } else {
      found.chunks_by(clue => clue.is_other).count(run => run[0].is_other)
    }

    has_labels = periods > 1 and shares.are_equal(periods, count, [], texts[at + 1..])
    if has_labels or 0 < periods <= count <= periods + changes { return true }
  }

  false
}

// The "$" of "$ %" heads a column of changes, as the "%" does.
fn with_amounts_as_percent(text: Str) -> Text {
  var plain: Text = text.words().list().join(" ")
  for (sign, _) in currencies.signs { plain = plain.replace(" {sign} %", " % %") }
  plain
}

pub fn years_in(cells: [Text]) -> List<Int> {
  cells.flat_map(cell => clues.find_all(cell)).filter_map(clue => clue.year)
}

pub fn is_one_date(text: Str) -> Bool {
  phrases(text) is [only] and only.month is not none and only.year is not none
}

// Returns a clue for each column, or nothing if the line can't be matched up with them.
fn across(cells: [Text], positions: [Int], setting: Setting) -> List<Clue> {
  proved require are_over(setting.below, positions.size)
  claim result.is_empty() or result.size == positions.size

  if cells[1..].all(cell => clues.find_all(cell).is_empty()) {
    found = across_text(cells[0], positions.size, setting)

    // The quarters that a sentence speaks of may not be the table's.
    is_sentence = cells[0].ends_with(".") and is_title(cells[0])
    return found.map(clue => if is_sentence and clue.spans_quarters {
      Clue { ..quarters.unclear, has_open_end: clue.has_open_end }
    } else {
      clue
    })
  }

  count = positions.size
  has_years = setting.has_years and years_in(cells).is_empty()
  corner = Clue { ..whole_cell(cells[0], has_years: has_years), is_other: false }
  beside =
    cells[1..].map(cell => whole_cell(cell, has_years: has_years)).filter(clue => clue != Clue {})
  found = if may_lack_corner(cells, count) {
    [Clue { ..corner, is_other: marks.are_in_heading(cells[0], true) }] + beside
  } else {
    under_corner(beside, corner, cells[0])
  }

  is_by_chance = 1 < found.size < count
    and setting.below.any(line => shares.is_spaced_out(cells, line.cells, positions))
  if is_lined_up(cells, positions) and not is_by_chance {
    return under_corner(
      lined_up(cells, positions, setting.below.is_empty(), has_years),
      corner,
      cells[0],
    )
  }

  // A spreadsheet's line may have lost its last empty cells, or its rows may have cells for "$".
  if setting.below.any(line => shares.are_equal_by_cells(cells, line.cells, count))
      and found.size == cells[1..].count(cell => not cell.is_empty()) {
    return spread(found, count)
  }

  // As in "2025 2024 $ %", where the "$" has a column though it gives no clue.
  if shares.cells_with_sign(cells, count) is some(own)
      and own.any(cell => whole_cell(cell).names_a_time()) {
    each_column = own.map(cell => whole_cell(cell, has_years: has_years))
    return if own[0] == cells[0] {
      each_column
    } else {
      under_corner(each_column, corner, cells[0])
    }
  }

  texts = cells.filter(cell => whole_cell(cell) != Clue {}).last_items(found.size)
  are_changes = texts.map(cell => marks.are_all_changes(cell))

  // "Increase over 2024" in the first column's cell may head them all.
  may_head_all = are_changes.all(it => it) and cells[1] != "" and not marks.may_be_wrapped(cells[1])
  if may_head_all { return spread_over(found, count, setting) }
  beside_changes(found, are_changes, corner, count, setting) else spread_over(found, count, setting)
}

// Gives each heading that's a change its run of "$" and "%" columns, and shares the others among
// the rest. If there are no others, the rest get the `corner`. Returns none if the runs don't fit.
fn beside_changes(
  found: [Clue],
  are_changes: [Bool],
  corner: Clue,
  count: Int,
  setting: Setting,
) -> List<Clue>? {
  proved require are_over(setting.below, count)
  claim if result is some(columns) { columns.size == count }

  if not setting.is_marked or not are_changes.has(true) or found.size >= count { return none }
  in_run = try change_columns(setting.below, count)
  if are_changes.count(it => it) > in_run.count(it => it) { return none }
  places = List.filled_by(count, at => at).filter(at => not in_run[at])
  change = Clue { is_other: true }
  order = List.filled_by(found.size, at => if are_changes[at] { change } else { found[at] })
  others =
    List.filled_by(found.size, at => at).filter(at => not are_changes[at]).map(at => found[at])
  if others.is_empty() {
    return in_run.map(is_change => if is_change { change } else { corner })
  }

  if shares.in_runs(are_changes) != shares.in_runs(in_run) or others.size > places.size {
    return none
  }

  below = setting.below
    .filter(line => not line.found.is_empty())
    .map(line => HeadingLine { cells: [""], found: places.map(at => line.found[at]) })
  shared = if others is [only] {
    List.filled(places.size, only)
  } else {
    spread_over(others, places.size, Setting { ..setting, below, labels: [] })
  }

  columns = List.filled_by(count, at => shared.get(places.find(at) else return change) else Clue {})

  // The changes have to come out between the same headings as they're printed between.
  if shares.in_runs(columns) == shares.in_runs(order) { return columns }
  own = stacked(below, places.size)
  List.filled_by(count, at => shares.in_doubt(others, own[places.find(at) else return change], own))
}

// Which columns have only "$" or "%", if some do and all the others name a time.
fn change_columns(below: [HeadingLine], count: Int) -> List<Bool>? {
  proved require are_over(below, count)
  claim if result is some(in_run) { in_run.size == count }

  lowest = try below.last_where(line => line.found.any(Clue.names_a_time))
  in_run = lowest.found.map(clue => not clue.names_a_time())
  signed = below.filter_map(line => shares.cells_with_sign(line.cells, count))
  for at, own in stacked(below, count) {
    if in_run[at] and not own.is_other and not signed.any(cells => shares.is_sign(cells[at])) {
      return none
    }
  }

  if in_run.has(true) { in_run } else { none }
}

fn is_lined_up(cells: [Text], positions: [Int]) -> Bool {
  // A web page may have no corner, and an empty cell between each column's heading and the next.
  is_spaced = positions.size > 1
    and List.filled_by(cells.size, at => at).filter(at => cells[at] != "")
      == List.filled_by(positions.size, at => at * 2)
    and is_like(cells[0], cells[2])
  not is_spaced
    and positions.all(at => at < cells.size)
    and cells[1..].count(cell => not cell.is_empty())
      == positions.count(at => not cells[at].is_empty())
}

// A copy that starts at the first heading leaves out the empty corner.
pub fn starts_with_heading(cells: [Text], positions: [Int]) -> Bool {
  may_lack_corner(cells, positions.size) and not is_lined_up(cells, positions)
}

fn may_lack_corner(cells: [Text], count: Int) -> Bool {
  others = cells[1..].filter(cell => whole_cell(cell) != Clue {})
  Clue { ..whole_cell(cells[0]), is_other: false } != Clue {}
    and others.size < count
    and (count % (others.size + 1) == 0 or others.any(cell => is_like(cells[0], cell)))
}

// As "Quarter ended" is like "Year ended", and "FY24" like "H1 2025". Neither is over the other.
fn is_like(first: Str, second: Str) -> Bool {
  (left, right) = (whole_cell(first), whole_cell(second))
  titles.is_worded(first) == titles.is_worded(second)
    and right.names_a_time()
    and (left.year is none) == (right.year is none)
    and (left.has_length() == right.has_length() or (left.year is not none and right.month is none))
}

// In an upper line, a merged cell is followed by an empty one for each further column under it.
fn lined_up(cells: [Text], positions: [Int], is_lowest: Bool, has_years: Bool) -> List<Clue> {
  var found = List<Clue>()
  for at in positions {
    is_merged = cells[at].is_empty() and not is_lowest
    found.push(
      if is_merged and found.last() is some(left) {
        copy left
      } else {
        whole_cell(cells[at], has_years: has_years)
      }
    )
  }

  found
}

// Without cells, "Cumulative" may end one heading or start the next. A column is left unclear if
// both readings fit the table, and they differ on it.
fn across_text(text: Str, count: Int, setting: Setting) -> List<Clue> {
  proved require are_over(setting.below, count)

  is_repeated = setting.below.any(line => not line.found.is_empty())
    and setting.below.all(line => shares.repeats(line.found, 2))
  if setting.is_marked
      and marks.may_join_a_period(text, stacked(setting.below, count), is_repeated) {
    return List.filled(count, for_any_column(phrases(text)) else return [])
  }

  all = clues.find_all(text)
  if all.any(clue => clue.has_trailing_word) {
    found = trailing_words.headings_in(text, count) else [clues.unclear_trailing_word]
    return spread_over(found, count, setting)
  }

  if has_two_readings(all) { return List.filled(count, quarters.unclear) }

  // The growth or the restatement that a title or a sentence speaks of is no column's. But "As
  // previously reported Adjustments As restated" only looks like one.
  is_comment =
    titles.is_sentence(text) or (setting.is_title and not all.any(clue => clue.is_restated == true))
  with_amounts = if text.has('%') { phrases(with_amounts_as_percent(text)) } else { [] }
  has_amounts = with_amounts.size == count and with_amounts.any(Clue.names_a_time)
  usual = (if has_amounts { with_amounts } else { phrases(text) })
    .filter(clue => not (is_comment and clue.is_other))
    .map(clue => if is_comment { Clue { ..clue, is_restated: none } } else { clue })

  // "Q3 YTD" is one heading, unless the lines below repeat. "Quarter ended Year to date" may be
  // two.
  may_be_two = not setting.is_title
    and usual.size < count
    and usual.any(
      clue => clue.is_to_date
        and clue.months == 3
        and (clue.months_in is none or (is_repeated and usual.size == 1))
    )
  if not may_be_two and not clues.says_cumulative(text) {
    are_changes = marks.are_all_changes(text) and not clues.says_forecast(text)
    return beside_changes(
      usual,
      usual.map(clue => clue.is_other and are_changes),
      Clue {},
      count,
      setting,
    ) else spread_over(usual, count, setting)
  }

  (leading, trailing) = (phrases(text, to_date: :leads), phrases(text, to_date: :trails))
  readings: List<List<Clue>> = if all.first()?.is_to_date == true {
    // Said once at the start, it may be meant for all of them.
    is_once = leading.count(clue => clue.is_to_date) == 1
    [
      leading,
      leading.map(clue => Clue {
        ..clue,
        is_to_date: clue.is_to_date or (is_once and (clue.months else 3) == 3),
      }),
    ]
  } else if text.contains("cum") or text.contains("(Cum") {
    [trailing]
  } else {
    [leading, trailing]
  }

  has_one_each = readings.any(found => found.size == count)
  fitting = readings
    .filter(found => if has_one_each { fits(found, count) } else { 0 < found.size < count })
    .map(found => spread_over(found, count, setting))
    .map(found => if found.is_empty() { List.filled(count, Clue {}) } else { found })
  first = fitting.first() else return spread(readings[0], count)
  List.filled_by(count, at => if fitting.all(other => other[at] == first[at]) {
    first[at]
  } else {
    Clue { ..clues.maybe_to_date, has_open_end: fitting.any(other => other[at].has_open_end) }
  })
}

pub fn fits(found: [Clue], count: Int) -> Bool { not found.is_empty() and count % found.size == 0 }

// Two headings over four columns may have three and one, so the lines below have to show which.
fn spread_over(found: [Clue], count: Int, setting: Setting) -> List<Clue> {
  proved require are_over(setting.below, count)
  claim result.is_empty() or result.size == count

  if found.is_empty() or found.size >= count { return spread(found, count) }
  lines = setting.below.map(line => line.found)
  are_alike = found.all(clue => clue == found[0])

  // Nothing shows which columns "Change Change" is for, or a last line such as "restated pro
  // forma".
  if setting.is_marked
      and not found.any(Clue.names_a_time)
      and (found.all(clue => clue.is_other) or lines.is_empty()) {
    return []
  }

  // "LTM" below the columns may be under any of them.
  if found.any(clue => clue.has_trailing_word) {
    is_even =
      are_alike or lines.all(line => not line.is_empty() and shares.repeats(line, found.size))
    is_clear = is_even and not lines.is_empty()
    return spread(if is_clear { found } else { [clues.unclear_trailing_word] }, count)
  }

  if found.size == 1
      or (setting.is_title and (are_alike or not fits(found, count)))
      or shares.are_equal(found.size, count, lines, setting.labels) {
    return spread(found, count)
  }

  // "% %" heads no groups, and nor does a last line such as "restated %".
  columns = stacked(setting.below, count)
  if not found.any(Clue.names_a_time) and (are_alike or not columns.any(Clue.names_a_time)) {
    return spread(found, count)
  }

  // A title's periods needn't be in the columns' order. `titles.apply` weighs them against columns
  // that have periods of their own, and the others take none.
  if setting.is_title {
    return List.filled_by(count, at => {
      has_period = columns[at].names_its_period() or is_lone_year(columns[at])
      if has_period { found[at * found.size / count] } else { for_any_column(found) else Clue {} }
    })
  }

  // "Years ended June 30, 2025 and 2024" is one heading over columns that give their own years.
  undated = Set.of(found.map(clue => Clue { ..clue, year: none })).keys()
  if undated is [only] and not are_alike and columns.any(own => own.year is not none) {
    return columns.map(own => Clue { ..only, has_open_end: own.year is none })
  }

  if shares.times_of(columns, found, setting.has_years) is some(times)
      and shares.only_way(times, found.size) is some(way) {
    return way.map(at => found[at])
  }

  doubts = columns.map(own => shares.in_doubt(found, own, columns))
  if doubts.all(clue => clue == Clue {}) { [] } else { doubts }
}

// Gives the headings equal shares, if the columns divide evenly.
fn spread(found: [Clue], count: Int) -> List<Clue> {
  claim result.is_empty() or result.size == count

  if found is [only] { return List.filled(count, Clue { ..only, is_other: false }) }

  if fits(found, count) {
    return List.filled_by(count, at => found[at * found.size / count])
  }

  List.filled(count, for_any_column(found) else return [])
}

// What headings say of every column, though they can't be matched up with them.
fn for_any_column(found: [Clue]) -> Clue? {
  // "Last twelve months (LTM)" says one thing twice.
  periods = found.filter(clue => not clue.is_other)
  if periods.first() is some(first) and first.is_trailing and periods.all(clue => clue == first) {
    return first
  }

  // There's no telling which of the columns have more than one quarter.
  if found.any(clue => clue.has_trailing_word) { return clues.unclear_trailing_word }
  if found.any(clue => clue.is_to_date) { return clues.maybe_to_date }
  if found.any(clue => clue.is_trailing) { return clues.maybe_trailing }
  if has_several_quarters(found) { quarters.unclear } else { none }
}

// Unless another line `has_years`, the numbers in "Jan 25 – Mar 25" are its years.
pub fn whole_cell(text: Str, has_years: Bool = true) -> Clue {
  merged(clues.find_all(text), has_years: has_years)
}

// The longer length wins, so that "Q3 LTM" is twelve months.
pub fn merged(found: [Clue], has_years: Bool = true) -> Clue {
  var whole = Clue {}, are_days = false
  for at, clue in found {
    var months = [whole.months, clue.months].filter_map(length => length).max()
    if whole.month is not none and clue.month is not none {
      last = if found.get(at + 1) is some(next) and is_lone_year(next) {
        clue.over(next)
      } else {
        clue
      }

      are_days = has_years or not may_be_years(whole, last)
      months = months_between(whole, last, are_days)
    }

    whole = Clue { ..clue.over(whole), months }
  }

  // But the "year" of "first three quarters of the year" is no length.
  several = found.first_where(clue => clue.spans_quarters)?.months
  Clue {
    ..whole,
    months: several else whole.months,
    day_may_be_year: whole.day_may_be_year and not are_days,
    spans_quarters: has_several_quarters(found),
    is_trailing: whole.month is none
        and whole.months_in is none
        and found.any(clue => clue.is_trailing)
      or whole.is_trailing,
    has_trailing_word: found.any(clue => clue.has_trailing_word),
  }
}

// As in "Oct 24 – Mar 25", but not "Dec 29 – Mar 29".
fn may_be_years(first: Clue, last: Clue) -> Bool {
  years = if (last.month else 0) < (first.month else 0) { 1 } else { 0 }
  first.day_may_be_year
    and last.day_may_be_year
    and first.year is none
    and last.year is none
    and (last.day else 0) - (first.day else 0) == years
}

// A range runs from the start of a month that's nearest its first day, to the end of one that's
// nearest its last.
fn months_between(first: Clue, last: Clue, are_days: Bool) -> Int? {
  if first.has_open_end or last.has_open_end { return none }
  var months = (try last.month) - (try first.month) + 1
  if are_days {
    if (first.day else 1) > 15 { months -= 1 }
    if (last.day else 31) < 15 { months -= 1 }
  }

  if first.has_own_date()
      and last.has_own_date()
      and first.year is some(from)
      and last.year is some(to)
      and months + (to - from) * 12 >= 0 {
    return months + (to - from) * 12
  }

  (months - 1).floor_mod(12) + 1
}

// Two that are named one by one, as in "Q1, Q2", are several too.
fn has_several_quarters(found: [Clue]) -> Bool {
  named = found.filter(clue => clue.months == 3).filter_map(clue => clue.months_in)
  years = Set.of(found.filter_map(clue => clue.year))
  found.any(clue => clue.spans_quarters)
    or Set.of(named).size > 1
    or (named.size > 1 and years.size > 1)
}

// Where a word such as "YTD" stands in its heading.
pub type Placing = leads | before_year | trails

// Text from a PDF has no cells, so a new heading starts wherever something is said a second time.
pub fn grouped(all: [Clue], to_date: Placing = :before_year) -> List<Clue> {
  are_years_last = has_years_on(all, side: 1)
  var found = List<Clue>()
  for clue in all {
    if found.last() is some(last)
        and continues(last, clue, to_date)
        and not (are_years_last and is_lone_year(last) and clue.speaks_of_months()) {
      found[found.size - 1] = clue.over(last)
    } else {
      found.push(clue)
    }
  }

  found
}

// In "Year ended 30 June 2026 2025", the second year has the words of the first.
pub fn phrases(text: Str, to_date: Placing = :before_year) -> List<Clue> {
  var found = grouped(clues.find_all(text), to_date: to_date)
  for at in 1..found.size {
    (earlier, clue) = (copy found[at - 1], copy found[at])
    if earlier.month is not none and not clue.is_other and not clue.has_length() {
      // A date of its own is as clear as it was.
      has_open_end = clue.has_open_end or (earlier.has_open_end and clue.month is none)
      found[at] = Clue { ..clue.over(earlier), has_open_end }
    }
  }

  found
}

// "FY24 Q1 FY25" may be a year and then a quarter, or a quarter and then a year.
pub fn has_two_readings(found: [Clue]) -> Bool {
  has_years_on(found, side: 1) and has_years_on(found, side: -1)
}

// Whether each name such as "Q1" has a year just after it, or with a `side` of -1 just before it.
fn has_years_on(found: [Clue], side: Int = 1) -> Bool {
  names = List
    .filled_by(found.size, at => at)
    .filter(at => found[at].speaks_of_months() and found[at].year is none)
  not names.is_empty()
    and names.all(at => found.get(at + side) is some(next) and is_lone_year(next))
}

pub fn is_lone_year(clue: Clue) -> Bool {
  clue.year is not none and clue.month is none and not clue.has_length()
}

fn continues(phrase: Clue, clue: Clue, to_date: Placing) -> Bool {
  if phrase.is_other or clue.is_other { return false }
  if clue.is_to_date {
    return match to_date {
      :leads => not phrase.has_length() and phrase.month is none
      :before_year => phrase.year is none
      :trails => not phrase.is_to_date
    }
  }

  not (phrase.speaks_of_months() and clue.speaks_of_months())
    and (phrase.month is none or clue.month is none)
    and (phrase.year is none or clue.year is none)
    and (phrase.is_restated is none or clue.is_restated is none)
}

// Resolves a table's columns. Those that go by the year end are left open if none of them would end
// when the title says, or if one would end later.
pub fn resolve_all(columns: [Clue], year_end: time.Month) -> List<(Month?, Int?)> {
  claim result.size == columns.size
  spec is_confirmed = any clue in columns { ends_when_said(clue, year_end) }
  spec are_in_time = every clue in columns { clue.has_own_date() or is_in_time(clue, year_end) }
  claim every at, period in result {
    is_titled_rightly = columns[at].title_end is none or is_confirmed
    is_filled = is_titled_rightly and (columns[at].has_own_date() or are_in_time)
    period == if is_filled { resolve(columns[at], year_end) } else { (none, none) }
  }

  // Only a column with a date of its own ends after the months that its title reports on.
  claim every at, period in result {
    if period.0 is some(end) and columns[at].reported_to is some(last) {
      end <= last or columns[at].has_own_date()
    }
  }

  agrees = columns.any(clue => ends_as_titled(clue, year_end))
  overruns = columns.any(clue => ends_too_late(clue, year_end))
  columns.map(
    clue => if (clue.title_end is none or agrees) and (clue.has_own_date() or not overruns) {
      resolve(clue, year_end)
    } else {
      (none, none)
    }
  )
}

spec fn is_in_time(clue: Clue, year_end: time.Month) -> Bool {
  last = clue.reported_to else return true
  end = resolve(clue, year_end).0 else return true
  end <= last
}

// A forecast has no end, and so is never too late.
fn ends_too_late(clue: Clue, year_end: time.Month) -> Bool {
  not clue.has_own_date()
    and clue.reported_to is some(last)
    and resolve(clue, year_end).0 is some(end)
    and end > last
}

// The column ends in the title's month, and in its year too if it gives one.
spec fn ends_when_said(clue: Clue, year_end: time.Month) -> Bool {
  said = clue.title_end else return false
  end = resolve(clue, year_end).0 else return false
  end.floor_mod(12) + 1 == said.month and (said.year is none or said.year == end.floor_div(12))
}

fn ends_as_titled(clue: Clue, year_end: time.Month) -> Bool {
  claim result == ends_when_said(clue, year_end)

  clue.title_end is some(said)
    and resolve(clue, year_end).0 is some(end)
    and end == month_of(said.year else periods.year_of(end), said.month)
}

// The end and the length of each form of period that README.md lists, or none for any other clue.
// A date alone has no length.
pub spec fn stated_period(clue: Clue, year_end: time.Month) -> (Int, Int?)? {
  year = try clue.year
  if clue.has_open_end { return none }
  if clue.is_other or (clue.spans_quarters and (clue.months else 0) <= 3) { return none }
  if clue.has_trailing_word and (clue.months != 12 or clue.is_to_date) { return none }
  is_to_date = clue.is_to_date and not clue.spans_quarters
  year_start = (year - 1) * 12 + year_end - 1
  match (clue.month, clue.months_in) {
    // "Nine months ended September 30, 2025" and "YTD September 2025" go to the nearest month end.
    // "Apr–Jun 2025/26" ends in the June of that fiscal year.
    (some(month), _) => {
      dated = year * 12 + month - if clue.day is some(day) and day < 15 { 2 } else { 1 }
      end = if clue.is_fiscal {
        year_start + (dated - year_start - 1).floor_mod(12) + 1
      } else {
        dated
      }

      since_start = (end - year_start - 1).floor_mod(12) + 1
      if not is_to_date { return (end, clue.months) }
      if (clue.months_in else since_start) == since_start { (end, since_start) } else { none }
    }
    // "Q3 2025", "Q1-Q3 2025" and "Q3 2025 cumulative" go by the year end.
    (none, some(months_in)) if 1 <= months_in <= 12 =>
      (year_start + months_in, if is_to_date { months_in } else { try clue.months })
    // So do "FY25" and "Nine months 2025", but not "LTM 2025".
    (none, none) if clue.has_trailing_word => none
    (none, none) if not clue.is_to_date and not clue.spans_quarters and clue.months != 3 =>
      (year_start + (clue.months else 12), clue.months else 12)
    else => none
  }
}

// Returns the month in which a column ends, and how many months it covers.
pub fn resolve(clue: Clue, year_end: time.Month) -> (Month?, Int?) {
  // Several quarters are never filled in as one.
  claim if clue.spans_quarters and result.1 is some(months) { months > 3 and months == clue.months }

  // A heading that gives a whole period always gets it.
  claim if stated_period(clue, year_end) is some((end, months)) {
    result.0 == end and result.1 == months
  }

  // A change or a forecast gets none, and no end is made up for a heading that has no date.
  claim if clue.is_other { result == (none, none) }
  claim if clue.has_open_end or (clue.year is none and clue.month is none) { result.0 is none }

  // A trailing word gives twelve months or nothing, and only a date, quarter or half gives its end.
  claim if clue.has_trailing_word {
    result == (none, none)
      or (result.1 == 12
        and (result.0 is none or clue.month is not none or clue.months_in is not none))
  }

  if clue.is_other { return (none, none) }
  if clue.has_trailing_word {
    if clue.months != 12 or clue.is_to_date { return (none, none) }
    if not clue.names_an_end() { return (none, 12) }
  }

  if clue.spans_quarters {
    is_dated = clue.month is not none
    is_clear = (clue.months else 0) > 3 and (is_dated or clue.months_in is not none)
    return (
      if is_clear or is_dated { end_of(clue, year_end) } else { none },
      if is_clear { clue.months } else { none },
    )
  }

  end = end_of(clue, year_end) else return (none, clue.months)
  if clue.is_to_date {
    months = (number_of(end) - year_end - 1).floor_mod(12) + 1

    // If a dated "Q3 cumulative" doesn't come to nine months, the year end may be wrong.
    return (end, if (clue.months_in else months) == months { months } else { none })
  }

  (end, if clue.month is none { clue.months else 12 } else { clue.months })
}

pub fn end_of(clue: Clue, year_end: time.Month) -> Month? {
  if clue.has_open_end { return none }
  if clue.month is some(month) {
    // A year of 52 weeks that closes on 2 February belongs to January.
    if clue.year is some(year) {
      end = month_of(year, month) - if (clue.day else 31) < 15 { 1 } else { 0 }
      last = month_of(year, year_end)
      return if clue.is_fiscal { last - (last - end).floor_mod(12) } else { end }
    }

    // With no year in sight, "Mar 26" has one, but "Mar 31" and "26 Mar" are only days.
    return if clue.day_may_be_year { month_of(2000 + try clue.day, month) } else { none }
  }

  if clue.months_in is none and (clue.is_to_date or clue.months == 3) { return none }
  month_of(try clue.year, year_end) - 12 + (clue.months_in else clue.months else 12)
}

// A dated column of half a year or more is taken to have started with the fiscal year.
pub fn suggested_year_end(columns: [Clue]) -> time.Month? {
  dated = columns
    .filter(clue => clue.month is not none and (clue.months else 0) >= 6 and not clue.has_open_end)
    .filter(clue => not clue.has_trailing_word and not (clue.is_trailing and clue.spans_quarters))

  // Nine months say more than twelve, which may be a trailing year.
  shortest = dated.min_by(clue => clue.months else 0) else return year_end_by_title(columns)
  (end, months) = resolve(shortest, 12)

  // "Q2-Q3" ends nine months into the year.
  months_in = if shortest.spans_quarters { shortest.months_in else months } else { months }
  number_of((try end) - (try months_in))
}

// So is a title's period, if it's a column's too and no other column ends elsewhere in the year.
fn year_end_by_title(columns: [Clue]) -> time.Month? {
  titled = columns.filter(clue => clue.title_end is not none and not clue.is_other)
  said = try titled.first()?.title_end
  months = try said.months
  is_theirs = titled.any(clue => (clue.months else 12) == months)
    and titled.all(clue => (clue.months_in else clue.months else 12) == months)
  if is_theirs and months >= 6 { number_of(said.month - 1 - months) } else { none }
}
