// Puts the clues in a table's headings together, to guess each column's period.
import time

import ./clues { Clue }
import ./ended
import ./layout
import ./marks
import ./phrases
import ./prose
import ./quarters
import ./resolving
import ./shares
import ./titles { Parted }
import ./trailing_words

// What the lines above a table say about each column. `positions` are the columns' places among a
// line's cells.
pub fn for_columns(lines: [List<Text>], positions: [Int]) -> List<Clue> {
  claim result.size == positions.size

  // Every column knows when its titles say that the period ended.
  claim if titles.part(unstacked(lines, positions.size), positions) returns split
      and titles.reported_to(split.titles) returns last {
    every clue in result { last is none or clue.reported_to == last }
  }

  // However the titles and the lower lines read, a trailing year never comes out as a quarter.
  claim if titles.part(unstacked(lines, positions.size), positions) returns split
      and read_across(split.headings, positions, split) returns headed {
    every at, clue in result {
      if trailing_stage(headed, at) == :quarter {
        every year_end: time.Month {
          if resolving.resolve(clue, year_end) returns period { period.1 is none or period.1 == 12 }
        }
      }
    }
  }

  // No title or other line gives a column the end that one line leaves open.
  claim if titles.part(unstacked(lines, positions.size), positions) returns split
      and read_across(split.headings, positions, split) returns headed {
    every at, clue in result {
      if is_left_open(headed, at) {
        every year_end: time.Month {
          if resolving.resolve(clue, year_end) returns period { period.0 is none }
        }
      }
    }
  }

  // No title or other line makes a result of a column that one line marks as something else.
  claim if titles.part(unstacked(lines, positions.size), positions) returns split
      and read_across(split.headings, positions, split) returns headed {
    every at, clue in result {
      if is_no_result(headed, at) { clue.is_other }
    }
  }

  // No column gets a length under two lines that give different ones.
  claim if ended.doubt_in(lines) returns doubt and doubt is not none {
    every clue in result {
      every year_end: time.Month {
        if resolving.resolve(clue, year_end) returns period { period.1 is none }
      }
    }
  }

  parted = titles.part(unstacked(lines, positions.size), positions)
  alone = stacked(read_across(parted.headings, positions, parted), positions.size)
  columns = under_titles(parted, alone, positions)
  doubt = ended.doubt_in(lines) else return columns
  columns.map(clue => ended.in_doubt(clue, doubt))
}

fn under_titles(parted: Parted, alone: [Clue], positions: [Int]) -> List<Clue> {
  if parted.titles.is_empty() { return alone }
  mixed = stacked(read_across(parted.mixed, positions, parted), positions.size)
  reported_to = titles.reported_to(parted.titles)
  titled = titles.apply(parted, alone, mixed)
  List.filled_by(alone.size, at => Clue {
    ..titled[at],
    is_other: titled[at].is_other or alone[at].is_other,
    reported_to: reported_to else titled[at].reported_to,
    has_open_end: titled[at].has_open_end
      or titles.lend_a_year(parted.titles, alone[at], titled[at]),
  })
}

// `found` has a clue for each column, or is empty if the line can't be matched up with them.
data HeadingLine { cells: List<Text>, found: List<Clue> }

spec fn are_over(lines: [HeadingLine], count: Int) -> Bool {
  every line in lines { line.found.is_empty() or line.found.size == count }
}

// What decides how a line's headings share the columns. `below` has the lines under it that give
// clues, and `labels` has the text of every line under it.
data Setting { below: [HeadingLine], labels: [Text], has_years: Bool, role: Role }

// A `marked` line has a heading with a word such as "vs" or "pro forma". A `title` has only titles
// or prose, and may still lend the columns a year or a date.
type Role = heading | marked | title

fn read_across(lines: [List<Text>], positions: [Int], parted: Parted) -> List<HeadingLine> {
  claim are_over(result, positions.size)

  texts = lines.map(cells => cells.join(" "))
  has_years = parted.mixed.any(cells => not phrases.years_in(cells).is_empty())
  var headed = List<HeadingLine>()
  for at, cells in reverse lines {
    speaking = cells.filter(cell => not clues.find_all(cell).is_empty())
    if speaking.is_empty() { continue }
    marked = marked_cells(cells, parted)
    role: Role = if not marked.is_empty() {
      :marked
    } else if speaking.all(cell => parted.titles.has(cell) or prose.is_no_heading(cell)) {
      :title
    } else {
      :heading
    }

    setting = Setting { below: headed, labels: texts[at + 1..], has_years, role }
    var found = across(cells, positions, setting)

    // A title in a spreadsheet's second cell looks like a heading over all the columns. "Company
    // guidance" there does head them.
    says_forecast = clues.says_forecast(texts[at])
    is_over_all = found.all(clue => clue.is_other) or marks.are_in(cells[0])
    if role == :title and not says_forecast and speaking.size == 1 and is_over_all {
      found = found.map(clue => Clue { ..clue, is_other: false })
    }

    // A forecast that falls to no column may be any of them.
    if role != :title and says_forecast and not found.any(clue => clue.is_other) {
      found = with_open_ends(found, positions.size)
    }

    // So may a mark, unless it heads them all.
    if role == :marked
        and not is_placed(marked, HeadingLine { cells, found }, positions, texts[..at], headed) {
      found = if heads_all(cells, positions.size, setting) {
        List.filled(positions.size, Clue { is_other: true })
      } else {
        with_open_ends(found, positions.size)
      }
    }

    headed.insert(0, HeadingLine { cells, found })
  }

  headed
}

fn with_open_ends(found: [Clue], count: Size) -> List<Clue> {
  List.filled_by(count, at => Clue { ..found.get(at) else Clue {}, has_open_end: true })
}

fn marked_cells(cells: [Text], parted: Parted) -> List<Text> {
  is_alone = cells[1..].count(cell => not cell.is_empty()) == 1
  cells.filter(
    cell => not parted.titles.has(cell) and has_mark_of_heading(cell, is_alone or cell == cells[0])
  )
}

// Whether a cell that wasn't set aside as a title has a heading's mark. If it `stands_apart`, as
// the corner does, it may be a comment such as "Change in working capital". But "Acme Pro forma"
// may be two headings.
fn has_mark_of_heading(cell: Str, stands_apart: Bool) -> Bool {
  if not marks.are_in(cell) { return false }
  is_comment = stands_apart
    and prose.is_worded(cell)
    and not cell.lower_ascii().ends_with("forma")
    and marks.other_clues(cell).all(clue => not clue.names_a_time() and clue.is_restated is none)
  not is_comment and not prose.is_sentence(cell)
}

// Whether a line's `marked` cells fall to columns, or may be pieces of a change that does.
fn is_placed(
  marked: [Text],
  line: HeadingLine,
  positions: [Int],
  above: [Text],
  below: [HeadingLine],
) -> Bool {
  HeadingLine { cells, found } = line
  has_other = found.any(clue => clue.is_other)
  if not marked.all(cell => marks.may_be_wrapped(cell)) {
    is_in_corner = marked.has(cells[0])
      and cells[1..].any(cell => not clues.find_all(cell).is_empty())
      and not layout.starts_with_heading(cells, positions)
    return has_other and not is_in_corner
  }

  pieces = marked.sum(cell => clues.find_all(cell).size)
  has_other
    or below.any(lower => lower.found.count(clue => clue.is_other) >= pieces)
    or above
      .map(text => clues.find_all(text))
      .any(upper => upper.count(clue => clue.is_other) >= pieces and upper.any(Clue.names_a_time))
}

// Whether a marked line is about the only column, or has just merged cells that are all marked.
fn heads_all(cells: [Text], count: Int, setting: Setting) -> Bool {
  if count == 1 and not prose.is_worded(cells[0]) { return true }

  // If the copy has no corner, its first cell is over the first column.
  has_corner = clues.find_all(cells[0]).is_empty()
    and setting.below.all(line => clues.find_all(line.cells[0]).is_empty())
  not setting.below.is_empty()
    and has_corner
    and marks.are_in(cells.get(1) else "")
    and cells[1..].all(
      cell => cell.is_empty() or (marks.are_in(cell) and not prose.is_worded(cell))
    )
}

// How far a column's headings have got, from the top, with "LTM" over "Q3" over "2025".
type TrailingStage = other | twelve_months | quarter

// After the quarter, a line may add a year or a date, but no other length.
spec fn trailing_stage(lines: [HeadingLine], at: Int) -> TrailingStage {
  line = lines.last() else return :other
  above = trailing_stage(lines[..lines.size - 1], at)
  clue = line.found.get(at) else return above
  next_stage(above, clue, line.found)
}

spec fn next_stage(above: TrailingStage, clue: Clue, beside: [Clue]) -> TrailingStage {
  gives_no_length = not clue.has_length() and every other in beside { other.months_in is none }
  if clue.is_trailing and clue.months == 12 { return :twelve_months }
  match above {
    :twelve_months if clue.months == 3 and clue.months_in is not none => :quarter
    :quarter if gives_no_length => :quarter
    else => :other
  }
}

spec fn is_at_stage(clue: Clue, stage: TrailingStage) -> Bool {
  match stage {
    :other => true
    :twelve_months => clue.is_trailing and clue.months == 12
    :quarter =>
      clue.may_span_quarters() and (clue.months else 12) == 12 and clue.months_in is not none
  }
}

spec fn is_left_open(lines: [HeadingLine], at: Int) -> Bool {
  any line in lines { line.found.get(at) is some(clue) and clue.has_open_end }
}

spec fn is_no_result(lines: [HeadingLine], at: Int) -> Bool {
  any line in lines { line.found.get(at) is some(clue) and clue.is_other }
}

// Lower lines are nearer to the figures, and so they win.
fn stacked(lines: [HeadingLine], count: Size) -> List<Clue> {
  proved require are_over(lines, count)
  claim result.size == count
  claim every at, clue in result { is_at_stage(clue, trailing_stage(lines, at)) }
  claim every at, clue in result {
    if is_left_open(lines, at) { clue.has_open_end }
  }

  claim every at, clue in result {
    if is_no_result(lines, at) { clue.is_other }
  }

  var columns = List.filled(count, Clue {}), is_binding = false
  var dates = List.filled(count, Clue {})
  for line in lines {
    HeadingLine { cells, found } = line
    if not found.is_empty() { columns = under(found, columns, is_binding) }
    for at, clue in found {
      if columns[at].month is none or dates[at].year is none { continue }
      columns[at].year = year_under_date(clue, dates[at], group_of(found, dates, at)) else continue
      columns[at].is_fiscal = dates[at].is_fiscal
    }

    if found.any(clue => clue.month is not none) { dates = found }
    if cells.find_last_where(cell => goes_beyond_a_quarter(cell)) is some(at) {
      is_binding = at > 0 or not prose.is_headline(cells[0])
    }
  }

  columns
}

// Puts one line's clues under those from above it. If what's above `is_binding`, it heads these
// columns, and isn't just a report's title.
fn under(found: [Clue], above: [Clue], is_binding: Bool) -> List<Clue> {
  claim result.size == found.size
  claim every at, upper in above {
    every stage: TrailingStage {
      if found.get(at) is some(clue) and is_at_stage(upper, stage) {
        is_at_stage(result[at], next_stage(stage, clue, found))
      }
    }
  }

  claim every at, upper in above {
    if found.get(at) is some(clue) and (clue.has_open_end or upper.has_open_end) {
      result[at].has_open_end
    }
  }

  claim every at, upper in above {
    if found.get(at) is some(clue) and (clue.is_other or upper.is_other) { result[at].is_other }
  }

  List.filled_by(found.size, at => one_under(found, above, is_binding, at))
}

fn one_under(found: [Clue], above: [Clue], is_binding: Bool, at: Int) -> Clue {
  claim every stage: TrailingStage {
    if is_at_stage(above[at], stage) { is_at_stage(result, next_stage(stage, found[at], found)) }
  }

  claim if found[at].has_open_end or above[at].has_open_end { result.has_open_end }
  claim if found[at].is_other or above[at].is_other { result.is_other }

  is_shared = above.all(clue => clue == above[0])
  names_quarters = is_shared and found.any(clue => clue.months_in != found[0].months_in)
  names_lengths = is_shared and found.any(clue => clue.months is some(6 | 9))
  marks_to_date = is_shared and found.any(clue => clue.is_to_date)
  clue = found[at]

  // Where a trailing length fits no columns, those that are that long themselves account for it.
  upper = if above[at] == clues.maybe_trailing and found.any(is_long) { Clue {} } else { above[at] }

  // A title such as "January–September 2026" can't date both Q2 and Q3, or "Q1-Q2", so only its
  // year is kept.
  is_other_length =
    clue.speaks_of_months() and upper.speaks_of_months() and clue.months != upper.months
  is_range = clue.may_span_quarters() and clue.months_in is not none

  // Nor does a heading that's over other columns too say when "LTM 2025" ends.
  is_apart = clue.has_trailing_word
    and clue.months == 12
    and clue.year is not none
    and upper.names_an_end()
    and group_of(found, above, at).any(other => not other.has_trailing_word)
  is_other_period = names_quarters
    or is_apart
    or (is_range and is_shared and upper.months is none)
    or (is_other_length
      and (clue.may_span_quarters() or (upper.may_span_quarters() and not names_lengths)))
  var whole = clue.over(if is_other_period { without_period(upper) } else { upper })
  if year_within(clue, upper) is some(year) { (whole.year, whole.is_fiscal) = (year, false) }
  if clue.may_span_quarters() or (clue.is_to_date and clue.month is not none) {
    whole.months_in = clue.months_in
  }

  // Q1, Q2 and Q3 are the parts of "Q1-Q3", but each may be "Cumulative" or "Four quarters to".
  fits_any_quarter = upper.months_in is none and (upper.is_to_date or upper.months is not none)
  is_overruled = marks_to_date
    or (names_lengths and upper.speaks_of_months())
    or (names_quarters and not (is_binding and fits_any_quarter and clue.months_in is not none))
  if upper.may_span_quarters() and is_binding and not is_overruled and clue.months == 3 {
    whole.has_open_length = true
  }

  whole.is_to_date =
    clue.is_to_date or (upper.is_to_date and not upper.may_span_quarters() and not is_overruled)

  if not upper.is_trailing { return whole }
  if upper.has_trailing_word and not clue.has_trailing_word {
    whole.has_trailing_word = true

    // In "Rolling" over "12M", the twelve months aren't the fiscal year's.
    if clue.months == 12 and not clue.may_span_quarters() { whole.months_in = none }
  }

  trailing(whole, clue, upper, group_of(found, above, at), is_shared)
}

// Under "Year ended March 31, 2026", a "June 30" that has no year is in 2025.
fn year_within(clue: Clue, heading: Clue) -> Int? {
  if clue.month is none or clue.year is not none { return none }
  if not heading.has_length() or not heading.has_own_date() { return none }
  year = try heading.year
  year
    + (
      (try resolving.end_of(heading, 12)) - (try resolving.end_of(Clue { ..clue, year }, 12))
    ).floor_div(12)
}

// "Year ended June 30, 2025" doesn't date Q1 and Q2, but limits them as a title would.
fn without_period(heading: Clue) -> Clue {
  says_end = heading.has_length() and heading.month is not none and heading.year is not none
  Clue {
    year: heading.year,
    is_fiscal: heading.is_fiscal or (says_end and heading.months == 12),
    reported_to: if says_end { resolving.end_of(heading, 12) } else { none },
    is_restated: heading.is_restated,
    is_other: heading.is_other,
    has_open_end: heading.has_open_end,
  }
}

// The columns that are under the same heading as this one.
fn group_of(found: [Clue], above: [Clue], at: Int) -> List<Clue> {
  var group = List<Clue>()
  for other, clue in found {
    if above[other] == above[at] { group.push(clue) }
  }

  group
}

// Under "Oct 27, 2024", "Q3 FY25" ends in 2024. A date over several columns is the latest one's.
fn year_under_date(clue: Clue, date: Clue, group: [Clue]) -> Int? {
  if not clue.names_its_period() or clue.month is not none { return none }
  latest = try group.filter(other => not other.is_other).filter_map(other => other.year).max()
  (own, dated) = (try clue.year, try date.year)
  if group.size == 1 or dated < latest { own + dated - latest } else { none }
}

fn is_long(clue: Clue) -> Bool { clue.is_lone_year() or (clue.months else 0) > 3 }

// Under "LTM" or "Nine months ended", a quarter or a half only says when that length ends.
fn trailing(whole: Clue, clue: Clue, upper: Clue, group: [Clue], is_shared: Bool) -> Clue {
  claim if upper.months == 12 and clue.months == 3 {
    every year_end: time.Month {
      resolving.resolve(result, year_end).1 is none or resolving.resolve(result, year_end).1 == 12
    }
  }

  // Under a heading for the whole table, a single quarter does get those twelve months.
  claim if upper.months == 12
      and clue.months == 3
      and is_shared
      and not clue.is_to_date
      and not clue.may_span_quarters() {
    result == Clue {
      ..whole,
      months: 12,
      spans_quarters: true,
      has_open_length: false,
      is_trailing: true,
    }
  }

  // A date for each column isn't the heading's own.
  if not clue.speaks_of_months() and group.size > 1 and group.count(other => other == clue) == 1 {
    return Clue { ..whole, is_trailing: true }
  }

  is_shorter =
    clue.months == 3 or (clue.months == 6 and clue.months_in is not none and upper.months == 12)
  if not is_shorter { return whole }

  // Nine months over Q1, Q2 and Q3 are just those three.
  are_parts = group.any(other => other.months != 3 or other.months_in != upper.months)
  if (upper.months else 12) != 12 and are_parts { return whole }

  // Headings may have been spread wrongly over the columns, if "Q4" shares one with "FY".
  is_misplaced =
    not is_shared and group.any(other => is_long(other) and (other.months else 12) == upper.months)
  months = if is_misplaced or clue.is_to_date or clue.may_span_quarters() {
    none
  } else {
    upper.months
  }

  Clue { ..whole.with_length(months, may_be_several: true), is_trailing: true }
}

fn under_corner(found: [Clue], corner: Clue, text: Str) -> List<Clue> {
  under(found, List.filled(found.size, corner), not prose.is_headline(text))
}

fn goes_beyond_a_quarter(text: Str) -> Bool {
  clues.find_all(text).any(clue => clue.may_span_quarters() or clue.is_to_date)
}

// A PDF may give each column's date a line to itself. This puts those back on one line. Dates that
// have another year below them aren't the columns'.
fn unstacked(lines: [List<Text>], count: Int) -> List<List<Text>> {
  end = 1
    + (lines.find_last_where(cells => not phrases.years_in(cells).is_empty()) else return lines)
  if end < count { return lines }
  run = lines[end - count..end]
  if not run.all(cells => cells is [text] and phrases.is_one_date(text)) { return lines }
  var joined: List<List<Text>> = lines[..end - count]
  joined.push([run.map(cells => cells[0]).join(" ")])
  joined + lines[end..]
}

// Whether a line has a heading for each of `count` columns. "Change %" may be one or two, and is
// one if the table `may_have_more` columns than its headings name.
pub fn name_as_many(lines: [List<Text>], count: Size, may_have_more: Bool) -> Bool {
  parted = titles.part(unstacked(lines, count), List.filled_by(count, at => at + 1))
  texts = parted.headings.map(cells => cells.join(" "))
  for at, text in texts {
    found = phrases.find_all(phrases.with_amounts_as_percent(text))
    periods = found.count(Clue.names_a_time)
    changes = if not may_have_more {
      found.size - periods
    } else if marks.go_with_a_period(text) {
      0
    } else {
      found.chunks_by(clue => clue.is_other).count(run => run[0].is_other)
    }

    has_labels = periods > 1 and shares.are_equal(periods, count, [], texts[at + 1..])
    if has_labels or 0 < periods <= count <= periods + changes { return true }
  }

  false
}

// Returns a clue for each column, or nothing if the line can't be matched up with them.
fn across(cells: [Text], positions: [Int], setting: Setting) -> List<Clue> {
  proved require are_over(setting.below, positions.size)
  claim result.is_empty() or result.size == positions.size

  if cells[1..].all(cell => clues.find_all(cell).is_empty()) {
    found = across_text(cells[0], positions.size, setting)

    // The quarters that a sentence speaks of may not be the table's.
    is_remark = cells[0].ends_with(".") and prose.is_headline(cells[0])
    return found.map(clue => if is_remark and clue.may_span_quarters() {
      Clue { ..quarters.unclear, has_open_end: clue.has_open_end }
    } else {
      clue
    })
  }

  count = positions.size
  has_years = setting.has_years and phrases.years_in(cells).is_empty()
  corner = Clue { ..phrases.whole_cell(cells[0], has_years: has_years), is_other: false }
  beside = cells[1..]
    .map(cell => phrases.whole_cell(cell, has_years: has_years))
    .filter(clue => clue != Clue {})
  found = if layout.may_lack_corner(cells, count) {
    [Clue { ..corner, is_other: has_mark_of_heading(cells[0], true) }] + beside
  } else {
    under_corner(beside, corner, cells[0])
  }

  is_by_chance = 1 < found.size < count
    and setting.below.any(line => layout.is_spaced_out(cells, line.cells, positions))
  if layout.is_lined_up(cells, positions) and not is_by_chance {
    return under_corner(
      layout.lined_up(cells, positions, setting.below.is_empty(), has_years),
      corner,
      cells[0],
    )
  }

  // A spreadsheet's line may have lost its last empty cells, or its rows may have cells for "$".
  if setting.below.any(line => layout.are_equal_by_cells(cells, line.cells, count))
      and found.size == cells[1..].count(cell => not cell.is_empty()) {
    return spread(found, count)
  }

  // As in "2025 2024 $ %", where the "$" has a column though it gives no clue.
  if layout.cells_with_sign(cells, count) is some(own)
      and own.any(cell => phrases.whole_cell(cell).names_a_time()) {
    each_column = own.map(cell => phrases.whole_cell(cell, has_years: has_years))
    return if own[0] == cells[0] {
      each_column
    } else {
      under_corner(each_column, corner, cells[0])
    }
  }

  texts = cells.filter(cell => phrases.whole_cell(cell) != Clue {}).last_items(found.size)
  are_changes = texts.map(cell => marks.are_all_changes(cell))

  // "Increase over 2024" in the first column's cell may head them all.
  may_head_all = are_changes.all(it => it) and cells[1] != "" and not marks.may_be_wrapped(cells[1])
  if may_head_all { return spread_over(found, count, setting) }
  beside_changes(found, are_changes, corner, count, setting) else spread_over(found, count, setting)
}

// Gives each heading that's a change its run of "$" and "%" columns, and shares the others among
// the rest. If there are no others, the rest get the `corner`. Returns none if the runs don't fit.
fn beside_changes(
  found: [Clue],
  are_changes: [Bool],
  corner: Clue,
  count: Int,
  setting: Setting,
) -> List<Clue>? {
  proved require are_over(setting.below, count)
  claim if result is some(columns) { columns.size == count }

  if setting.role != :marked or not are_changes.has(true) or found.size >= count { return none }
  in_run = try change_columns(setting.below, count)
  if are_changes.count(it => it) > in_run.count(it => it) { return none }
  places = List.filled_by(count, at => at).filter(at => not in_run[at])
  change = Clue { is_other: true }
  order = List.filled_by(found.size, at => if are_changes[at] { change } else { found[at] })
  others =
    List.filled_by(found.size, at => at).filter(at => not are_changes[at]).map(at => found[at])
  if others.is_empty() {
    return in_run.map(is_change => if is_change { change } else { corner })
  }

  if shares.in_runs(are_changes) != shares.in_runs(in_run) or others.size > places.size {
    return none
  }

  below = setting.below
    .filter(line => not line.found.is_empty())
    .map(line => HeadingLine { cells: [""], found: places.map(at => line.found[at]) })
  shared = if others is [only] {
    List.filled(places.size, only)
  } else {
    spread_over(others, places.size, Setting { ..setting, below, labels: [] })
  }

  columns = List.filled_by(count, at => shared.get(places.find(at) else return change) else Clue {})

  // The changes have to come out between the same headings as they're printed between.
  if shares.in_runs(columns) == shares.in_runs(order) { return columns }
  own = stacked(below, places.size)
  List.filled_by(count, at => shares.in_doubt(others, own[places.find(at) else return change], own))
}

// Which columns have only "$" or "%", if some do and all the others name a time.
fn change_columns(below: [HeadingLine], count: Int) -> List<Bool>? {
  proved require are_over(below, count)
  claim if result is some(in_run) { in_run.size == count }

  lowest = try below.last_where(line => line.found.any(Clue.names_a_time))
  in_run = lowest.found.map(clue => not clue.names_a_time())
  signed = below.filter_map(line => layout.cells_with_sign(line.cells, count))
  for at, own in stacked(below, count) {
    if in_run[at] and not own.is_other and not signed.any(cells => layout.is_sign(cells[at])) {
      return none
    }
  }

  if in_run.has(true) { in_run } else { none }
}

// Without cells, "Cumulative" may end one heading or start the next. A column is left unclear if
// both readings fit the table, and they differ on it.
fn across_text(text: Str, count: Int, setting: Setting) -> List<Clue> {
  proved require are_over(setting.below, count)

  is_repeated = setting.below.any(line => not line.found.is_empty())
    and setting.below.all(line => shares.repeats(line.found, 2))
  if setting.role == :marked
      and marks.may_join_a_period(text, stacked(setting.below, count), is_repeated) {
    return List.filled(count, for_any_column(phrases.find_all(text)) else return [])
  }

  all = clues.find_all(text)
  if all.any(clue => clue.has_trailing_word) {
    found = trailing_words.headings_in(text, count) else [clues.unclear_trailing_word]
    return spread_over(found, count, setting)
  }

  if phrases.has_two_readings(all) { return List.filled(count, quarters.unclear) }

  // The growth or the restatement that a title or a sentence speaks of is no column's. But "As
  // previously reported Adjustments As restated" only looks like one.
  is_comment = prose.is_sentence(text)
    or (setting.role == :title and not all.any(clue => clue.is_restated == true))
  with_amounts = if text.has('%') {
    phrases.find_all(phrases.with_amounts_as_percent(text))
  } else {
    []
  }

  has_amounts = with_amounts.size == count and with_amounts.any(Clue.names_a_time)
  usual = (if has_amounts { with_amounts } else { phrases.find_all(text) })
    .filter(clue => not (is_comment and clue.is_other))
    .map(clue => if is_comment { Clue { ..clue, is_restated: none } } else { clue })

  // "Q3 YTD" is one heading, unless the lines below repeat. "Quarter ended Year to date" may be
  // two.
  may_be_two = setting.role != :title
    and usual.size < count
    and usual.any(
      clue => clue.is_to_date
        and clue.months == 3
        and (clue.months_in is none or (is_repeated and usual.size == 1))
    )
  if not may_be_two and not clues.says_cumulative(text) {
    are_changes = marks.are_all_changes(text) and not clues.says_forecast(text)
    return beside_changes(
      usual,
      usual.map(clue => clue.is_other and are_changes),
      Clue {},
      count,
      setting,
    ) else spread_over(usual, count, setting)
  }

  (leading, trailing) =
    (phrases.find_all(text, to_date: :leads), phrases.find_all(text, to_date: :trails))
  readings: List<List<Clue>> = if all.first()?.is_to_date == true {
    // Said once at the start, it may be meant for all of them.
    is_once = leading.count(clue => clue.is_to_date) == 1
    [
      leading,
      leading.map(clue => Clue {
        ..clue,
        is_to_date: clue.is_to_date or (is_once and (clue.months else 3) == 3),
      }),
    ]
  } else if text.contains("cum") or text.contains("(Cum") {
    [trailing]
  } else {
    [leading, trailing]
  }

  has_one_each = readings.any(found => found.size == count)
  fitting = readings
    .filter(found => if has_one_each { phrases.fit(found, count) } else { 0 < found.size < count })
    .map(found => spread_over(found, count, setting))
    .map(found => if found.is_empty() { List.filled(count, Clue {}) } else { found })
  first = fitting.first() else return spread(readings[0], count)
  List.filled_by(count, at => if fitting.all(other => other[at] == first[at]) {
    first[at]
  } else {
    Clue { ..clues.maybe_to_date, has_open_end: fitting.any(other => other[at].has_open_end) }
  })
}

// Two headings over four columns may have three and one, so the lines below have to show which.
fn spread_over(found: [Clue], count: Int, setting: Setting) -> List<Clue> {
  proved require are_over(setting.below, count)
  claim result.is_empty() or result.size == count

  if found.is_empty() or found.size >= count { return spread(found, count) }
  lines = setting.below.map(line => line.found)
  are_alike = found.all(clue => clue == found[0])

  // Nothing shows which columns "Change Change" is for, or a last line such as "restated pro
  // forma".
  if setting.role == :marked
      and not found.any(Clue.names_a_time)
      and (found.all(clue => clue.is_other) or lines.is_empty()) {
    return []
  }

  // "LTM" below the columns may be under any of them.
  if found.any(clue => clue.has_trailing_word) {
    is_even =
      are_alike or lines.all(line => not line.is_empty() and shares.repeats(line, found.size))
    is_clear = is_even and not lines.is_empty()
    return spread(if is_clear { found } else { [clues.unclear_trailing_word] }, count)
  }

  if found.size == 1
      or (setting.role == :title and (are_alike or not phrases.fit(found, count)))
      or shares.are_equal(found.size, count, lines, setting.labels) {
    return spread(found, count)
  }

  // "% %" heads no groups, and nor does a last line such as "restated %".
  columns = stacked(setting.below, count)
  if not found.any(Clue.names_a_time) and (are_alike or not columns.any(Clue.names_a_time)) {
    return spread(found, count)
  }

  // A title's periods needn't be in the columns' order. `titles.apply` weighs them against columns
  // that have periods of their own, and the others take none.
  if setting.role == :title {
    return List.filled_by(count, at => {
      has_period = columns[at].names_its_period() or columns[at].is_lone_year()
      if has_period { found[at * found.size / count] } else { for_any_column(found) else Clue {} }
    })
  }

  // "Years ended June 30, 2025 and 2024" is one heading over columns that give their own years.
  undated = Set.of(found.map(clue => Clue { ..clue, year: none })).keys()
  if undated is [only] and not are_alike and columns.any(own => own.year is not none) {
    return columns.map(own => Clue { ..only, has_open_end: own.year is none })
  }

  if shares.times_of(columns, found, setting.has_years) is some(times)
      and shares.only_way(times, found.size) is some(way) {
    return way.map(at => found[at])
  }

  doubts = columns.map(own => shares.in_doubt(found, own, columns))
  if doubts.all(clue => clue == Clue {}) { [] } else { doubts }
}

// Gives the headings equal shares, if the columns divide evenly.
fn spread(found: [Clue], count: Int) -> List<Clue> {
  claim result.is_empty() or result.size == count

  if found is [only] { return List.filled(count, Clue { ..only, is_other: false }) }

  if phrases.fit(found, count) {
    return List.filled_by(count, at => found[at * found.size / count])
  }

  List.filled(count, for_any_column(found) else return [])
}

// What headings say of every column, though they can't be matched up with them.
fn for_any_column(found: [Clue]) -> Clue? {
  // "Last twelve months (LTM)" says one thing twice.
  periods = found.filter(clue => not clue.is_other)
  if periods.first() is some(first) and first.is_trailing and periods.all(clue => clue == first) {
    return first
  }

  // There's no telling which of the columns have more than one quarter.
  if found.any(clue => clue.has_trailing_word) { return clues.unclear_trailing_word }
  if found.any(clue => clue.is_to_date) { return clues.maybe_to_date }
  if found.any(clue => clue.is_trailing) { return clues.maybe_trailing }
  if phrases.has_several_quarters(found) { quarters.unclear } else { none }
}
