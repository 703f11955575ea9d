// Matches each line of headings to the columns, so that it has a clue for every one.
import ./clues { Clue }
import ./layout
import ./marks
import ./phrases
import ./prose
import ./quarters
import ./shares { Role, Setting }
import ./stacking { HeadingLine }
import ./titles { Parted }
import ./trailing_words

// Goes from the lowest line up, since the lines below show how a line's headings share the columns.
pub fn read_across(lines: [List<Text>], positions: [Int], parted: Parted) -> List<HeadingLine> {
  claim stacking.are_over(result, positions.size)

  texts = lines.map(cells => cells.join(" "))
  has_years = parted.mixed.any(cells => not phrases.years_in(cells).is_empty())
  var headed = List<HeadingLine>()
  for at, cells in reverse lines {
    speaking = cells.filter(cell => not clues.find_all(cell).is_empty())
    if speaking.is_empty() { continue }
    marked = marked_cells(cells, parted)
    role: Role = if not marked.is_empty() {
      :marked
    } else if speaking.all(cell => parted.titles.has(cell) or prose.is_no_heading(cell)) {
      :title
    } else {
      :heading
    }

    setting = Setting { below: headed, labels: texts[at + 1..], has_years, role }
    var found = across(cells, positions, setting)

    // A title in a spreadsheet's second cell looks like a heading over all the columns. "Company
    // guidance" there does head them.
    says_forecast = clues.says_forecast(texts[at])
    is_over_all = found.all(clue => clue.is_other) or marks.are_in(cells[0])
    if role == :title and not says_forecast and speaking.size == 1 and is_over_all {
      found = found.map(clue => Clue { ..clue, is_other: false })
    }

    // A forecast that falls to no column may be any of them.
    if role != :title and says_forecast and not found.any(clue => clue.is_other) {
      found = with_open_ends(found, positions.size)
    }

    // So may a mark, unless it heads them all.
    if role == :marked
        and not is_placed(marked, HeadingLine { cells, found }, positions, texts[..at], headed) {
      found = if heads_all(cells, positions.size, setting) {
        List.filled(positions.size, Clue { is_other: true })
      } else {
        with_open_ends(found, positions.size)
      }
    }

    headed.insert(0, HeadingLine { cells, found })
  }

  headed
}

fn with_open_ends(found: [Clue], count: Size) -> List<Clue> {
  List.filled_by(count, at => Clue { ..found.get(at) else Clue {}, has_open_end: true })
}

fn marked_cells(cells: [Text], parted: Parted) -> List<Text> {
  is_alone = cells[1..].count(cell => not cell.is_empty()) == 1
  cells.filter(
    cell => not parted.titles.has(cell) and has_mark_of_heading(cell, is_alone or cell == cells[0])
  )
}

// Whether a cell that wasn't set aside as a title has a heading's mark. If it `stands_apart`, as
// the corner does, it may be a comment such as "Change in working capital". But "Acme Pro forma"
// may be two headings.
fn has_mark_of_heading(cell: Str, stands_apart: Bool) -> Bool {
  if not marks.are_in(cell) { return false }
  is_comment = stands_apart
    and prose.is_worded(cell)
    and not cell.lower_ascii().ends_with("forma")
    and marks.other_clues(cell).all(clue => not clue.names_a_time() and clue.is_restated is none)
  not is_comment and not prose.is_sentence(cell)
}

// Whether a line's `marked` cells fall to columns, or may be pieces of a change that does.
fn is_placed(
  marked: [Text],
  line: HeadingLine,
  positions: [Int],
  above: [Text],
  below: [HeadingLine],
) -> Bool {
  HeadingLine { cells, found } = line
  has_other = found.any(clue => clue.is_other)
  if not marked.all(cell => marks.may_be_wrapped(cell)) {
    is_in_corner = marked.has(cells[0])
      and cells[1..].any(cell => not clues.find_all(cell).is_empty())
      and not layout.starts_with_heading(cells, positions)
    return has_other and not is_in_corner
  }

  pieces = marked.sum(cell => clues.find_all(cell).size)
  has_other
    or below.any(lower => lower.found.count(clue => clue.is_other) >= pieces)
    or above
      .map(text => clues.find_all(text))
      .any(upper => upper.count(clue => clue.is_other) >= pieces and upper.any(Clue.names_a_time))
}

// Whether a marked line is about the only column, or has just merged cells that are all marked.
fn heads_all(cells: [Text], count: Int, setting: Setting) -> Bool {
  if count == 1 and not prose.is_worded(cells[0]) { return true }

  // If the copy has no corner, its first cell is over the first column.
  has_corner = clues.find_all(cells[0]).is_empty()
    and setting.below.all(line => clues.find_all(line.cells[0]).is_empty())
  not setting.below.is_empty()
    and has_corner
    and marks.are_in(cells.get(1) else "")
    and cells[1..].all(
      cell => cell.is_empty() or (marks.are_in(cell) and not prose.is_worded(cell))
    )
}

// Returns a clue for each column, or nothing if the line can't be matched up with them. What the
// cells' places show comes first, and the headings are only shared out where they show nothing.
fn across(cells: [Text], positions: [Int], setting: Setting) -> List<Clue> {
  proved require stacking.are_over(setting.below, positions.size)
  claim result.is_empty() or result.size == positions.size

  if cells[1..].all(cell => clues.find_all(cell).is_empty()) {
    found = across_text(cells[0], positions.size, setting)

    // The quarters that a sentence speaks of may not be the table's.
    is_remark = cells[0].ends_with(".") and prose.is_headline(cells[0])
    return found.map(clue => if is_remark and clue.may_span_quarters() {
      Clue { ..quarters.unclear, has_open_end: clue.has_open_end }
    } else {
      clue
    })
  }

  count = positions.size
  has_years = setting.has_years and phrases.years_in(cells).is_empty()
  corner = Clue { ..phrases.whole_cell(cells[0], has_years: has_years), is_other: false }
  beside = cells[1..]
    .map(cell => phrases.whole_cell(cell, has_years: has_years))
    .filter(clue => clue != Clue {})
  found = if layout.may_lack_corner(cells, count) {
    [Clue { ..corner, is_other: has_mark_of_heading(cells[0], true) }] + beside
  } else {
    stacking.under_corner(beside, corner, cells[0])
  }

  is_by_chance = 1 < found.size < count
    and setting.below.any(line => layout.is_spaced_out(cells, line.cells, positions))
  if layout.is_lined_up(cells, positions) and not is_by_chance {
    return stacking.under_corner(
      layout.lined_up(cells, positions, setting.below.is_empty(), has_years),
      corner,
      cells[0],
    )
  }

  // A spreadsheet's line may have lost its last empty cells, or its rows may have cells for "$".
  if setting.below.any(line => layout.are_equal_by_cells(cells, line.cells, count))
      and found.size == cells[1..].count(cell => not cell.is_empty()) {
    return shares.spread(found, count)
  }

  // As in "2025 2024 $ %", where the "$" has a column though it gives no clue.
  if layout.cells_with_sign(cells, count) is some(own)
      and own.any(cell => phrases.whole_cell(cell).names_a_time()) {
    each_column = own.map(cell => phrases.whole_cell(cell, has_years: has_years))
    return if own[0] == cells[0] {
      each_column
    } else {
      stacking.under_corner(each_column, corner, cells[0])
    }
  }

  texts = cells.filter(cell => phrases.whole_cell(cell) != Clue {}).last_items(found.size)
  are_changes = texts.map(cell => marks.are_all_changes(cell))

  // "Increase over 2024" in the first column's cell may head them all.
  may_head_all = are_changes.all(it => it) and cells[1] != "" and not marks.may_be_wrapped(cells[1])
  if may_head_all { return shares.spread_over(found, count, setting) }
  shares.beside_changes(found, are_changes, corner, count, setting)
    else shares.spread_over(found, count, setting)
}

// A plain line has no cells to show where each heading ends. The first of these rules that applies
// is used, and each takes lines that those after it would misread. Their comments name the sections
// of README.md.
fn across_text(text: Str, count: Int, setting: Setting) -> List<Clue> {
  proved require stacking.are_over(setting.below, count)

  // "Changes, pro forma columns and forecasts": nothing shows which period a mark goes with.
  if setting.role == :marked
      and marks.may_join_a_period(
        text,
        stacking.stacked(setting.below, count),
        repeats_below(setting),
      ) {
    return List.filled(count, shares.for_any_column(phrases.find_all(text)) else return [])
  }

  // "Trailing words" have their own rules for where a heading ends.
  all = clues.find_all(text)
  if all.any(clue => clue.has_trailing_word) {
    found = trailing_words.headings_in(text, count) else [clues.unclear_trailing_word]
    return shares.spread_over(found, count, setting)
  }

  // "Which headings are read": a year could belong to the name on either side, and so could a
  // "Cumulative".
  if phrases.has_two_readings(all) { return List.filled(count, quarters.unclear) }
  found = usual_headings(text, all, count, setting.role)
  if may_hide_to_date(found, count, setting) or clues.says_cumulative(text) {
    return where_agreed(readings_of_to_date(text, all), count, setting)
  }

  // "Headings over several columns": each change gets its run, and the others share the rest.
  is_of_changes = marks.are_all_changes(text) and not clues.says_forecast(text)
  are_changes = found.map(clue => clue.is_other and is_of_changes)
  shares.beside_changes(found, are_changes, Clue {}, count, setting)
    else shares.spread_over(found, count, setting)
}

// Whether the lines below say the same thing twice, as "2025 2024 2025 2024" does.
fn repeats_below(setting: Setting) -> Bool {
  setting.below.any(line => not line.found.is_empty())
    and setting.below.all(line => shares.repeats(line.found, 2))
}

// The usual reading of a plain line, whose clues are `all`.
fn usual_headings(text: Str, all: [Clue], count: Int, role: Role) -> List<Clue> {
  found = with_amounts(text, count) else phrases.find_all(text)

  // The growth or the restatement that a title or a sentence speaks of is no column's. But "As
  // previously reported Adjustments As restated" only looks like one.
  is_comment =
    prose.is_sentence(text) or (role == :title and not all.any(clue => clue.is_restated == true))
  if not is_comment { return found }
  found.filter(clue => not clue.is_other).map(clue => Clue { ..clue, is_restated: none })
}

// The headings of "2025 2024 $ %", if counting the "$" gives each column one.
fn with_amounts(text: Str, count: Int) -> List<Clue>? {
  if not text.has('%') { return none }
  found = phrases.find_all(phrases.with_amounts_as_percent(text))
  if found.size == count and found.any(Clue.names_a_time) { found } else { none }
}

// "Q3 YTD" is one heading, unless the lines below repeat. "Quarter ended Year to date" may be two.
fn may_hide_to_date(found: [Clue], count: Int, setting: Setting) -> Bool {
  setting.role != :title
    and found.size < count
    and found.any(
      clue => clue.is_to_date
        and clue.months == 3
        and (clue.months_in is none or (found.size == 1 and repeats_below(setting)))
    )
}

// "Cumulative" may start a heading or end one. These are the line's headings, read each way.
fn readings_of_to_date(text: Str, all: [Clue]) -> List<List<Clue>> {
  leading = phrases.find_all(text, to_date: :leads)

  // Said once at the start, it may be meant for all of them.
  if all.first()?.is_to_date == true {
    is_once = leading.count(clue => clue.is_to_date) == 1
    for_all = leading.map(clue => Clue {
      ..clue,
      is_to_date: clue.is_to_date or (is_once and (clue.months else 3) == 3),
    })

    return [leading, for_all]
  }

  // In small letters or in brackets, it starts none.
  trailing = phrases.find_all(text, to_date: :trails)
  if text.contains("cum") or text.contains("(Cum") { [trailing] } else { [leading, trailing] }
}

// A column is left unclear if several readings fit the table, and they differ on it.
fn where_agreed(readings: [List<Clue>], count: Int, setting: Setting) -> List<Clue> {
  proved require stacking.are_over(setting.below, count)

  has_one_each = readings.any(found => found.size == count)
  fitting = readings
    .filter(found => if has_one_each { phrases.fit(found, count) } else { 0 < found.size < count })
    .map(found => shares.spread_over(found, count, setting))
    .map(found => if found.is_empty() { List.filled(count, Clue {}) } else { found })
  first = fitting.first() else return shares.spread(readings[0], count)
  List.filled_by(count, at => if fitting.all(other => other[at] == first[at]) {
    first[at]
  } else {
    Clue { ..clues.maybe_to_date, has_open_end: fitting.any(other => other[at].has_open_end) }
  })
}
