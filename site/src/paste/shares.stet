// Shares a table's columns among a line of fewer headings, where no cells show which columns each
// is over.
import ./clues { Clue }
import ./layout
import ./numbers
import ./phrases
import ./quarters
import ./resolving
import ./stacking { HeadingLine }

// What decides how a line's headings share the columns. `below` has the lines under it that give
// clues, and `labels` has the text of every line under it.
pub data Setting { below: [HeadingLine], labels: [Text], has_years: Bool, role: Role }

// A `marked` line has a heading with a word such as "vs" or "pro forma". A `title` has only titles
// or prose, and may still lend the columns a year or a date.
pub type Role = heading | marked | title

// Two headings over four columns may have three and one, so the lines below have to show which.
// The first rule that applies is used. Those with numbers are as in README.md's "Headings over
// several columns", and the others are among its limits.
pub fn spread_over(found: [Clue], count: Int, setting: Setting) -> List<Clue> {
  proved require stacking.are_over(setting.below, count)
  claim result.is_empty() or result.size == count

  if found.is_empty() or found.size >= count { return spread(found, count) }
  lines = setting.below.map(line => line.found)
  are_alike = found.all(clue => clue == found[0])

  // Nothing shows which columns "Change Change" is for, or a last line such as "restated pro
  // forma".
  if setting.role == :marked
      and not found.any(Clue.names_a_time)
      and (found.all(clue => clue.is_other) or lines.is_empty()) {
    return []
  }

  // "LTM" below the columns may be under any of them.
  if found.any(clue => clue.has_trailing_word) {
    is_even = are_alike or lines.all(line => not line.is_empty() and repeats(line, found.size))
    is_clear = is_even and not lines.is_empty()
    return spread(if is_clear { found } else { [clues.unclear_trailing_word] }, count)
  }

  // Rule 1, along with the lines that have nothing to share.
  if found.size == 1
      or (setting.role == :title and (are_alike or not phrases.fit(found, count)))
      or are_equal(found.size, count, lines, setting.labels) {
    return spread(found, count)
  }

  // "% %" heads no groups, and nor does a last line such as "restated %".
  columns = stacking.stacked(setting.below, count)
  if not found.any(Clue.names_a_time) and (are_alike or not columns.any(Clue.names_a_time)) {
    return spread(found, count)
  }

  // A title's periods needn't be in the columns' order. `under_titles.apply` weighs them against
  // columns that have periods of their own, and the others take none.
  if setting.role == :title {
    return List.filled_by(count, at => {
      has_period = columns[at].names_its_period() or columns[at].is_lone_year()
      if has_period { found[at * found.size / count] } else { for_any_column(found) else Clue {} }
    })
  }

  // "Years ended June 30, 2025 and 2024" is one heading over columns that give their own years.
  undated = Set.of(found.map(clue => Clue { ..clue, year: none })).keys()
  if undated is [only] and not are_alike and columns.any(own => own.year is not none) {
    return columns.map(own => Clue { ..only, has_open_end: own.year is none })
  }

  // Rule 2.
  if times_of(columns, found, setting.has_years) is some(times)
      and only_way(times, found.size) is some(way) {
    return way.map(at => found[at])
  }

  // Rule 3.
  doubts = columns.map(own => in_doubt(found, own, columns))
  if doubts.all(clue => clue == Clue {}) { [] } else { doubts }
}

// Gives the headings equal shares, if the columns divide evenly.
pub fn spread(found: [Clue], count: Int) -> List<Clue> {
  claim result.is_empty() or result.size == count

  if found is [only] { return List.filled(count, Clue { ..only, is_other: false }) }

  if phrases.fit(found, count) {
    return List.filled_by(count, at => found[at * found.size / count])
  }

  List.filled(count, for_any_column(found) else return [])
}

// What headings say of every column, though they can't be matched up with them.
pub fn for_any_column(found: [Clue]) -> Clue? {
  // "Last twelve months (LTM)" says one thing twice.
  periods = found.filter(clue => not clue.is_other)
  if periods.first() is some(first) and first.is_trailing and periods.all(clue => clue == first) {
    return first
  }

  // There's no telling which of the columns have more than one quarter.
  if found.any(clue => clue.has_trailing_word) { return clues.unclear_trailing_word }
  if found.any(clue => clue.is_to_date) { return clues.maybe_to_date }
  if found.any(clue => clue.is_trailing) { return clues.maybe_trailing }
  if phrases.has_several_quarters(found) { quarters.unclear } else { none }
}

// Gives each heading that's a change its run of "$" and "%" columns, and shares the others among
// the rest. If there are no others, the rest get the `corner`. Returns none if the runs don't fit.
pub fn beside_changes(
  found: [Clue],
  are_changes: [Bool],
  corner: Clue,
  count: Int,
  setting: Setting,
) -> List<Clue>? {
  proved require stacking.are_over(setting.below, count)
  claim if result is some(columns) { columns.size == count }

  if setting.role != :marked or not are_changes.has(true) or found.size >= count { return none }
  in_run = try change_columns(setting.below, count)
  if are_changes.count(it => it) > in_run.count(it => it) { return none }
  places = List.filled_by(count, at => at).filter(at => not in_run[at])
  change = Clue { is_other: true }
  order = List.filled_by(found.size, at => if are_changes[at] { change } else { found[at] })
  others =
    List.filled_by(found.size, at => at).filter(at => not are_changes[at]).map(at => found[at])
  if others.is_empty() {
    return in_run.map(is_change => if is_change { change } else { corner })
  }

  if in_runs(are_changes) != in_runs(in_run) or others.size > places.size { return none }

  below = setting.below
    .filter(line => not line.found.is_empty())
    .map(line => HeadingLine { cells: [""], found: places.map(at => line.found[at]) })
  shared = if others is [only] {
    List.filled(places.size, only)
  } else {
    spread_over(others, places.size, Setting { ..setting, below, labels: [] })
  }

  columns = List.filled_by(count, at => shared.get(places.find(at) else return change) else Clue {})

  // The changes have to come out between the same headings as they're printed between.
  if in_runs(columns) == in_runs(order) { return columns }
  own = stacking.stacked(below, places.size)
  List.filled_by(count, at => in_doubt(others, own[places.find(at) else return change], own))
}

// Which columns have only "$" or "%", if some do and all the others name a time.
fn change_columns(below: [HeadingLine], count: Int) -> List<Bool>? {
  proved require stacking.are_over(below, count)
  claim if result is some(in_run) { in_run.size == count }

  lowest = try below.last_where(line => line.found.any(Clue.names_a_time))
  in_run = lowest.found.map(clue => not clue.names_a_time())
  signed = below.filter_map(line => layout.cells_with_sign(line.cells, count))
  for at, own in stacking.stacked(below, count) {
    if in_run[at] and not own.is_other and not signed.any(cells => layout.is_sign(cells[at])) {
      return none
    }
  }

  if in_run.has(true) { in_run } else { none }
}

// Whether the lines below repeat themselves under each of `count` headings. Columns that all say
// the same show nothing, but `labels` such as "Group Parent Group Parent" may tell them apart.
pub fn are_equal(count: Int, columns: Int, lines: [List<Clue>], labels: [Text]) -> Bool {
  plain = lines.map(line => line.map(clue => Clue { ..clue, is_restated: none }))
  columns % count == 0
    and plain.all(line => repeats(line, count))
    and (plain.any(line => not repeats(line, columns))
      or labels.any(text => labels_repeat(text.words().list(), count, columns)))
}

pub fn repeats<T: Equal>(items: [T], times: Int) -> Bool {
  size = items.size / times
  items.size % times == 0 and items[size..] == items[..items.size - size]
}

// The items, with each run of equal ones as one.
fn in_runs<T: Equal + Copy>(items: [T]) -> List<T> {
  List
    .filled_by(items.size, at => at)
    .filter(at => at == 0 or items[at] != items[at - 1])
    .map(at => copy items[at])
}

// The corner's words may come first.
fn labels_repeat(words: [Str], count: Int, columns: Int) -> Bool {
  for start in 0..=words.size - columns {
    if repeats(words[start..], count) { return not repeats(words[start..], columns) }
  }

  false
}

// Puts columns that are all dates, all years or all quarters in order of time. If the table
// `has_years` anywhere, the "26" of "Mar 26" is a day.
fn times_of(columns: [Clue], above: [Clue], has_years: Bool) -> List<Int>? {
  first = try columns.first()
  is_one_kind = columns.all(
    clue => not clue.is_other
      and not clue.has_open_end
      and not clue.is_to_date
      and (clue.months, clue.month is none, clue.year is none)
        == (first.months, first.month is none, first.year is none)
  )
  if not is_one_kind { return none }
  times = columns.filter_map(clue => time_of(clue, above, has_years))
  if times.size != columns.size { return none }

  // A restatement beside its original would pass for the start of another heading.
  for at in 1..times.size {
    is_restatement = (columns[at].is_restated == true) != (columns[at - 1].is_restated == true)
    if is_restatement and times[at] == times[at - 1] { return none }
  }

  times
}

fn time_of(column: Clue, above: [Clue], has_years: Bool) -> Int? {
  if column.month is not none {
    if column.is_fiscal { return none }
    if column.year is not none or not has_years { return resolving.end_of(column, 12) }

    // Only a calendar year is known to start with January. Any one will do for the order.
    are_years = above.all(heading => heading.year is not none and heading.naming is none)
    return if are_years { resolving.end_of(Clue { ..column, year: 2000 }, 12) } else { none }
  }

  if column.is_lone_year() { return column.year }

  // A heading's date can't be the end of each of its quarters.
  if column.months != 3 or above.any(heading => heading.month is not none) { return none }
  (column.year else 0) * 12 + try column.months_in
}

// `way` has each column's heading. They come in order, and each has a column. Under every one, the
// times rise, or else under every one they fall.
spec fn is_way(way: [Int], times: [Int], count: Int, is_rising: Bool) -> Bool {
  way.size == times.size
    and way.first() == 0
    and way.last() == count - 1
    and every at in 1..way.size {
      is_in_order = if is_rising { times[at - 1] < times[at] } else { times[at - 1] > times[at] }
      way[at] == way[at - 1] + 1 or (way[at] == way[at - 1] and is_in_order)
    }
}

// The heading that each column is under, if there's just one way for the columns to run oldest
// first under every heading, or newest first under every one.
pub fn only_way(times: [Int], count: Int) -> List<Int>? {
  require 0 < count < times.size
  claim if result is some(way) {
    is_way(way, times, count, true) or is_way(way, times, count, false)
  }

  // With a heading to spare, the runs could be cut in more than one place.
  (oldest_first, newest_first) = (runs(times, true), runs(times, false))
  (rising, falling) = (oldest_first[times.size - 1] + 1, newest_first[times.size - 1] + 1)
  if rising == count and falling > count { return oldest_first }
  if falling == count and rising > count { newest_first } else { none }
}

// No other way fits the columns than the one that's used.
pub proof fn is_only_way(times: [Int], count: Int, other: [Int], is_rising: Bool) {
  require 0 < count < times.size and is_way(other, times, count, is_rising)
  claim if only_way(times, count) is some(way) { way == other }

  numbers = runs(times, is_rising)
  last = times.size - 1
  prove every at in 0..times.size {
    other[at] >= numbers[at] and other[last] - other[at] >= numbers[last] - numbers[at]
  } by {
    keeps_up(times, count, other, is_rising, at, last)
  }
}

// Every way starts a heading wherever a run starts.
proof fn keeps_up(times: [Int], count: Int, way: [Int], is_rising: Bool, from: Int, to: Int) {
  require is_way(way, times, count, is_rising) and 0 <= from <= to < times.size
  claim way[to] - way[from] >= runs(times, is_rising)[to] - runs(times, is_rising)[from]

  if from < to { keeps_up(times, count, way, is_rising, from, to - 1) }
}

// Numbers the longest runs from 0, and gives each column its run's number.
fn runs(times: [Int], is_rising: Bool) -> List<Int> {
  require not times.is_empty()
  claim result.size == times.size and result[0] == 0
  claim every at in 1..times.size {
    result[at] == result[at - 1] + if goes_on(times, at, is_rising) { 0 } else { 1 }
  }

  var numbers: List<Int> = [0]
  for at in 1..times.size {
    numbers.push(numbers[at - 1] + if goes_on(times, at, is_rising) { 0 } else { 1 })
  }

  numbers
}

fn goes_on(times: [Int], at: Int, is_rising: Bool) -> Bool {
  if is_rising { times[at - 1] < times[at] } else { times[at - 1] > times[at] }
}

// What a line says of a column that may be under any of its headings. The column keeps only what
// none of them could change. `own` is what the lines below say of it, and `columns` of them all.
pub fn in_doubt(above: [Clue], own: Clue, columns: [Clue]) -> Clue {
  // The column takes no length, date or year from any of them.
  claim result.months is none and result.month is none and result.year is none

  // It gets no end if it lacks a date or a year that one of them gives.
  claim every heading in above {
    if (heading.month is not none and own.month is none)
        or (heading.year is not none and own.year is none) {
      result.has_open_end
    }
  }

  var clue = Clue {}
  for heading in above {
    is_new = not is_accounted_for(heading, columns)
    may_lengthen =
      is_new and (heading.is_trailing or heading.is_to_date or heading.may_span_quarters())
    may_give_length =
      heading.has_length() and not own.speaks_of_months() and (is_new or not own.is_lone_year())
    if may_lengthen or may_give_length { clue.has_open_length = true }
    if may_lengthen and heading.is_trailing { clue.is_trailing = true }
    if may_lengthen and heading.is_to_date { clue.is_to_date = true }

    // A column with no date of its own gets its end from its length.
    moves_end = heading.month is not none or may_lengthen or may_give_length
    if (moves_end and own.month is none)
        or (heading.year is not none and own.year is none)
        or (heading.is_other and is_new) {
      clue.has_open_end = true
    }
  }

  clue
}

// Whether a column says itself what this heading does, as "FY25" does under "Year ended".
fn is_accounted_for(heading: Clue, columns: [Clue]) -> Bool {
  columns.any(column => if heading.is_other {
    column.is_other
  } else if heading.is_to_date {
    column.is_to_date or column.months is some(6 | 9)
  } else {
    heading.months is not none
      and heading.months == if column.is_lone_year() { some(12) } else { column.months }
  })
}
