// Tells a report's titles and datelines from the headings of its columns, and reads what they say
// of a period. under_titles.stet decides what that does to each column.

import ../rules/periods { Month, month_of, number_of, year_of }
import ./clues { Clue, TitleEnd }
import ./layout
import ./marks
import ./phrases
import ./prose
import ./resolving
import ./trailing_words

// `headings` are the lines with every title emptied. `mixed` keeps the titles that may lend a
// column its year or its date.
pub data Parted { titles: List<Text>, headings: List<List<Text>>, mixed: List<List<Text>> }

// `positions` are the columns' places among a line's cells.
pub fn part(pasted: [List<Text>], positions: [Int]) -> Parted {
  lines = unwrapped(pasted)
  var parted = Parted { titles: [], headings: lines, mixed: lines }
  var below = List<Clue>()
  is_plain = lines.all(cells => cells.size == 1)
  years_at = lines.find_where(cells => gives_each_column_a_year(cells, positions.size))
  lacks_years = positions.size > 1 and has_dates_without_years(lines)
  for index, cells in reverse lines {
    is_under_years = years_at is some(at) and at < index
    for at, cell in reverse cells {
      if (may_be_title(cells, at, positions, below)
            and is_title_over(cell, below, is_under_years, is_plain))
          or (lacks_years and not phrases.years_in([cell]).is_empty()) {
        parted.titles.insert(0, cell)
        parted.headings[index][at] = ""
        if is_dateline(cell) or trails_no_column(cell, positions.size) {
          parted.mixed[index][at] = ""
        }
      } else {
        below += clues.find_all(cell)
      }
    }
  }

  parted
}

// Whether there are dates or months, and only first cells such as "Q1 2026 results" have a year.
// Those are titles, wherever they stand.
fn has_dates_without_years(lines: [List<Text>]) -> Bool {
  has_month = lines.flatten()
    .any(cell => phrases.whole_cell(cell).month is not none and not prose.is_worded(cell))
  has_month and lines.all(cells => {
    years = phrases.years_in(cells)
    years.is_empty()
      or (years.size == 1 and prose.is_worded(cells[0]) and years == phrases.years_in(cells[..1]))
  })
}

// Joins "Quarter ended" to the one date or year that's on the next line.
fn unwrapped(lines: [List<Text>]) -> List<List<Text>> {
  var whole = List<List<Text>>()
  for cells in lines {
    if cells.filter(cell => not cell.is_empty()) is [date]
        and (phrases.is_one_date(date) or clues.year_in(date) is not none)
        and whole.last() is some(above)
        and waiting_for_date(above) is some(at) {
      whole[whole.size - 1][at] += " {date}"
    } else {
      whole.push(cells)
    }
  }

  whole
}

fn waiting_for_date(cells: [Text]) -> Int? {
  at = try cells.find_last_where(cell => not cell.is_empty())
  lead = try prose.plain_words(cells[at]).last_where(word => word is not "on" | "of")
  is_alone =
    cells[..at].all(cell => not prose.speaks(cell)) and phrases.find_all(cells[at]).size <= 1
  if is_alone and clues.leads_to_end(lead) { at } else { none }
}

fn gives_each_column_a_year(cells: [Text], count: Int) -> Bool {
  phrases.years_in(cells).size > 1
    and (cells.count(cell => prose.speaks(cell)) > 1
      or cells.any(cell => has_one_each(cell, count, [])))
}

// A title is one text for the whole table, so it's in the corner or has no heading beside it.
fn may_be_title(cells: [Text], at: Int, positions: [Int], below: [Clue]) -> Bool {
  found = clues.find_all(cells[at])
  if not found.any(Clue.names_a_time) { return false }
  beside = cells[1..].count(cell => prose.speaks(cell))
  if at == 0 and beside == 0 { return not has_one_each(cells[0], positions.size, below) }
  if (at > 0 and beside > 1) or layout.starts_with_heading(cells, positions) { return false }

  // A date in the corner may be the first of several, and a cell on the right may be over the last
  // columns alone.
  if at == 0 {
    prose.is_worded(cells[0]) or cells[1..].all(cell => phrases.whole_cell(cell).month is none)
  } else {
    at <= (positions.first() else 0)
      or (prose.is_worded(cells[at])
        and found.all(clue => not clue.is_other and clue.is_restated is none))
  }
}

// Whether plain text has a heading for each column, or for each group of them.
fn has_one_each(text: Str, count: Int, below: [Clue]) -> Bool {
  all = phrases.find_all(text)
  found = all.filter(clue => not clue.is_other)
  if found.size < 2 or all.size > count { return false }
  if prose.joins_periods(text) or marks.compares_periods(text) { return false }

  // "Years ended June 30, 2025 and 2024" is the title of "2025 2024 Change".
  has_years_twice = found[0].year is not none and below.any(clue => clue.year is not none)
  if has_years_twice and not phrases.fit(all, count) { return false }
  is_even = found.all(clue => clue.has_length() == found[0].has_length())
    and found.all(clue => (clue.year is none) == (found[0].year is none))
  if not prose.is_worded(text) { return is_even }
  has_date = found.any(clue => clue.month is not none and clue.year is not none)
  if has_date and below.any(clue => clue.months_in is not none or clue.naming is not none) {
    return false
  }

  // The day of publication in "Report H1 2025, 17 July 2025" is no second heading, and nor is any
  // such date over columns that have their own.
  said = clues_in(text)
  dates = said.filter(clue => clue.month is not none and not clue.has_length())
  if dates is [date] and said.last() == date {
    if is_publication(date, text) or below.any(clue => clue.month is not none) { return false }
  }

  if found.size == count and below.any(clue => is_other_year(clue, found)) { return false }

  // The corner's words come before the headings, and a word such as "Percent" comes with each.
  words = text.words().list()
  rest = prose.prose_words(words[first_heading_at(words) else 0..].join(" "))
  is_even and rest.all(word => rest.count(other => other == word) > 1)
}

// Neither word of "3 months" says anything by itself.
fn first_heading_at(words: [Str]) -> Int? {
  for at, word in words {
    is_count =
      word.parse_digits(10) is not none and prose.speaks(words[at..].first_items(2).join(" "))
    if is_count or prose.speaks(word) { return at }
  }

  none
}

fn is_other_year(clue: Clue, found: [Clue]) -> Bool {
  clue.year is not none and found.all(other => differ(other.year, clue.year))
}

// `below` is what the headings under it say. They have no cells if the table `is_plain`.
fn is_title_over(text: Str, below: [Clue], is_under_years: Bool, is_plain: Bool) -> Bool {
  if prose.is_worded(text) { return is_under_years or below.any(Clue.names_a_time) }

  // In plain text, "Q3 2025 vs Q3 2024" may be the headings of columns that have only dates.
  if marks.are_in(text) {
    is_needed = is_plain
      and prose.names_a_period(text)
      and below.any(clue => clue.month is not none)
      and not below.any(Clue.has_length)
    return marks.compares_periods(text)
      and below.any(clue => clue.year is not none)
      and not is_needed
  }

  if is_dateline(text) and below.any(clue => clue.months_in is not none) { return true }
  whole = phrases.whole_cell(text)
  latest = below.filter_map(clue => clue.year).max() else {
    // "Q1 2026" can't be the heading of both "Mar 31" and "Dec 31".
    is_quarter = whole.names_its_period() and whole.months == 3 and not whole.may_span_quarters()
    return is_quarter and Set.of(below.filter_map(clue => clue.month)).size > 1
  }

  if prose.joins_periods(text) { return true }
  if whole.month is none { return whole.year is not none and whole.speaks_of_months() }

  // "Year ended 30 June 2026" is the heading of "2026" and "2025".
  is_over_its_years = whole.has_length() and whole.year == latest and below.all(is_only_a_year)
  whole.year is not none and not is_over_its_years
}

fn is_only_a_year(clue: Clue) -> Bool {
  clue.month is none and (not clue.has_length() or clue.naming == :fy)
}

// The clues in a title, with each date and its year as one.
pub fn clues_in(title: Str) -> List<Clue> {
  var found = List<Clue>()
  for clue in clues.find_all(title) {
    if edit found.last() is some(date)
        and date.month is not none
        and date.year is none
        and clue == Clue { year: clue.year } {
      date.year = clue.year
    } else {
      found.push(clue)
    }
  }

  found
}

// "Cumulative" counts wherever it stands, so its line is kept.
pub fn is_dateline(title: Str) -> Bool {
  clues_in(title).any(clue => is_publication(clue, title)) and not clues.says_cumulative(title)
}

// A date that isn't said to end a period may still be a balance sheet's, or the last day of a
// calendar quarter with no place before it.
fn is_publication(clue: Clue, title: Str) -> Bool {
  (some(month), some(_)) = (clue.month, clue.year) else return false
  if clue.is_ending or clue.has_length() { return false }
  opening = title.cut(',').0
  if prose.plain_words(opening).any(word => word is "balance" | "position") { return false }
  is_quarter_end = month % 3 == 0 and (clue.day else 31) >= 30
  not is_quarter_end or not prose.speaks(opening)
}

// When the titles first say that a period ended.
pub fn end_in(found: [Clue]) -> TitleEnd? {
  at = try found.find_where(
    clue => clue.is_ending or (clue.month is not none and clue.has_length())
  )
  date = found[at]

  // Any year will do for finding the nearest month end.
  end = try resolving.resolve(Clue { ..date, year: date.year else 2000 }, 12).0
  TitleEnd {
    month: number_of(end),
    year: date.year.map(_ => year_of(end)),
    months: date.months else found.get(at - 1)?.months,
  }
}

// The month and year in which the titles first say that a period ended. If that title lists more,
// as "years ended June 30, 2024 and 2025" does, it's the latest of them.
pub fn reported_to(titles: [Text]) -> Month? {
  for title in titles {
    said = end_in(clues_in(title).filter(clue => clue.year is not none)) else continue
    var last = month_of(try said.year, said.month)
    for more in title.lower_ascii()
        .split_text(" and ")[1..]
        .filter(text => not prose.is_worded(text)) {
      clue = phrases.whole_cell(more)
      is_bare_year = clue.is_lone_year() and clue.naming is none
      date = if is_bare_year { Clue { ..clue, month: said.month } } else { clue }
      if date.month is not none {
        last = max(last, resolving.resolve(date, 12).0 else continue)
      }
    }

    return last
  }

  none
}

// "Figures are cumulative" speaks for every column, but "Third quarter and cumulative results"
// doesn't.
pub fn are_cumulative(titles: [Text]) -> Bool {
  whole = titles.join("\n").replace(" and\n", " and ").replace("\nand ", " and ")
  whole.lines().any(title => clues.says_cumulative(title) and not prose.joins_periods(title))
}

// The latest year in the headings, if they give nothing but years.
pub fn latest_of_years(parted: Parted) -> Int? {
  headed = parted.headings.flatten().flat_map(cell => clues.find_all(cell))
  if headed.all(is_only_a_year) { headed.filter_map(clue => clue.year).max() } else { none }
}

// "Key figures, rolling 12 months" may head the columns, or may be only a title.
pub fn has_trailing_length(title: Str) -> Bool {
  found = clues_in(title).filter(clue => not is_publication(clue, title))
  List
    .filled_by(found.size, at => at)
    .any(at => found[at].is_trailing and found.get(at + 1)?.month is none)
}

// As in "Fourth quarter and twelve months", or a sentence about the last twelve months to some
// date.
fn trails_no_column(title: Str, count: Int) -> Bool {
  if has_trailing_length(title) { return prose.joins_periods(title) }
  if not clues.has_trailing_word(title) { return false }
  found = trailing_words.headings_in(title, count) else return true
  found.size != 1 and found.size != count
}

// What the titles say of the period, or none if they name several, or one that ends after the
// columns' `latest` year. Any other date after that year is the day of publication.
pub fn one_period(titles: [Text], latest: Int) -> Clue? {
  if prose.joins_periods(titles.join(" ")) { return none }
  var found = List<Clue>()
  for title in titles {
    // The quarters that a sentence speaks of may not be the table's.
    if title.ends_with(".") and clues.find_all(title).any(clue => clue.may_span_quarters()) {
      return none
    }

    found += clues_in(title)
      .filter(clue => not is_publication(clue, title))
      .filter(clue => clue.is_ending or clue.has_length() or (clue.year else latest) <= latest)
    if phrases.find_all(title).any(clue => clue.is_lone_year() and clue.naming == :fy) {
      found.push(Clue { months: 12 })
    }
  }

  var period = Clue {}
  for said in found {
    clue = try within_year(said, latest)
    if differ(clue.months, period.months)
        or differ(clue.months_in, period.months_in)
        or differ(clue.month, period.month) {
      return none
    }

    period = clue.over(period)
  }

  Clue { ..period, year: none, is_restated: none, is_other: false }
}

// A year of whole weeks that closes on 3 January 2026 is still that of December 2025.
fn within_year(clue: Clue, latest: Int) -> Clue? {
  if not clue.has_own_date() or (clue.year else latest) <= latest { return clue }
  is_new_year = resolving.end_of(clue, 12) == month_of(latest, 12)
  if is_new_year { Clue { ..clue, month: 12, day: none } } else { none }
}

fn differ<T: Equal>(a: T?, b: T?) -> Bool { a is not none and b is not none and a != b }
