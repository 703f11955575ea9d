// Turns what a column's headings say into the month in which it ends and its length, by the
// company's year end. These are the forms in README.md's "Which headings are read".
import time

import ../rules/periods { Month, month_of, number_of }
import ./clues { Clue }

// Resolves a table's columns. Those that go by the year end are left open if none of them would end
// when the title says, or if one would end later.
pub fn resolve_all(columns: [Clue], year_end: time.Month) -> List<(Month?, Int?)> {
  claim result.size == columns.size
  spec is_confirmed = any clue in columns { ends_when_said(clue, year_end) }
  spec are_in_time = every clue in columns { clue.has_own_date() or is_in_time(clue, year_end) }
  claim every at, period in result {
    is_titled_rightly = columns[at].title_end is none or is_confirmed
    is_filled = is_titled_rightly and (columns[at].has_own_date() or are_in_time)
    period == if is_filled { resolve(columns[at], year_end) } else { (none, none) }
  }

  // Only a column with a date of its own ends after the months that its title reports on.
  claim every at, period in result {
    if period.0 is some(end) and columns[at].reported_to is some(last) {
      end <= last or columns[at].has_own_date()
    }
  }

  agrees = columns.any(clue => ends_as_titled(clue, year_end))
  overruns = columns.any(clue => ends_too_late(clue, year_end))
  columns.map(
    clue => if (clue.title_end is none or agrees) and (clue.has_own_date() or not overruns) {
      resolve(clue, year_end)
    } else {
      (none, none)
    }
  )
}

spec fn is_in_time(clue: Clue, year_end: time.Month) -> Bool {
  last = clue.reported_to else return true
  end = resolve(clue, year_end).0 else return true
  end <= last
}

// A forecast has no end, and so is never too late.
fn ends_too_late(clue: Clue, year_end: time.Month) -> Bool {
  not clue.has_own_date()
    and clue.reported_to is some(last)
    and resolve(clue, year_end).0 is some(end)
    and end > last
}

// The column ends in the title's month, and in its year too if it gives one.
spec fn ends_when_said(clue: Clue, year_end: time.Month) -> Bool {
  said = clue.title_end else return false
  end = resolve(clue, year_end).0 else return false
  end.floor_mod(12) + 1 == said.month and (said.year is none or said.year == end.floor_div(12))
}

fn ends_as_titled(clue: Clue, year_end: time.Month) -> Bool {
  claim result == ends_when_said(clue, year_end)

  clue.title_end is some(said)
    and resolve(clue, year_end).0 is some(end)
    and end == month_of(said.year else periods.year_of(end), said.month)
}

// The end and the length of each form of period that README.md lists, or none for any other clue.
// A date alone has no length.
pub spec fn stated_period(clue: Clue, year_end: time.Month) -> (Int, Int?)? {
  year = try clue.year
  if clue.has_open_end { return none }
  if clue.is_other or clue.has_open_length { return none }
  if clue.has_trailing_word and (clue.months != 12 or clue.is_to_date) { return none }
  is_to_date = clue.is_to_date and not clue.spans_quarters
  year_start = (year - 1) * 12 + year_end - 1
  match (clue.month, clue.months_in) {
    // "Nine months ended September 30, 2025" and "YTD September 2025" go to the nearest month end.
    // "Apr–Jun 2025/26" ends in the June of that fiscal year.
    (some(month), _) => {
      dated = year * 12 + month - if clue.day is some(day) and day < 15 { 2 } else { 1 }
      end = if clue.is_fiscal {
        year_start + (dated - year_start - 1).floor_mod(12) + 1
      } else {
        dated
      }

      since_start = (end - year_start - 1).floor_mod(12) + 1
      if not is_to_date { return (end, clue.months) }
      if (clue.months_in else since_start) == since_start { (end, since_start) } else { none }
    }
    // "Q3 2025", "Q1-Q3 2025" and "Q3 2025 cumulative" go by the year end.
    (none, some(months_in)) if 1 <= months_in <= 12 =>
      (year_start + months_in, if is_to_date { months_in } else { try clue.months })
    // So do "FY25" and "Nine months 2025", but not "LTM 2025".
    (none, none) if clue.has_trailing_word => none
    (none, none) if not clue.is_to_date and not clue.spans_quarters and clue.months != 3 =>
      (year_start + (clue.months else 12), clue.months else 12)
    else => none
  }
}

// Returns the month in which a column ends, and how many months it covers.
pub fn resolve(clue: Clue, year_end: time.Month) -> (Month?, Int?) {
  // Several quarters are never filled in as one.
  claim if clue.may_span_quarters() and result.1 is some(months) {
    months > 3 and months == clue.months
  }

  // A heading that gives a whole period always gets it.
  claim if stated_period(clue, year_end) is some((end, months)) {
    result.0 == end and result.1 == months
  }

  // A change or a forecast gets none, and no end is made up for a heading that has no date.
  claim if clue.is_other { result == (none, none) }
  claim if clue.has_open_end or (clue.year is none and clue.month is none) { result.0 is none }

  // A trailing word gives twelve months or nothing, and only a date, quarter or half gives its end.
  claim if clue.has_trailing_word {
    result == (none, none)
      or (result.1 == 12
        and (result.0 is none or clue.month is not none or clue.months_in is not none))
  }

  if clue.is_other { return (none, none) }
  if clue.has_trailing_word {
    if clue.months != 12 or clue.is_to_date { return (none, none) }
    if not clue.names_an_end() { return (none, 12) }
  }

  if clue.has_open_length {
    return (if clue.month is none { none } else { end_of(clue, year_end) }, none)
  }

  // "Two quarters 2025" doesn't say which.
  if clue.spans_quarters {
    return if clue.names_an_end() { (end_of(clue, year_end), clue.months) } else { (none, none) }
  }

  end = end_of(clue, year_end) else return (none, clue.months)
  if clue.is_to_date {
    months = (number_of(end) - year_end - 1).floor_mod(12) + 1

    // If a dated "Q3 cumulative" doesn't come to nine months, the year end may be wrong.
    return (end, if (clue.months_in else months) == months { months } else { none })
  }

  (end, if clue.month is none { clue.months else 12 } else { clue.months })
}

pub fn end_of(clue: Clue, year_end: time.Month) -> Month? {
  if clue.has_open_end { return none }
  if clue.month is some(month) {
    // A year of 52 weeks that closes on 2 February belongs to January.
    if clue.year is some(year) {
      end = month_of(year, month) - if (clue.day else 31) < 15 { 1 } else { 0 }
      last = month_of(year, year_end)
      return if clue.is_fiscal { last - (last - end).floor_mod(12) } else { end }
    }

    // With no year in sight, "Mar 26" has one, but "Mar 31" and "26 Mar" are only days.
    return if clue.day_may_be_year { month_of(2000 + try clue.day, month) } else { none }
  }

  if clue.months_in is none and (clue.is_to_date or clue.months == 3) { return none }
  month_of(try clue.year, year_end) - 12 + (clue.months_in else clue.months else 12)
}

// A dated column of half a year or more is taken to have started with the fiscal year.
pub fn suggested_year_end(columns: [Clue]) -> time.Month? {
  dated = columns
    .filter(clue => clue.month is not none and (clue.months else 0) >= 6 and not clue.has_open_end)
    .filter(clue => not clue.has_trailing_word and not (clue.is_trailing and clue.spans_quarters))

  // Nine months say more than twelve, which may be a trailing year.
  shortest = dated.min_by(clue => clue.months else 0) else return year_end_by_title(columns)
  (end, months) = resolve(shortest, 12)

  // "Q2-Q3" ends nine months into the year.
  months_in = if shortest.spans_quarters { shortest.months_in else months } else { months }
  number_of((try end) - (try months_in))
}

// So is a title's period, if it's a column's too and no other column ends elsewhere in the year.
fn year_end_by_title(columns: [Clue]) -> time.Month? {
  titled = columns.filter(clue => clue.title_end is not none and not clue.is_other)
  said = try titled.first()?.title_end
  months = try said.months
  is_theirs = titled.any(clue => (clue.months else 12) == months)
    and titled.all(clue => (clue.months_in else clue.months else 12) == months)
  if is_theirs and months >= 6 { number_of(said.month - 1 - months) } else { none }
}
