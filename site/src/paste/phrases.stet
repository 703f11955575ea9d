// Puts clues together into phrases. A phrase is all that one heading says, as "Nine months ended",
// "September 30" and "2025" make one. A cell has one, and a line of plain text may have many.
import ./clues { Clue }
import ./currencies

// Unless another line `has_years`, the numbers in "Jan 25 – Mar 25" are its years.
pub fn whole_cell(text: Str, has_years: Bool = true) -> Clue {
  merged(clues.find_all(text), has_years: has_years)
}

// The longer length wins, so that "Q3 LTM" is twelve months.
pub fn merged(found: [Clue], has_years: Bool = true) -> Clue {
  var whole = Clue {}, are_days = false
  for at, clue in found {
    var months = [whole.months, clue.months].filter_map(length => length).max()
    if whole.month is not none and clue.month is not none {
      last = if found.get(at + 1) is some(next) and next.is_lone_year() {
        clue.over(next)
      } else {
        clue
      }

      are_days = has_years or not may_be_years(whole, last)
      months = months_between(whole, last, are_days)
    }

    whole = clue.over(whole).with_length(months, may_be_several: false)
  }

  // But the "year" of "first three quarters of the year" is no length.
  several = found.first_where(clue => clue.may_span_quarters())?.months
  Clue {
    ..whole.with_length(several else whole.months, may_be_several: has_several_quarters(found)),
    day_may_be_year: whole.day_may_be_year and not are_days,
    is_trailing: whole.month is none
        and whole.months_in is none
        and found.any(clue => clue.is_trailing)
      or whole.is_trailing,
    has_trailing_word: found.any(clue => clue.has_trailing_word),
  }
}

// As in "Oct 24 – Mar 25", but not "Dec 29 – Mar 29".
fn may_be_years(first: Clue, last: Clue) -> Bool {
  years = if (last.month else 0) < (first.month else 0) { 1 } else { 0 }
  first.day_may_be_year
    and last.day_may_be_year
    and first.year is none
    and last.year is none
    and (last.day else 0) - (first.day else 0) == years
}

// A range runs from the start of a month that's nearest its first day, to the end of one that's
// nearest its last.
fn months_between(first: Clue, last: Clue, are_days: Bool) -> Int? {
  if first.has_open_end or last.has_open_end { return none }
  var months = (try last.month) - (try first.month) + 1
  if are_days {
    if (first.day else 1) > 15 { months -= 1 }
    if (last.day else 31) < 15 { months -= 1 }
  }

  if first.has_own_date()
      and last.has_own_date()
      and first.year is some(from)
      and last.year is some(to)
      and months + (to - from) * 12 >= 0 {
    return months + (to - from) * 12
  }

  (months - 1).floor_mod(12) + 1
}

// Two that are named one by one, as in "Q1, Q2", are several too.
pub fn has_several_quarters(found: [Clue]) -> Bool {
  named = found.filter(clue => clue.months == 3).filter_map(clue => clue.months_in)
  years = Set.of(found.filter_map(clue => clue.year))
  found.any(clue => clue.may_span_quarters())
    or Set.of(named).size > 1
    or (named.size > 1 and years.size > 1)
}

// Where a word such as "YTD" stands in its heading.
pub type Placing = leads | before_year | trails

// In "Year ended 30 June 2026 2025", the second year has the words of the first.
pub fn find_all(text: Str, to_date: Placing = :before_year) -> List<Clue> {
  var found = grouped(clues.find_all(text), to_date: to_date)
  for at in 1..found.size {
    (earlier, clue) = (copy found[at - 1], copy found[at])
    if earlier.month is not none and not clue.is_other and not clue.has_length() {
      // A date of its own is as clear as it was.
      has_open_end = clue.has_open_end or (earlier.has_open_end and clue.month is none)
      found[at] = Clue { ..clue.over(earlier), has_open_end }
    }
  }

  found
}

// Text from a PDF has no cells, so a new heading starts wherever something is said a second time.
pub fn grouped(all: [Clue], to_date: Placing = :before_year) -> List<Clue> {
  are_years_last = has_years_on(all, side: 1)
  var found = List<Clue>()
  for clue in all {
    if found.last() is some(last)
        and continues(last, clue, to_date)
        and not (are_years_last and last.is_lone_year() and clue.speaks_of_months()) {
      found[found.size - 1] = clue.over(last)
    } else {
      found.push(clue)
    }
  }

  found
}

fn continues(phrase: Clue, clue: Clue, to_date: Placing) -> Bool {
  if phrase.is_other or clue.is_other { return false }
  if clue.is_to_date {
    return match to_date {
      :leads => not phrase.has_length() and phrase.month is none
      :before_year => phrase.year is none
      :trails => not phrase.is_to_date
    }
  }

  not (phrase.speaks_of_months() and clue.speaks_of_months())
    and (phrase.month is none or clue.month is none)
    and (phrase.year is none or clue.year is none)
    and (phrase.is_restated is none or clue.is_restated is none)
}

// "FY24 Q1 FY25" may be a year and then a quarter, or a quarter and then a year.
pub fn has_two_readings(found: [Clue]) -> Bool {
  has_years_on(found, side: 1) and has_years_on(found, side: -1)
}

// Whether each name such as "Q1" has a year just after it, or with a `side` of -1 just before it.
fn has_years_on(found: [Clue], side: Int = 1) -> Bool {
  names = List
    .filled_by(found.size, at => at)
    .filter(at => found[at].speaks_of_months() and found[at].year is none)
  not names.is_empty()
    and names.all(at => found.get(at + side) is some(next) and next.is_lone_year())
}

// The "$" of "$ %" heads a column of changes, as the "%" does.
pub fn with_amounts_as_percent(text: Str) -> Text {
  var plain: Text = text.words().list().join(" ")
  for (sign, _) in currencies.signs { plain = plain.replace(" {sign} %", " % %") }
  plain
}

pub fn years_in(cells: [Text]) -> List<Int> {
  cells.flat_map(cell => clues.find_all(cell)).filter_map(clue => clue.year)
}

pub fn is_one_date(text: Str) -> Bool {
  find_all(text) is [only] and only.month is not none and only.year is not none
}

// Whether each of these could head the same number of `count` columns.
pub fn fit(found: [Clue], count: Int) -> Bool { not found.is_empty() and count % found.size == 0 }
