// Decides what a table's titles may say about its columns. These are the rules in README.md's
// "Titles and datelines".
import time

import ./clues { Clue, TitleEnd }
import ./phrases
import ./prose
import ./resolving
import ./titles { Parted }

// `alone` is what each column's headings say, and `mixed` what they say with the titles over them.
pub fn apply(parted: Parted, alone: [Clue], mixed: [Clue]) -> List<Clue> {
  require mixed.size == alone.size
  spec says_cumulative = titles.are_cumulative(parted.titles)
  claim result.size == alone.size
  claim says_cumulative or every at, clue in alone {
    if clue.names_its_period() { is_same_or_open(result[at], clue) }
  }

  // Such a column is left open only for one of these reasons.
  claim every at, clue in alone {
    if clue.names_its_period()
        and not may_be_trailing_year(clue, parted.titles)
        and (clue.names_an_end() or not may_be_rolling_year(alone, parted.titles))
        and not may_be_longer(clue, mixed[at], says_cumulative)
        and not may_be_part_of_year(parted) {
      result[at] == Clue {
        ..clue,
        is_to_date: clue.is_to_date or mixed[at].is_to_date,
        title_end: result[at].title_end,
      }
        and (result[at].title_end is none
          or result[at].title_end == titles.end_in(titles.clues_in(parted.titles.join(" "))))
    }
  }

  // A column of several quarters keeps its length, or is left with none.
  claim every at, clue in alone {
    if clue.may_span_quarters() {
      keeps_length(result[at], clue) or result[at] == left_open(clue)
    }
  }

  // An end that the headings leave open stays open.
  claim every at, clue in alone {
    if clue.has_open_end { result[at].has_open_end or result[at] == left_open(clue) }
  }

  // Bare years take the one period that the titles name.
  claim if titles.latest_of_years(parted) is some(latest)
      and titles.one_period(parted.titles, latest) is some(period)
      and parted.titles.any(title => prose.names_a_period(title))
      and not alone.any(clue => clue.names_its_period()) {
    every at, clue in alone { result[at] == clue.over(period) }
  }

  // Columns that give only years go by the one period that the titles name, all of them at once.
  has_named = alone.any(clue => clue.names_its_period())
  if titles.latest_of_years(parted) is some(latest) {
    period = titles.one_period(parted.titles, latest) else return alone.map(left_open)
    if not has_named { return bare_years(alone, period, parted.titles) }
    is_shorter = period.is_to_date or (period.has_length() and period.months != 12)
    if is_shorter { return alone.map(left_open) }
  }

  around = surroundings(parted.titles, alone, has_named)
  List.filled_by(alone.size, at => one_column(alone[at], mixed[at], around))
}

// A date that was taken for the day of publication may have been theirs, if nothing else is.
fn bare_years(columns: [Clue], period: Clue, texts: [Text]) -> List<Clue> {
  is_said = period.month is not none or texts.any(title => prose.names_a_period(title))
  if not is_said and texts.any(title => titles.is_dateline(title)) { return columns.map(left_open) }
  columns.map(clue => clue.over(period))
}

// What's the same for every column of a table.
data Surroundings {
  texts: [Text],
  title_end: TitleEnd?,
  is_cumulative: Bool,
  // A title has a length that runs to the end of whatever is under it.
  may_trail: Bool,
  // A title has a trailing word that no date and no column accounts for.
  may_roll: Bool,
  // Some column names its period, as "Q3 2025" does.
  has_named: Bool,
  // Some column has a trailing word.
  has_rolling: Bool,
}

fn surroundings(texts: [Text], alone: [Clue], has_named: Bool) -> Surroundings {
  title_end = titles.end_in(titles.clues_in(texts.join(" ")))
  has_rolling = alone.any(clue => clue.has_trailing_word)
  Surroundings {
    texts,
    title_end,
    is_cumulative: titles.are_cumulative(texts),
    may_trail: texts.any(
      title => titles.has_trailing_length(title) and not prose.joins_periods(title)
    ),
    may_roll: title_end is none
      and not has_rolling
      and texts.any(title => clues.has_trailing_word(title) and not prose.joins_periods(title)),
    has_named,
    has_rolling,
  }
}

// The first rule that applies is used, so their order matters. A title that may be a heading casts
// doubt on any column. After that, the more a column says for itself, the less a title may add.
fn one_column(alone: Clue, mixed: Clue, around: Surroundings) -> Clue {
  if may_be_headed_by_title(alone, around) { return left_open(alone) }
  if alone.names_its_period() { return named_column(alone, mixed, around) }
  if takes_nothing(alone, mixed) { return alone }
  if alone.is_lone_year() and (around.has_named or around.has_rolling) {
    return year_beside_periods(alone, mixed, around)
  }

  completed(alone, mixed, around.texts)
}

// "Key figures, rolling 12 months" looks like a title, but may make trailing years of the quarters
// under it, or of "2024/25".
fn may_be_headed_by_title(alone: Clue, around: Surroundings) -> Bool {
  (around.may_trail and (alone.months else 12) < 12)
    or (around.may_roll and around.has_named and not alone.names_an_end())
}

// A title may cast doubt on a column that names its period, but only "cumulative" changes it.
fn named_column(alone: Clue, mixed: Clue, around: Surroundings) -> Clue {
  may_be_to_date = mixed.is_to_date and not alone.is_to_date and not around.is_cumulative
  may_be_several =
    mixed.may_span_quarters() and not alone.may_span_quarters() and (alone.months else 3) == 3
  if may_be_to_date or may_be_several { return left_open(alone) }
  Clue {
    ..alone,
    is_to_date: alone.is_to_date or mixed.is_to_date,
    title_end: if alone.month is none { around.title_end } else { none },
  }
}

// Any one of these is enough.
fn takes_nothing(alone: Clue, mixed: Clue) -> Bool {
  // A title doesn't say when "LTM 2025" ends.
  is_trailing_year = alone.has_trailing_word and alone.year is not none

  // Nor does it make up for headings that couldn't be read or shared.
  is_unread =
    alone.has_open_end or (alone.has_open_length and alone.months is none and alone.year is none)

  // Nor does its "04/05/2025" cast doubt on a date that's clear.
  is_clearer = mixed.has_open_end and alone.has_own_date() and alone.year is not none
  is_trailing_year or is_unread or is_clearer
}

// Beside "Q3 2025", a bare year is a whole one, unless a title may mean less by it. So it is beside
// "LTM Sep 2025", but there a title's date has to be the trailing year's.
fn year_beside_periods(alone: Clue, mixed: Clue, around: Surroundings) -> Clue {
  is_year_long = (mixed.months else 12) == 12
  is_whole = if around.has_named {
    is_year_long
  } else {
    (is_year_long and mixed.month is none) or mixed.has_trailing_word
  }

  if is_whole { alone } else { left_open(alone) }
}

// Any other column takes what it lacks from the titles, as long as that leaves its length alone.
fn completed(alone: Clue, mixed: Clue, texts: [Text]) -> Clue {
  // A title's date between "LTM" and "Q3" would make one quarter of that year.
  if alone.may_span_quarters() and changes_length(mixed, alone) { return left_open(alone) }
  if mixed.is_to_date and not alone.is_to_date { under_to_date(alone, mixed, texts) } else { mixed }
}

// A title's "year to date" gives a length only to a column that has none, and only if the title
// names no other period. "Cumulative" by itself counts for a quarter too.
fn under_to_date(alone: Clue, mixed: Clue, texts: [Text]) -> Clue {
  claim if alone.may_span_quarters() and not changes_length(mixed, alone) {
    keeps_length(result, alone)
  }

  is_meant = not alone.speaks_of_months() or texts.any(title => clues.says_cumulative(title))
  if is_meant and not texts.any(title => prose.joins_periods(title)) { return mixed }
  months = if (alone.months else 0) > 3 { alone.months } else { none }
  may_be_several = alone.may_span_quarters() or months is none
  Clue { ..mixed.with_length(months, may_be_several: may_be_several), is_to_date: false }
}

fn changes_length(mixed: Clue, alone: Clue) -> Bool {
  not mixed.may_span_quarters() or (mixed.months is not none and mixed.months != alone.months)
}

fn left_open(clue: Clue) -> Clue {
  Clue { is_restated: clue.is_restated, is_other: clue.is_other }
}

// Whether a column has a date or a month with no year, and the titles have a year that may not be
// its own. It's safe only within a period that they date, as "Year ended 31 March 2026" does.
pub fn lend_a_year(texts: [Text], alone: Clue, titled: Clue) -> Bool {
  if alone.month is none or alone.year is not none { return false }
  if phrases.years_in(texts).is_empty() { return false }
  last = titles.reported_to(texts.filter(title => clues.find_all(title).any(Clue.has_length)))
    else return true
  titled.year is none or (titled.has_own_date() and (resolving.end_of(titled, 12) else last) > last)
}

spec fn is_same_or_open(titled: Clue, alone: Clue) -> Bool {
  every year_end: time.Month {
    resolving.resolve(titled, year_end) == resolving.resolve(alone, year_end)
      or resolving.resolve(titled, year_end) == (none, none)
  }
}

pub spec fn keeps_length(titled: Clue, alone: Clue) -> Bool {
  titled.may_span_quarters() and (titled.months is none or titled.months == alone.months)
}

// A title speaks of a trailing length, and the column is shorter than a year.
spec fn may_be_trailing_year(clue: Clue, texts: [Text]) -> Bool {
  clue.months is some(months) and months < 12 and any title in texts {
    titles.has_trailing_length(title) and not prose.joins_periods(title)
  }
}

// A title has a trailing word that no column accounts for, and no title says when a period ended.
spec fn may_be_rolling_year(alone: [Clue], texts: [Text]) -> Bool {
  titles.end_in(titles.clues_in(texts.join(" "))) is none
    and (every clue in alone { not clue.has_trailing_word })
    and any title in texts {
      clues.has_trailing_word(title) and not prose.joins_periods(title)
    }
}

// With the titles over it, the column would be the year to date, or a quarter would be several.
spec fn may_be_longer(alone: Clue, mixed: Clue, says_cumulative: Bool) -> Bool {
  (mixed.is_to_date and not alone.is_to_date and not says_cumulative)
    or (mixed.may_span_quarters()
      and not alone.may_span_quarters()
      and (alone.months is none or alone.months == 3))
}

// The columns give only years, and the titles name several periods or less than a year.
spec fn may_be_part_of_year(parted: Parted) -> Bool {
  latest = titles.latest_of_years(parted) else return false
  period = titles.one_period(parted.titles, latest) else return true
  period.is_to_date or (period.speaks_of_months() and period.months != 12)
}
