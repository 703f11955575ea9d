// Every date is a month end, so that a fiscal year and a calendar year share one timeline.
import time

// The end of a month, counted from January of the year 0.
pub type Month = Int

pub fn month_of(year: Int, number: time.Month) -> Month { year * 12 + number - 1 }
pub fn year_of(month: Month) -> Int { month.floor_div(12) }
pub fn number_of(month: Month) -> time.Month { month.floor_mod(12) + 1 }

pub fn short_name(month: Month) -> Text { time.month_names[month.floor_mod(12)].first_bytes(3) }
pub fn month_text(month: Month) -> Text { "{short_name(month)} {year_of(month)}" }

// The time from the end of the month `from` to the end of the month `to`.
pub data Period { from: Month, to: Month } where from < to

pub fn Period.ending(to: Month, months: Int) -> Period {
  require months > 0

  Period { from: to - months, to }
}

pub fn Period.months(self) -> Int { @to - @from }
pub fn Period.contains(self, other: Period) -> Bool { @from <= other.from and other.to <= @to }
pub fn Period.overlaps(self, other: Period) -> Bool { @from < other.to and other.from < @to }

// Gives the first and last months, as in "Jan–Mar 2026" or "Nov 2025–Jan 2026".
pub fn Period.text(self) -> Text {
  first = @from + 1
  if first == @to { return month_text(@to) }
  start = if year_of(first) == year_of(@to) { short_name(first) } else { month_text(first) }
  "{start}–{month_text(@to)}"
}

// Names the period as its company would, as in "9M FY26". A fiscal year takes its name from the
// calendar year in which it ends. Returns none if the period doesn't line up with that year.
pub fn Period.fiscal_name(self, year_end: time.Month) -> Text? {
  months_before = (number_of(@from) - year_end).floor_mod(12)
  year = "FY{year_of(@from - months_before + 12).floor_mod(100).zero_pad(2)}"
  match (@months(), months_before) {
    (3, 0 | 3 | 6 | 9) => "Q{months_before / 3 + 1} {year}"
    (6, 0 | 6) => "H{months_before / 6 + 1} {year}"
    (9, 0) => "9M {year}"
    (12, 0) => year
    else => none
  }
}

pub fn Period.name(self, year_end: time.Month) -> Text { @fiscal_name(year_end) else @text() }

// The end of the calendar quarter that's nearest to the end of this month.
pub fn nearest_quarter(month: Month) -> Month { nearest_fiscal_quarter(month, 12) }

// The end of the company's own quarter that's nearest to the end of this month.
pub fn nearest_fiscal_quarter(month: Month, year_end: time.Month) -> Month {
  claim month - 1 <= result <= month + 1
  claim (number_of(result) - year_end).floor_mod(3) == 0

  month + (year_end - month).floor_mod(3) - 1
}

// Names the calendar quarter that has this month, as in "Q3 2026".
pub fn quarter_name(month: Month) -> Text { "Q{month.floor_mod(12) / 3 + 1} {year_of(month)}" }
