// A company's quarters are drawn first, and then their year is written in some way.
import time

import ../helpers/drafts { Filled, filled_in }
import ../rules/periods { Month, month_of, short_name }

type Quarter = Int where 1 <= it <= 4
type Year = Int where 2020 <= it <= 2029

// A quarter of the fiscal year that ends in `year`.
data Part { quarter: Quarter, year: Year }
type Parts = List<Part> where 1 <= it.size <= 4

fn Part.end(self, year_end: time.Month) -> Month { month_of(@year, year_end) - 12 + @quarter * 3 }

fn fiscal_name(year: Int, style: u8) -> Text {
  (before, short) = (year - 1, year % 100)
  [
    "{before}/{short}", "{before}-{short}", "{before}/{year}", "{short - 1}/{short}",
    "{short - 1}–{short}", "FY{short - 1}/{short}", "FY{year}", "Fiscal {year}",
  ][style % 8]
}

fn table(lines: [List<Text>], has_cells: Bool) -> Text {
  gap = if has_cells { "\t" } else { " " }
  "$m{lines.map(line => "{gap}{line.join(gap)}\n").join("")}Sales{"{gap}500".repeat(lines.last()?.size else 0)}"
}

fn right(parts: [Part], year_end: time.Month) -> Filled {
  parts.map(part => (some(part.end(year_end)), some(3)))
}

test "a quarter is in the fiscal year that's beside it, however that's named" (
  parts: Parts,
  style: u8,
  has_cells: Bool,
  year_end: time.Month,
) {
  line = parts.map(part => "Q{part.quarter} {fiscal_name(part.year, style)}")
  expect filled_in(table([line], has_cells), year_end) == right(parts, year_end)
}

// What a quarter's own heading says, if it gives its months and no year.
fn Part.months(self, year_end: time.Month, style: u8) -> Text {
  end = @end(year_end)
  [
    "{short_name(end - 2)}–{short_name(end)}",
    "Quarter ended {short_name(end)} 28,",
    "13 weeks to 2 {short_name(end + 1)}",
  ][style % 3]
}

test "months are in the fiscal year that's beside, above or below them" (
  parts: Parts,
  styles: (u8, u8),
  has_cells: Bool,
  year_end: time.Month,
) {
  months = parts.map(part => part.months(year_end, styles.0))
  years = parts.map(part => fiscal_name(part.year, styles.1))
  layout = each(0, 1, 2)
  text = match layout {
    0 => table([List.filled_by(parts.size, at => "{months[at]} ({years[at]})")], true)
    1 => table([years, months], true)
    else => table([months, years], has_cells)
  }

  expect filled_in(text, year_end) == right(parts, year_end)
}

test "months under a year that has a date are in that year, or else left open" (
  drawn: Parts,
  style: u8,
  has_cells: Bool,
  has_names: Bool,
  year_end: time.Month,
  chosen_end: time.Month,
) {
  parts = drawn.map(part => Part { ..part, year: 2025 })
  heading = "{each("Year", "Results for the year")} ended {short_name(year_end - 1)} 28, 2025"
  (names, months) =
    (parts.map(part => "Q{part.quarter}"), parts.map(part => part.months(year_end, style)))
  text = "{heading}\n{table(if has_names { [names, months].list() } else { [months] }, has_cells)}"
  expect filled_in(text, year_end) == right(parts, year_end)
  expect filled_in(text, chosen_end).all(period => (period.0 else 0) <= month_of(2025, year_end))
}

test "a date whose year has an apostrophe is read as it is with the whole year" (
  parts: Parts,
  style: u8,
  above: u8,
  has_cells: Bool,
  year_end: time.Month,
) {
  wording = ["@#", "@ #", "@ 28, #", "28 @ #", "@. 2, #"][style % 5]
  title = [
    "",
    "Annual report 2025",
    "Quarter ended",
    "Results for the year ended 30 June 2025",
  ][above % 4]
  var texts = List<Text>()
  for mark in ["20", each("'", "’")] {
    line = parts.map(
      part => wording
        .replace("@", short_name(part.end(year_end)))
        .replace("#", "{mark}{part.year % 100}")
    )
    texts.push("{title}\n{table([line], has_cells)}")
  }

  expect filled_in(texts[1], year_end) == filled_in(texts[0], year_end)
}

const forecasts: List<Text> = [
  "Budget", "Estimate", "Est.", "Estimated", "Plan", "Outlook", "Target", "Consensus", "Projected",
  "Forecast", "Guidance",
]

test "a column that's marked as a forecast gets no end, and the others get their own or none" (
  drawn: List<(Part, Bool)>,
  word: u8,
  says_actual: Bool,
  has_cells: Bool,
) {
  columns = drawn.first_items(4)
  if columns.is_empty() { return }
  other = if says_actual { "Actual" } else { "" }
  marks: List<Text> =
    columns.map(column => if column.1 { forecasts[word % forecasts.size] } else { other })
  names = columns.map(column => "Q{column.0.quarter} {column.0.year}")
  lines: List<List<Text>> = match each(0, 1, 2) {
    0 => [marks, names]
    1 => [names, marks]
    else => [List.filled_by(names.size, at => "{names[at]} {marks[at]}")]
  }

  filled = filled_in(table(lines, has_cells), 12)
  expect filled.size == columns.size
  for at, (part, is_forecast) in columns {
    expect filled[at].0 is none or (not is_forecast and filled[at].0 == part.end(12))
  }
}

// None of these says when a period of some length ended.
const undated_titles: List<Text> = [
  "Q1 2026 results",
  "Annual report 2025",
  "FY26 highlights",
  "Balance sheet as at 31 March 2026",
  "Results for the period ended 31 March 2026",
  "Stockholm, 23 April 2026",
]

test "a date or a month gets no end if only a title has a year" (
  parts: Parts,
  styles: (u8, u8),
  has_length: Bool,
  has_cells: Bool,
  is_in_corner: Bool,
  year_end: time.Month,
) {
  wording = ["@ 31", "@ 28", "28 @", "@", "<–@"][styles.0 % 5]
  line = parts.map(
    part => wording
      .replace("@", short_name(part.end(year_end)))
      .replace("<", short_name(part.end(year_end) - 2))
  )
  title = undated_titles[styles.1 % undated_titles.size]
  rest = table([[if has_length { "Quarter ended" } else { "" }], line], has_cells)
  text = "{title}{if is_in_corner and has_cells { ", " } else { "\n" }}{rest}"
  filled = filled_in(text, year_end)
  expect filled.size == parts.size and filled.all(period => period.0 is none)
}

test "one quarter's name gives its year to no dates that differ" (has_cells: Bool) {
  text = "Q1 2026\n{table([["Quarter ended"], ["Mar 31", "Dec 31"]], has_cells)}"
  expect filled_in(text, 12).map(period => period.0) == [none, none]
}

test "a number before its month is never a year" (
  dates: List<(time.Day, time.Month)>,
  style: u8,
  has_cells: Bool,
) {
  if dates.is_empty() { return }
  wording = ["# @", "#-@", "#th @", "Quarter ended # @", "1 Jan to # @"][style % 5]
  line = dates.first_items(4)
    .map(((day, month)) => wording.replace("#", "{day}").replace("@", short_name(month - 1)))
  expect filled_in(table([line], has_cells), 12).all(period => period.0 is none)
}
