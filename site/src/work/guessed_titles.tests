// Columns are drawn first, and then a title is put above them, so the right reading is known.
import time

import ../helpers/drafts { Filled, filled_in, pasted }
import ../helpers/page { row }
import ../rules/periods { Month, month_of, number_of, year_of }

type Quarter = Int where 1 <= it <= 4
type Year = Int where 2020 <= it <= 2029
type Day = Int where 1 <= it <= 31

// A column for the `count` fiscal quarters that end with `last`.
data Part { count: Quarter, last: Quarter, year: Year } where count <= last
type Parts = List<Part> where 1 <= it.size <= 4

fn Part.end(self, year_end: time.Month) -> Month { month_of(@year, year_end) - 12 + @last * 3 }

fn Part.name(self) -> Text {
  match (@count, @last) {
    (1, _) => "Q{@last}"
    (2, 2 | 4) => "H{@last / 2}"
    (3, 3) => "9M"
    (4, _) => "Full Year"
    else => "Q{@last - @count + 1}-Q{@last}"
  }
}

// How the columns are written. Their names stand over their years if it `is_stacked`.
data Layout { has_cells: Bool, says_fy: Bool, is_stacked: Bool, has_long_corner: Bool }

fn Layout.row(self, corner: Str, cells: [Text]) -> Text {
  gap = if @has_cells { "\t" } else { " " }
  "{corner}{gap}{cells.join(gap)}\n"
}

fn Layout.table(self, parts: [Part]) -> Text {
  corner = if @has_long_corner { "Income statement, $m" } else { "$m" }
  years = parts.map(part => "{if @says_fy { "FY" } else { "" }}{part.year}")
  names = List.filled_by(parts.size, at => if @says_fy and parts[at].count == 4 {
    years[at]
  } else {
    "{parts[at].name()} {years[at]}"
  })

  // A line of bare years that aren't a run is taken for figures.
  heading = if @is_stacked and @says_fy {
    @row("", parts.map(part => part.name())) + @row(corner, years)
  } else {
    @row(corner, names)
  }

  heading + @row("Sales", parts.map(_ => "500"))
}

fn right(parts: [Part], year_end: time.Month) -> Filled {
  parts.map(part => (some(part.end(year_end)), some(part.count * 3)))
}

fn left_open(count: Int) -> Filled { List.filled(count, (none, none)) }

// Without cells, "FY2024 Q1 FY2025" may also be "FY2024 Q1" and "FY2025".
fn Layout.reading(self, parts: [Part], year_end: time.Month) -> Filled {
  has_two_readings = @says_fy
    and not @has_cells
    and not @is_stacked
    and parts[0].count == 4
    and parts.any(part => part.count < 4)
  if has_two_readings { left_open(parts.size) } else { right(parts, year_end) }
}

test "with no title, each column covers the part that it names, unless the text has two readings" (
  parts: Parts,
  layout: Layout,
  year_end: time.Month,
) {
  expect filled_in(layout.table(parts), year_end) == layout.reading(parts, year_end)
}

fn date_text(month: Month, day: Int, style: u8) -> Text {
  (year, name) = (year_of(month), time.month_names[number_of(month) - 1])
  match style % 4 {
    0 => "{day} {name} {year}"
    1 => "{name} {day}, {year}"
    2 => "{name.first_bytes(3)}. {day}, {year}"
    else => "{year}-{number_of(month).zero_pad(2)}-{day.zero_pad(2)}"
  }
}

// In a wording, "@" is the date.
const datelines: List<Text> = [
  "@",
  "Oslo, @",
  "Stockholm, @",
  "\tStockholm, @",
  "Published on @",
  "Press release\n@",
  "NEW YORK, @ - Acme today announced its results.",
  "SANTA CLARA, Calif., @ (GLOBE NEWSWIRE) -- Acme today reported record sales",
  "Acme Inc. | Investor presentation | @",
  "Annual general meeting, @\nOslo, @",
]

test "the day of publication moves no column, and suggests no year end" (
  parts: Parts,
  layout: Layout,
  style: u8,
  date_style: u8,
  published: (Year, time.Month, Day),
  year_end: time.Month,
) {
  date = date_text(month_of(published.0, published.1), published.2, date_style)
  text = "{datelines[style % datelines.size].replace("@", date)}\n{layout.table(parts)}"
  expect pasted(text).profile.year_end == 12
  expect filled_in(text, year_end) == layout.reading(parts, year_end)
}

const endings: List<Text> = [
  "Results for the quarter ended @",
  "Results for the quarter ended\n@",
  "Interim report for the period to @",
  "Acme Reports Results for the Nine Months Ending @",
  "Key figures as of @",
  "Results for the quarter ended @\nStockholm, 23 October 2025",
  "NEW YORK, February 5, 2026 - Acme today announced results for the period ended on @.",
]

test "columns are left open unless the latest ends when the title says" (
  parts: Parts,
  layout: Layout,
  style: u8,
  date_style: u8,
  months_off: i8,
  is_just_after: Bool,
  year_end: time.Month,
) {
  // Years alone under a shorter period are another matter.
  if parts.all(part => part.count == 4) { return }

  // A period of whole weeks may close a few days before or after a month's end.
  end = parts[0].end(year_end) + Int(months_off) % 5 * 3
  date = if is_just_after {
    date_text(end + 1, 2, date_style)
  } else {
    date_text(end, 27, date_style)
  }

  text = "{endings[style % endings.size].replace("@", date)}\n{layout.table(parts)}"
  expect filled_in(text, year_end)
    == if parts.map(part => part.end(year_end)).max() == end {
      layout.reading(parts, year_end)
    } else {
      left_open(parts.size)
    }
}

// Other headings that go by the year end. In a wording, "#" is the year, and "<" is the part's
// name.
const by_year_end: List<Text> = [
  "< #", "<", "#", "FY#", "LTM < #", "< # cumulative", "< # restated",
]

test "no column that goes by the year end is filled in as ending after its title's period" (
  drawn: Parts,
  wordings: [u8; 4],
  style: u8,
  ended: (Year, time.Month),
  layout: Layout,
  year_end: time.Month,
) {
  // A year alone may take the title's date, and then doesn't go by the year end.
  first = "{drawn[0].name()} {drawn[0].year}"
  others = List.filled_by(
    drawn.size,
    at => by_year_end[wordings[at] % by_year_end.size]
      .replace("<", drawn[at].name())
      .replace("#", "{drawn[at].year}"),
  )
  names = [first] + others
  end = month_of(ended.0, ended.1)
  title = endings[style % endings.size].replace("@", date_text(end, 28, 0))
  text = "{title}\n{layout.row("$m", names)}{layout.row("Sales", names.map(_ => "500"))}"
  expect filled_in(text, year_end).all(period => (period.0 else end) <= end)
}

test "quarters that take their year from a title don't end after it either" (year_end: time.Month) {
  above = each(
    "Results for the year ended 30 June 2025\n$m",
    "Year ended June 30, 2025{each("", "\n$m")}",
  )
  text = "{above}\tQ1\tQ2\tQ3\tQ4\nSales\t1\t2\t3\t4"
  parts = List.filled_by(4, at => Part { count: 1, last: at + 1, year: 2025 })
  expect filled_in(text, year_end)
    == if year_end <= 6 { right(parts, year_end) } else { left_open(4) }
}

// In a wording, "<" and ">" are periods, "#" is a year and "@" is a date.
const titles: List<Text> = [
  "Acme Reports < # Results",
  "Acme Reports < and > # Results",
  "Acme Reports <, > # Results",
  "< & > # highlights",
  "< # / > # highlights",
  "Acme Reports < and\n> # Results",
  "Interim report < # | @",
  "Interim report < #\nStockholm, @",
  "Stockholm, @\nInterim report <",
  "Results for the < ended @",
  "Sales grew 8% in < #",
]

const title_periods: List<Text> = [
  "Q1", "Q4", "Third Quarter", "Quarter", "First Half", "H2", "Half-year", "Nine Months", "9M",
  "Q1-Q3", "Year-to-Date", "Full Year", "FY", "January–September", "July–December",
]

test "under any title, a column that names its period is read as it is alone, or left open" (
  parts: Parts,
  layout: Layout,
  style: u8,
  named: (u8, u8, Year),
  date: (Year, time.Month, Day, u8),
  year_end: time.Month,
) {
  title = titles[style % titles.size]
    .replace("<", title_periods[named.0 % title_periods.size])
    .replace(">", title_periods[named.1 % title_periods.size])
    .replace("#", "{named.2}")
    .replace("@", date_text(month_of(date.0, date.1), date.2, date.3))
  filled = filled_in("{title}\n{layout.table(parts)}", year_end)
  expect filled.size == parts.size
  for at, period in right(parts, year_end) {
    expect filled[at] == period or filled[at] == (none, none)
  }
}

// What a title may call a part of the year 2025.
const title_parts: List<(Text, Part)> = [
  ("Q1", Part { count: 1, last: 1, year: 2025 }),
  ("Third Quarter", Part { count: 1, last: 3, year: 2025 }),
  ("Q4", Part { count: 1, last: 4, year: 2025 }),
  ("First Half", Part { count: 2, last: 2, year: 2025 }),
  ("H2", Part { count: 2, last: 4, year: 2025 }),
  ("Nine Months", Part { count: 3, last: 3, year: 2025 }),
  ("Q1-Q3", Part { count: 3, last: 3, year: 2025 }),
  ("Full Year", Part { count: 4, last: 4, year: 2025 }),
  ("FY", Part { count: 4, last: 4, year: 2025 }),
  ("Fiscal", Part { count: 4, last: 4, year: 2025 }),
]

const year_names: List<Text> = ["#", "FY#", "FY #", "Fiscal #", "# FY"]

// Its columns go back from 2025.
fn Layout.years(self, wording: Str, count: Int) -> Text {
  years = List.filled_by(count, at => wording.replace("#", "{2025 - at}"))
  @row(if @has_long_corner { "Income statement, $m" } else { "$m" }, years)
    + @row("Sales", years.map(_ => "500"))
}

const one_period: List<Text> = [
  "Acme Reports < 2025 Results",
  "< 2025",
  "\t< 2025 highlights",
  "Profit and loss statement, < 2025",
  "Sales grew 8% in < 2025",
  "Acme Reports < 2025 Results\nKey figures for < 2025",
  "Interim report < 2025\nStockholm, 31 October 2025",
  "February 5, 2026\nInterim report < 2025",
  "NEW YORK, February 5, 2026 - Acme today announced its < 2025 results",
]

test "under a title of one period, bare years take it, and FY is a whole year or left open" (
  layout: Layout,
  count: Quarter,
  style: u8,
  named: u8,
  naming: u8,
  year_end: time.Month,
) {
  (name, part) = title_parts[named % title_parts.size]
  wording = year_names[naming % year_names.size]
  title = one_period[style % one_period.size].replace("<", name)
  expect filled_in("{title}\n{layout.years(wording, count)}", year_end)
    == if wording == "#" or part.count == 4 {
      right(List.filled_by(count, at => Part { ..part, year: 2025 - at }), year_end)
    } else {
      left_open(count)
    }
}

const two_periods: List<Text> = [
  "Acme Reports < and > 2025 Results",
  "Acme Reports < 2025 and > 2025 Results",
  "< and > 2025",
  "< & > 2025 highlights",
  "< 2025 / > 2025",
  "Acme Reports < 2025, > 2025 Results",
  "Acme Reports < and\n> 2025 Results",
  "Acme Reports < 2025 Results\nStockholm, 23 October 2025\nSales for > 2025 rose",
]

test "under a title of several periods, years are left open" (
  layout: Layout,
  count: Quarter,
  style: u8,
  named: (u8, u8),
  naming: u8,
  year_end: time.Month,
) {
  first = title_parts[named.0 % title_parts.size]
  second = title_parts[named.1 % title_parts.size]

  // "Fiscal" is no period without its year.
  title = two_periods[style % two_periods.size].replace("<", first.0).replace(">", second.0)
  if first.1 == second.1 or title.contains("Fiscal and") or title.contains("Fiscal &") { return }
  years = layout.years(year_names[naming % year_names.size], count)
  expect filled_in("{title}\n{years}", year_end) == left_open(count)
}

const twelve_months: List<Text> = [
  "Trailing twelve months",
  "Twelve months ended",
  "Twelve Months Ending",
  "Rolling 12 months",
  "LTM",
  "TTM",
  "Last twelve months (LTM)",
  "12 months to",
  "12-month rolling",
  "Rolling 12M",
  "R12",
  "52 weeks ended",
  "Year ended",
  "Trailing year",
  "Trailing twelve months\n(unaudited)",
]

const titles_above: List<Text> = [
  "",
  "Stockholm, 23 October 2025",
  "Acme Reports Fourth Quarter and Full Year 2025 Results",
]

fn as_quarters(parts: [Part]) -> List<Part> { parts.map(part => Part { ..part, count: 1 }) }

test "each quarter under an undated twelve months stands for the year to its end" (
  drawn: Parts,
  layout: Layout,
  style: u8,
  title: u8,
  year_end: time.Month,
) {
  parts = as_quarters(drawn)
  heading = layout.row("$m", [twelve_months[style % twelve_months.size]])
  text = "{titles_above[title % titles_above.size]}\n{heading}{layout.table(parts)}"
  expect pasted(text).profile.year_end == 12
  expect filled_in(text, year_end) == parts.map(part => (some(part.end(year_end)), some(12)))
}

// In a wording, "<" is the twelve months.
const twelve_month_lines: List<Text> = [
  "<", "Key figures, <", "Q3 2025 highlights: <", "Figures are for the <.", "< % change",
  "<\nStockholm, 23 October 2025", "Sales, < (published 23 October 2025)", "<\nQuarter",
  "Q3 2025\nCash 7\n<",
]

test "however an undated twelve months stands over a column, that's never one quarter" (
  drawn: Parts,
  layout: Layout,
  style: u8,
  placing: u8,
  year_end: time.Month,
) {
  line = twelve_month_lines[placing % twelve_month_lines.size].replace(
    "<",
    twelve_months[style % twelve_months.size],
  )
  filled = filled_in("{line}\n{layout.table(as_quarters(drawn))}", year_end)
  expect filled.size == drawn.size and filled.all(period => period.1 != 3)
}

test "quarters beside those of a trailing year stay quarters" (
  drawn: Parts,
  layout: Layout,
  year_end: time.Month,
) {
  parts = as_quarters(drawn)
  gap = List<Text>.filled(parts.size - 1, "")
  names: List<Text> = ["Quarter", "LTM"]
  heading = layout.row("", names.flat_map(name => [name] + gap))
  expect filled_in(heading + layout.table(parts + parts), year_end)
    == right(parts, year_end) + parts.map(part => (some(part.end(year_end)), some(12)))
}

test "a quarter ends at its own date, above its name or below it, whatever its fiscal year" (
  drawn: Parts,
  has_cells: Bool,
  is_above: Bool,
  is_trailing: Bool,
  year_end: time.Month,
) {
  // One date above the table is a title.
  parts = Set.of(as_quarters(drawn).map(part => (part.last, part.year)))
    .keys()
    .map(((last, year)) => Part { count: 1, last, year })
  if parts.size == 1 { return }
  layout = Layout { has_cells, says_fy: true, is_stacked: false, has_long_corner: false }
  names = layout.row("", parts.map(part => "{part.name()} FY{part.year}"))
  dates = layout.row("", parts.map(part => date_text(part.end(year_end), 27, 1)))
  heading = if is_trailing { "Twelve months ended\n" } else { "" }
  lines = if is_above { dates + names } else { names + dates }
  expect filled_in("{heading}{lines}{layout.row("Sales", parts.map(_ => "500"))}", 12)
    == parts.map(part => (some(part.end(year_end)), some(if is_trailing { 12 } else { 3 })))
}

test "headings that end in years are no figures, though the years aren't a run" {
  title = "Results for the quarter ended 28 January 2020\nStockholm, 23 October 2025"
  text = "{title}\n$m\tQ1 2020\tQ1 2022\t2022\t2020\nSales\t1\t2\t3\t4"
  expect filled_in(text.replace("\t", each("\t", " ")), 1) == left_open(4)
  expect pasted("$m 2025 2024\nProfit for the year 2025 1990").filing.rows().size == 1
}

test "a title's period and its day of publication aren't two columns' headings" {
  title = "Interim report {each("First Half 2020", "Quarter 2021")} | 1 January 2020"
  expect filled_in("{title}\nIncome statement, $m FY2020 Q1 FY2020\nSales 1 2", 1) == left_open(2)
}

test "under any title, a column with a length and a date is read as it is alone, or has no length" (
  parts: Parts,
  layout: Layout,
  style: u8,
  named: (u8, u8, Year),
  date: (Year, time.Month, Day, u8),
  year_end: time.Month,
) {
  periods_named = title_periods + ["YTD", "Year to date"]
  title = titles[style % titles.size]
    .replace("<", periods_named[named.0 % periods_named.size])
    .replace(">", periods_named[named.1 % periods_named.size])
    .replace("#", "{named.2}")
    .replace("@", date_text(month_of(date.0, date.1), date.2, date.3))
  lengths = parts.map(part => "{part.count * 3} months ended")
  dates = parts.map(part => date_text(part.end(year_end), 28, 1))
  heading = if layout.is_stacked {
    layout.row("", lengths) + layout.row("$m", dates)
  } else {
    layout.row("$m", List.filled_by(parts.size, at => "{lengths[at]} {dates[at]}"))
  }

  filled = filled_in("{title}\n{heading}{layout.row("Sales", parts.map(_ => "500"))}", year_end)
  expect filled.size == parts.size
  for at, period in right(parts, year_end) {
    expect filled[at] == period or filled[at] == (period.0, none) or filled[at] == (none, none)
  }
}

// In a wording, "<" is a change and ">" is a period.
const sentences: List<Text> = [
  "Sales had < and margins <.",
  "Sales had < in >.",
  "Record > brings <",
  "Acme reports < in >, and < in orders",
  "Sales had < in > and < in >.",
  "Highlights: <\nOrders had <, with < abroad",
]

test "no sentence or title unticks a column" (
  parts: Parts,
  layout: Layout,
  styles: (u8, u8, u8),
  is_dated: Bool,
) {
  change = ["8%", "8 %", "7.5%", "strong growth", "no change", "8% YoY"][styles.1 % 6]
  period = ["2025", "the quarter", "Q3 2025", "September"][styles.2 % 4]
  above = sentences[styles.0 % sentences.size].replace("<", change).replace(">", period)
  table = if is_dated {
    layout.row("$m", parts.map(part => date_text(part.end(12), 30, 0)))
      + layout.row("Cash", parts.map(_ => "500"))
  } else {
    layout.table(parts)
  }

  // A spreadsheet may have it in the second cell.
  is_indented = layout.has_cells and each(false, true)
  lines = above.lines().map(line => if is_indented { "\t{line}\t\t\t" } else { "{line}" })
  expect pasted("{lines.join("\n")}\n{table}").filing.tables
    .all(it => it.columns.all(column => column.is_used))
}

test "the latest of some bare years ends when their title says, or else they're left open" (
  layout: Layout,
  count: Quarter,
  ended: (Bool, time.Month),
  is_just_after: Bool,
  date_style: u8,
  year_end: time.Month,
) {
  end = month_of(if ended.0 { 2026 } else { 2025 }, ended.1)
  date = if is_just_after {
    date_text(end + 1, 2, date_style)
  } else {
    date_text(end, 27, date_style)
  }

  title = each("Year ended", "Results for the quarter ended")
  filled = filled_in("{title} {date}\n{layout.years("#", count)}", year_end)
  expect filled == left_open(count)
    or filled.map(it => it.0) == List.filled_by(count, at => some(end - 12 * at))
  expect year_of(end) > 2025 or filled[0].0 == end
}

test "under a title that joins a period to cumulative ones, a column gets its own period or none" (
  parts: Parts,
  layout: Layout,
  style: u8,
  named: u8,
  is_first: Bool,
  year_end: time.Month,
) {
  name = ["Q1", "Third Quarter", "Quarterly", "First Half", "H2"][named % 5]
  wording = [
    "< and > results",
    "Acme Reports < & > Figures 2025",
    "Acme Reports < and\n> Results",
    "< and >",
  ][style % 4]
  (left, right_side) = if is_first { ("Cumulative", name) } else { (name, "Cumulative") }
  title = wording.replace("<", left).replace(">", right_side)
  filled = filled_in("{title}\n{layout.table(parts)}", year_end)
  expect filled.size == parts.size
  for at, period in right(parts, year_end) {
    expect filled[at] == period or filled[at] == (none, none)
  }
}
