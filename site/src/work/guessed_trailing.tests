// Columns are drawn first and then headed, some with a trailing word, so the right reading is
// known.
import time

import ../helpers/drafts { filled_in, pasted }
import ../helpers/exported { download_of, numbers_of }
import ../helpers/workspaces { saved }
import ../rules/periods { Month, month_of }

type Quarter = Int where 1 <= it <= 4
type Year = Int where 2020 <= it <= 2029

// What a heading names. A `date` is the end of a calendar quarter.
type Name = year | quarter(Quarter) | half(is_second: Bool) | date(Quarter)

// `style` chooses among the ways to write it.
data Column { name: Name, year: Year, style: u8 }
type Columns = List<Column> where it.size <= 3

fn Column.end(self, year_end: time.Month) -> Month {
  match @name {
    :year => month_of(@year, year_end)
    :quarter(number) => month_of(@year, year_end) - 12 + number * 3
    :half(is_second) => month_of(@year, year_end) - if is_second { 0 } else { 6 }
    :date(number) => month_of(@year, number * 3)
  }
}

// The end and the length that it has with no trailing word. A date alone has no length.
fn Column.period(self, year_end: time.Month) -> (Int?, Int?) {
  months: Int? = match @name {
    :year => 12
    :quarter(_) => 3
    :half(_) => 6
    :date(_) => none
  }

  (@end(year_end), months)
}

fn Column.text(self) -> Text {
  short = @year % 100
  wordings: List<Text> = match @name {
    :year => ["FY{short}", "FY{@year}", "FY {@year}", "Fiscal {@year}", "{@year - 1}/{short}"]
    :quarter(number) => [
      "Q{number}'{short}",
      "Q{number} {@year}",
      "Q{number} FY{short}",
      "{number}Q{short}",
    ]
    :half(is_second) => {
      number = if is_second { 2 } else { 1 }
      ["H{number} {@year}", "{number}H{short}", "H{number} FY{short}"]
    }
    :date(number) => {
      month = periods.short_name(number * 3 - 1)
      [
        "{month} {@year}",
        "{month}-{short}",
        "{month} 30 {@year}",
        "30 {month} {@year}",
        "{@year}-{number * 3}-30",
      ]
    }
  }

  wordings[@style % wordings.size]
}

const trailing_words: List<Text> = [
  "LTM", "TTM", "R12", "R12M", "Trailing twelve months", "Trailing 12 months", "Rolling 12 months",
  "Rolling twelve months", "Rolling 12M", "Last twelve months", "Last 12 months", "Last 12M",
  "12-month rolling", "Rolling year",
]

fn trailing_word(style: u8) -> Text { trailing_words[style % trailing_words.size] }

fn table(lines: [List<Text>], has_cells: Bool) -> Text {
  gap = if has_cells { "\t" } else { " " }
  heading = lines.map(line => "{gap}{line.join(gap)}").join("\n")
  "$m{heading}\nSales{"{gap}500".repeat(lines[0].size)}"
}

// In a wording, "<" is the trailing word and "#" is the year.
const with_only_a_year: List<Text> = ["< #", "# <", "# (<)"]

const titles: List<Text> = [
  "",
  "Stockholm, 23 October 2025",
  "Interim report January–September 2025",
  "Results for the year ended 31 December 2029",
  "Q3 2025 highlights",
]

test "a trailing word with only a year gets no end, whatever is beside it or above it" (
  before: Columns,
  after: Columns,
  year: Year,
  styles: (u8, u8, u8, u8),
  year_end: time.Month,
) {
  named = if styles.0 % 2 == 0 {
    "{year}"
  } else {
    Column { name: :year, year, style: styles.0 }.text()
  }

  heading = with_only_a_year[styles.1 % with_only_a_year.size]
    .replace("<", trailing_word(styles.2))
    .replace("#", named)
  text = table([before.map(Column.text) + [heading] + after.map(Column.text)], has_cells: true)
  expect filled_in(text, year_end)
    == before.map(column => column.period(year_end))
      + [(none, some(12))]
      + after.map(column => column.period(year_end))
  expect filled_in("{titles[styles.3 % titles.size]}\n{text}", year_end)[before.size].0 is none
}

// Each has the trailing word, "<", over every column. A narrow column may wrap inside the word.
const over_years: List<Text> = [
  "<",
  "\t<",
  "<\t<",
  "<\n(unaudited)",
  "Key figures, <",
  "Group <",
  "< 2025 highlights",
  "\tRolling\tRolling\n\t12 months\t12 months",
  "\tRolling\tRolling\n\t12M\t12M",
  "\tTrailing twelve\tTrailing twelve\n\tmonths\tmonths",
]

test "years under a trailing word get no end" (
  styles: (u8, u8, u8),
  are_bare: Bool,
  has_cells: Bool,
  year_end: time.Month,
) {
  upper = over_years[styles.0 % over_years.size].replace("<", trailing_word(styles.1))
  years = [2025, 2024].map(year => if are_bare {
    "{year}"
  } else {
    Column { name: :year, year, style: styles.2 }.text()
  })

  text =
    "{upper}\n{table([years], has_cells: true)}".replace("\t", if has_cells { "\t" } else { " " })
  expect filled_in(text, year_end).map(period => period.0) == [none, none]
}

test "a heading that's over other columns too gives a trailing year no end" (
  style: u8,
  year_end: time.Month,
) {
  upper = each("Year ended December 31,", "December 31,", "Jan-Sep", "Q3", "12M")
  text =
    "\t{upper}\t\t\n{table([["2024", "2025", "{trailing_word(style)} 2025"]], has_cells: true)}"
  expect filled_in(text, year_end)[2] == (none, some(12))
}

// The twelve months to the column's end, which a year alone doesn't give.
fn Column.trailing_period(self, year_end: time.Month) -> (Int?, Int?) {
  (if @name == :year { none } else { @end(year_end) }, 12)
}

type Count = Int where 0 <= it <= 3

test "a trailing word after a whole year goes to the quarter, half or date that follows it" (
  last: Column,
  counts: (Count, Count),
  styles: (u8, u8),
  are_bare: Bool,
  has_cells: Bool,
  year_end: time.Month,
) {
  if last.name == :year { return }
  years = List.filled_by(1 + counts.0 + counts.1, at => Column {
    name: :year,
    year: 2021 + at,
    style: styles.0,
  })

  var headings = years.map(year => if are_bare { "{year.year}" } else { year.text() })
  var expected = years.map(year => year.period(year_end))
  headings.insert(1 + counts.0, "{trailing_word(styles.1)} {last.text()}")
  expected.insert(1 + counts.0, last.trailing_period(year_end))
  text = table([headings], has_cells)
  expect pasted(text).profile.year_end == 12
  expect filled_in(text, year_end) == expected
}

// Where a column's trailing word stands, if it has one.
type Placing = nowhere | before | after
type Line = List<(Column, Placing)> where 1 <= it.size <= 5

fn Column.headed(self, placing: Placing, word: Str) -> Text {
  match placing {
    :nowhere => @text()
    :before => "{word} {@text()}"
    :after => "{@text()} {word}"
  }
}

test "wherever trailing words stand, cells get their periods, and plain text those or none" (
  line: Line,
  style: u8,
  year_end: time.Month,
) {
  if line.all(((_, placing)) => placing == :nowhere) { return }
  headings = line.map(((column, placing)) => column.headed(placing, trailing_word(style)))
  expected = line.map(((column, placing)) => if placing == :nowhere {
    column.period(year_end)
  } else {
    column.trailing_period(year_end)
  })

  expect pasted(table([headings], has_cells: true)).profile.year_end == 12
  expect filled_in(table([headings], has_cells: true), year_end) == expected

  // Without cells, "FY24 LTM" and "Q3 2025" are the same text as "FY24" and "LTM Q3 2025".
  for at in 1..line.size {
    ((left, placing), right) = (line[at - 1], line[at].0)
    if placing == :after and left.name == :year and right.name != :year { return }
  }

  for at, period in filled_in(table([headings], has_cells: false), year_end) {
    expect period == expected[at] or period == (none, none)
  }
}

test "a trailing word between two quarters is always asked about" (
  before: Columns,
  after: Columns,
  quarters: (Quarter, Quarter),
  styles: (u8, u8),
) {
  left = Column { name: :quarter(quarters.0), year: 2024, style: styles.0 }
  right = Column { name: :quarter(quarters.1), year: 2025, style: styles.0 }
  headings = before.map(Column.text)
    + [left.text(), right.headed(:before, trailing_word(styles.1))]
    + after.map(Column.text)
  filled = filled_in(table([headings], has_cells: false), 12)
  expect filled[before.size..before.size + 2].all(period => period == (none, none))
}

test "a trailing word over some of the years moves none of the others" (
  counts: (Count, Count),
  style: u8,
  has_cells: Bool,
) {
  (years, trailing) = (1 + counts.0, 1 + counts.1)
  lower = List.filled_by(years, at => 2024 - at) + List.filled_by(trailing, at => 2025 - at)
  gap = if has_cells { "\t" } else { " " }
  upper = "{gap}Year ended December 31,{gap}{trailing_word(style)} ended September 30,"
  text = "{upper}\n{table([lower.map(year => "{year}")], has_cells)}"
  for at, period in filled_in(text, 12) {
    expect period == (some(month_of(lower[at], if at < years { 12 } else { 9 })), some(12))
      or period.0 is none
  }
}

test "a title's period isn't given to the years beside a trailing one" (
  last: Column,
  style: u8,
  has_cells: Bool,
) {
  title = each("Q3 2025 highlights", "Results for January–September", "LTM September 2025 results")
  headings: List<Text> = ["2023", "2024", last.headed(:before, trailing_word(style))]
  for at, period in filled_in("{title}\n{table([headings], has_cells)}", 12)[..2] {
    expect period == (some(month_of(2023 + at, 12)), some(12)) or period == (none, none)
  }
}

test "two rolling years and the quarter that they drop give the quarter that they gain" {
  work = saved([
    "MSEK\tRolling 12 months\n\tQ2 2025\tQ3 2025\nNet sales\t400\t430",
    "MSEK\tQ3 2024\nNet sales\t90",
  ])
  expect numbers_of(work, "Revenue") == [
    "Jul–Sep 2024: 90 reported",
    "Jul–Sep 2025: 120 derived",
    "Jul 2024–Jun 2025: 400 reported",
    "Oct 2024–Sep 2025: 430 reported",
  ]
  expect download_of(work).first_where(it => it.dates == "Apr–Jun 2025")?.label == "not determined"
}
