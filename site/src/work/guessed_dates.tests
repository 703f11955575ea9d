// Dates are drawn first and then written as headings, so the right reading is known.
import time

import ../helpers/drafts { columns_of, laid_out, pasted }
import ../rules/periods { Period, month_of }

type Year = Int where 2020 <= it <= 2029
type Day = Int where 1 <= it <= 28

data Date { year: Year, month: time.Month, day: Day }
type Dates = List<Date> where 1 <= it.size <= 4

fn Date.digits(self, style: u8) -> Text {
  (day, month) = (@day.zero_pad(2), @month.zero_pad(2))
  [
    "{day}/{month}/{@year}",
    "{month}/{day}/{@year}",
    "{day}.{month}.{@year}",
    "{@month}/{@day}/{@year % 100}",
  ][style % 4]
}

fn Date.quarter(self) -> Text {
  if @day <= 12 and @day != @month { return "?" }
  Period.ending(month_of(@year, @month) - if @day < 15 { 1 } else { 0 }, 3).text()
}

test "a date in digits is read if it can be only one date, and otherwise it's asked for" (
  dates: Dates,
  style: u8,
  above: u8,
  has_cells: Bool,
) {
  before = [
    "",
    "Q1 2025 results\n",
    "Results for the quarter ended 04/05/2025\n",
    "Published 04/05/2025\n",
    "FY25\nCapex\t5\n",
  ][above % 5]
  line = dates.map(date => date.digits(style)).join("\t")
  text = "{before}\tQuarter ended\n\t{line}\nSales{"\t500".repeat(dates.size)}"
  expect columns_of(laid_out(text, has_cells)) == dates.map(Date.quarter)
}

test "such a date starts a table as any other does, and a dateline with one changes no column" (
  has_cells: Bool,
) {
  expect columns_of(laid_out("\tQ1 2025\nSales\t5\n\t04/05/2025\nCash\t7", has_cells)) == ["?"]
  dateline = each("04/05/2025", "Oslo, 04/05/2025")
  expect columns_of(laid_out("{dateline}\n\tQ1 2025\nSales\t5", has_cells)) == ["Jan–Mar 2025"]
}

type Slack = Int where -6 <= it <= 6
type Months = Int where 1 <= it <= 18

// The day that's some `days` from the first of a month. In a wording, "@" is its month, "<" its day
// and "#" its year. "=" is all three in digits.
fn day_near(month: Int, days: Int, wording: Str) -> Text {
  first = time.Date.parse("{periods.year_of(month)}-{periods.number_of(month).zero_pad(2)}-01")
    else panic("every month has a first")
  date = first.plus_days(days) else panic("it's in this century")
  wording
    .replace("@", periods.short_name(date.month - 1))
    .replace("<", "{date.day}")
    .replace("#", "{date.year}")
    .replace("=", "{date}")
}

test "a range of days covers the months that it's nearest to" (
  start: (Year, time.Month),
  months: Months,
  slack: (Slack, Slack),
  style: u8,
) {
  first = month_of(start.0, start.1)
  (opening, link, closing) = [
    ("@ <, #", " to ", "@ <, #"),
    ("< @ #", " – ", "< @ #"),
    ("=", " to ", "="),
    ("@ <", " – ", "@ <, #"),
    ("< @", " to ", "< @ #"),
  ][style % 5]

  // With one year, a range can't be told from one that's twelve months shorter.
  if months >= 12 and opening is "@ <" | "< @" { return }
  range =
    "{day_near(first, slack.0, opening)}{link}{day_near(first + months, slack.1 - 1, closing)}"
  expect columns_of("$m\t{range}\nSales\t5") == [Period.ending(first + months - 1, months).text()]
}

test "a range whose numbers may be days or years is read as whichever it has to be" {
  expect columns_of("\tJan 25 – Mar 25\tOct 24 – Mar 25\nSales\t5\t4")
    == ["Jan–Mar 2025", "Oct 2024–Mar 2025"]
  expect columns_of("\tFY24\tJan 25 – Mar 25\nSales\t5\t4")[1] == "Jan–Mar 2025"
  expect columns_of("\tDec 29 – Mar 29\nSales\t5") == ["?"]
  expect columns_of("\t2025\n\tDec 29 – Mar 29\nSales\t5") == ["Jan–Mar 2025"]
  expect columns_of("\t2025\n\tJan 27 – Apr 27\nSales\t5") == ["Feb–Apr 2025"]
}

test "a range gets no length if one of its days is unclear, or it's just a few days" {
  range = each("01/04/2025 - 30/06/2025", "Dec 29, 2024 to Jan 4, 2025")
  expect pasted("$m\t{range}\nSales\t5").filing.tables[0].columns[0].months is none
}
