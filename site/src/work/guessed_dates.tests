// Dates are drawn first and then written as headings, so the right reading is known.
import time

import ../rules/periods { Period, month_of }
import ./filled { columns_of, laid_out }

type Year = Int where 2020 <= it <= 2029
type Day = Int where 1 <= it <= 28

data Date { year: Year, month: time.Month, day: Day }
type Dates = List<Date> where 1 <= it.size <= 4

fn Date.digits(self, style: u8) -> Text {
  (day, month) = (@day.zero_pad(2), @month.zero_pad(2))
  [
    "{day}/{month}/{@year}",
    "{month}/{day}/{@year}",
    "{day}.{month}.{@year}",
    "{@month}/{@day}/{@year % 100}",
  ][style % 4]
}

fn Date.quarter(self) -> Text {
  if @day <= 12 and @day != @month { return "?" }
  Period.ending(month_of(@year, @month) - if @day < 15 { 1 } else { 0 }, 3).text()
}

test "a date in digits is read if it can be only one date, and otherwise it's asked for" (
  dates: Dates,
  style: u8,
  above: u8,
  has_cells: Bool,
) {
  before = [
    "",
    "Q1 2025 results\n",
    "Results for the quarter ended 04/05/2025\n",
    "Published 04/05/2025\n",
    "FY25\nCapex\t5\n",
  ][above % 5]
  line = dates.map(date => date.digits(style)).join("\t")
  text = "{before}\tQuarter ended\n\t{line}\nSales{"\t500".repeat(dates.size)}"
  expect columns_of(laid_out(text, has_cells)) == dates.map(Date.quarter)
}

test "such a date starts a table as any other does, and a dateline with one changes no column" (
  has_cells: Bool,
) {
  expect columns_of(laid_out("\tQ1 2025\nSales\t5\n\t04/05/2025\nCash\t7", has_cells)) == ["?"]
  dateline = each("04/05/2025", "Oslo, 04/05/2025")
  expect columns_of(laid_out("{dateline}\n\tQ1 2025\nSales\t5", has_cells)) == ["Jan–Mar 2025"]
}
