// A company's quarters are drawn first, and then their year is written in some way.
import time

import ../rules/periods { Month, month_of }
import ./guessed_titles { Filled, filled_in }

type Quarter = Int where 1 <= it <= 4
type Year = Int where 2020 <= it <= 2029

// A quarter of the fiscal year that ends in `year`.
data Part { quarter: Quarter, year: Year }
type Parts = List<Part> where 1 <= it.size <= 4

fn Part.end(self, year_end: time.Month) -> Month { month_of(@year, year_end) - 12 + @quarter * 3 }

fn fiscal_name(year: Int, style: u8) -> Text {
  (before, short) = (year - 1, year % 100)
  [
    "{before}/{short}", "{before}-{short}", "{before}/{year}", "{short - 1}/{short}",
    "{short - 1}–{short}", "FY{short - 1}/{short}", "FY{year}", "Fiscal {year}",
  ][style % 8]
}

fn table(lines: [List<Text>], has_cells: Bool) -> Text {
  gap = if has_cells { "\t" } else { " " }
  "$m{lines.map(line => "{gap}{line.join(gap)}\n").join("")}Sales{"{gap}500".repeat(lines.last()?.size else 0)}"
}

fn right(parts: [Part], year_end: time.Month) -> Filled {
  parts.map(part => (some(part.end(year_end)), some(3)))
}

test "a quarter is in the fiscal year that's beside it, however that's named" (
  parts: Parts,
  style: u8,
  has_cells: Bool,
  year_end: time.Month,
) {
  line = parts.map(part => "Q{part.quarter} {fiscal_name(part.year, style)}")
  expect filled_in(table([line], has_cells), year_end) == right(parts, year_end)
}
