// Trailing words, from the paste to the export.
import test_tabs

import ../helpers/page {
  asks_for_periods, editor_with, editor_with_gap, problems, saved_and_exported,
}

with test_tabs

test "a quarter under an undated twelve months stands for the year to its end" {
  set_time_limit(120s)
  heading = each("Trailing twelve months", "Twelve months ended", "Rolling 12 months", "LTM", "TTM")
  tab = editor_with_gap(each("\t", " "), "$m\t{heading}\n\tQ3 2025\tQ2 2025\nRevenue\t1,100\t1,080")
  expect saved_and_exported(tab)
    == ["Revenue, Jul 2024–Jun 2025: 1080 reported", "Revenue, Oct 2024–Sep 2025: 1100 reported"]
}

test "a trailing twelve months with a date heads the years below it" {
  tab = editor_with_gap(each("\t", " "), """
    $m\tTrailing twelve months ended September 30,
    \t2025\t2024
    Revenue\t1,080\t990
    """)
  expect saved_and_exported(tab)
    == ["Revenue, Oct 2023–Sep 2024: 990 reported", "Revenue, Oct 2024–Sep 2025: 1080 reported"]
}

test "a rolling twelve months over a year waits for its end" {
  set_time_limit(120s)
  (word, year) = each(("Rolling 12 months", "2025"), ("R12", "2024/25"))
  tab = editor_with_gap(each("\t", " "), """
    \tQ3\tQ3\tJan-Sep\tJan-Sep\t{word}\tFull year
    SEK m\t2025\t2024\t2025\t2024\t{year}\t2024
    Net sales\t290\t270\t800\t720\t1,080\t1,000
    """)
  expect problems(tab) == ["Column 5 needs the month that it ends in."]
  expect tab.is_disabled("Confirm and save")
  tab.type("Column 5 ends", "Sep 2025")
  tab.press("enter")
  expect saved_and_exported(tab) == [
    "Revenue, Jul–Sep 2024: 270 reported",
    "Revenue, Oct–Dec 2024: 280 derived",
    "Revenue, Jul–Sep 2025: 290 reported",
    "Revenue, Jan–Dec 2024: 1000 reported",
    "Revenue, Jul 2024–Jun 2025: 1060 derived",
    "Revenue, Oct 2024–Sep 2025: 1080 reported",
  ]
}

test "a trailing word with only a year isn't taken for the fiscal year" {
  set_time_limit(120s)
  heading = each(
    "FY2023\tFY2024\tLTM 2025",
    "FY2023\tFY2024\t2025 LTM",
    "FY2023\tFY2024\tTTM FY25",
    "FY2023\tFY2024\tLast twelve months 2025",
    "Trailing twelve months\n\t2025\t2024\t2023",
  )
  tab = editor_with_gap(each("\t", " "), "$m\t{heading}\nRevenue\t900\t1,000\t1,080")
  expect problems(tab).any(problem => problem.ends_with("needs the month that it ends in."))
  expect tab.is_disabled("Confirm and save")
}

test "12M is the fiscal year" {
  tab = editor_with_gap(
    each("\t", " "),
    "$m\tQ4 2025\t12M 2025\t12M 2024\nRevenue\t300\t1,100\t1,000",
  )
  expect saved_and_exported(tab) == [
    "Revenue, Oct–Dec 2025: 300 reported",
    "Revenue, Jan–Dec 2024: 1000 reported",
    "Revenue, Jan–Dec 2025: 1100 reported",
  ]
}

fn two_years_and(trailing: Str) -> List<Text> {
  [
    "Revenue, Jan–Dec 2023: 900 reported",
    "Revenue, Jan–Dec 2024: 1000 reported",
    "Revenue, {trailing}: 1080 reported",
  ]
}

test "a trailing word after whole years belongs to the quarter, half or date that follows" {
  set_time_limit(120s)
  years = each("FY23\tFY24", "2023\t2024")
  (heading, months) = each(
    ("LTM Q3'25", "Oct 2024–Sep 2025"),
    ("LTM Q3 2025", "Oct 2024–Sep 2025"),
    ("TTM Q3 FY25", "Oct 2024–Sep 2025"),
    ("LTM Sep 2025", "Oct 2024–Sep 2025"),
    ("LTM H1 2025", "Jul 2024–Jun 2025"),
  )
  tab = editor_with_gap(each(" ", "\t"), "$m\t{years}\t{heading}\nRevenue\t900\t1,000\t1,080")
  expect tab.value("Year ends in") == "12"
  expect saved_and_exported(tab) == two_years_and(months)
}

test "a trailing word that stands elsewhere is read from cells, and asked about in plain text" {
  text = each(
    "$m\tFY2023\tFY2024\tQ3 2025 LTM\nRevenue\t900\t1,000\t1,080",
    "$m\tLTM Sep 2025\tFY2024\tFY2023\nRevenue\t1,080\t1,000\t900",
  )
  plain = editor_with_gap(" ", text)
  expect problems(plain).size == 3 and plain.is_disabled("Confirm and save")
  expect saved_and_exported(editor_with(text)) == two_years_and("Oct 2024–Sep 2025")
}

test "a trailing word between two quarters is asked about" {
  expect asks_for_periods(editor_with("$m Q2 2025 LTM Q3 2025\nRevenue 260 1,080"))
}
