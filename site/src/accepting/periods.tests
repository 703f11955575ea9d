// Ranges, counts and dates, from the paste to the export.
import test_tabs { css }

import ../helpers/page {
  asks_for_each_end, editor_with, editor_with_gap, problems, saved_and_exported, ticks,
}

with test_tabs

test "a range of quarters runs from its first to its last" {
  text = "€ million\tQ1-Q2 2025\tQ1-Q3 2025\tQ1-Q4 2025\nSales\t8,708\t13,220\t17,900"
  expect saved_and_exported(editor_with(text.replace("\t", each("\t", " ")))) == [
    "Revenue, Jul–Sep 2025: 4512 derived",
    "Revenue, Oct–Dec 2025: 4680 derived",
    "Revenue, Jan–Dec 2025: 17900 reported",
  ]
}

test "a range of quarters follows the year end" {
  tab = editor_with(
    "€ million\tH1 FY25\tQ1–3 FY25\nSales\t8,708\t13,220".replace("\t", each("\t", " "))
  )
  tab.type("Year ends in", "March")
  expect saved_and_exported(tab) == ["Revenue, Oct–Dec 2024: 4512 derived"]
}

test "a count of quarters covers three months for each, and suggests the year end" {
  text = """
    ($ in millions)\tTwo Quarters Ended\tThree Quarters Ended
    \tMar 30, 2025\tJun 29, 2025
    Operating cash flow\t2,364.0\t3,365.7
    """
  tab = editor_with(text.replace("\t", each("\t", " ")))
  expect tab.texts(css(".head strong")) == ["H1 FY25", "9M FY25"]
  expect saved_and_exported(tab) == ["Operating cash flow, Apr–Jun 2025: 1001.7 derived"]
}

test "a cumulative column is the year to date, and its balances are as printed" {
  text = "$m\tQ2 2025 cumulative\tQ3 2025 cumulative\nRevenue\t20\t30\nCash\t5\t8"
  expect saved_and_exported(editor_with(text.replace("\t", each("\t", " ")))) == [
    "Revenue, Jul–Sep 2025: 10 derived",
    "Cash, End of Jun 2025: 5 reported",
    "Cash, End of Sep 2025: 8 reported",
  ]
}

test "the period is asked for if the page can't tell which quarters are meant" {
  tab = editor_with("$m\tTwo quarters 2025\nRevenue\t20")
  expect problems(tab) == ["Column 1 needs the month that it ends in."]
  tab.type("Column 1 ends", "Jun 2025")
  tab.press("enter")
  expect problems(tab) == ["Column 1 needs the number of months that it covers."]
  expect tab.is_disabled("Confirm and save")
}

test "a date that could be two dates stays ticked, and is asked for" {
  text = "$m\n\tQuarter ended\n\t04/05/2025\t03/30/2024\nRevenue\t290\t270"
  tab = editor_with_gap(each("\t", " "), text)
  expect ticks(tab, 2) == [true, true]
  expect problems(tab) == ["Column 1 needs the month that it ends in."]
  tab.type("Column 1 ends", "Mar 2025")
  tab.type("Column 1 covers", "3 months to")
  expect saved_and_exported(tab)
    == ["Revenue, Jan–Mar 2024: 270 reported", "Revenue, Jan–Mar 2025: 290 reported"]
}

test "a quarter of whole weeks that starts in December is three months" {
  text = "$m\tDecember 29, 2024 to March 29, 2025\nRevenue\t290"
  expect asks_for_each_end(editor_with_gap(" ", text), 1)
  expect saved_and_exported(editor_with(text)) == ["Revenue, Jan–Mar 2025: 290 reported"]
}
