// Tables and their rows, from the paste to the export.
import test_tabs { BrowserTab, css }

import ../helpers/page { editor_with, editor_with_gap, problems, saved_and_exported }

with test_tabs

fn with_cash_flows(line: Str) -> BrowserTab {
  editor_with_gap(each("\t", " "), """
    $m
    \tThree months ended September 30,
    \t2025\t2024
    Revenue\t290\t270
    {line}
    Operating cash flow\t150\t120
    """)
}

test "a long line that gives another length starts a table, whose periods are asked for" {
  set_time_limit(120s)
  tab = with_cash_flows("Cash flows for the nine months ended September 30, 2025 and 2024")
  expect problems(tab)
    == [1, 2].map(number => "Table 2: Column {number} needs the month that it ends in.")
  for (column, end) in [("Column 1", "Sep 2025"), ("Column 2", "Sep 2024")] {
    tab.type(css("[aria-label='Table 2'] [aria-label='{column} ends']"), end)
    tab.type(css("[aria-label='Table 2'] [aria-label='{column} covers']"), "9 months to")
  }

  expect saved_and_exported(tab)
    == ["Revenue, Jul–Sep 2024: 270 reported", "Revenue, Jul–Sep 2025: 290 reported"]
}

test "a long line that gives no length starts no table" {
  expect saved_and_exported(with_cash_flows("Cash generated in the period")) == [
    "Revenue, Jul–Sep 2024: 270 reported",
    "Revenue, Jul–Sep 2025: 290 reported",
    "Operating cash flow, Jul–Sep 2024: 120 reported",
    "Operating cash flow, Jul–Sep 2025: 150 reported",
  ]
}

test "a table of restated figures wins over the originals in the same filing" {
  table = "$m\tQ1 2025\tQ2 2025\nSales"
  text = "As previously reported\n{table}\t50\t40\nAs restated\n{table}\t30\t20"
  expect saved_and_exported(editor_with_gap(each("\t", " "), text))
    == ["Revenue, Jan–Mar 2025: 30 reported", "Revenue, Apr–Jun 2025: 20 reported"]
}

test "a column can be marked as restated where its original is in another table" {
  tab = editor_with("$m FY25\nSales 50\nAmended\n$m Q1 2026 FY25\nSales 9 30")
  tab.click("Column 2 is restated")
  expect saved_and_exported(tab).has("Revenue, Jan–Dec 2025: 30 reported")
}

test "a loss whose minus is a hyphen is exported" {
  text = "$m\tQ3 2025\tQ3 2024\nRevenue\t29\t27\nNet income\t\u{2011}3\t\u{2010}2"
  expect saved_and_exported(editor_with_gap(each("\t", " "), text)) == [
    "Revenue, Jul–Sep 2024: 27 reported",
    "Revenue, Jul–Sep 2025: 29 reported",
    "Net income, Jul–Sep 2024: -2 reported",
    "Net income, Jul–Sep 2025: -3 reported",
  ]
}

test "a mention of the notes drops no column, but a column of them is still dropped" {
  set_time_limit(120s)
  gap = each("\t", " ")
  revenue: List<Text> = ["Revenue, Jul–Sep 2024: 27 reported", "Revenue, Jul–Sep 2025: 29 reported"]
  (text, more): (Text, List<Text>) = each(
    (
      "See Notes\n$m\tQ3 2025\tQ3 2024\nRevenue\t29\t27\nNet income\t\u{2011}3\t\u{2010}2",
      ["Net income, Jul–Sep 2024: -2 reported", "Net income, Jul–Sep 2025: -3 reported"],
    ),
    ("$m\tNotes\tQ3 2025\tQ3 2024\nRevenue\t3\t29\t27", []),
  )
  expect saved_and_exported(editor_with_gap(gap, text)) == revenue + more
}
