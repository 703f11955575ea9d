// Titles and datelines, from the paste to the export.
import test_tabs { BrowserTab, css }

import ../helpers/page { asks_for_each_end, asks_for_periods, editor_with_gap, saved_and_exported }

with test_tabs

test "a dateline moves no column, and suggests no year end" {
  tab = editor_with_gap(each("\t", " "), """
    Stockholm, 23 October 2025
    SEK m\tQ3 2025\tQ3 2024\t9M 2025\t9M 2024
    Net sales\t290\t270\t800\t720
    """)
  expect tab.value("Year ends in") == "12"
  expect tab.texts(css(".head strong")) == ["Q3 FY25", "Q3 FY24", "9M FY25", "9M FY24"]
  expect saved_and_exported(tab)
    == ["Revenue, Jul–Sep 2024: 270 reported", "Revenue, Jul–Sep 2025: 290 reported"]
}

test "a dateline in the next year moves neither a quarter nor a year, and raises no warning" {
  set_time_limit(120s)
  (name, months) = each(("Q4 ", "Oct–Dec"), ("FY", "Jan–Dec"), ("Full Year ", "Jan–Dec"))
  tab = editor_with_gap(each("\t", " "), """
    NEW YORK, February 5, 2026 - Acme today announced its results.
    ($ in millions)\t{name}2025\t{name}2024
    Revenue\t300\t280
    Cash\t50\t40
    """)
  expect tab.value("Year ends in") == "12" and tab.count(css(".editor .alert")) == 0
  expect saved_and_exported(tab) == [
    "Revenue, {months} 2024: 280 reported",
    "Revenue, {months} 2025: 300 reported",
    "Cash, End of Dec 2024: 40 reported",
    "Cash, End of Dec 2025: 50 reported",
  ]
}

test "columns follow the year end, if one of them then ends when the title says" {
  tab = editor_with_gap(each("\t", " "), """
    Results for the quarter ended October 27, 2024
    ($ in millions)\tQ3 FY25\tQ3 FY24
    Revenue\t35,082\t18,120
    """)
  tab.type("Year ends in", "January")
  tab.type("Year ends in", "December")
  expect asks_for_periods(tab)
  tab.type("Year ends in", "January")
  expect saved_and_exported(tab)
    == ["Revenue, Aug–Oct 2023: 18120 reported", "Revenue, Aug–Oct 2024: 35082 reported"]
}

test "columns that would end after their title's period wait for a year end that fits" {
  set_time_limit(120s)
  (text, count, expected): (Text, Int, List<Text>) = each(
    (
      "Results for the year ended 30 June 2025\n$m\t1H25\t2H25\tFY25\tFY24\nRevenue\t510\t590\t1,100\t1,000",
      4,
      ["Revenue, Jul 2023–Jun 2024: 1000 reported", "Revenue, Jul 2024–Jun 2025: 1100 reported"],
    ),
    (
      "Results for the half year ended 31 December 2025\n$m\t1H26\t2H25\t1H25\nRevenue\t610\t590\t510",
      3,
      ["Revenue, Jul 2024–Jun 2025: 1100 derived", "Revenue, Jan–Dec 2025: 1200 derived"],
    ),
    (
      "Year ended June 30, 2025\n$m\tQ1 FY25\tQ2 FY25\tQ3 FY25\tQ4 FY25\nRevenue\t250\t260\t290\t300",
      4,
      [
        "Revenue, Jul–Sep 2024: 250 reported",
        "Revenue, Oct–Dec 2024: 260 reported",
        "Revenue, Jan–Mar 2025: 290 reported",
        "Revenue, Apr–Jun 2025: 300 reported",
        "Revenue, Jul 2024–Jun 2025: 1100 derived",
      ],
    ),
  )
  tab = editor_with_gap(each("\t", " "), text)
  expect tab.value("Year ends in") == "12" and asks_for_each_end(tab, count)
  tab.type("Year ends in", "June")
  expect saved_and_exported(tab) == expected
}

test "a dated year heads its four quarters" {
  tab = editor_with_gap(each("\t", " "), """
    $m\tTwelve months ended December 31, 2025
    \tQ1 2025\tQ2 2025\tQ3 2025\tQ4 2025
    Revenue\t250\t260\t290\t300
    """)
  expect saved_and_exported(tab) == [
    "Revenue, Jan–Mar 2025: 250 reported",
    "Revenue, Apr–Jun 2025: 260 reported",
    "Revenue, Jul–Sep 2025: 290 reported",
    "Revenue, Oct–Dec 2025: 300 reported",
    "Revenue, Jan–Dec 2025: 1100 derived",
  ]
}

test "years are left open under a title of several periods, and FY under one of less than a year" {
  set_time_limit(120s)
  (title, columns) = each(
    ("Q4 and FY 2025 Financial Highlights", "FY2025\tFY2024"),
    ("Fourth Quarter 2025 Results", "FY2025\tFY2024"),
    ("Acme Reports Fourth Quarter and Full Year 2025 Results", "2025\t2024"),
  )
  tab = editor_with_gap(
    each("\t", " "),
    "{title}\n($ in millions)\t{columns}\nRevenue\t1,100\t1,000",
  )
  expect asks_for_periods(tab)
  for (column, end) in [("Column 1", "Dec 2025"), ("Column 2", "Dec 2024")] {
    tab.type("{column} ends", end)
    tab.type("{column} covers", "12 months to")
  }

  expect saved_and_exported(tab)
    == ["Revenue, Jan–Dec 2024: 1000 reported", "Revenue, Jan–Dec 2025: 1100 reported"]
}

test "years beside quarters are read under a title of several periods" {
  tab = editor_with_gap(each("\t", " "), """
    Acme Reports Fourth Quarter and Full Year 2025 Results
    ($ in millions)\tQ4 2025\tQ4 2024\tFY2025\tFY2024
    Revenue\t300\t280\t1,100\t1,000
    """)
  expect saved_and_exported(tab) == [
    "Revenue, Oct–Dec 2024: 280 reported",
    "Revenue, Oct–Dec 2025: 300 reported",
    "Revenue, Jan–Dec 2024: 1000 reported",
    "Revenue, Oct 2024–Sep 2025: 1080 derived",
    "Revenue, Jan–Dec 2025: 1100 reported",
  ]
}

test "bare years take the one period that their title names" {
  title = each(
    "Income statement for the quarter ended 30 September 2025",
    "Third Quarter 2025 Financial Highlights",
  )
  expect saved_and_exported(
    editor_with_gap(each("\t", " "), "{title}\n£m\t2025\t2024\nRevenue\t290\t270")
  ) == ["Revenue, Jul–Sep 2024: 270 reported", "Revenue, Jul–Sep 2025: 290 reported"]
}

fn under_first_quarter(dates: Str) -> BrowserTab {
  editor_with_gap(
    each("\t", " "),
    "Q1 2026 results\n$m\n\tQuarter ended\n\t{dates}\nRevenue\t290\t280",
  )
}

test "a date takes no year from a title, or from its day" {
  expect asks_for_periods(under_first_quarter("Mar 31\tDec 31"))
  expect asks_for_periods(
    editor_with_gap(each("\t", " "), "$m\n\tQuarter ended\n\t28 Dec\t28 Sep\nRevenue\t290\t280")
  )
}

test "a date under a title keeps a year of its own" {
  expect saved_and_exported(under_first_quarter("Mar 31, 2026\tDec 31, 2025"))
    == ["Revenue, Oct–Dec 2025: 280 reported", "Revenue, Jan–Mar 2026: 290 reported"]
}

test "a quarter is asked for under a title that joins it to cumulative results" {
  text = "Third quarter and cumulative results\n$m\tQ3 2025\tQ3 2024\nRevenue\t290\t270"
  expect asks_for_periods(editor_with_gap(each("\t", " "), text))
}
