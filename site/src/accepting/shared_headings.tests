// Headings over several columns, from the paste to the export.
import test_tabs

import ../helpers/page {
  asks_for_each_end, editor_with, editor_with_gap, lengths, problems, saved_and_exported,
}

with test_tabs

test "headings get equal shares of columns that repeat themselves" {
  tab = editor_with_gap(each("\t", " "), """
    $m
    \tThree Months Ended September 30,\tNine Months Ended September 30,
    \t2025\t2024\tChange\t2025\t2024\tChange
    Revenue\t290\t270\t7%\t800\t720\t11%
    """)
  expect [4, 5].map(number => tab.value("Column {number} covers")) == ["9", "9"]
  expect saved_and_exported(tab)
    == ["Revenue, Jul–Sep 2024: 270 reported", "Revenue, Jul–Sep 2025: 290 reported"]
}

test "four dates go to the three months and two to the year, with their years beside or below" {
  set_time_limit(120s)
  dates = each(
    "Dec 31, 2025\tSep 30, 2025\tJun 30, 2025\tMar 31, 2025\tDec 31, 2025\tDec 31, 2024",
    "Dec 31,\tSep 30,\tJun 30,\tMar 31,\tDec 31,\tDec 31,\n\t2025\t2025\t2025\t2025\t2025\t2024",
  )
  tab = editor_with_gap(each("\t", " "), """
    $m
    \tThree Months Ended\tYear Ended
    \t{dates}
    Revenue\t300\t290\t260\t250\t1,100\t1,000
    """)
  expect saved_and_exported(tab) == [
    "Revenue, Jan–Mar 2025: 250 reported",
    "Revenue, Apr–Jun 2025: 260 reported",
    "Revenue, Jul–Sep 2025: 290 reported",
    "Revenue, Oct–Dec 2025: 300 reported",
    "Revenue, Jan–Dec 2024: 1000 reported",
    "Revenue, Jan–Dec 2025: 1100 reported",
  ]
}

test "three dates go to the quarter and one to the year" {
  tab = editor_with_gap(each("\t", " "), """
    ₹ million
    \tQuarter ended\tYear ended
    \t30.06.2025\t31.03.2025\t30.06.2024\t31.03.2025
    Revenue\t310\t300\t250\t1,100
    """)
  expect tab.value("Year ends in") == "3"
  expect saved_and_exported(tab) == [
    "Revenue, Apr–Jun 2024: 250 reported",
    "Revenue, Jan–Mar 2025: 300 reported",
    "Revenue, Apr–Jun 2025: 310 reported",
    "Revenue, Apr 2024–Mar 2025: 1100 reported",
    "Revenue, Jul 2024–Jun 2025: 1160 derived",
  ]
}

test "three headings share six dates unevenly" {
  tab = editor_with_gap(each("\t", " "), """
    ₹ million
    \tQuarter ended\tHalf year ended\tYear ended
    \t30.09.2025\t30.06.2025\t30.09.2024\t30.09.2025\t30.09.2024\t31.03.2025
    Revenue\t290\t260\t270\t550\t520\t1,100
    """)
  expect tab.value("Year ends in") == "3"
  expect saved_and_exported(tab) == [
    "Revenue, Apr–Jun 2024: 250 derived",
    "Revenue, Jul–Sep 2024: 270 reported",
    "Revenue, Apr–Jun 2025: 260 reported",
    "Revenue, Jul–Sep 2025: 290 reported",
    "Revenue, Apr 2024–Mar 2025: 1100 reported",
    "Revenue, Jul 2024–Jun 2025: 1110 derived",
    "Revenue, Oct 2024–Sep 2025: 1130 derived",
  ]
}

test "quarters that run oldest first go to their own years" {
  tab = editor_with_gap(each("\t", " "), """
    $m
    \t2024\t2025
    \tQ1\tQ2\tQ3\tQ4\tQ1\tQ2
    Revenue\t230\t240\t250\t280\t255\t265
    """)
  expect saved_and_exported(tab) == [
    "Revenue, Jan–Mar 2024: 230 reported",
    "Revenue, Apr–Jun 2024: 240 reported",
    "Revenue, Jul–Sep 2024: 250 reported",
    "Revenue, Oct–Dec 2024: 280 reported",
    "Revenue, Jan–Mar 2025: 255 reported",
    "Revenue, Apr–Jun 2025: 265 reported",
    "Revenue, Jan–Dec 2024: 1000 derived",
    "Revenue, Apr 2024–Mar 2025: 1025 derived",
    "Revenue, Jul 2024–Jun 2025: 1050 derived",
  ]
}

test "quarters that run newest first go to their own years" {
  text = "$m\n\t2025\t2024\n\tQ3\tQ2\tQ1\tQ4\nRevenue\t290\t260\t250\t280"
  expect saved_and_exported(editor_with_gap(each("\t", " "), text)) == [
    "Revenue, Oct–Dec 2024: 280 reported",
    "Revenue, Jan–Mar 2025: 250 reported",
    "Revenue, Apr–Jun 2025: 260 reported",
    "Revenue, Jul–Sep 2025: 290 reported",
    "Revenue, Oct 2024–Sep 2025: 1080 derived",
  ]
}

test "a year that comes twice starts the next heading" {
  set_time_limit(120s)
  (year, figure) = each(("\t2022", "\t800"), ("", ""))
  tab = editor_with_gap(each("\t", " "), """
    $m
    \tYear Ended December 31,\tNine Months Ended September 30,
    {year}\t2023\t2024\t2024\t2025
    Revenue{figure}\t900\t1,000\t720\t800
    """)
  expected: List<Text> = [
    "Revenue, Oct–Dec 2024: 280 derived",
    "Revenue, Jan–Dec 2022: 800 reported",
    "Revenue, Jan–Dec 2023: 900 reported",
    "Revenue, Jan–Dec 2024: 1000 reported",
    "Revenue, Oct 2024–Sep 2025: 1080 derived",
  ]
  expect saved_and_exported(tab) == expected.filter(line => year != "" or not line.contains("2022"))
}

test "years that could be shared in several ways are asked about" {
  set_time_limit(120s)
  (year, figure, count) = each(("", "", 3), ("\t2022", "\t800", 4))
  tab = editor_with_gap(each("\t", " "), """
    $m
    \tYear Ended December 31,\t{each("Nine", "Twelve")} Months Ended September 30,
    {year}\t2023\t2024\t2025
    Revenue{figure}\t900\t1,000\t800
    """)
  expect asks_for_each_end(tab, count)
}

test "dates that could run either way keep their ends, and wait for their lengths" {
  tab = editor_with_gap(each("\t", " "), """
    £m
    \tSix months ended\tYear ended
    \t30 June 2025\t30 June 2024\t31 December 2024
    Revenue\t510\t450\t1,000
    """)
  expect problems(tab)
    == [1, 2, 3].map(number => "Column {number} needs the number of months that it covers.")
  expect tab.is_disabled("Confirm and save")
}

test "halves and a year wait for their years, unless empty cells show them" {
  lower = "\tH1\tH2\tFY\tH1\nRevenue\t450\t550\t1,000\t510"
  expect asks_for_each_end(editor_with_gap(each("\t", " "), "$m\n\t2024\t2025\n{lower}"), 4)
  expect saved_and_exported(editor_with("$m\n\t2024\t\t\t2025\n{lower}"))
    == ["Revenue, Jan–Dec 2024: 1000 reported", "Revenue, Jul 2024–Jun 2025: 1060 derived"]
}

test "lengths that each have a line to themselves are asked for" {
  set_time_limit(120s)
  gap = each("\t", " ")
  dated = editor_with_gap(gap, """
    ₹ million
    Quarter ended
    Year ended
    30.06.2025\t30.06.2024\t31.03.2025
    Revenue\t310\t250\t1,100
    """)
  dated.type("Year ends in", "March")
  expect lengths(dated, 3) == ["", "", ""] and dated.is_disabled("Confirm and save")
  wrapped = editor_with_gap(gap, """
    $m
    Three Months Ended
    September 30,
    Nine Months Ended
    September 30,
    2025\t2024\t2025\t2024
    Revenue\t290\t270\t800\t720
    """)
  expect lengths(wrapped, 4) == ["", "", "", ""] and wrapped.is_disabled("Confirm and save")
}

test "a dated year and its quarters may each have a line to themselves" {
  tab = editor_with_gap(each("\t", " "), """
    $m
    Year ended December 31, 2025
    Quarter ended
    \tMar 31\tJun 30\tSep 30\tDec 31
    Revenue\t250\t260\t290\t300
    """)
  expect saved_and_exported(tab) == [
    "Revenue, Jan–Mar 2025: 250 reported",
    "Revenue, Apr–Jun 2025: 260 reported",
    "Revenue, Jul–Sep 2025: 290 reported",
    "Revenue, Oct–Dec 2025: 300 reported",
    "Revenue, Jan–Dec 2025: 1100 derived",
  ]
}
