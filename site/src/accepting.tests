// What reaches the export when the analyst accepts whatever the page fills in.
import test_tabs { BrowserTab, css, open_tab }

import ./helpers/exported { in_download }

with test_tabs

fn pasted(text: Str) -> BrowserTab {
  tab = open_tab("/")
  tab.click("Paste a filing")
  tab.paste("Pasted tables", text)
  tab.type("Company name", "Acme")
  tab
}

// Saves the filing, and returns each number that's then exported for its company.
fn exported(tab: BrowserTab) -> List<Text> {
  tab.click("Confirm and save")
  tab.click("Export")
  tab.click("Download every number as CSV")
  in_download(tab.downloads()[0].text())
    .filter(row => row.company == "Acme" and row.value != "")
    .map(row => "{row.item}, {row.summary()}")
}

fn asks_for_scale(tab: BrowserTab) -> Bool {
  tab.texts(css(".problems li")) == ["Choose the scale that the figures are in."]
    and tab.is_disabled("Confirm and save")
}

test "the money's scale is taken, whether the shares' comes first or last" {
  corner = each(
    "Statements of Operations - USD ($) shares in Thousands, $ in Millions",
    "(shares in thousands, dollars in millions)",
    "(In millions, except shares in thousands)",
  )
  expect exported(pasted("{corner}\t3 Months Ended\n\tJun. 30, 2025\nNet sales\t$ 85,777"))
    == ["Revenue, Apr–Jun 2025: 85777 reported"]
}

test "the scale is asked for if the money has none, or two" {
  corner = each(
    "Statements of Operations - USD ($) shares in Thousands",
    "($ in thousands) ($ in millions)",
  )
  tab = pasted("{corner}\t3 Months Ended\n\tJun. 30, 2025\nNet sales\t$ 6,344,120")
  expect asks_for_scale(tab)
  tab.type("Scale", "In units")
  expect exported(tab) == ["Revenue, Apr–Jun 2025: 6.34412 reported"]
}

test "an amount in a sentence isn't the table's scale" {
  sentence = "Revenue rose 8% to $1.2 billion."
  rest = "Three Months Ended September 30,\n2025 2024\nRevenue $ 1,204,511 $ 1,115,200"
  expect asks_for_scale(pasted("{sentence}\n{rest}"))
  expect exported(pasted("{sentence}\n(in thousands)\n{rest}"))
    == ["Revenue, Jul–Sep 2024: 1115.2 reported", "Revenue, Jul–Sep 2025: 1204.511 reported"]
}

test "dollars and shares may have one scale, and a third quarter is one quarter" {
  tab = pasted(
    "(Dollars and shares in millions)\tThird Quarter Ended\n\tJun 29, 2025\nRevenue\t9,456.0"
  )
  expect exported(tab) == ["Revenue, Apr–Jun 2025: 9456 reported"]
}

test "a range of quarters runs from its first to its last" {
  text = "€ million\tQ1-Q2 2025\tQ1-Q3 2025\tQ1-Q4 2025\nSales\t8,708\t13,220\t17,900"
  expect exported(pasted(text.replace("\t", each("\t", " ")))) == [
    "Revenue, Jul–Sep 2025: 4512 derived",
    "Revenue, Oct–Dec 2025: 4680 derived",
    "Revenue, Jan–Dec 2025: 17900 reported",
  ]
}

test "a range of quarters follows the year end" {
  tab = pasted("€ million\tH1 FY25\tQ1–3 FY25\nSales\t8,708\t13,220".replace("\t", each("\t", " ")))
  tab.type("Year ends in", "March")
  expect exported(tab) == ["Revenue, Oct–Dec 2024: 4512 derived"]
}

test "a count of quarters covers three months for each, and suggests the year end" {
  text = """
    ($ in millions)\tTwo Quarters Ended\tThree Quarters Ended
    \tMar 30, 2025\tJun 29, 2025
    Operating cash flow\t2,364.0\t3,365.7
    """
  tab = pasted(text.replace("\t", each("\t", " ")))
  expect tab.texts(css(".head strong")) == ["H1 FY25", "9M FY25"]
  expect exported(tab) == ["Operating cash flow, Apr–Jun 2025: 1001.7 derived"]
}

test "a cumulative column is the year to date, and its balances are as printed" {
  text = "$m\tQ2 2025 cumulative\tQ3 2025 cumulative\nRevenue\t20\t30\nCash\t5\t8"
  expect exported(pasted(text.replace("\t", each("\t", " ")))) == [
    "Revenue, Jul–Sep 2025: 10 derived",
    "Cash, End of Jun 2025: 5 reported",
    "Cash, End of Sep 2025: 8 reported",
  ]
}

test "the period is asked for if the page can't tell which quarters are meant" {
  tab = pasted("$m\tTwo quarters 2025\nRevenue\t20")
  expect tab.texts(css(".problems li")) == ["Column 1 needs the month that it ends in."]
  tab.type("Column 1 ends", "Jun 2025")
  tab.press("enter")
  expect tab.texts(css(".problems li")) == ["Column 1 needs the number of months that it covers."]
  expect tab.is_disabled("Confirm and save")
}

// The same paste, with a spreadsheet's tabs or a PDF's spaces.
fn pasted_with(gap: Str, text: Str) -> BrowserTab { pasted(text.replace("\t", gap)) }

fn asks_for_periods(tab: BrowserTab) -> Bool {
  tab.texts(css(".problems li"))
      == ["Column 1 needs the month that it ends in.", "Column 2 needs the month that it ends in."]
    and tab.is_disabled("Confirm and save")
}

test "a dateline moves no column, and suggests no year end" {
  tab = pasted_with(each("\t", " "), """
    Stockholm, 23 October 2025
    SEK m\tQ3 2025\tQ3 2024\t9M 2025\t9M 2024
    Net sales\t290\t270\t800\t720
    """)
  expect tab.value("Year ends in") == "12"
  expect tab.texts(css(".head strong")) == ["Q3 FY25", "Q3 FY24", "9M FY25", "9M FY24"]
  expect exported(tab)
    == ["Revenue, Jul–Sep 2024: 270 reported", "Revenue, Jul–Sep 2025: 290 reported"]
}

test "a dateline in the next year moves neither a quarter nor a year, and raises no warning" {
  set_time_limit(120s)
  (name, months) = each(("Q4 ", "Oct–Dec"), ("FY", "Jan–Dec"), ("Full Year ", "Jan–Dec"))
  tab = pasted_with(each("\t", " "), """
    NEW YORK, February 5, 2026 - Acme today announced its results.
    ($ in millions)\t{name}2025\t{name}2024
    Revenue\t300\t280
    Cash\t50\t40
    """)
  expect tab.value("Year ends in") == "12" and tab.count(css(".editor .alert")) == 0
  expect exported(tab) == [
    "Revenue, {months} 2024: 280 reported",
    "Revenue, {months} 2025: 300 reported",
    "Cash, End of Dec 2024: 40 reported",
    "Cash, End of Dec 2025: 50 reported",
  ]
}

test "columns follow the year end, if one of them then ends when the title says" {
  tab = pasted_with(each("\t", " "), """
    Results for the quarter ended October 27, 2024
    ($ in millions)\tQ3 FY25\tQ3 FY24
    Revenue\t35,082\t18,120
    """)
  tab.type("Year ends in", "January")
  tab.type("Year ends in", "December")
  expect asks_for_periods(tab)
  tab.type("Year ends in", "January")
  expect exported(tab)
    == ["Revenue, Aug–Oct 2023: 18120 reported", "Revenue, Aug–Oct 2024: 35082 reported"]
}

test "a dated year heads its four quarters" {
  tab = pasted_with(each("\t", " "), """
    $m\tTwelve months ended December 31, 2025
    \tQ1 2025\tQ2 2025\tQ3 2025\tQ4 2025
    Revenue\t250\t260\t290\t300
    """)
  expect exported(tab) == [
    "Revenue, Jan–Mar 2025: 250 reported",
    "Revenue, Apr–Jun 2025: 260 reported",
    "Revenue, Jul–Sep 2025: 290 reported",
    "Revenue, Oct–Dec 2025: 300 reported",
    "Revenue, Jan–Dec 2025: 1100 derived",
  ]
}

test "years are left open under a title of several periods, and FY under one of less than a year" {
  set_time_limit(120s)
  (title, columns) = each(
    ("Q4 and FY 2025 Financial Highlights", "FY2025\tFY2024"),
    ("Fourth Quarter 2025 Results", "FY2025\tFY2024"),
    ("Acme Reports Fourth Quarter and Full Year 2025 Results", "2025\t2024"),
  )
  tab = pasted_with(each("\t", " "), "{title}\n($ in millions)\t{columns}\nRevenue\t1,100\t1,000")
  expect asks_for_periods(tab)
  for (column, end) in [("Column 1", "Dec 2025"), ("Column 2", "Dec 2024")] {
    tab.type("{column} ends", end)
    tab.type("{column} covers", "12 months to")
  }

  expect exported(tab)
    == ["Revenue, Jan–Dec 2024: 1000 reported", "Revenue, Jan–Dec 2025: 1100 reported"]
}

test "years beside quarters are read under a title of several periods" {
  tab = pasted_with(each("\t", " "), """
    Acme Reports Fourth Quarter and Full Year 2025 Results
    ($ in millions)\tQ4 2025\tQ4 2024\tFY2025\tFY2024
    Revenue\t300\t280\t1,100\t1,000
    """)
  expect exported(tab) == [
    "Revenue, Oct–Dec 2024: 280 reported",
    "Revenue, Oct–Dec 2025: 300 reported",
    "Revenue, Jan–Dec 2024: 1000 reported",
    "Revenue, Oct 2024–Sep 2025: 1080 derived",
    "Revenue, Jan–Dec 2025: 1100 reported",
  ]
}

test "bare years take the one period that their title names" {
  title = each(
    "Income statement for the quarter ended 30 September 2025",
    "Third Quarter 2025 Financial Highlights",
  )
  expect exported(pasted_with(each("\t", " "), "{title}\n£m\t2025\t2024\nRevenue\t290\t270"))
    == ["Revenue, Jul–Sep 2024: 270 reported", "Revenue, Jul–Sep 2025: 290 reported"]
}

test "a quarter under an undated twelve months stands for the year to its end" {
  set_time_limit(120s)
  heading = each("Trailing twelve months", "Twelve months ended", "Rolling 12 months", "LTM", "TTM")
  tab = pasted_with(each("\t", " "), "$m\t{heading}\n\tQ3 2025\tQ2 2025\nRevenue\t1,100\t1,080")
  expect exported(tab)
    == ["Revenue, Jul 2024–Jun 2025: 1080 reported", "Revenue, Oct 2024–Sep 2025: 1100 reported"]
}

fn problems(tab: BrowserTab) -> List<Text> { tab.texts(css(".problems li")) }

test "a rolling twelve months over a year waits for its end" {
  set_time_limit(120s)
  (word, year) = each(("Rolling 12 months", "2025"), ("R12", "2024/25"))
  tab = pasted_with(each("\t", " "), """
    \tQ3\tQ3\tJan-Sep\tJan-Sep\t{word}\tFull year
    SEK m\t2025\t2024\t2025\t2024\t{year}\t2024
    Net sales\t290\t270\t800\t720\t1,080\t1,000
    """)
  expect problems(tab) == ["Column 5 needs the month that it ends in."]
  expect tab.is_disabled("Confirm and save")
  tab.type("Column 5 ends", "Sep 2025")
  tab.press("enter")
  expect exported(tab) == [
    "Revenue, Jul–Sep 2024: 270 reported",
    "Revenue, Oct–Dec 2024: 280 derived",
    "Revenue, Jul–Sep 2025: 290 reported",
    "Revenue, Jan–Dec 2024: 1000 reported",
    "Revenue, Jul 2024–Jun 2025: 1060 derived",
    "Revenue, Oct 2024–Sep 2025: 1080 reported",
  ]
}

test "a trailing word with only a year isn't taken for the fiscal year" {
  set_time_limit(120s)
  heading = each(
    "FY2023\tFY2024\tLTM 2025",
    "FY2023\tFY2024\t2025 LTM",
    "FY2023\tFY2024\tTTM FY25",
    "FY2023\tFY2024\tLast twelve months 2025",
    "Trailing twelve months\n\t2025\t2024\t2023",
  )
  tab = pasted_with(each("\t", " "), "$m\t{heading}\nRevenue\t900\t1,000\t1,080")
  expect problems(tab).any(problem => problem.ends_with("needs the month that it ends in."))
  expect tab.is_disabled("Confirm and save")
}

test "12M is the fiscal year" {
  tab = pasted_with(each("\t", " "), "$m\tQ4 2025\t12M 2025\t12M 2024\nRevenue\t300\t1,100\t1,000")
  expect exported(tab) == [
    "Revenue, Oct–Dec 2025: 300 reported",
    "Revenue, Jan–Dec 2024: 1000 reported",
    "Revenue, Jan–Dec 2025: 1100 reported",
  ]
}

test "a trailing twelve months with a date heads the years below it" {
  tab = pasted_with(each("\t", " "), """
    $m\tTrailing twelve months ended September 30,
    \t2025\t2024
    Revenue\t1,080\t990
    """)
  expect exported(tab)
    == ["Revenue, Oct 2023–Sep 2024: 990 reported", "Revenue, Oct 2024–Sep 2025: 1080 reported"]
}

fn two_years_and(trailing: Str) -> List<Text> {
  [
    "Revenue, Jan–Dec 2023: 900 reported",
    "Revenue, Jan–Dec 2024: 1000 reported",
    "Revenue, {trailing}: 1080 reported",
  ]
}

test "a trailing word after whole years belongs to the quarter, half or date that follows" {
  set_time_limit(120s)
  years = each("FY23\tFY24", "2023\t2024")
  (heading, months) = each(
    ("LTM Q3'25", "Oct 2024–Sep 2025"),
    ("LTM Q3 2025", "Oct 2024–Sep 2025"),
    ("TTM Q3 FY25", "Oct 2024–Sep 2025"),
    ("LTM Sep 2025", "Oct 2024–Sep 2025"),
    ("LTM H1 2025", "Jul 2024–Jun 2025"),
  )
  tab = pasted_with(each(" ", "\t"), "$m\t{years}\t{heading}\nRevenue\t900\t1,000\t1,080")
  expect tab.value("Year ends in") == "12"
  expect exported(tab) == two_years_and(months)
}

test "a trailing word that stands elsewhere is read from cells, and asked about in plain text" {
  text = each(
    "$m\tFY2023\tFY2024\tQ3 2025 LTM\nRevenue\t900\t1,000\t1,080",
    "$m\tLTM Sep 2025\tFY2024\tFY2023\nRevenue\t1,080\t1,000\t900",
  )
  plain = pasted_with(" ", text)
  expect problems(plain).size == 3 and plain.is_disabled("Confirm and save")
  expect exported(pasted(text)) == two_years_and("Oct 2024–Sep 2025")
}

test "a trailing word between two quarters is asked about" {
  expect asks_for_periods(pasted("$m Q2 2025 LTM Q3 2025\nRevenue 260 1,080"))
}

fn asks_for_each_end(tab: BrowserTab, count: Int) -> Bool {
  List.filled_by(count, at => tab.value("Column {at + 1} ends")).all(end => end == "")
    and tab.is_disabled("Confirm and save")
}

test "columns that would end after their title's period wait for a year end that fits" {
  set_time_limit(120s)
  (text, count, expected): (Text, Int, List<Text>) = each(
    (
      "Results for the year ended 30 June 2025\n$m\t1H25\t2H25\tFY25\tFY24\nRevenue\t510\t590\t1,100\t1,000",
      4,
      ["Revenue, Jul 2023–Jun 2024: 1000 reported", "Revenue, Jul 2024–Jun 2025: 1100 reported"],
    ),
    (
      "Results for the half year ended 31 December 2025\n$m\t1H26\t2H25\t1H25\nRevenue\t610\t590\t510",
      3,
      ["Revenue, Jul 2024–Jun 2025: 1100 derived", "Revenue, Jan–Dec 2025: 1200 derived"],
    ),
    (
      "Year ended June 30, 2025\n$m\tQ1 FY25\tQ2 FY25\tQ3 FY25\tQ4 FY25\nRevenue\t250\t260\t290\t300",
      4,
      [
        "Revenue, Jul–Sep 2024: 250 reported",
        "Revenue, Oct–Dec 2024: 260 reported",
        "Revenue, Jan–Mar 2025: 290 reported",
        "Revenue, Apr–Jun 2025: 300 reported",
        "Revenue, Jul 2024–Jun 2025: 1100 derived",
      ],
    ),
  )
  tab = pasted_with(each("\t", " "), text)
  expect tab.value("Year ends in") == "12" and asks_for_each_end(tab, count)
  tab.type("Year ends in", "June")
  expect exported(tab) == expected
}

test "four dates go to the three months and two to the year, with their years beside or below" {
  set_time_limit(120s)
  dates = each(
    "Dec 31, 2025\tSep 30, 2025\tJun 30, 2025\tMar 31, 2025\tDec 31, 2025\tDec 31, 2024",
    "Dec 31,\tSep 30,\tJun 30,\tMar 31,\tDec 31,\tDec 31,\n\t2025\t2025\t2025\t2025\t2025\t2024",
  )
  tab = pasted_with(each("\t", " "), """
    $m
    \tThree Months Ended\tYear Ended
    \t{dates}
    Revenue\t300\t290\t260\t250\t1,100\t1,000
    """)
  expect exported(tab) == [
    "Revenue, Jan–Mar 2025: 250 reported",
    "Revenue, Apr–Jun 2025: 260 reported",
    "Revenue, Jul–Sep 2025: 290 reported",
    "Revenue, Oct–Dec 2025: 300 reported",
    "Revenue, Jan–Dec 2024: 1000 reported",
    "Revenue, Jan–Dec 2025: 1100 reported",
  ]
}

test "three dates go to the quarter and one to the year" {
  tab = pasted_with(each("\t", " "), """
    ₹ million
    \tQuarter ended\tYear ended
    \t30.06.2025\t31.03.2025\t30.06.2024\t31.03.2025
    Revenue\t310\t300\t250\t1,100
    """)
  expect tab.value("Year ends in") == "3"
  expect exported(tab) == [
    "Revenue, Apr–Jun 2024: 250 reported",
    "Revenue, Jan–Mar 2025: 300 reported",
    "Revenue, Apr–Jun 2025: 310 reported",
    "Revenue, Apr 2024–Mar 2025: 1100 reported",
    "Revenue, Jul 2024–Jun 2025: 1160 derived",
  ]
}

test "three headings share six dates unevenly" {
  tab = pasted_with(each("\t", " "), """
    ₹ million
    \tQuarter ended\tHalf year ended\tYear ended
    \t30.09.2025\t30.06.2025\t30.09.2024\t30.09.2025\t30.09.2024\t31.03.2025
    Revenue\t290\t260\t270\t550\t520\t1,100
    """)
  expect tab.value("Year ends in") == "3"
  expect exported(tab) == [
    "Revenue, Apr–Jun 2024: 250 derived",
    "Revenue, Jul–Sep 2024: 270 reported",
    "Revenue, Apr–Jun 2025: 260 reported",
    "Revenue, Jul–Sep 2025: 290 reported",
    "Revenue, Apr 2024–Mar 2025: 1100 reported",
    "Revenue, Jul 2024–Jun 2025: 1110 derived",
    "Revenue, Oct 2024–Sep 2025: 1130 derived",
  ]
}

test "quarters that run oldest first go to their own years" {
  tab = pasted_with(each("\t", " "), """
    $m
    \t2024\t2025
    \tQ1\tQ2\tQ3\tQ4\tQ1\tQ2
    Revenue\t230\t240\t250\t280\t255\t265
    """)
  expect exported(tab) == [
    "Revenue, Jan–Mar 2024: 230 reported",
    "Revenue, Apr–Jun 2024: 240 reported",
    "Revenue, Jul–Sep 2024: 250 reported",
    "Revenue, Oct–Dec 2024: 280 reported",
    "Revenue, Jan–Mar 2025: 255 reported",
    "Revenue, Apr–Jun 2025: 265 reported",
    "Revenue, Jan–Dec 2024: 1000 derived",
    "Revenue, Apr 2024–Mar 2025: 1025 derived",
    "Revenue, Jul 2024–Jun 2025: 1050 derived",
  ]
}

test "quarters that run newest first go to their own years" {
  text = "$m\n\t2025\t2024\n\tQ3\tQ2\tQ1\tQ4\nRevenue\t290\t260\t250\t280"
  expect exported(pasted_with(each("\t", " "), text)) == [
    "Revenue, Oct–Dec 2024: 280 reported",
    "Revenue, Jan–Mar 2025: 250 reported",
    "Revenue, Apr–Jun 2025: 260 reported",
    "Revenue, Jul–Sep 2025: 290 reported",
    "Revenue, Oct 2024–Sep 2025: 1080 derived",
  ]
}

test "a year that comes twice starts the next heading" {
  set_time_limit(120s)
  (year, figure) = each(("\t2022", "\t800"), ("", ""))
  tab = pasted_with(each("\t", " "), """
    $m
    \tYear Ended December 31,\tNine Months Ended September 30,
    {year}\t2023\t2024\t2024\t2025
    Revenue{figure}\t900\t1,000\t720\t800
    """)
  expected: List<Text> = [
    "Revenue, Oct–Dec 2024: 280 derived",
    "Revenue, Jan–Dec 2022: 800 reported",
    "Revenue, Jan–Dec 2023: 900 reported",
    "Revenue, Jan–Dec 2024: 1000 reported",
    "Revenue, Oct 2024–Sep 2025: 1080 derived",
  ]
  expect exported(tab) == expected.filter(line => year != "" or not line.contains("2022"))
}

test "years that could be shared in several ways are asked about" {
  set_time_limit(120s)
  (year, figure, count) = each(("", "", 3), ("\t2022", "\t800", 4))
  tab = pasted_with(each("\t", " "), """
    $m
    \tYear Ended December 31,\t{each("Nine", "Twelve")} Months Ended September 30,
    {year}\t2023\t2024\t2025
    Revenue{figure}\t900\t1,000\t800
    """)
  expect asks_for_each_end(tab, count)
}

test "dates that could run either way keep their ends, and wait for their lengths" {
  tab = pasted_with(each("\t", " "), """
    £m
    \tSix months ended\tYear ended
    \t30 June 2025\t30 June 2024\t31 December 2024
    Revenue\t510\t450\t1,000
    """)
  expect problems(tab)
    == [1, 2, 3].map(number => "Column {number} needs the number of months that it covers.")
  expect tab.is_disabled("Confirm and save")
}

test "halves and a year wait for their years, unless empty cells show them" {
  lower = "\tH1\tH2\tFY\tH1\nRevenue\t450\t550\t1,000\t510"
  expect asks_for_each_end(pasted_with(each("\t", " "), "$m\n\t2024\t2025\n{lower}"), 4)
  expect exported(pasted("$m\n\t2024\t\t\t2025\n{lower}"))
    == ["Revenue, Jan–Dec 2024: 1000 reported", "Revenue, Jul 2024–Jun 2025: 1060 derived"]
}

test "headings get equal shares of columns that repeat themselves" {
  tab = pasted_with(each("\t", " "), """
    $m
    \tThree Months Ended September 30,\tNine Months Ended September 30,
    \t2025\t2024\tChange\t2025\t2024\tChange
    Revenue\t290\t270\t7%\t800\t720\t11%
    """)
  expect [4, 5].map(number => tab.value("Column {number} covers")) == ["9", "9"]
  expect exported(tab)
    == ["Revenue, Jul–Sep 2024: 270 reported", "Revenue, Jul–Sep 2025: 290 reported"]
}

test "a table of restated figures wins over the originals in the same filing" {
  table = "$m\tQ1 2025\tQ2 2025\nSales"
  text = "As previously reported\n{table}\t50\t40\nAs restated\n{table}\t30\t20"
  expect exported(pasted_with(each("\t", " "), text))
    == ["Revenue, Jan–Mar 2025: 30 reported", "Revenue, Apr–Jun 2025: 20 reported"]
}

test "a column can be marked as restated where its original is in another table" {
  tab = pasted("$m FY25\nSales 50\nAmended\n$m Q1 2026 FY25\nSales 9 30")
  tab.click("Column 2 is restated")
  expect exported(tab).has("Revenue, Jan–Dec 2025: 30 reported")
}

fn ticks(tab: BrowserTab, count: Int) -> List<Bool> {
  List.filled_by(count, at => tab.is_checked("Use column {at + 1}"))
}

test "a comparison, an increase and a pro forma quarter aren't exported as results" {
  text = """
    $m\tQ3 2025\tvs Q2 2025\tIncrease over Q3 2024\tPro forma Q1 2025
    Revenue\t290\t30\t20\t330
    """
  expect asks_for_each_end(pasted_with(" ", text), 4)
  tab = pasted(text)
  expect ticks(tab, 4) == [true, false, false, false]
  expect exported(tab) == ["Revenue, Jul–Sep 2025: 290 reported"]
}

test "a title that compares two quarters unticks neither" {
  tab = pasted_with(each("\t", " "), "Q3 2025 vs Q3 2024\n$m\tQ3 2025\tQ3 2024\nRevenue\t290\t270")
  expect exported(tab)
    == ["Revenue, Jul–Sep 2024: 270 reported", "Revenue, Jul–Sep 2025: 290 reported"]
}

fn lengths(tab: BrowserTab, count: Int) -> List<Text> {
  List.filled_by(count, at => tab.value("Column {at + 1} covers"))
}

test "lengths that each have a line to themselves are asked for" {
  set_time_limit(120s)
  gap = each("\t", " ")
  dated = pasted_with(gap, """
    ₹ million
    Quarter ended
    Year ended
    30.06.2025\t30.06.2024\t31.03.2025
    Revenue\t310\t250\t1,100
    """)
  dated.type("Year ends in", "March")
  expect lengths(dated, 3) == ["", "", ""] and dated.is_disabled("Confirm and save")
  wrapped = pasted_with(gap, """
    $m
    Three Months Ended
    September 30,
    Nine Months Ended
    September 30,
    2025\t2024\t2025\t2024
    Revenue\t290\t270\t800\t720
    """)
  expect lengths(wrapped, 4) == ["", "", "", ""] and wrapped.is_disabled("Confirm and save")
}

test "a dated year and its quarters may each have a line to themselves" {
  tab = pasted_with(each("\t", " "), """
    $m
    Year ended December 31, 2025
    Quarter ended
    \tMar 31\tJun 30\tSep 30\tDec 31
    Revenue\t250\t260\t290\t300
    """)
  expect exported(tab) == [
    "Revenue, Jan–Mar 2025: 250 reported",
    "Revenue, Apr–Jun 2025: 260 reported",
    "Revenue, Jul–Sep 2025: 290 reported",
    "Revenue, Oct–Dec 2025: 300 reported",
    "Revenue, Jan–Dec 2025: 1100 derived",
  ]
}

fn with_cash_flows(line: Str) -> BrowserTab {
  pasted_with(each("\t", " "), """
    $m
    \tThree months ended September 30,
    \t2025\t2024
    Revenue\t290\t270
    {line}
    Operating cash flow\t150\t120
    """)
}

test "a long line that gives another length starts a table, whose periods are asked for" {
  set_time_limit(120s)
  tab = with_cash_flows("Cash flows for the nine months ended September 30, 2025 and 2024")
  expect problems(tab)
    == [1, 2].map(number => "Table 2: Column {number} needs the month that it ends in.")
  for (column, end) in [("Column 1", "Sep 2025"), ("Column 2", "Sep 2024")] {
    tab.type(css("[aria-label='Table 2'] [aria-label='{column} ends']"), end)
    tab.type(css("[aria-label='Table 2'] [aria-label='{column} covers']"), "9 months to")
  }

  expect exported(tab)
    == ["Revenue, Jul–Sep 2024: 270 reported", "Revenue, Jul–Sep 2025: 290 reported"]
}

test "a long line that gives no length starts no table" {
  expect exported(with_cash_flows("Cash generated in the period")) == [
    "Revenue, Jul–Sep 2024: 270 reported",
    "Revenue, Jul–Sep 2025: 290 reported",
    "Operating cash flow, Jul–Sep 2024: 120 reported",
    "Operating cash flow, Jul–Sep 2025: 150 reported",
  ]
}

fn with_second_table(corner: Str, figure: Str) -> BrowserTab {
  pasted_with(
    each("\t", " "),
    "$ in millions\tQ3 2025\nRevenue\t290\n\n{corner}\tQ3 2025\nNet income\t{figure}",
  )
}

test "a later table in dollars or crore doesn't take the scale above it" {
  set_time_limit(120s)
  tab = with_second_table(each("(in dollars)", "₹ crore"), "30,000,000")
  expect problems(tab) == ["Table 2: Choose the scale that the figures are in."]
  tab.type(css("[aria-label='Table 2'] [aria-label='Scale']"), "In units")
  expect exported(tab)
    == ["Revenue, Jul–Sep 2025: 290 reported", "Net income, Jul–Sep 2025: 30 reported"]
}

test "a later table that says nothing of its scale takes the scale above it" {
  expect exported(with_second_table("", "30"))
    == ["Revenue, Jul–Sep 2025: 290 reported", "Net income, Jul–Sep 2025: 30 reported"]
}

fn under_first_quarter(dates: Str) -> BrowserTab {
  pasted_with(each("\t", " "), "Q1 2026 results\n$m\n\tQuarter ended\n\t{dates}\nRevenue\t290\t280")
}

test "a date takes no year from a title, or from its day" {
  expect asks_for_periods(under_first_quarter("Mar 31\tDec 31"))
  expect asks_for_periods(
    pasted_with(each("\t", " "), "$m\n\tQuarter ended\n\t28 Dec\t28 Sep\nRevenue\t290\t280")
  )
}

test "a date under a title keeps a year of its own" {
  expect exported(under_first_quarter("Mar 31, 2026\tDec 31, 2025"))
    == ["Revenue, Oct–Dec 2025: 280 reported", "Revenue, Jan–Mar 2026: 290 reported"]
}

test "a quarter is asked for under a title that joins it to cumulative results" {
  text = "Third quarter and cumulative results\n$m\tQ3 2025\tQ3 2024\nRevenue\t290\t270"
  expect asks_for_periods(pasted_with(each("\t", " "), text))
}

test "a date that could be two dates stays ticked, and is asked for" {
  text = "$m\n\tQuarter ended\n\t04/05/2025\t03/30/2024\nRevenue\t290\t270"
  tab = pasted_with(each("\t", " "), text)
  expect ticks(tab, 2) == [true, true]
  expect problems(tab) == ["Column 1 needs the month that it ends in."]
  tab.type("Column 1 ends", "Mar 2025")
  tab.type("Column 1 covers", "3 months to")
  expect exported(tab)
    == ["Revenue, Jan–Mar 2024: 270 reported", "Revenue, Jan–Mar 2025: 290 reported"]
}

test "a quarter of whole weeks that starts in December is three months" {
  text = "$m\tDecember 29, 2024 to March 29, 2025\nRevenue\t290"
  expect asks_for_each_end(pasted_with(" ", text), 1)
  expect exported(pasted(text)) == ["Revenue, Jan–Mar 2025: 290 reported"]
}

test "a loss whose minus is a hyphen is exported" {
  text = "$m\tQ3 2025\tQ3 2024\nRevenue\t29\t27\nNet income\t\u{2011}3\t\u{2010}2"
  expect exported(pasted_with(each("\t", " "), text)) == [
    "Revenue, Jul–Sep 2024: 27 reported",
    "Revenue, Jul–Sep 2025: 29 reported",
    "Net income, Jul–Sep 2024: -2 reported",
    "Net income, Jul–Sep 2025: -3 reported",
  ]
}

test "a mention of the notes drops no column, but a column of them is still dropped" {
  set_time_limit(120s)
  gap = each("\t", " ")
  revenue: List<Text> = ["Revenue, Jul–Sep 2024: 27 reported", "Revenue, Jul–Sep 2025: 29 reported"]
  (text, more): (Text, List<Text>) = each(
    (
      "See Notes\n$m\tQ3 2025\tQ3 2024\nRevenue\t29\t27\nNet income\t\u{2011}3\t\u{2010}2",
      ["Net income, Jul–Sep 2024: -2 reported", "Net income, Jul–Sep 2025: -3 reported"],
    ),
    ("$m\tNotes\tQ3 2025\tQ3 2024\nRevenue\t3\t29\t27", []),
  )
  expect exported(pasted_with(gap, text)) == revenue + more
}

test "each Change gets its columns of $ and %, and the periods share the rest" {
  set_time_limit(120s)
  gap = each("\t", " ")
  quarters: List<Text> = [
    "Revenue, Jul–Sep 2024: 270 reported",
    "Revenue, Jul–Sep 2025: 290 reported",
  ]
  if each(false, true) {
    text = "$m\n\tThree months ended September 30,\tChange\n\t2025\t2024\t$\t%\nRevenue\t290\t270\t20\t7%"
    expect exported(pasted_with(gap, text)) == quarters
    return
  }

  tab = pasted_with(gap, """
    $m
    \tThree months ended September 30,\tChange\tNine months ended September 30,\tChange
    \t2025\t2024\t$\t%\t2025\t2024\t$\t%
    Revenue\t290\t270\t20\t7%\t800\t720\t80\t11%
    """)
  expect ticks(tab, 8) == [true, true, false, false, true, true, false, false]
  expect lengths(tab, 8)[4..6] == ["9", "9"]
  expect exported(tab) == quarters
}
