import ./resolving
import ../rules/periods

// Each line's cells are separated by bars.
fn guesses(lines: [Str], count: Int, year_end: time.Month = 12) -> List<Text> {
  cells = lines.map(line => line.split_text("|").map(cell => "{cell}"))
  resolving.resolve_all(for_columns(cells, List.filled_by(count, at => at + 1)), year_end)
    .map(period => match period {
      (some(end), some(months)) => periods.Period.ending(end, months).text()
      (some(end), none) => "at {periods.month_text(end)}"
      (none, _) => "?"
    })
}

test "two lengths over four years, from a PDF, a web page or a spreadsheet" {
  (three, nine) = ("Three Months Ended September 30,", "Nine Months Ended September 30,")
  (upper, lower) = each(
    ("{three} {nine}", "2026 2025 2026 2025"),
    ("|{three}|{nine}", "|2026|2025|2026|2025"),
    ("{three}|{nine}", "2026|2025|2026|2025"),
    ("|{three}||{nine}|", "|2026|2025|2026|2025"),
  )
  expect guesses([upper, lower], 4)
    == ["Jul–Sep 2026", "Jul–Sep 2025", "Jan–Sep 2026", "Jan–Sep 2025"]
}

test "fiscal names follow the year end" {
  line = each("Q1 FY26 H1 FY26 Q3 YTD FY26 FY26", "|Q1-26|1H26|Q3 2026 YTD|2026")
  expect guesses([line], 4, year_end: 3)
    == ["Apr–Jun 2025", "Apr–Sep 2025", "Apr–Dec 2025", "Apr 2025–Mar 2026"]
}

test "a title or a corner speaks for every column" {
  expected: List<Text> = ["Jan–Jun 2026", "Jan–Jun 2025"]
  expect guesses(["For the six months ended 30 June 2026", "2026 2025"], 2) == expected
  expect guesses(["Six months to 30 June|2026|2025"], 2) == expected
  expect guesses(["Six months to 30 June 2026 2025"], 2) == expected
  expect guesses(["|1 Jan 2026 - 30 Jun 2026|2025-01-01 to 2025-06-30"], 2) == expected
}

test "a week-based period goes to the nearest month end" {
  expect guesses(["13 Weeks Ended", "May 2, 2026 January 31, 2026"], 2)
    == ["Feb–Apr 2026", "Nov 2025–Jan 2026"]
}

test "a date alone has no length" {
  expect guesses([each("Mar-26 Dec-25", "|Mar 26|Dec 25")], 2) == ["at Mar 2026", "at Dec 2025"]
}

test "a change, a forecast and a heading that doesn't fit get no period" {
  expect guesses(["2026 2025 % Change"], 3) == ["Jan–Dec 2026", "Jan–Dec 2025", "?"]
  expect guesses(["|2026|2027E"], 2) == ["Jan–Dec 2026", "?"]
  expect guesses(["2026 2025"], 3) == ["?", "?", "?"]
}

test "a title's dates don't override columns that name different quarters" {
  expect guesses(["Interim report January–September 2025", "Q3 Q2 9M 2025 FY2024"], 4)
    == ["Jul–Sep 2025", "Apr–Jun 2025", "Jan–Sep 2025", "Jan–Dec 2024"]
}

test "other ways to give three quarters" {
  heading = each(
    "First three quarters of 2025",
    "Quarters 1-3 2025",
    "1~3Q 2025",
    "Q1--3 2025",
    "I-III quarter 2025",
    "Quarterly report Q1-Q3 2025",
    "3-quarter period ended Sep 30, 2025",
    "Three most recent quarters ended Sep 30, 2025",
    "First to third quarter 2025",
    "1.-3. Quarter 2025",
    "Q1−Q3 2025",
    "Q1-Q3 30.09.2025",
    "3 qtrs to 30 Sep 2025",
    "Q1-Q3 YTD 2025",
  )
  expect guesses(["{each("", "|")}{heading}"], 1) == ["Jan–Sep 2025"]
}

expect guesses([each("|Q4 2024 – Q2 2025", "4Q24-2Q25", "|Three quarters to Q2 2025")], 1)
  == ["Oct 2024–Jun 2025"]

expect guesses(["|H1 2025 (Q1+Q2)"], 1) == ["Jan–Jun 2025"]

test "a dash or a number beside one quarter doesn't make a range" {
  heading = each(
    "Q1-25",
    "Q1 - 2025",
    "Q1-FY25",
    "Q1 2025 - unaudited",
    "Q1 - 3 months to March 2025",
    "Q1 to 3 April 2025",

    "Table 2-First Quarter 2025",
    "First-quarter 2025",
    "One quarter ended March 31, 2025",
  )
  expect guesses(["|{heading}"], 1) == ["Jan–Mar 2025"]
}

test "a title that speaks of several quarters gives way to the columns" {
  title = each("Interim report Q1-Q3 2025", "Sales have grown for six consecutive quarters.")
  expect guesses([title, each("Q3 2025 Q3 2024", "Quarter ended September 30, 2025 2024")], 2)
    == ["Jul–Sep 2025", "Jul–Sep 2024"]
}

test "quarters under a range are its parts, but under a count they're unclear" {
  between = each("", "\n")
  expect guesses("{each("Q1-Q3 2025", "Last five quarters")}{between}|Q1 2025|Q3 2025".lines(), 2)
    == ["Jan–Mar 2025", "Jul–Sep 2025"]
  expect guesses("Trailing four quarters{between}|Q1 2025|Q3 2025".lines(), 2) == ["?", "?"]
}

test "a title's quarter isn't used if a range can't be matched to its column" {
  expect guesses(["Third quarter report", "Q3 Q1-Q3", "2025 2024 2025"], 3) == ["?", "?", "?"]
}

test "one cumulative may head every column" {
  title = each(
    "Cumulative",
    "$m, cumulative",
    "Income statement (cumulative)",
    "Figures are cumulative.",
    "YTD",
  )
  expect guesses("{title}{each("", "\n")}|Q2 2025|Q3 2025|FY2025".lines(), 3)
    == ["Jan–Jun 2025", "Jan–Sep 2025", "Jan–Dec 2025"]
}

test "columns that say which of them is cumulative overrule the title" {
  title = each("Third quarter and cumulative results", "Quarterly and Cumulative Results")
  expect guesses([title, each("|Q3 2025|9M 2025", "|Q3 2025|Q3 2025 cumulative")], 2)
    == ["Jul–Sep 2025", "Jan–Sep 2025"]
}

test "a cumulative quarter may stand beside an individual one" {
  gap = each("|", " ")
  lines = "{gap}Individual Quarter{gap}Cumulative Quarter\n{gap}3 months ended{gap}9 months ended\n30 Sep 2025"
  expect guesses(lines.lines(), 2) == ["Jul–Sep 2025", "Jan–Sep 2025"]
}

test "a cumulative that's about something else changes no column" {
  other = each("Cumulative sales passed a million.", "Cumulative effect of a new standard")
  expect guesses([other, "Three months ended September 30, 2025"], 1) == ["Jul–Sep 2025"]
  expect guesses(["Cumulative 12 months to June 2025"], 1) == ["Jul 2024–Jun 2025"]
}

test "a cumulative that can be read two ways leaves the length open" {
  expect guesses(["Q2 2025 Cumulative Q3 2025"], 2) == ["?", "?"]
  expect guesses(["Cumulative Q2 2025 Q3 2025"], 2) == ["Jan–Jun 2025", "?"]
  expect guesses(["Cumulative sales double", "Q2 2025 Q3 2025"], 2) == ["?", "?"]
  expect guesses(["Q2 cumulative", "Mar 30, 2025"], 1) == ["at Mar 2025"]
  expect guesses(["Q2 cumulative", "Mar 30, 2025"], 1, year_end: 9) == ["Oct 2024–Mar 2025"]
}

expect guesses(["Q3 2025 report", "|YTD Sep 2025|YTD Jun 2025"], 2)
  == ["Jan–Sep 2025", "Jan–Jun 2025"]

expect guesses(["|Q1, 2 and 3 2025"], 1) == ["?"]
expect guesses(["Income statement Q1-Q3 2025", "Quarterly report"], 1) == ["?"]
expect guesses(["Part I - Third Quarter 2025"], 1) == ["?"]
expect guesses(["Sales have grown for six quarters.", "June 30, 2025"], 1) == ["at Jun 2025"]
expect guesses(["October 28, 2025", "Q1-Q3 2025 Q1-Q3 2024"], 2) == ["Jan–Sep 2025", "Jan–Sep 2024"]

test "a year's column isn't joined to the quarter after it" {
  expect guesses(["Q4 2024 FY2024 Q1 2025"], 3) == ["Oct–Dec 2024", "Jan–Dec 2024", "Jan–Mar 2025"]
  expect guesses(["FY24 Q1 FY25 Q2 FY25"], 3) == ["?", "?", "?"]
  expect guesses(["FY24 Q1 FY25 Q2"], 2) == ["Jan–Mar 2024", "Apr–Jun 2025"]
}

test "a title may be in the corner, beside a dateline, or below the columns" {
  lines = each(
    "Stockholm, 23 October 2025|Q3 2025|Q3 2024",
    "Interim report Q1-Q3 2025||Stockholm, 23 October 2025\n|Q3 2025|Q3 2024",
    "Q3 2025 Q3 2024\nStockholm, 23 October 2025",
    "Quarter ended September 30, 2025\nOctober 23, 2025\nQ3 2025 Q3 2024",
    "Figures may not add up\nQ3 2025 Q3 2024",
  )
  expect guesses(lines.lines(), 2) == ["Jul–Sep 2025", "Jul–Sep 2024"]
}

test "a date of its own under each column's name counts, whatever is above it" {
  title = each("", "SANTA CLARA, November 20, 2024", "Results for the year ended June 30, 2024")
  expect guesses([title, "Q3 FY25 Q3 FY24", "Oct 27, 2024 Oct 29, 2023"], 2)
    == ["Aug–Oct 2024", "Aug–Oct 2023"]
  expect guesses([title, "Q3 FY25", "Oct 27, 2024"], 1) == ["Aug–Oct 2024"]
}

test "a dateline doesn't date a length, or give a quarter its year" {
  expect guesses(["Stockholm, 23 October 2025", "Nine months", "2025 2024"], 2)
    == ["Jan–Sep 2025", "Jan–Sep 2024"]
  expect guesses(["NEW YORK, February 5, 2026", "Q3 Q4"], 2) == ["?", "?"]
}

test "cumulative counts in a title too, but a title's year to date is only a doubt" {
  expect guesses(["Oslo, 23 October 2025. Figures are cumulative.", "Q3 2025 Q3 2024"], 2)
    == ["Jan–Sep 2025", "Jan–Sep 2024"]
  expect guesses(["Year-to-date results", "Q3 2025 Q3 2024"], 2) == ["?", "?"]
}

test "a title suggests the year end only if its period is the columns' own" {
  (title, year_end) = each(
    ("Results for the year ended 31 March 2025", some(3)),
    ("Results for the quarter ended 31 March 2025", none),
    ("Annual report, 12 June 2025", none),
  )
  expect resolving.suggested_year_end(for_columns([[title], ["FY2025 FY2024"]], [1, 2]))
      .map(it => Int(it))
    == year_end
}

test "a title names several periods in many ways" {
  title = each(
    "Results for the three and nine months ended September 30, 2025",
    "Three- and six-month results",
    "Fourth Quarter and Annual Results",
    "Fourth quarter and 2025 results",
    "2025 and fourth quarter results",
    "Acme Reports Fourth-Quarter, Full-Year 2025 Results",
    "Q4/FY 2025",
    "Q3 and YTD 2025",
    "Year-end report, October–December 2025",
    "Third quarter and first nine months",
    "Interim report Q3 2025 – January–September 2025",
  )
  expect guesses([title, each("2025 2024", "|2025|2024")], 2) == ["?", "?"]
}

test "a title that says one period twice, or for two years, names one" {
  title = each(
    "Third quarter report for the three months ended September 30, 2025",
    "Statements of income for the three months ended September 30, 2025 and 2024",
    "Third Quarter Fiscal 2025 Results",
    "Q3 2025 results\nProfit and loss for the quarter",
    "Results for the quarter ended September 30, 2025\nStockholm, 23 October 2025",
  )
  expect guesses("{title}\n2025 2024".lines(), 2) == ["Jul–Sep 2025", "Jul–Sep 2024"]
}

test "a heading between the title and the years settles their period" {
  title = each("", "Acme Reports Third Quarter and Nine Months 2025 Results")
  heading = each("Third Quarter", "Quarter ended September 30,", "Quarter ended September 30, 2025")
  expect guesses([title, heading, each("2025 2024", "|FY2025|FY2024")], 2)
    == ["Jul–Sep 2025", "Jul–Sep 2024"]
  expect guesses([title, "Segment results Third Quarter Nine Months", "2025 2025"], 2)
    == ["Jul–Sep 2025", "Jan–Sep 2025"]
}

test "a date over bare years is theirs, unless it may be the day of publication" {
  title =
    each("Balance sheet, September 27, 2025", "September 30, 2025", "Consolidated 30 September")
  expect guesses([title, "2025 2024"], 2) == ["at Sep 2025", "at Sep 2024"]
  expect guesses([each("Oslo, 30 September 2025", "February 5, 2026"), "2025 2024"], 2)
    == ["?", "?"]
}

test "a bare year beside a quarter is a whole one, unless the title may mean less" {
  columns = "|Q3 2025|2025"
  expect guesses(["Third quarter results", columns], 2) == ["Jul–Sep 2025", "Jan–Dec 2025"]
  expect guesses(["Q3 and nine months 2025", columns], 2) == ["Jul–Sep 2025", "?"]
}

expect guesses(["This includes costs that arose in Q1-Q2 2025.", "2025 2024"], 2) == ["?", "?"]

test "any length that's said to end runs to the end of the quarter or half under it" {
  expect guesses(["Nine months ended", "Q3 2025 Q3 2024"], 2) == ["Jan–Sep 2025", "Jan–Sep 2024"]
  expect guesses([each("LTM", "|Rolling 12 months, quarterly"), "|H1 2025|Q1 2025"], 2)
    == ["Jul 2024–Jun 2025", "Apr 2024–Mar 2025"]
  expect guesses(["Six months ended", "Q1 2025 Q2 2025"], 2) == ["Jan–Mar 2025", "Apr–Jun 2025"]
  expect guesses(["TTM|Q3 2025|Jul–Sep 2024"], 2) == ["Oct 2024–Sep 2025", "Oct 2023–Sep 2024"]
}

test "a year with a date or a number heads its quarters" {
  heading = each(
    "Twelve months ended\nDecember 31, 2025",
    "Twelve months ended December 31,",
    "Trailing twelve months to December 2025",
    "Year ended 2025",
    "Year ended\n2025",
    "12M 2025",
    "Fiscal year",
  )
  expect guesses("{heading}\nQ3 2025 Q4 2025".lines(), 2) == ["Jul–Sep 2025", "Oct–Dec 2025"]
}

test "a twelve months that may be over other columns leaves a quarter open" {
  heading = "Three months ended Twelve months ended"
  expect guesses([heading, "Q3 2025 Q2 2025 Q3 2025"], 3) == ["?", "?", "?"]
  expect guesses([heading, "Q4 2025 Q3 2025 Q4 2024 FY2025"], 4)
    == ["Oct–Dec 2025", "Jul–Sep 2025", "Oct–Dec 2024", "Jan–Dec 2025"]
  expect guesses([heading, "Q4 2025 Q3 2025 FY2025"], 3)
    == ["Oct–Dec 2025", "Jul–Sep 2025", "Jan–Dec 2025"]
  expect guesses(["Trailing twelve months by quarter", "Q3 2025 Q2 2025"], 2) == ["?", "?"]
}

test "a short word makes a title too, but a note on the units doesn't" {
  expect guesses([each("Acme Q4", "Q4 KPIs"), "FY2025 FY2024"], 2) == ["?", "?"]
  expect guesses(["Oslo, 23 October", "Q3 2025 Q3 2024"], 2) == ["Jul–Sep 2025", "Jul–Sep 2024"]
  expect guesses(["Amounts in SEK m, except per share data Third Quarter", "FY2025 FY2024"], 2)
    == ["Jul–Sep 2025", "Jul–Sep 2024"]
}

test "twelve months that a title joins to another period head no column" {
  columns = each("Q4 2025 FY2025", "Quarter ended Year ended\nDecember 31,\n2025 2025")
  expect guesses("Acme Reports Fourth Quarter and Twelve-Month Results\n{columns}".lines(), 2)
    == ["Oct–Dec 2025", "Jan–Dec 2025"]
}

expect resolving.suggested_year_end(for_columns([["LTM"], ["Jul–Sep 2025"]], [1])) is none

test "a date above a fiscal year's name keeps its own year" {
  lines = each(
    "Oct 27, 2024 Oct 29, 2023\nQ3 FY25 Q3 FY24",
    "|Quarter ended Oct 27, 2024|Quarter ended Oct 29, 2023\n|FY25|FY24",
    "Results for the quarter ended October 27, 2024\nThree months\nFY25 FY24",
  )
  expect guesses(lines.lines(), 2) == ["Aug–Oct 2024", "Aug–Oct 2023"]
}

test "twelve months head quarters that have dates between, or that stand beside their own" {
  expect guesses(["Twelve months ended", "Sep 30, 2025 Jun 30, 2025", "Q3 2025 Q2 2025"], 2)
    == ["Oct 2024–Sep 2025", "Jul 2024–Jun 2025"]
  expect guesses([each("Third Quarter Twelve Months", "Q3 12M"), "Q3 2025 Q3 2025"], 2)
    == ["Jul–Sep 2025", "Oct 2024–Sep 2025"]
}

test "a later day of publication doesn't date bare years" {
  dateline = each("March 31, 2026", "NEW YORK, February 5, 2026 - Acme has a strong cash position")
  expect guesses(["Full Year 2025 Results", dateline, "2025 2024"], 2)
    == ["Jan–Dec 2025", "Jan–Dec 2024"]
}

test "a dated title between twelve months and their quarters doesn't make single quarters of them" {
  title = each("Results to September 30, 2025", "Results for January–September 2025")
  expect guesses(["LTM", title, "Q3 Q2"], 2) == ["?", "?"]
  expect guesses(["LTM", "Annual report 2025", "Q3 Q2"], 2)
    == ["Oct 2024–Sep 2025", "Jul 2024–Jun 2025"]
}

test "a trailing word over another length leaves the column open" {
  expect guesses(["LTM", "|9M 2025|Jan–Jun 2025"], 2) == ["?", "?"]
  expect guesses(["Cumulative", "|Q3 2025|LTM Q3 2025"], 2) == ["Jan–Sep 2025", "?"]
}

test "last year and the last 12 years are no trailing words" {
  expect guesses(["|This year|Last year", "|2025|2024"], 2) == ["Jan–Dec 2025", "Jan–Dec 2024"]
  expect guesses(["Our best sales in the last 12 years", "|Q3 2025"], 1) == ["Jul–Sep 2025"]
}

test "a title's trailing word leaves years alone if a column or a date accounts for it" {
  expect guesses(["Revenue and LTM trend", "|FY2024|LTM Q3 2025"], 2)
    == ["Jan–Dec 2024", "Oct 2024–Sep 2025"]
  expect guesses(["Sales for the last twelve months ended June 30, 2025", "2025 2024"], 2)
    == ["Jul 2024–Jun 2025", "Jul 2023–Jun 2024"]
}

test "a short year that passes for a day leaves a line with a trailing word open" {
  line = each("FY23 FY24 Sep-25 LTM", "H1 2020 LTM FY20 Mar 2020", "LTM Mar 2020 H1 FY20 Mar 2020")
  expect guesses([line], 3) == ["?", "?", "?"]
}

test "a trailing word in plain text goes to a date that has no other length" {
  expect guesses(["LTM September 30,", "2025 2024"], 2)
    == ["Oct 2024–Sep 2025", "Oct 2023–Sep 2024"]
  expect guesses(["Three months ended June 30, LTM June 30,", "2025 2024 2025 2024"], 4)
    == ["Apr–Jun 2025", "Apr–Jun 2024", "Jul 2024–Jun 2025", "Jul 2023–Jun 2024"]
  expect guesses([each("Q3 2025 LTM", "LTM Q3 2025", "Sep 2025 LTM")], 1) == ["Oct 2024–Sep 2025"]
}

test "a trailing word in plain text that may or may not head a column leaves the line open" {
  lines = each("Q3 LTM\n2025 2024", "Q2 2025 Q3 2025\nLTM", "LTM September 30, 2025 2024")
  expect guesses(lines.lines(), 2) == ["?", "?"]
  expect guesses(["Quarter LTM", "2025 2024 2023"], 3) == ["?", "?", "?"]
}

test "a sentence about a dated trailing year changes no column" {
  sentence =
    "Cash flow rose 8% for the trailing twelve months ended June 30, 2025, from June 30, 2024."
  columns = each("Q2 2025 Q2 2024", "Three months ended June 30,\n2025 2024")
  expect guesses("{sentence}\n{columns}".lines(), 2) == ["Apr–Jun 2025", "Apr–Jun 2024"]
}

test "a trailing year's heading ends with its year" {
  expect guesses(["FY24 LTM H1 2025 Mar 2025"], 3)
    == ["Jan–Dec 2024", "Jul 2024–Jun 2025", "at Mar 2025"]
  expect guesses(["FY24 LTM {each("Sep-25", "Sep 2025")} Q3 2025"], 3)
    == ["Jan–Dec 2024", "Oct 2024–Sep 2025", "Jul–Sep 2025"]
}

test "a trailing year's month isn't given to the column beside it" {
  expect guesses(["Jan-Sep LTM Sep Full year", "2025 2025 2024"], 3)
    == ["Jan–Sep 2025", "Oct 2024–Sep 2025", "Jan–Dec 2024"]
  expect guesses(["Q3 FY Sep LTM", "2025 2024 2025"], 3) == ["?", "?", "?"]
}

expect guesses(["FY24 Three months ended Sep 30, 2025 9M 2025 LTM Sep 2025"], 4)
  == ["?", "?", "?", "?"]

expect guesses(["FY23 FY24 restated LTM 2025 Q3"], 3)
  == ["Jan–Dec 2023", "Jan–Dec 2024", "Oct 2024–Sep 2025"]

test "a forecast or a dated column may end after the title's period" {
  title = "Results for the year ended 30 June 2025"
  forecast = each("FY26E", "FY26F", "FY26 forecast", "FY26 guidance")
  expect guesses([title, "|FY25|{forecast}|Jul–Sep 2025"], 3, year_end: 6)
    == ["Jul 2024–Jun 2025", "?", "Jul–Sep 2025"]
  expect guesses([title, "|1H25|FY25|Apr–Jun 2025"], 3) == ["?", "?", "Apr–Jun 2025"]
}

test "a title's period runs to the last of the ends that it lists" {
  title = each(
    "Statements of income for the years ended June 30, 2024 and 2025",
    "Results for the year ended 30 June 2024 and the year ended 30 June 2025",
    "Results for the year ended 30 June 2025\nSales rose compared to June 2024",
  )
  expect guesses("{title}\n|FY24|FY25|2H25".lines(), 3, year_end: 6)
    == ["Jul 2023–Jun 2024", "Jul 2024–Jun 2025", "Jan–Jun 2025"]
}

test "an outlook or a later dateline doesn't lengthen a title's period" {
  more = each(" and outlook for 2026", " and FY26 guidance", "\nSydney, 20 February 2026")
  expect guesses("Results for the year ended 30 June 2025{more}\n|1H25|FY25".lines(), 2)
    == ["?", "?"]
}

expect guesses([each("LTM Sep 9M", "LTM Sep 12M"), "2025 2024"], 2) == ["?", "?"]

// The same lines from a web page, and from a PDF.
fn shared(text: Str, count: Int) -> List<Text> {
  guesses(text.replace("|", each("|", " ")).lines(), count)
}

test "headings get equal shares of labels that repeat, but not of units or of nothing" {
  expect shared("|2025|2024\n£m|Group|Parent company|Group|Parent company", 4)
    == ["Jan–Dec 2025", "Jan–Dec 2025", "Jan–Dec 2024", "Jan–Dec 2024"]
  expect shared("|2025|2024{each("", "\n|£m|£m|£m|£m", "\n|$ m|$ m|$ m|$ m", "\n|Restated")}", 4)
    == ["?", "?", "?", "?"]
}

test "a restated column doesn't stop a line from repeating" {
  expect shared("|Q3|9M\n|2025|2024 restated|Change|2025|2024|Change", 6)
    == ["Jul–Sep 2025", "Jul–Sep 2024", "?", "Jan–Sep 2025", "Jan–Sep 2024", "?"]
}

test "a change among the years leaves them open, unless they repeat" {
  expect shared("|Q3|9M\n|2025|2024|Change|2025", 4) == ["?", "?", "?", "?"]
}

expect shared("|Third quarter|Change\n|2025|2024|%", 3) == ["Jul–Sep 2025", "Jul–Sep 2024", "?"]

test "changes that would fall between other headings than they're printed between are no guide" {
  expect shared("|Q3|Change|9M|Change\n|2025|%|2024|2025|2024|%", 6)
    == ["?", "?", "?", "?", "?", "?"]
}

test "a web page's spacing cells show nothing where it has no corner either" {
  lines = "Quarter ended||Nine months ended||Year ended\nMar'23||Mar'23||Mar'24||Mar'23"
  expect guesses(lines.lines(), 4) == ["at Mar 2023", "at Mar 2023", "at Mar 2024", "at Mar 2023"]
  expect guesses(["2023||2024", "H1||H1"], 2) == ["Jan–Jun 2023", "Jan–Jun 2024"]
}

test "each of several lines of headings is shared in turn" {
  lines = "|Year Ended|Nine Months Ended\n|December 31,|September 30,\n|2022|2023|2024|2024|2025"
  expect shared(lines, 5)
    == ["Jan–Dec 2022", "Jan–Dec 2023", "Jan–Dec 2024", "Jan–Sep 2024", "Jan–Sep 2025"]
  expect shared("Nine months\n|June 30,|September 30,\n|2023|2024|2025", 3) == ["?", "?", "?"]
}

test "quarters that have years run by both" {
  upper = "|Three months ended|Nine months ended"
  expect shared("{upper}\n|Q1 2025|Q4 2024|Q3 2024|Q3 2025|Q3 2024", 5)
    == ["Jan–Mar 2025", "Oct–Dec 2024", "Jul–Sep 2024", "Jan–Sep 2025", "Jan–Sep 2024"]
}

test "a column keeps the period that it names, unless a heading could change it" {
  columns = "|Q1 2026|Q4 2025|Q1 2025|FY2025"
  expect shared("|Quarter ended|Year ended\n{columns}", 4)
    == ["Jan–Mar 2026", "Oct–Dec 2025", "Jan–Mar 2025", "Jan–Dec 2025"]
  upper = each("Quarter ended June 30,|Year ended March 31,", "Quarter ended|Nine months ended")
  expect shared("|{upper}\n{columns}", 4) == ["?", "?", "?", "?"]
}

test "no title makes up for headings that can't be shared" {
  title = each("Results for the quarter ended 30 June 2025", "Q2 2025 highlights")
  expect shared("{title}\n|2024|2025\n|H1|H2|FY|H1", 4) == ["?", "?", "?", "?"]
  expect guesses(["|2024|2025", "{title}|H1|H2|FY|H1"], 4) == ["?", "?", "?", "?"]
  expect shared("{title}\n|Quarter|Half year\n|Jun 2025|Jun 2024|Dec 2024", 3)
    == ["at Jun 2025", "at Jun 2024", "at Dec 2024"]
}

test "a title of two periods isn't shared among columns by how they run" {
  dates = "|Dec 2025|Sep 2025|Dec 2024|Dec 2025"
  expect shared("Acme Reports Full Year and Fourth Quarter Results\n{dates}", 4)
    == ["at Dec 2025", "at Sep 2025", "at Dec 2024", "at Dec 2025"]
  expect shared("Q4 2024 and Q1 2025\n|Q3|Q4|Q1|Q2|Q3", 5) == ["?", "?", "?", "?", "?"]
}

test "dates with no year aren't put in order under fiscal years, nor quarters under dates" {
  expect shared("|FY2024|FY2025\n|Sep 28|Dec 28|Mar 29|Jun 28|Sep 27", 5)
    == ["?", "?", "?", "?", "?"]
  expect shared("|Year ended June 30, 2024|Year ended June 30, 2025\n|Q2|Q3|Q4|Q1", 4)
    == ["?", "?", "?", "?"]
}

test "a forecast that may be over any of the columns leaves them open" {
  expect shared("|Reported|Forecast\n|2023|2024|2025|2026", 4) == ["?", "?", "?", "?"]
}

test "marks such as restated leave the columns' periods alone" {
  expect shared("|2025|2024|Change\n|£m|£m restated|%", 3) == ["Jan–Dec 2025", "Jan–Dec 2024", "?"]
  expect shared("|Restated|Restated\n|2025|2024|2023", 3)
    == ["Jan–Dec 2025", "Jan–Dec 2024", "Jan–Dec 2023"]
}

test "a cumulative may be a heading of its own over any number of columns" {
  expect shared("|Third Quarter|Cumulative\n|2023|2024|2025", 3) == ["?", "?", "?"]
  expect shared("|Quarter|Cumulative\n|Q3 2025|Q2 2025|9M 2025", 3)
    == ["Jul–Sep 2025", "Apr–Jun 2025", "Jan–Sep 2025"]
}

test "a spreadsheet's cells show equal shares, though its line is cut short or has gaps" {
  (year, nine) = ("Year ended December 31,", "Nine months ended September 30,")
  lines =
    each("|{year}||{nine}\n|2022|2023|2024|2025", "|{year}||||{nine}|||\n|2022||2023||2024||2025|")
  expect guesses(lines.lines(), 4)
    == ["Jan–Dec 2022", "Jan–Dec 2023", "Jan–Sep 2024", "Jan–Sep 2025"]
  expect guesses(["|{year}||{nine}", "|2022|2023|2024||2025"], 4) == ["?", "?", "?", "?"]
}

test "columns that name their periods keep them under a title, whatever the groups" {
  upper = "Q3 2025 highlights\n|Three months ended|Nine months ended"
  expect shared("{upper}\n|Q3 2025|Q3 2024|9M 2025|9M 2024", 4)
    == ["Jul–Sep 2025", "Jul–Sep 2024", "Jan–Sep 2025", "Jan–Sep 2024"]
  expect shared("{upper}\n|Q3 2025|Q3 2024|9M 2025", 3)
    == ["Jul–Sep 2025", "Jul–Sep 2024", "Jan–Sep 2025"]
}

test "a line of headings is shared though words stand in its corner, or it has no corner" {
  upper = each(
    "Particulars|Quarter ended|Year ended",
    "Income statement|3 months ended|12 months ended",
    "Table 2 Segment results|Quarter ended|Year ended",
    "Quarter ended|Year ended",
  )
  expect shared("{upper}\n|Jun 2025|Mar 2025|Jun 2024|Mar 2025|Mar 2024", 5)
    == ["Apr–Jun 2025", "Jan–Mar 2025", "Apr–Jun 2024", "Apr 2024–Mar 2025", "Apr 2023–Mar 2024"]
}

test "years with words in their corner, or with no corner, are shared under a title too" {
  upper = each("Income statement|2024|2025", "2024|2025")
  expect shared("Acme results 2025\n{upper}\n|Q2|Q3|Q4|Q1|Q2", 5)
    == ["Apr–Jun 2024", "Jul–Sep 2024", "Oct–Dec 2024", "Jan–Mar 2025", "Apr–Jun 2025"]
}

test "a web page's spacing cells don't show which columns a heading is over" {
  upper = "|Quarter ended||Year ended|"
  expect guesses([upper, "|Jun 2025||Mar 2025||Jun 2024||Mar 2025|"], 4)
    == ["Apr–Jun 2025", "Jan–Mar 2025", "Apr–Jun 2024", "Apr 2024–Mar 2025"]
  expect guesses(["|2024||2025|", "|H1||H2||FY||H1|"], 4) == ["?", "?", "?", "?"]
}

test "in plain text, the year to date may be a heading of its own after a quarter with no number" {
  dates = "Sep 2025 Jun 2025 Sep 2025"
  expect guesses(["Quarter ended Year to date", dates], 3)
    == ["at Sep 2025", "at Jun 2025", "at Sep 2025"]
  expect guesses(["Q3 YTD", "2025 2024 2023"], 3)
    == ["Jan–Sep 2025", "Jan–Sep 2024", "Jan–Sep 2023"]
}

test "a date with a list of years is one heading or a title, over columns that have years" {
  upper = "Years ended June 30, 2025 and 2024"
  expect shared("{upper}\n|2025|2024|Change", 3) == ["Jul 2024–Jun 2025", "Jul 2023–Jun 2024", "?"]
  expect shared("{upper}\n|2025|2024|Change|%", 4)
    == ["Jul 2024–Jun 2025", "Jul 2023–Jun 2024", "?", "?"]
}

test "percentages in a sentence above the table aren't headings" {
  sentence = each("Up 8%, up 5%", "Sales grew 8% as reported and 5% organically")
  expect shared("{sentence}\n|2025|2024|2023|2022|2021", 5)[..2] == ["Jan–Dec 2025", "Jan–Dec 2024"]
}

test "a part of a year that's named by two short years is in the year that ends in the second" {
  expect guesses(["|Q1 24/25|H1 24-25|9M 23/24".replace("|", each("|", " "))], 3, year_end: 3)
    == ["Apr–Jun 2024", "Apr–Sep 2024", "Apr–Dec 2023"]
}

test "months that are named with a fiscal year are in that year, and not the calendar's" {
  lines = each(
    "|Apr–Jun 2025/26|Jan–Mar 2025/26",
    "|Apr-Jun FY26|Jan-Mar FY26",
    "Apr–Jun Jan–Mar\n2025/26 2025/26",
    "FY2026\nApr–Jun Jan–Mar",
    "Fiscal year 2026\nQuarter ended\n|Jun 30|Mar 31",
  )
  expect guesses(lines.lines(), 2, year_end: 3) == ["Apr–Jun 2025", "Jan–Mar 2026"]
}

test "months under a period that has a date are no later than that date" {
  heading = each("Year ended March 31, 2026", "Results for the year ended 31 March 2026")
  expect guesses([heading, "|Apr–Jun|Jan–Mar"], 2) == ["Apr–Jun 2025", "Jan–Mar 2026"]
}

test "a year with an apostrophe is no day, whatever else gives a year or a day" {
  lines =
    each("Annual report 2025\n|Mar'25|Dec'24", "2025\nMar ’25 Dec ’24", "Mar 29, '25 Dec 28, '24")
  expect guesses(lines.lines(), 2) == ["at Mar 2025", "at Dec 2024"]
}

test "a title's year to date doesn't lengthen a dated quarter" {
  title = each("Q3 and YTD 2025", "Acme Reports Third Quarter and Year-to-Date Results")
  lines = each("Three months ended September 30,\n2025 2024", "|Sep 30, 2025|Sep 30, 2024")
  expect guesses("{title}\n{lines}".lines(), 2) == ["at Sep 2025", "at Sep 2024"]
}

test "a sentence about growth doesn't make the columns under it into changes" {
  sentence = each(
    "Sales grew 8% and margins 5%.",
    "Sales grew 8 % in 2025.",
    "Strong growth in the third quarter",
  )
  expect guesses([sentence, "|Quarter ended Sep 30, 2025|Quarter ended Sep 30, 2024"], 2)
    == ["Jul–Sep 2025", "Jul–Sep 2024"]
}

test "a budget or a forecast isn't filled in as a result" {
  word = each("Budget", "Estimate", "Outlook", "Forecast")
  expect guesses(["|Q3 2025|Q4 2025 {word}"], 2) == ["Jul–Sep 2025", "?"]
  expect guesses(["|Q3 2025|Q4 2025", "|Actual|{word}"], 2) == ["Jul–Sep 2025", "?"]
  expect guesses(["Q3 2025 Q4 2025", "Actual {word}"], 2) == ["?", "?"]
  expect guesses([each("|{word}", "{word}"), "|FY26|FY27"], 2) == ["?", "?"]
}

test "bare years aren't put a year early by a title whose year ends in the next" {
  expect guesses(["Year ended January 3, 2026", "2025 2024"], 2) == ["Jan–Dec 2025", "Jan–Dec 2024"]
  expect guesses(["Fiscal year ended February 1, 2025", "2024 2023"], 2) == ["?", "?"]
}

test "a quarter beside the year to date isn't one heading over years that repeat" {
  expect guesses(["Third Quarter YTD", "2025 2024 2025 2024"], 4) == ["?", "?", "?", "?"]
  expect guesses(["Third Quarter YTD", "2025 2024"], 2) == ["Jan–Sep 2025", "Jan–Sep 2024"]
}

test "a year that's restated beside its original doesn't start the next heading" {
  upper = "|Year ended December 31,|Nine months ended September 30,"
  expect guesses([upper, "|2024 as reported|2024 restated|2023"], 3) == ["?", "?", "?"]
}

expect guesses(["|Company guidance|", "|FY26|FY27"], 2) == ["?", "?"]

test "a title's year to date and its date aren't two dated columns' headings" {
  columns = "3 months ended Sep 30, 2025 3 months ended Jun 30, 2025"
  expect guesses(["Interim report YTD 2025, 30 September 2025", columns], 2)
    == ["at Sep 2025", "at Jun 2025"]
}
