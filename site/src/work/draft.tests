import ../helpers/builders { month }
import ../helpers/drafts { items_of, pasted }
import ../rules/metrics

test "a paste suggests the year end, the currency, the notation and the line items" {
  draft = pasted(
    "EUR millions\nNine months ended 31 December 2025\nSales 1.200,5\nOther 4,5\nTotal revenue 1.205,0"
  )
  expect draft.profile == Profile { name: "Acme", year_end: 3, currency: "EUR" }
  expect draft.filing.notation.has_decimal_comma
  expect items_of(draft) == ["-", "-", "Revenue"]
  expect draft.finished().1.title == "Results to Dec 2025"
}

test "a new year end moves the guessed periods, but not a corrected one" {
  var draft = pasted("Q1 FY26 Q2 FY26\nSales 1 2")
  draft.filing.tables[0].columns[1].end = month(10)
  draft.set_year_end(3)
  expect draft.filing.tables[0].columns.map(column => column.end) == [month(6), month(10)]
}

test "mending a figure in the text keeps the corrections" {
  var draft = pasted("FY25\nSales 1\nTakings 2")
  draft.filing.tables[0].scale = :billions
  draft.filing.tables[0].map_row(1, metrics.guess("Revenue"))
  draft.paste("FY25\nCash 9\nSales 1\nTakings 25")
  expect items_of(draft) == ["Cash", "-", "Revenue"]
  expect draft.filing.tables[0].scale == :billions
}

test "a company's row names are remembered" {
  var first = pasted("FY25\nSales 1\nTakings 2")
  first.filing.tables[0].map_row(1, metrics.guess("Revenue"))
  var second = pasted("FY26\nSales 3\nTakings 4")
  second.choose_company(Company { id: 1, profile: Profile {}, filings: [first.filing] })
  expect items_of(second) == ["-", "Revenue"]
}

test "a typed end needs a month and a year" {
  expect typed_end(each("jun 2025", "2025-06", "30/6/25", "Jun 25")) == month(6)
  expect typed_end(each("", "June", "2025", "soon")) is none
}

test "neither percentages nor a second total take a line item" {
  expect items_of(pasted("FY25\nSales 9\nTotal sales 100%")) == ["Revenue", "-"]
  expect items_of(pasted("FY25\nTotal sales 9\nTotal sales 4")) == ["Revenue", "-"]
}

// Opens a filing that was saved with one table, in thousands, for July to September.
fn reopened(text: Str, rows: [Row]) -> Draft {
  table = Table { scale: :thousands, columns: [Column { end: month(9), months: 3 }], rows }
  filing = Filing { id: 2, title: "Old", pasted: text, notation: Notation {}, tables: [table] }
  Draft.of(Company { id: 1, profile: Profile {}, filings: [filing] }, filing)
}

fn saved_row(name: Str, cell: Str) -> Row {
  Row { name, cells: [cell], metric: metrics.guess(name) }
}

fn confirmed(draft: Draft) -> List<Text> {
  filing = draft.finished().1
  metrics.standard
    .flat_map(metric => filing.readings(metric, 0))
    .map(
      it => "{it.source.row}, {it.source.scale.name}, {it.months else 0} to {periods.month_text(it.end)}"
    )
}

test "a saved filing keeps its scale and periods, however its text is read now" {
  heading = each(
    "shares in Thousands, $ in Millions\tQ1-Q3 2025",
    "shares in Thousands\tQ3 2025 cumulative",
    "($ in thousands) ($ in millions)\tQ1+Q3 2025",
    "Stockholm, 23 October 2025\n$m\tQ3 2024",
    "Results for the quarter ended October 27, 2024\n$m\tQ3 FY25",
    "Q4 and FY 2025 Highlights\n$m\tFY2025",
    "$m\tLTM\n\tQ3 2025",
    "$m\tLTM 2025",
    "$m\tPro forma Q3 2025",
    "$m\t04/05/2025",
    "$m\t\"Q1\n2024\"",
    "Q1 2026 results\n$m\tDec 31",
    "Quarter ended\nYear ended\n$m\t30.09.2025",
    "$m\tDecember 29, 2024 to March 29, 2025",
    "Results for the year ended 30 June 2025\n$m\tQ3 2025",
  )
  between = each(
    "",
    "$bn\tFY2024\n",
    "Trailing twelve months\n",
    "(in dollars)\n",
    "Cash flows for the year ended June 30, 2025\n",
  )
  text = "{heading}\nSales\t5\n{between}Revenue\t7\nEBIT\t2"
  var draft = reopened(text, [
    saved_row("Sales", "5"),
    Row { ..saved_row("Revenue", "7"), metric: none },
    saved_row("EBIT", "2"),
  ])
  expected: List<Text> = ["Sales, thousands, 3 to Sep 2025", "EBIT, thousands, 3 to Sep 2025"]
  expect confirmed(draft) == expected
  for mended in ["{text}1", "{text}12"] {
    draft.paste(mended)
    expect confirmed(draft) == expected
  }
}

test "a saved filing keeps the periods of columns that are now shared otherwise, or left open" {
  years = each("2023 2024 2025", "2024 2023 2024")
  text = "Year Ended December 31, Nine Months Ended September 30,\n{years}\nSales 1 2 3"
  columns = List.filled_by(3, at => Column { end: month(12) - 12 * at, months: 12 })
  rows = [Row { ..saved_row("Sales", "1"), cells: ["1", "2", "3"] }]
  tables = [Table { scale: :millions, columns, rows }]
  filing = Filing { id: 2, title: "Old", pasted: text, notation: Notation {}, tables }
  var draft = Draft.of(Company { id: 1, profile: Profile {}, filings: [filing] }, filing)
  expect draft.finished().1 == filing
  draft.paste("{text}0")
  expect draft.finished().1.tables[0].columns == columns
}

test "pasting another table above keeps the corrections" {
  text = "$m Q3 2025\nTakings 2"
  var draft = pasted(text)
  draft.filing.tables[0].scale = :thousands
  draft.filing.tables[0].map_row(0, metrics.guess("Revenue"))
  draft.paste("$m FY24\nCapex 4\n{text}")
  expect confirmed(draft)
    == ["Takings, thousands, 3 to Sep 2025", "Capex, millions, 12 to Dec 2024"]
}

test "a line item stays with the second of two rows that share a name" {
  var draft = pasted("FY25\nTotal 5\nTotal 6")
  draft.filing.tables[0].map_row(1, metrics.guess("Revenue"))
  draft.paste("FY25\n{each("Other 1\nTotal 5", "Other 1\nOther 2")}\nTotal 6")
  expect items_of(draft) == ["-", "-", "Revenue"]
}

fn next_filing(earlier: [Draft], text: Str) -> Draft {
  var draft = pasted(text)
  filings = earlier.map(it => it.filing).reversed()
  draft.choose_company(Company { id: 1, profile: Profile {}, filings })
  draft
}

test "a balance that's remembered doesn't take the cash flow statement's row of that name" {
  (sheet, flows) = ("30 June 2025\nInventories 500\n", "H1 2025\nInventories (50)\n")
  var first = pasted(sheet + each("", flows))
  first.filing.tables[0].map_row(0, metrics.Metric { name: "Inventories", kind: :balance })
  expect items_of(next_filing([first], sheet + flows)) == ["Inventories", "-"]
  expect items_of(next_filing([first], flows + sheet)) == ["-", "Inventories"]
  expect items_of(next_filing([first], flows)) == ["-"]
}

test "the second of two rows that share a name is remembered, and not the first" {
  text = "FY25\nRetail\nRevenue 5\nGroup\nRevenue 9"
  var first = pasted(text)
  first.filing.tables[0].map_row(1, metrics.guess("Revenue"))
  expect items_of(next_filing([first], text)) == ["-", "Revenue"]
  expect items_of(next_filing([first], "FY26\nRevenue 9")) == ["Revenue"]
  expect items_of(next_filing([first], "FY26\nRevenue 2\nRevenue 3\nRevenue 5")) == ["-", "-", "-"]
}

test "the row that last had a line item keeps it" {
  text = "FY25\nSales 1\nTakings 2"
  var second = pasted(text)
  second.filing.tables[0].map_row(1, metrics.guess("Revenue"))
  expect items_of(next_filing([pasted(text), second], text)) == ["-", "Revenue"]
}

test "a saved filing gains no figure from a minus that wasn't read, until it's edited" {
  text = "(in thousands)\tQ3 2025\nSales\t5\nEBIT\t\u{2011}2"
  var draft = reopened(text, [saved_row("Sales", "5"), saved_row("EBIT", "\u{2011}2")])
  expect confirmed(draft) == ["Sales, thousands, 3 to Sep 2025"]
  draft.paste("{text}0")
  expect confirmed(draft) == ["Sales, thousands, 3 to Sep 2025", "EBIT, thousands, 3 to Sep 2025"]
}

test "a saved filing keeps the names and line items of rows that are now read whole" {
  (wrapped, name) = each(
    ("Net cash provided by\noperating activities", "operating activities"),
    ("\"Net cash provided by\noperating activities\"", "operating activities\""),
    ("Effect of changes on\ncash", "cash"),
    ("Cash at end of\n", "(no name)"),
  )
  between = each("", "$bn\tFY2024\n")
  text = "$m\tQ3 2025\n{wrapped}\t5\n{wrapped}\t5\n{between}{wrapped}\t7"
  rows: List<Row> = [
    Row { name, cells: ["5"], metric: none },
    Row { name, cells: ["5"], metric: metrics.guess("EBIT") },
    Row { name, cells: ["7"], metric: metrics.guess("Sales") },
  ]
  var draft = reopened(text, rows)
  expect draft.finished().1.rows() == rows
  for mended in ["{text}1", "{text}12"] {
    draft.paste(mended)
    expect draft.filing.rows().map(row => (row.name, row.metric))
      == rows.map(row => (row.name, row.metric))
    expect confirmed(draft)
      == ["{name}, thousands, 3 to Sep 2025", "{name}, thousands, 3 to Sep 2025"]
  }
}
