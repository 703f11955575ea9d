fn rows_of(pasted: Str) -> List<List<Text>> {
  read(pasted).map(found => found.rows.map(row => "{row.name}={row.cells.join("|")}"))
}

test "the same table is read whatever separates its cells" {
  pasted = each(
    "\t2026\t2025\nNet sales\t1,234\t1,100\nNet income\t(56)\t7",
    "2026 2025\r\nNet sales $ 1,234 $ 1,100\r\nNet income (56 ) 7\r\n",
    "Item,2026,2025\nNet sales,\"1,234\",\"1,100\"\nNet income,(56),7",
    "| | 2026 | 2025 |\n|---|---|---|\n| Net sales | 1,234 | 1,100 |\n| Net income | (56) | 7 |",
    "\t2026\t\t2025\nNet sales\t$\t1,234\t\t\t$\t1,100\t\nNet income\t(56\t)\t\t7\t",
  )
  expect rows_of(pasted) == [["Net sales=1,234|1,100", "Net income=(56)|7"]]
  expect read(pasted)[0].columns.map(clue => clue.year) == [2026, 2025]
}

test "the commas in a PDF's numbers don't separate cells" {
  expect rows_of("FY26\nRevenue 1,234") == [["Revenue=1,234"]]
  expect rows_of("FY26 FY25\nRevenue 412,806 398,112") == [["Revenue=412,806|398,112"]]
}

test "an empty cell keeps its column, and a row that can't be lined up is named" {
  expect rows_of("\tQ1 26\tQ2 26\nRevenue\t\t5\nCash\t7\t") == [["Revenue=|5", "Cash=7|"]]
  expect read("Q1 26 Q2 26\nRevenue 4 5\nCash 7")[0].unplaced == ["Cash"]
}

test "a second statement gets its own columns, but a year in a row's name doesn't start one" {
  pasted = """
    Year ended June 30, 2026 2025
    Revenue 2025 2026
    Senior notes due 2031
    Interest 5 6
    June 30, 2026 March 31, 2026
    Cash 70 80
    (In millions of dollars, except per share data) 2025 2024
    Capex 1 2
    """
  expect rows_of(pasted) == [["Revenue=2025|2026", "Interest=5|6"], ["Cash=70|80"], ["Capex=1|2"]]
}

expect rows_of("FY26\nRevenue 5\nShare option plan 2020\nCosts 4") == [["Revenue=5", "Costs=4"]]

test "references to notes aren't figures" {
  pasted = each(
    "2026 2025\nNote £m £m\nRevenue 3 500 400\nEBIT 50 40",
    "\tNote\t2026\t2025\nRevenue\t3\t500\t400\nEBIT\t\t50\t40",
  )
  expect rows_of(pasted) == [["Revenue=500|400", "EBIT=50|40"]]
  expect read(pasted)[0].columns.map(clue => clue.year) == [2026, 2025]
  expect rows_of("Note 2026 2025\nRevenue 500 400\nEBIT 50 40")
    == [["Revenue=500|400", "EBIT=50|40"]]
}

test "the scale comes from the headings" {
  expect scales.for_money(["(In millions, except shares in thousands)"]) == [:millions]
  expect scales.for_money(["£’000 £’000"]) == [:thousands]
  expect scales.for_money(["9M 2026"]).is_empty()
}

const pieces: List<Text> = [
  "\n", "\t", " ", ",", "|", "\"", "$", ")", "%", "-", "/", "—", "1", "30", "2026", "1,234", "Q",
  "FY", "June", "Note", "months", "Revenue", "3", "+", "(", ".", "three", "third", "quarters",
  "cumulative", "million", "shares", "of", "in",
]

test "any text gives rows that fit their columns" (drawn: List<u8>) {
  for found in read(drawn.map(at => pieces[at % pieces.size]).join("")) {
    expect found.rows.all(row => row.cells.size == found.columns.size)
  }
}

test "dates that are broken over lines are put together" {
  between = each("\t\t", "\n")
  found = read("Three Months Ended\nJune 28,\n2025{between}June 29,\n2024\nSales\t$\t5\t$\t4")
  expect found[0].columns.map(clue => (clue.months, clue.day, clue.year))
    == [(3, 28, 2025), (3, 29, 2024)]
}

expect rows_of("2026 2025\nNet income.......$10 $(9)") == [["Net income=$10|$(9)"]]

test "tables with cells and tables from a PDF are all found in one paste" (have_cells: List<Bool>) {
  pasted = have_cells.map(has_cells => "Q3 2025\nRevenue{if has_cells { "\t" } else { " " }}500")
  expect rows_of(pasted.join("\n")).flatten() == List<Text>.filled(have_cells.size, "Revenue=500")
}

test "beside cells, a PDF's table is read, but not a title that ends in a number" {
  expect rows_of("\tQ3 2025\nRevenue\t5\nQ3 2025\nCash 7") == [["Revenue=5"], ["Cash=7"]]
  expect rows_of("October 2025\nExhibit 99.1\n\tQ3 2025\nRevenue\t5") == [["Revenue=5"]]
}

test "several quarters head a new table under any title, but not in a sentence" {
  (above, below) = ("Q3 2025\nRevenue 5", "Capex 7")
  expect rows_of("{above}\nConsolidated statement of cash flows Q1-Q3 2025\n{below}")
    == [["Revenue=5"], ["Capex=7"]]
  sentence =
    each("This includes costs that arose in Q1-Q2 2025.", "Three quarters of it is exported")
  expect rows_of("{above}\n{sentence}\n{below}") == [["Revenue=5", "Capex=7"]]
}

test "rows under a trailing year don't pass for the quarters above them" {
  (above, below) = ("Q3 2025\nRevenue 5", "Capex 7")
  expect rows_of("{above}\nTrailing twelve months\n{below}") == [["Revenue=5"], ["Capex=7"]]
  expect rows_of("{above}\nDue within twelve months\n{below}") == [["Revenue=5", "Capex=7"]]
}

test "the short year of a plain heading's last column isn't a figure" {
  name = each("Q4", "H1", "FY", "Fiscal")
  expect rows_of("{name} 25 {name} 24\nProfit for the year 12 11")
    == [["Profit for the year=12|11"]]
  expect rows_of("Q4 2025 Results\n{name} 25\nProfit for the year 12")
    == [["Profit for the year=12"]]
}

test "rows under another length, scale or restatement don't pass for those above" {
  (above, below) = ("$m Q3 2025\nRevenue 5", "Capex 7")
  between = each("Year to date", "Nine months", "(in thousands)", "As restated")
  expect rows_of("{above}\n{between}\n{below}") == [["Revenue=5"], ["Capex=7"]]
  expect rows_of("{above}\n{each("Cash flow, $m", "Profit for the year")}\n{below}")
    == [["Revenue=5", "Capex=7"]]
}

test "a row whose figures look like years far from the table's is no heading" {
  expect rows_of("Q3 2025\nSales 5000\nCost of sales 2010\nNet income 500")
    == [["Sales=5000", "Cost of sales=2010", "Net income=500"]]
  expect rows_of("Q3 2025\nSales 5000\nBalance sheet 2025\nCash 500")
    == [["Sales=5000"], ["Cash=500"]]
}

expect rows_of("Half year 2025\nUnder the Companies Act 2006\n2025 2024\nSales 5 4")
  == [["Sales=5|4"]]

expect rows_of("2025 2024 Change\nMar 29 Mar 30 %\nSales 5 4 25%") == [["Sales=5|4|25%"]]
