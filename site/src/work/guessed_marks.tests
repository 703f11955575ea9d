// Columns are drawn first, and then some are marked as changes or as pro forma.
import ../helpers/drafts { columns_of, laid_out, pasted }

type Quarter = Int where 1 <= it <= 4
type Year = Int where 2020 <= it <= 2029

data Column { quarter: Quarter, year: Year, is_marked: Bool }
type Columns = List<Column> where 1 <= it.size <= 4

fn Column.name(self) -> Text { "Q{@quarter} {@year}" }

fn Column.right(self) -> Text {
  months = ["Jan–Mar", "Apr–Jun", "Jul–Sep", "Oct–Dec"][@quarter - 1]
  if @is_marked { "unticked" } else { "{months} {@year}" }
}

const marks: List<Text> = [
  "vs", "vs.", "Versus", "Increase", "Decrease", "Change", "Increase over", "Decrease from",
  "Increase (decrease)", "% change vs", "Change on", "Percent change from", "Pro forma",
  "Pro-forma", "Proforma", "(pro forma)", "Pro Forma Combined",
]

type Place = before | after | above | below

// `plain` is what stands by a column that has no mark.
fn table(columns: [Column], mark: Str, place: Place, plain: Str) -> Text {
  words: List<Text> = columns.map(column => if column.is_marked { mark } else { plain })
  names = columns.map(Column.name)
  lines: List<List<Text>> = match place {
    :before => [List.filled_by(names.size, at => "{words[at]} {names[at]}")]
    :after => [List.filled_by(names.size, at => "{names[at]} {words[at]}")]
    :above => [words, names]
    :below => [names, words]
  }

  "{lines.map(line => "\t{line.join("\t")}\n").join("")}Sales{"\t500".repeat(columns.size)}"
}

test "with cells, the marked columns are unticked and the others get their periods" (
  columns: Columns,
  mark: u8,
  place: Place,
) {
  text = table(columns, marks[mark % marks.size], place, each("Actual", "Historical"))
  expect columns_of(text) == columns.map(Column.right)
}

test "however its cells are lost, a marked column is never filled in, nor another unticked" (
  columns: Columns,
  mark: u8,
  place: Place,
  plain: u8,
) {
  text = table(columns, marks[mark % marks.size], place, ["", "Actual", "Historical"][plain % 3])
  cornerless = text.trim_prefix("\t").replace("\n\t", "\n")
  filled = columns_of(each(laid_out(text, false), laid_out("$m{text}", false), cornerless))
  expect filled.size == columns.size
  for at, column in columns { expect filled[at] == column.right() or filled[at] == "?" }
}

test "a marked heading gets its share of the columns, as any other does" (
  drawn: Columns,
  mark: u8,
  is_first: Bool,
) {
  columns = Set.of(drawn.map(column => Column { ..column, is_marked: false })).keys()
  (names, results) = (columns.map(Column.name).join("\t"), columns.map(Column.right))
  (word, unticked) = (marks[mark % marks.size], List<Text>.filled(columns.size, "unticked"))
  figures = "\t500".repeat(columns.size)
  expect columns_of("\t{word}\n\t{names}\nSales{figures}") == unticked
  upper = if is_first { "{word}\tQuarter" } else { "Quarter\t{word}" }
  expect columns_of("\t{upper}\n\t{names}\t{names}\nSales{figures}{figures}")
    == if is_first { unticked + results } else { results + unticked }
}

const titles: List<Text> = [
  "Q3 2025 vs Q3 2024",
  "2025 versus 2024",
  "Sales increase",
  "Costs decrease in the quarter.",
  "Pro forma results",
  "Unaudited pro forma statement of operations",
  "Change in working capital",
  "Sales were €15 million vs €14 million",
  "Sales were MSEK 12 vs 10",
  "Sales increase in Q3 2025",
]

test "under a title or a sentence with such a word, the columns are read as they are alone" (
  drawn: Columns,
  title: u8,
  has_cells: Bool,
  is_indented: Bool,
) {
  columns = drawn.map(column => Column { ..column, is_marked: false })
  above = "{if is_indented { "\t" } else { "" }}{titles[title % titles.size]}"
  text = laid_out("{above}\n$m{table(columns, "", :after, "")}", has_cells)
  expect columns_of(text) == columns.map(Column.right)
}

test "such a word gives no scale, and doesn't make a row or its name into a heading" {
  word = each("Increase", "Decrease", "Pro forma", "Versus")
  for sentence in ["Sales were 15 €m, {word.lower_ascii()} 12 €m", "Sales were MSEK 12 {word} 10"] {
    expect pasted("{sentence}.\nQ3 2025\nSales 5").filing.tables.map(it => it.scale) == [none]
  }

  text = "Q3 2025\nSales 5\n{word} stocks 2010\n{word} debt due 2031\nCapex 7"
  expect pasted(text).filing.tables.map(it => it.rows.size) == [3]
}

test "a pro forma that wraps onto two lines still marks its column" (has_cells: Bool) {
  text = "\t\tPro\n\tActual\tForma\n\tQ3 2025\tQ3 2024\nSales\t5\t4"
  expect columns_of(laid_out(text, has_cells))
    == if has_cells { ["Jul–Sep 2025", "unticked"] } else { ["?", "?"] }
}

test "rows under a later line of marks don't pass for the results above" (has_cells: Bool) {
  line = each("Pro forma", "\tPro forma\tPro forma", "\tChange\tChange", "\t\tvs Q2")
  text = "\tQ3 2025\tQ3 2024\nSales\t5\t4\n{line}\nCapex\t7\t6"
  expect columns_of(laid_out(text, has_cells)).all(column => column is "?" | "unticked")
}

test "a line or a row that only speaks of a change leaves a table whole" {
  line =
    each("Increase (decrease) in:", "Changes in working capital", "Pro forma earnings per share")
  expect pasted("Q3 2025\nSales 5\n{line}\nIncrease 2010\nCapex 7").filing.tables
      .map(it => it.rows.size)
    == [3]
}

test "a line of changes is taken for wrapped headings only if there's a column of % for each" {
  rest = "Q3 2025 Q2 2025 %\nSales 5 4 25%"
  expect columns_of("Change\n{rest}") == ["Jul–Sep 2025", "Apr–Jun 2025", "unticked"]
  expect columns_of("Change Change\n{rest}") == ["?", "?", "unticked"]
}
