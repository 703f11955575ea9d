// A spreadsheet puts quote marks round a cell that has a line break.
import ../helpers/drafts { columns_of, pasted }
import ../helpers/exported { numbers_of }
import ../helpers/workspaces { saved }

fn with_headings(first: Str, second: Str) -> Text {
  text = """
    $m\t"{first}"\t"{second}"
    Revenue\t500\t400
    "Net cash provided by
    operating activities"\t70\t60
    """
  text.replace("\t", each("\t", ",", ";")).replace("\n", each("\n", "\r\n"))
}

test "a heading or a name with a line break is one cell" {
  work = saved([with_headings("Q3\n2025", "Q3\n2024")])
  expect numbers_of(work, "Revenue") == ["Jul–Sep 2024: 400 reported", "Jul–Sep 2025: 500 reported"]
  expect numbers_of(work, "Operating cash flow")
    == ["Jul–Sep 2024: 60 reported", "Jul–Sep 2025: 70 reported"]
}

test "so is a length above its date" {
  text = with_headings("Six months ended\nJune 30, 2025", "Year ended\nDecember 31, 2024")
  expect columns_of(text) == ["Jan–Jun 2025", "Jan–Dec 2024"]
  expect pasted(text).profile.year_end == 12
}

test "a quoted cell is one cell beside spaces or a stray mark, and at the start of a file" {
  text = each(
    "$m, \"Q3\n2025\", \"Q3\n2024\" \n\"Net \n\nsales\", \"1,500\", 400",
    "\u{feff}\"In\nmillions\",Q3 2025,Q3 2024\n\"Net\rsales\",\"1,500\",400",
    "$m,Q3 2025,Q3 2024\n\"Net\nsales\",\"1,500\",12\" pipes",
  )
  row = pasted(text).filing.rows()[0]
  expect (row.name, row.cells[0]) == ("Net sales", "1,500")
  expect columns_of(text) == ["Jul–Sep 2025", "Jul–Sep 2024"]
}

test "a stray quote mark swallows no rows" {
  text = each(
    "\"Sales\t500\t400\nEBIT\t50\t40\nCash\t5\t4",
    "\"Sales\t500\t400\nEBIT\t50\t40\nPipes 12\"\t5\t4",
    "\"We grew\nSales\t500\t400\nEBIT\t50\t40\nCash\t5\t4\nthis year\", she said",
    "Sales\t500\t\"\nEBIT\t50\t\"\nCash\t5\t4",
    "Sales\t500\t\"\n\"\t50\t40\nCash\t5\t4",
  )
  rows = pasted("$m\tQ3 2025\tQ3 2024\n{text}".replace("\t", each("\t", ",", ", "))).filing.rows()
  expect rows.map(row => row.cells[0]) == ["500", "50", "5"]
}

// Each has a line or two of headings, with "|" between its cells.
const headings: List<Text> = [
  "$m|Q3 2025|Q3 2024",
  "USD millions|FY 25|FY 24",
  "(in millions, except per share)|Six months ended June 30, 2025|Year ended December 31, 2024",
  "EUR 1,000|13 weeks ended 29 June 2025|13 weeks ended 30 June 2024",
  "Income statement, page 12 of 40||\n£m|Q1 25 as reported|Q1 25 as restated",
  "|Three months ended June 30,|\nIn thousands|2025|2024",
  "$m|Three months ended June 30,|Six months ended June 30,\n|2025|2025",
]

const names: List<Text> = [
  "Revenue",
  "Net income (1)",
  "Covid 19 costs",
  "Senior notes due 2031",
  "Common stock, 1,000 shares",
  "Purchases of property, plant and equipment",
  "Sales of 12\" pipes",
  "Cash and cash equivalents at December 31, 2025",
  "Net Cash Provided By Operating Activities",
]

type Separator = tab | comma | semicolon
type Rows = List<u8> where 1 <= it.size <= 4

// `breaks` says which of the sheet's spaces are line breaks.
data Sheet { heading: u8, rows: Rows, separator: Separator, has_crlf: Bool, breaks: [Bool; 16] }

fn Sheet.cells(self) -> List<List<Text>> {
  headings[@heading % headings.size].lines().map(line => line.split_text("|").map(it => "{it}"))
    + @rows.map(at => [names[at % names.size], "1,{100 + Int(at)}", "(25)"])
}

// As a spreadsheet writes it.
fn Sheet.text(self, is_broken: Bool) -> Text {
  separator = ["\t", ",", ";"][Int(@separator)]
  var spaces = 0
  lines = @cells().map(
    cells => cells
      .map(cell => {
        var text = ""
        for char in cell.chars {
          if char == ' ' { spaces += 1 }
          text.push_char(
            if char == ' ' and is_broken and @breaks[spaces % 16] { '\n' } else { char }
          )
        }

        needs_quotes = text.has('\n') or text.has('"') or text.contains(separator)
        if needs_quotes { "\"{text.replace("\"", "\"\"")}\"" } else { text }
      })
      .join(separator)
  )

  lines.join(if @has_crlf { "\r\n" } else { "\n" })
}

test "a line break inside a cell never changes what's read" (sheet: Sheet) {
  (broken, whole) = (pasted(sheet.text(true)), pasted(sheet.text(false)))
  expect broken.filing.tables == whole.filing.tables
  expect broken.profile == whole.profile and broken.filing.notation == whole.filing.notation
}

// It goes at the start or the end of a row's name, or at the end of its line.
data Stray { row: u8, place: u8 }
type Strays = List<Stray> where 1 <= it.size <= 3

test "wherever quote marks stray among the rows, each row keeps its line" (strays: Strays) {
  separator = each("\t", ",", ", ", ";", " ")
  var lines = List.filled_by(4, at => ["Line {Char(u8('A') + u8(at))}", "50{at}", "7", "8"])
  for stray in strays {
    edit cells = lines[stray.row % 4]
    match stray.place % 3 {
      0 => cells[0] = "\"{cells[0].trim_prefix("\"")}"
      1 => cells[0] = "{cells[0].trim_suffix("\"")}\""
      else => cells[3] = if separator == " " { "8\n\"" } else { "\"" }
    }
  }

  text =
    (["$m|2025|2024|2023".replace("|", separator)] + lines.map(it => it.join(separator))).join("\n")
  found = pasted(text).filing.rows()
  for at, cells in lines {
    // A line that's in quote marks from end to end is one cell.
    is_one_cell = cells[0].starts_with("\"") and not cells[0].ends_with("\"") and cells[3] == "\""
    expect is_one_cell or found.any(row => row.cells[0] == "50{at}")
  }
}
