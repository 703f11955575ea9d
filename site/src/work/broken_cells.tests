// A spreadsheet puts quote marks round a cell that has a line break.
import ./filled { columns_of }
import ./guessed_titles { pasted }
import ./saving { numbers, saved }

fn with_headings(first: Str, second: Str) -> Text {
  text = """
    $m\t"{first}"\t"{second}"
    Revenue\t500\t400
    "Net cash provided by
    operating activities"\t70\t60
    """
  text.replace("\t", each("\t", ",", ";")).replace("\n", each("\n", "\r\n"))
}

test "a heading or a name with a line break is one cell" {
  work = saved([with_headings("Q3\n2025", "Q3\n2024")])
  expect numbers(work, "Revenue") == ["Jul–Sep 2024: 400 reported", "Jul–Sep 2025: 500 reported"]
  expect numbers(work, "Operating cash flow")
    == ["Jul–Sep 2024: 60 reported", "Jul–Sep 2025: 70 reported"]
}

test "so is a length above its date" {
  text = with_headings("Six months ended\nJune 30, 2025", "Year ended\nDecember 31, 2024")
  expect columns_of(text) == ["Jan–Jun 2025", "Jan–Dec 2024"]
  expect pasted(text).profile.year_end == 12
}

test "a stray quote mark swallows no rows" {
  text = each(
    "\"Sales\t500\t400\nEBIT\t50\t40\nCash\t5\t4",
    "\"Sales\t500\t400\nEBIT\t50\t40\nPipes 12\"\t5\t4",
    "\"We grew\nSales\t500\t400\nEBIT\t50\t40\nCash\t5\t4\nthis year\", she said",
    "Sales\t500\t\"\nEBIT\t50\t\"\nCash\t5\t4",
    "Sales\t500\t\"\n\"\t50\t40\nCash\t5\t4",
  )
  rows = pasted("$m\tQ3 2025\tQ3 2024\n{text}".replace("\t", each("\t", ",", ", "))).filing.rows()
  expect rows.map(row => row.cells[0]) == ["500", "50", "5"]
}
