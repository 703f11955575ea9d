import ../helpers/builders { month }
import ./example

fn year_2025(company: Int, name: Str, options: Options = Options {}) -> Line {
  metric = metrics.guess(name) else panic("it's a standard name")
  line(example.work.companies[company], metric, columns_of([3, 6, 9, 12].map(month)), options)
}

fn texts(found: Line) -> List<Text> {
  found.cells.map(cell => if cell.outcome() is :number(it, status) {
    "{it.full(:millions)} {status.letter}"
  } else {
    ""
  })
}

test "the quarters run from the first filing's start to the last one's end" {
  names = quarters_of(example.work).map(periods.quarter_name)
  expect (names[0], names.last(), names.size) == ("Q1 2024", "Q3 2026", 11)
  expect quarters_of(Workspace {}).is_empty()
}

test "half years give trailing totals twice a year" {
  expect texts(year_2025(1, "Net income")) == ["", "", "", ""]
  expect texts(year_2025(1, "Net income", options: Options { span: :trailing_year }))
    == ["77.7 R", "", "82.1 D", ""]
}

test "a January year end gives its nearest quarters, and calendar ones only as estimates" {
  expect texts(year_2025(2, "Revenue")) == ["538 R", "590 D", "577 D", "748 D"]
  exact = Options { alignment: :calendar }
  expect texts(year_2025(2, "Revenue", options: exact)) == ["", "", "", ""]

  // A third of 538 and two thirds of 590.
  expect texts(year_2025(2, "Revenue", options: Options { ..exact, may_estimate: true }))[1]
    == "573 E"
}

test "a restatement is noted, and a quarter that straddles it gets a caution" {
  alder = year_2025(0, "Revenue")
  expect texts(alder) == ["398.112 D", "431.56 R", "464.543 R", "536.806 D"]
  expect alder.cells.map(cell => (cell.notes.size, cell.has_caution()))
    == [(0, false), (0, false), (1, false), (2, true)]
  expect alder.cells[2].notes[0].text
    == "Q3 FY25 was 472.943 in “10-Q, September 2025”, and is restated to 464.543 by “10-Q, September 2026”."
}
