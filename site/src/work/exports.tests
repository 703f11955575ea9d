// A company's real results are drawn first. Its filings are written from those and pasted, and the
// CSV is read back, so the right answer is known without any of the page's arithmetic.
import time

import ../helpers/exported { Exported, download_of, in_copy }
import ../helpers/workspaces { next_draft, save }
import ../rules/periods

// Quarters count from the start of FY24, so 5 is Q1 FY25.
type Quarter = Int where 1 <= it <= 8

// In millions. `cash` is at each quarter's end.
data Results { sales: [i16; 8], cash: [u16; 8] }

type Layout = quarter | to_date | both
data Report { last: Quarter, layout: Layout, has_year_before: Bool, scale: Scale }
type Reports = List<Report> where 1 <= it.size <= 6

// Each column runs from the end of one quarter to the end of another.
fn Report.columns(self) -> List<(Int, Int)> {
  var found = List<(Int, Int)>()
  start = (@last - 1) / 4 * 4
  if @layout != :to_date { found.push((@last - 1, @last)) }
  if @layout != :quarter and not found.has((start, @last)) { found.push((start, @last)) }
  if @has_year_before and @last > 4 { found += found.map(((from, to)) => (from - 4, to - 4)) }
  found
}

fn heading(from: Int, to: Int) -> Text {
  part: Text = match to - from {
    1 => "Q{from % 4 + 1} "
    2 => "H1 "
    3 => "9M "
    else => ""
  }

  "{part}FY{2024 + from / 4}"
}

fn Results.sales_in(self, from: Int, to: Int) -> Int { @sales[from..to].sum(it => Int(it)) }

fn printed(millions: Int, scale: Scale) -> Text {
  size = millions.abs()
  digits = match scale {
    :units => (size * 1_000_000).with_commas()
    :thousands => (size * 1_000).with_commas()
    :millions => size.with_commas()
    :billions => "{size / 1_000}.{(size % 1_000).zero_pad(3)}"
  }

  if millions < 0 { "({digits})" } else { digits }
}

fn Report.text(self, results: Results) -> Text {
  columns = @columns()
  lines: List<List<Text>> = [
    ["$ in {@scale.name}"] + columns.map(((from, to)) => heading(from, to)),
    ["Sales"] + columns.map(((from, to)) => printed(results.sales_in(from, to), @scale)),
    ["Cash"] + columns.map(((_, to)) => printed(results.cash[to - 1], @scale)),
  ]
  lines.map(cells => cells.join("\t")).join("\n")
}

// The page reads no scale from "in units", so that one is chosen by hand.
fn confirmed(reports: [(Report, Results)], year_end: time.Month) -> Workspace {
  var work = Workspace {}
  for (report, results) in reports {
    var draft = next_draft(work, report.text(results))
    draft.set_year_end(year_end)
    if report.scale == :units { draft.filing.tables[0].scale = :units }
    save(edit work, draft)
  }

  work
}

// The value and the label of each exported number, by its measure and its calendar quarter.
type Numbers = Map<(Text, Text), (Text, Text)>

fn numbers_in(work: Workspace, may_estimate: Bool = false) -> Numbers {
  rows = download_of(work, options: Options { may_estimate })
  Map.of(
    rows.filter(row => row.value != ""),
    row => ((row.measure, row.column), (row.value, row.label)),
  )
}

// It's the one that has the middle month of the company's quarter.
fn calendar_quarter(quarter: Int, year_end: time.Month) -> Text {
  middle = 2023 * 12 + year_end + quarter * 3 - 2
  "Q{middle % 12 / 3 + 1} {middle / 12}"
}

// Whether some chain of columns leads from one quarter's end to the other.
fn is_linked(columns: [(Int, Int)], from: Int, to: Int) -> Bool {
  var reached = Set.of([from])
  for _ in columns {
    for (a, b) in columns {
      if reached.has(a) { _ = reached.add(b) }
      if reached.has(b) { _ = reached.add(a) }
    }
  }

  reached.has(to)
}

test "the export has every number that the filings determine, and no other" (
  results: Results,
  reports: Reports,
  year_end: time.Month,
) {
  columns = reports.flat_map(Report.columns)
  var expected: Numbers = Map()
  for to in 1..=8 {
    quarter = calendar_quarter(to, year_end)
    if columns.any(column => column.1 == to) {
      expected[("Balance", quarter)] = ("{results.cash[to - 1]}", "reported")
    }

    for (name, from) in [("Quarter", to - 1), ("Trailing 12 months", to - 4)] {
      if not is_linked(columns, from, to) { continue }
      label = if columns.has((from, to)) { "reported" } else { "derived" }
      expected[(name, quarter)] = ("{results.sales_in(from, to)}", label)
    }
  }

  work = confirmed(reports.map(report => (report, results)), year_end)
  expect numbers_in(work) == expected

  // Estimating only fills gaps, and says so.
  var estimated = numbers_in(work, may_estimate: true)
  estimated.retain((_, number) => number.1 != "estimated")
  expect estimated == expected
}

type Millions = Decimal(8)

test "with estimates, the exported quarters add up to every printed period" (
  results: Results,
  reports: Reports,
  year_end: time.Month,
) {
  numbers =
    numbers_in(confirmed(reports.map(report => (report, results)), year_end), may_estimate: true)
  for (from, to) in reports.flat_map(Report.columns) {
    quarters = List.filled_by(to - from, at => calendar_quarter(from + at + 1, year_end))
    values =
      quarters.filter_map(quarter => Millions.read((try numbers.get(("Quarter", quarter))).0))
    expect values.size == to - from
      and values.sum(value => value.units) == results.sales_in(from, to) * 100_000_000
  }
}

type Filings = List<(Report, Results)> where it.size <= 5

test "what the latest filing prints is exported, whatever the others say and whenever it's pasted" (
  older: Filings,
  latest: (Report, Results),
  turn: u8,
  year_end: time.Month,
) {
  (report, results) = latest
  var reports = older.filter(it => it.0.last < report.last)
  reports.insert(turn % (reports.size + 1), latest)
  numbers = numbers_in(confirmed(reports, year_end))
  for (from, to) in report.columns() {
    quarter = calendar_quarter(to, year_end)
    expect numbers.get(("Balance", quarter)) == ("{results.cash[to - 1]}", "reported")
    if to - from == 1 {
      expect numbers.get(("Quarter", quarter)) == ("{results.sales_in(from, to)}", "reported")
    }
  }
}

test "a number and its arithmetic are exported in the scale that their unit names" {
  (scale, named, value, arithmetic) = each(
    (
      Scale.units,
      "USD units",
      "-250000000",
      "1,250,000,000 (H1 FY24) − 1,500,000,000 (Q1 FY24) = −250,000,000",
    ),
    (
      :thousands,
      "USD thousands",
      "-250000",
      "1,250,000 (H1 FY24) − 1,500,000 (Q1 FY24) = −250,000",
    ),
    (:billions, "USD billions", "-0.25", "1.25 (H1 FY24) − 1.5 (Q1 FY24) = −0.25"),
  )
  results = Results { sales: [1500, -250, 0, 0, 0, 0, 0, 0], cash: [0; 8] }
  first = Report { last: 1, layout: :to_date, has_year_before: false, scale: :thousands }
  work = confirmed([(first, results), (Report { ..first, last: 2, scale: :billions }, results)], 12)
  row = download_of(work, options: Options { scale })[1]
  expect (row.column, row.unit, row.value, row.arithmetic) == ("Q2 2024", named, value, arithmetic)

  columns = comparison.columns_of(comparison.quarters_of(work))
  revenue = work.metrics()[0]
  line = comparison.line(work.companies[0], revenue, columns, Options { scale })
  copied = in_copy(side_by_side([line], columns, :item(revenue), Options { scale }), "Acme")[1]
  expect (copied.unit, copied.value) == (named, value)
}

test "the copy has a total just when the filings determine its months, and it's what was earned" (
  results: Results,
  reports: Reports,
  year_end: time.Month,
  may_estimate: Bool,
) {
  columns = reports.flat_map(Report.columns)
  work = confirmed(reports.map(report => (report, results)), year_end)
  (revenue, options) = (comparison.subjects(work)[0], Options { may_estimate })
  for to in 1..=8 {
    for from in 0..to {
      quarters = List.filled_by(
        to - from,
        at => periods.nearest_quarter(periods.month_of(2023, year_end) + (from + at + 1) * 3),
      )
      shown = revenue.columns(quarters, :quarter)
      rows =
        side_by_side([revenue.line(work.companies[0], shown, options)], shown, revenue, options)
      Exported { value, label, .. } = in_copy(rows, "Acme")[to - from]
      if is_linked(columns, from, to) {
        expect value == "{results.sales_in(from, to)}"
        expect label == if columns.has((from, to)) { "reported" } else { "derived" }
      } else if may_estimate and every at in from..to { columns.any(it => it.0 <= at < it.1) } {
        expect value != "" and label == "estimated"
      } else {
        expect value == "" and label == "not determined"
      }
    }
  }
}
