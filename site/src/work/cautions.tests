// A number that subtracts across a restatement takes all of it, and so it needs a caution.
import ../helpers/builders { item, month }
import ../helpers/exported { download_of, numbers_of }
import ../helpers/workspaces { define, saved }
import ../paste/numbers { Notation }
import ../rules/metrics
import ../rules/periods { Period }
import ./comparison { Cell, Options, Span }
import ./filings { Column, Filing, Row, Table }
import ./workspace { Company, Profile }

fn revenue(pastes: [Text]) -> List<Text> { numbers_of(saved(pastes), "Revenue") }

test "a quarter keeps its caution though the older filing restated something too" {
  pastes: List<Text> = [
    "$m\t9M 2024\nRevenue\t300",
    "$m\tQ3 2025\t9M 2025\t9M 2024\nRevenue\t100\t300\t280",
    "$m\tFY2025\tQ3 2025\nRevenue\t320\t80",
  ]
  expect revenue(pastes[each(0, 1)..]).has("Oct–Dec 2025: 20 derived, caution")
}

const reprinting: List<Text> = [
  "$m\tQ1 2024\tQ2 2024\nRevenue\t100\t100",
  "$m\t9M 2024\nRevenue\t300",
  "$m\tFY2024\tH1 2024\nRevenue\t320\t160",
  "$m\tH1 2025\tH1 2024\nRevenue\t170\t160",
]

test "printing a restated figure again takes no caution away, and brings none" {
  expect revenue(reprinting[..each(3, 4)])[1..4] == [
    "Apr–Jun 2024: 60 derived, caution",
    "Jul–Sep 2024: 140 derived, caution",
    "Oct–Dec 2024: 20 derived, caution",
  ]
  expect revenue(reprinting).last() == "Jul 2024–Jun 2025: 330 derived"
}

test "nor does it bring growth a caution" {
  pastes = reprinting[..2] + [
    "$m\tFY2024\tH1 2024\tQ1 2025\nRevenue\t320\t160\t50",
    "$m\tQ1 2026\tH1 2024\nRevenue\t60\t160",
  ]
  var work = saved(pastes)
  _ = define(edit work, "Growth", :growth(item("Revenue")))
  expect numbers_of(work, "Growth")
    == ["Jan–Mar 2025: -50 derived, caution", "Jan–Mar 2026: 20 derived"]
}

test "a restatement that rolls through a year's filings brings no caution" {
  (first, half) = each(
    ("Q1 2024\nRevenue\t90\t80", "H1 2024\nRevenue\t185\t160"),
    (
      "Q1 2024 as reported\tQ1 2024 restated\nRevenue\t90\t100\t80",
      "H1 2024 as reported\tH1 2024 restated\nRevenue\t185\t200\t160",
    ),
  )
  found = revenue([
    "$m\tQ1 2024\tH1 2024\nRevenue\t100\t200",
    "$m\tQ1 2025\t{first}",
    "$m\tH1 2025\t{half}",
  ])
  expect found.has("Apr–Jun 2024: 80 derived") and found.has("Apr–Jun 2025: 95 derived")
}

test "it hasn't rolled if the older filing still printed the figure as it was" {
  expect revenue([
    "$m\tQ1 2024\tH1 2024\nRevenue\t100\t200",
    "$m\tQ1 2025\tQ1 2024\tH1 2024\nRevenue\t90\t80\t200",
    "$m\tH1 2025\tH1 2024\nRevenue\t185\t160",
  ]).has("Apr–Jun 2025: 95 derived, caution")
}

test "a restatement that's printed again beside its original isn't another" {
  both = "FY2023 as reported\tFY2023 restated"
  name = each("Revenue", "Cash")
  var work = saved([
    "$m\tFY2023\tFY2022\n{name}\t400\t390",
    "$m\tFY2024\t{both}\n{name}\t500\t400\t380",
    "$m\tFY2025\t{both}\n{name}\t550\t400\t380",
  ])
  _ = define(edit work, "Growth", :growth(item(name)))
  expect numbers_of(work, "Growth").last()?.ends_with("Dec 2025: 10 derived") == true
}

test "nor does that make its filing one that a restatement rolls through" {
  both = "Q1 2024 as reported\tQ1 2024 restated"
  expect revenue([
    "$m\tQ1 2024\tFY2023\nRevenue\t100\t400",
    "$m\tQ1 2025\tQ1 2024\nRevenue\t90\t80",
    "$m\t9M 2025\t{both}\nRevenue\t300\t100\t80",
    "$m\tFY2025\tFY2023\nRevenue\t320\t350",
  ]).has("Oct–Dec 2025: 20 derived, caution")
}

test "growth has a caution on both sides of a balance that's restated beside its original" {
  var work = saved([
    "$m\tDec 31, 2023\tDec 31, 2024\nCash\t40\t50",
    "$m\tDec 31, 2025\nCash\t60",
    "$m\tMar 31, 2026\tDec 31, 2024 (restated)\tDec 31, 2024\nCash\t70\t48\t50",
  ])
  _ = define(edit work, "Growth", :growth(item("Cash")))
  rows = download_of(work).filter(it => it.value != "")
  expect rows.filter(it => it.item == "Cash" and it.notes != "").map(it => (it.summary(), it.notes))
    == [
      (
        "End of Dec 2024: 48 reported",
        "End of Dec 2024 was 50 in “Results to Dec 2024”, and is restated to 48 by “Results to Mar 2026”. End of Dec 2024 was 50 in “Results to Mar 2026”, and is restated to 48 by “Results to Mar 2026”.",
      ),
    ]
  expect numbers_of(work, "Growth")
    == ["End of Dec 2024: 20 derived, caution", "End of Dec 2025: 25 derived, caution"]
  expect rows.all(it => it.item != "Growth" or it.notes.ends_with("may compare different bases."))
}

// A figure for some quarters of 2025 or 2026. Few amounts are used, so that many are printed again.
type Quarter = Int where 1 <= it <= 4
data Printed { is_later_year: Bool, last: Quarter, count: Quarter, change: u8 }
type Report = List<Printed> where 1 <= it.size <= 3
type Reports = List<Report> where 2 <= it.size <= 6

fn Printed.end(self) -> Int {
  @last * 3 + if @is_later_year { 12 } else { 0 }
}

fn Printed.months(self) -> Int { min(@count, @last) * 3 }
fn Printed.amount(self) -> Int { @months() * 100 - Int(@change % 3) * 20 }

fn once_each(report: [Printed]) -> List<Printed> {
  Map.of(report, it => ((it.end(), it.months()), it)).values()
}

fn filing_of(id: Int, report: [Printed]) -> Filing {
  columns = report.map(it => Column { end: month(it.end()), months: it.months() })
  row = Row {
    name: "Sales",
    cells: report.map(it => "{it.amount()}"),
    metric: metrics.guess("Sales"),
  }

  tables: List<Table> = [Table { scale: :millions, columns, rows: [row] }]
  Filing { id, title: "F{id}", pasted: "", notation: Notation {}, tables }
}

fn filings_of(reports: [List<Printed>]) -> List<Filing> {
  List.filled_by(reports.size, at => filing_of(at, reports[at]))
}

// The eight quarters, or the trailing years that end with them. `filings` are oldest first.
fn cells_of(filings: [Filing], span: Span = :quarter) -> List<Cell> {
  company = Company { id: 1, profile: Profile {}, filings: filings.reversed() }
  columns = comparison.columns_of(List.filled_by(8, at => month(at * 3 + 3)))
  comparison.line(company, metrics.standard[0], columns, Options { span }).cells
}

// The last of these reports that has the year to date at this end, and its amount there.
fn last_printing(reports: [List<Printed>], end: Int) -> (Int, Int)? {
  at = try reports.find_last_where(report => report.any(it => it.end() == end))
  (at, (try reports[at].first_where(it => it.end() == end)).amount())
}

// For each figure that this report changes, the one that printed it last.
fn changed_by(reports: [List<Printed>], at: Int) -> List<Int> {
  reports[at].filter_map(it => {
    (printed_in, amount) = try last_printing(reports[..at], it.end())
    if amount == it.amount() { none } else { printed_in }
  })
}

test "a quarter of the year to date has a caution just when the rule gives it one" (
  drawn: Reports,
) {
  reports = drawn.map(report => once_each(report.map(it => Printed { ..it, count: 4 })))
  for index, cell in cells_of(filings_of(reports)) {
    if index % 4 == 0 { continue }
    (a, _) = last_printing(reports, index * 3) else continue
    (b, _) = last_printing(reports, index * 3 + 3) else continue
    older = min(a, b)
    between =
      List.filled_by((a - b).abs(), at => older + 1 + at).flat_map(at => changed_by(reports, at))
    has_rolled = not changed_by(reports, older).is_empty() and between.all(at => at < older)
    expect cell.has_caution() == (not between.is_empty() and not has_rolled)
  }
}

fn is_mixed(cell: Cell) -> Bool {
  cell.notes.any(note => note.text.contains("different bases"))
}

test "whatever is printed again unchanged, a number from other figures keeps its caution" (
  drawn: Reports,
) {
  reports = drawn.map(report => once_each(report))
  filings = filings_of(reports)
  series =
    Company { id: 1, profile: Profile {}, filings: filings.reversed() }.series(metrics.standard[0])
  span = each(Span.quarter, Span.trailing_year)
  before = cells_of(filings, span: span)
  for again in reports.flatten() {
    in_use = series.value(Period.ending(month(again.end()), again.months()), false)
    if in_use?.amount != i128(again.amount()) * 100_000_000 { continue }
    for at, after in cells_of(filings + [filing_of(9, [again])], span: span) {
      expect after.outcome().quantity() == before[at].outcome().quantity()
      if after.sources().all(it => it.filing != "F9") {
        expect is_mixed(after) == is_mixed(before[at])
      }
    }
  }
}
