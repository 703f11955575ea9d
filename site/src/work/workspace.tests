import json

import ../paste/numbers { Notation }
import ../rules/amounts { Scale }
import ../helpers/builders { item, month, span }
import ./filings { Column, Row, Table }

fn named(name: Str) -> Metric { metrics.guess(name) else panic("it's a standard name") }

fn filing(title: Str, row: Str, scale: Scale, cells: [(Column, Str)]) -> Filing {
  rows: List<Row> = [Row { name: row, cells: cells.map(cell => "{cell.1}"), metric: named(row) }]
  tables: List<Table> = [Table { scale, columns: cells.map(cell => cell.0), rows }]
  Filing { id: unsaved, title, pasted: "", notation: Notation {}, tables }
}

fn to_date(months: Int) -> Column { Column { end: month(months), months } }

fn company_with(added: [Filing]) -> Company {
  var work = Workspace {}
  var id: Int? = none
  for each in added { id = work.save(id, Profile {}, each) }
  work.companies[0]
}

fn millions(company: Company, row: Str, period: Period) -> Text? {
  amounts.exact((try company.series(named(row)).value(period, false)).amount, :millions)
}

test "thousands are taken from millions, and spending is positive however it's printed" {
  company = company_with([
    filing("Q1", "Capex", :thousands, [(to_date(3), "(1,250)")]),
    filing("H1", "Capex", :millions, [(to_date(6), "3.5")]),
  ])
  expect millions(company, "Capex", span(3, 6)) == "2.25"
}

test "cash in year-to-date columns isn't subtracted" {
  company =
    company_with([filing("H1", "Cash", :millions, [(to_date(3), "40"), (to_date(6), "45")])])
  expect millions(company, "Cash", span(3, 6)) == "45"
}

test "filings fall into order of their dates, and an amendment goes above its original" {
  company = company_with([
    filing("H1", "Sales", :millions, [(to_date(6), "20"), (to_date(3), "9")]),
    filing("Q1", "Sales", :millions, [(to_date(3), "10")]),
    filing("H1/A", "Sales", :millions, [(to_date(6), "22")]),
  ])
  expect company.filings.map(it => it.title) == ["H1/A", "H1", "Q1"]
  expect millions(company, "Sales", span(3, 6)) == "13"
}

test "a restated column beats the original beside it, and an unused one is left out" {
  cells = [
    (Column { ..to_date(3), is_used: false }, "7"),
    (to_date(3), "10"),
    (Column { ..to_date(3), is_restated: true }, "8"),
  ]
  expect millions(company_with([filing("Q1/A", "Sales", :millions, cells)]), "Sales", span(0, 3))
    == "8"
}

test "a restated table beats the original in the same filing, whichever comes first" {
  row = each("Sales", "Cash")
  original = filing("10-Q/A", row, :millions, [(to_date(3), "10")])
  restated = filing("", row, :millions, [(Column { ..to_date(3), is_restated: true }, "8")])
  tables = each(original.tables + restated.tables, restated.tables + original.tables)
  expect millions(company_with([Filing { ..original, tables }]), row, span(0, 3)) == "8"
}

type Months = Int where 1 <= it <= 4

test "filings are in order of their dates, and of two with one date the later pasted is higher" (
  lengths: List<Months>,
) {
  if lengths.is_empty() { return }
  added = List.filled_by(lengths.size, at => filing("{at}", "Sales", :millions, [
    (to_date(lengths[at] * 3), "{at}"),
  ]))
  var expected = List<Text>()
  for length in reverse 1..=4 {
    for at in reverse 0..lengths.size {
      if lengths[at] == length { expected.push("{at}") }
    }
  }

  company = company_with(added)
  expect company.filings.map(it => it.title) == expected
  for length in lengths {
    expect millions(company, "Sales", span(0, length * 3))
      == "{lengths.find_last_where(it => it == length) else -1}"
  }
}

test "an edited filing keeps the place that it was dragged to, until its dates change" {
  var work = Workspace {}
  id = work.save(none, Profile {}, filing("Q1", "Sales", :millions, [(to_date(3), "10")]))
  _ = work.save(id, Profile {}, filing("9M", "Sales", :millions, [(to_date(9), "30")]))
  work.companies[0].filings.reverse()
  var edited = Filing { ..work.companies[0].filings[0], title: "Mended" }
  _ = work.save(id, Profile {}, edited)
  expect work.companies[0].filings.map(it => it.title) == ["Mended", "9M"]
  edited.tables[0].columns[0] = to_date(6)
  _ = work.save(id, Profile {}, edited)
  expect work.companies[0].filings.map(it => it.title) == ["9M", "Mended"]
}

test "only the columns in use of a table with a line item date a filing" {
  outlook = (Column { ..to_date(12), is_used: false }, "40")
  var report = filing("Q1", "Sales", :millions, [(to_date(3), "10"), outlook])
  report.tables += filing("", "Sales", :millions, [(to_date(9), "7")]).tables
  report.tables[1].map_row(0, none)
  expect report.latest_end() == month(3)
}

fn growth(name: Str, id: Int = unsaved) -> Formula {
  Formula { id, name, form: :growth(item("Cash")) }
}

// It has a line item of its own, and a formula.
fn with_own_item() -> Workspace {
  var work = Workspace {}, report = filing("Q1", "Sales", :millions, [(to_date(3), "10")])
  report.tables[0].map_row(0, Metric { name: "Écart", kind: :balance })
  _ = work.save(none, Profile {}, report)
  work.save_formula(growth(" Cash growth "))
  work
}

test "a formula's name can't be blank, or that of a line item or another formula" {
  var work = with_own_item()
  expect work.save_formula(growth(each("", " \u{a0}"))) fails Refusal.blank_name
  expect work.save_formula(
    growth(each(" revenue ", "EQUITY", "éCART", "cash Growth"))
  ) fails Refusal.taken_name(_)
  expect work == with_own_item()
}

test "a formula may keep its name, or take one that a row only goes by" {
  var work = with_own_item()
  (name, id) = (each("Cash growth", "CASH GROWTH", "Turnover"), work.formulas.list[0].id)
  work.save_formula(growth(name, id: id))
  expect work.formulas.list == [growth(name, id: id)]
}

test "a line item that only a formula still has keeps its name" {
  var work = with_own_item()
  work.save_formula(Formula { ..growth("Change"), form: :growth(:item(work.metrics()[0])) })
  work.remove_filing(work.companies[0].filings[0].id)
  expect work.companies.is_empty() and work.formulas.list.size == 2
  expect work.save_formula(growth("écart")) fails Refusal.taken_name(_)
}

test "formulas are saved with the work, and work from before them still opens" {
  expect json.decode<Workspace>(json.encode(with_own_item())) == with_own_item()
  before = `{"companies":[{"id":2,"profile":{"name":"Ash","year_end":12,"currency":"USD"},"filings":[],"is_example":false}],"next_id":3}`
  expect json.decode<Workspace>(before) == Workspace {
    companies: [Company { id: 2, profile: Profile { name: "Ash", currency: "USD" } }],
    next_id: 3,
  }
}
