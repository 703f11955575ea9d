// Filings and formulas are drawn, and each formula's exported rows are checked against a plain
// model that has only the line items' rows to go by, as a spreadsheet would.
import time

import ../helpers/builders { month }
import ../helpers/exported { Exported, download_of, in_copy }
import ../paste/numbers { Notation }
import ../rules/formulas { Addend, Form, Formula, Part }
import ../rules/metrics
import ../rules/periods
import ../rules/quotients { Unit }
import ./comparison { Alignment, Options }
import ./exports
import ./filings { Column, Filing, Row, Table }
import ./workspace { Profile, Workspace }

const items: List<Text> = ["Revenue", "Operating income", "Cash", "Total debt"]

// A filing of one column, which may overlap, cross or contradict any other. Where `gap` is an
// item's place, that item has no figure.
data Printed { end: u8, length: u8, amounts: [i8; 4], gap: u8 }
type Filings = List<Printed> where 3 <= it.size <= 7

type Drawn = sum(u8, u8, u8, Bool) | ratio(u8, u8, Unit) | growth(u8)
type Definitions = List<Drawn> where it.size <= 5

fn work_of(printed: [Printed], drawn: [Drawn], year_end: time.Month) -> Workspace {
  var work = Workspace {}
  var id: Int? = none
  for index, it in printed {
    end = month(year_end + Int(it.end % 6) * 3)
    rows = List.filled_by(4, at => Row {
      name: items[at],
      cells: [if at == it.gap % 16 { "" } else { "{it.amounts[at]}" }],
      metric: metrics.guess(items[at]),
    })

    columns: List<Column> = [Column { end, months: Int(it.length % 4) * 3 + 3 }]
    tables: List<Table> = [Table { scale: :millions, columns, rows }]
    filing = Filing {
      id: workspace.unsaved,
      title: "F{index}",
      pasted: "",
      notation: Notation {},
      tables,
    }

    id = work.save(id, Profile { year_end }, filing)
  }

  // There's always a sum of flows, and a sum of balances.
  var parts = items.map(name => builders.item(name))
  for index, it in [Drawn.sum(0, 1, 0, true), :sum(2, 1, 0, false)] + drawn {
    form = form_of(it, parts, work)
    work.save_formula(Formula { id: workspace.unsaved, name: "Formula {index}", form })
    if form is :sum(_) { parts.push(:sum(work.next_id - 1)) }
  }

  work
}

fn form_of(drawn: Drawn, parts: [Part], work: Workspace) -> Form {
  match drawn {
    :sum(a, b, c, is_subtracted) => {
      first = parts[a % parts.size]
      alike = parts.filter(it => work.formulas.kind_of(it) == work.formulas.kind_of(first))
      :sum([
        Addend { part: first, is_subtracted },
        Addend { part: alike[b % alike.size], is_subtracted: true },
        Addend { part: alike[c % alike.size], is_subtracted: false },
      ])
    }
    :ratio(a, b, unit) => :ratio(parts[a % parts.size], parts[b % parts.size], unit)
    :growth(a) => :growth(parts[a % parts.size])
  }
}

type Millions = Decimal(8)

// Each exported row, by its name, its measure and its calendar quarter.
type Rows = Map<(Text, Text, Text), Exported>

fn rows_of(work: Workspace, options: Options) -> Rows {
  Map.of(download_of(work, options: options), row => ((row.item, row.measure, row.column), row))
}

data Known { amount: Int, is_estimated: Bool, sources: List<Text> }

fn known(part: Part, work: Workspace, rows: Rows, measure: Str, quarter: Int) -> Known? {
  match part {
    :item(metric) => {
      own: Text = if metric.kind == :balance { "Balance" } else { measure }
      row = try rows.get((metric.name, own, periods.quarter_name(quarter)))
      amount = (try Millions.read(row.value)).units
      Known { amount, is_estimated: row.label == "estimated", sources: row.each_source() }
    }
    :sum(id) => {
      :sum(addends) = work.formulas.get(id)?.form else panic("it's a sum")
      var total = Known { amount: 0, is_estimated: false, sources: [] }
      for addend in addends {
        one = try known(addend.part, work, rows, measure, quarter)
        total.amount += one.amount * if addend.is_subtracted { -1 } else { 1 }
        total.is_estimated = total.is_estimated or one.is_estimated
        total.sources += one.sources
      }

      total
    }
  }
}

// The value, in hundred-millionths, the label and the sources.
fn expected(
  formula: Formula,
  work: Workspace,
  rows: Rows,
  measure: Str,
  quarter: Int,
) -> (Int?, Text, List<Text>) {
  (top, bottom) = match formula.form {
    :sum(_) => (Part.sum(formula.id), Part.sum(formula.id))
    :ratio(dividend, divisor, _) => (dividend, divisor)
    :growth(part) => (part, part)
  }

  back = if formula.form is :growth(_) { 12 } else { 0 }
  a = known(top, work, rows, measure, quarter) else return (none, "not determined", [])
  b = known(bottom, work, rows, measure, quarter - back) else return (none, "not determined", [])
  label: Text = if a.is_estimated or b.is_estimated { "estimated" } else { "derived" }
  sources = Set.of(a.sources + b.sources).keys().sorted()
  scaled: i128 = match formula.form {
    :sum(_) => return (a.amount, label, sources)
    :ratio(_, _, :multiple) => i128(a.amount) * 10_000
    :ratio(_, _, :percentage) => i128(a.amount) * 1_000_000
    :growth(_) => i128(a.amount - b.amount) * 1_000_000
  }

  if b.amount <= 0 { return (none, "not meaningful", sources) }
  (whole, rest) = (Int(scaled / b.amount), Int(scaled % b.amount))
  carry = if rest * 2 >= b.amount { 1 } else if rest * 2 <= -b.amount { -1 } else { 0 }
  ((whole + carry) * 10_000, label, sources)
}

fn measures(formula: Formula, work: Workspace) -> List<Text> {
  kinds = formula.parts().map(part => work.formulas.kind_of(part))
  if not kinds.has(:flow) { return ["Balance"] }
  if kinds.has(:balance) { ["Trailing 12 months"] } else { ["Quarter", "Trailing 12 months"] }
}

test "each formula's cells are just what its parts' cells give" (
  printed: Filings,
  drawn: Definitions,
  year_end: time.Month,
  alignment: Alignment,
  may_estimate: Bool,
) {
  set_time_limit(120s)
  work = work_of(printed, drawn, year_end)
  rows = rows_of(work, Options { alignment, may_estimate })
  quarters = comparison.quarters_of(work)
  for formula in work.formulas.list {
    expect rows.count((key, _) => key.0 == formula.name)
      == measures(formula, work).size * quarters.size
    for measure in measures(formula, work) {
      for quarter in quarters {
        row = rows[(formula.name, measure, periods.quarter_name(quarter))]
        sources = row.each_source().sorted()
        expect (Millions.read(row.value)?.units, row.label, sources)
          == expected(formula, work, rows, measure, quarter)
      }
    }
  }
}

test "four quarters of a sum of flows add up to its trailing year, estimated or not" (
  printed: Filings,
  drawn: Definitions,
  year_end: time.Month,
  alignment: Alignment,
  may_estimate: Bool,
) {
  set_time_limit(120s)
  work = work_of(printed, drawn.filter(it => it is :sum(_, _, _, _)), year_end)
  rows = rows_of(work, Options { alignment, may_estimate })
  for formula in work.formulas.list {
    for last in comparison.quarters_of(work) {
      quarters = [0, 3, 6, 9].filter_map(
        back => Millions.read(
          (try rows.get((formula.name, "Quarter", periods.quarter_name(last - back)))).value
        )
      )
      if quarters.size < 4 { continue }
      year = rows[(formula.name, "Trailing 12 months", periods.quarter_name(last))]
      expect Millions.read(year.value)?.units == quarters.sum(it => it.units)
    }
  }
}

test "a copied total is the sum of a full row, estimated or not, and has its label and sources" (
  printed: Filings,
  drawn: Definitions,
  year_end: time.Month,
  alignment: Alignment,
  may_estimate: Bool,
  window: (u8, u8),
) {
  set_time_limit(120s)
  work = work_of(printed, drawn, year_end)
  options = Options { alignment, may_estimate }
  all = comparison.quarters_of(work)
  quarters = all[Int(window.0) % all.size..].first_items(Int(window.1 % 8) + 1)
  for subject in comparison.subjects(work) {
    (kinds, is_quotient): (List<metrics.Kind>, Bool) = match subject {
      :item(metric) => ([metric.kind], false)
      :formula(plan) => (
        plan.formula.parts().map(part => work.formulas.kind_of(part)),
        plan.formula.form is not :sum(_),
      )
    }

    columns = subject.columns(quarters, :quarter)
    line = subject.line(work.companies[0], columns, options)
    cells = in_copy(exports.side_by_side([line], columns, subject, options), line.profile.name)
    has_total = not (kinds.has(:flow) and kinds.has(:balance))
    expect cells.find_where(it => it.column == "Total")
      == if has_total { quarters.size } else { none }
    Exported { value, label, sources, .. } = cells.get(quarters.size) else continue

    total = Millions.read(value)?.units
    numbers = cells[..quarters.size].filter_map(it => Millions.read(it.value)?.units)
    if is_quotient or kinds.has(:balance) {
      expect total is none and label == "no total"
    } else if numbers.size == quarters.size {
      expect total == numbers.sum()
    } else {
      expect label != "estimated"
    }

    expect (total is not none) == (label is "reported" | "derived" | "estimated")
    expect (total is not none) == (sources != "")
  }
}
