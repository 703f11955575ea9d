// Lays the companies side by side, under calendar quarters.
import time

import ../rules/amounts { Scale }
import ../rules/calculations { Calculation, Plan }
import ../rules/figures { Source }
import ../rules/metrics { Kind, Metric }
import ../rules/outcomes { Outcome }
import ../rules/periods { Month, Period }
import ../rules/quotients { Unit }
import ../rules/sheets { Sheet }
import ../rules/values { Series, Value }
import ./changes { Change, Disputes, Note }
import ./filings
import ./workspace { Company, Profile, Workspace }

pub table Span  | months: Int | label: Str {
  quarter       | 3           | "Quarters"
  trailing_year | 12          | "Trailing 12 months"
}

// What a column holds for a company whose quarters end in, say, January and April.
pub table Alignment | label: Str {
  nearest           | "Nearest fiscal quarter"
  calendar          | "Exact calendar months"
}

pub data Options {
  span: Span = :quarter,
  alignment: Alignment = :nearest,
  may_estimate: Bool = false,
  scale: Scale = :millions,
}

// A column of the table is for one calendar quarter, or for `count` of them together. A quarter is
// known by its end.
pub type Column = quarter(Month) | total(last: Month, count: Int)

pub fn Column.name(self) -> Text {
  match self {
    :quarter(end) => periods.quarter_name(end)
    :total(_, _) => "Total"
  }
}

pub fn Column.end(self) -> Month {
  match self {
    :quarter(end) | :total(end, _) => end
  }
}

pub fn columns_of(quarters: [Month]) -> List<Column> { quarters.map(end => Column.quarter(end)) }

// What the companies are compared on.
pub type Subject = item(Metric) | formula(Plan)

// The line items in use, and then the formulas in the order that they were added.
pub fn subjects(work: Workspace) -> List<Subject> {
  // A formula is worked out by the definitions that are saved.
  claim every subject in result {
    if subject is :formula(plan) {
      work.formulas.list.has(plan.formula)
        and every sum in plan.sums { work.formulas.list.has(sum) }
    }
  }

  work.metrics().map(metric => Subject.item(metric))
    + work.formulas.list.sorted_by(it => it.id).map(it => Subject.formula(Plan(it, work.formulas)))
}

pub fn Subject.name(self) -> Text {
  match self {
    :item(metric) => metric.name
    :formula(plan) => plan.formula.name
  }
}

// It stays the same when a formula is renamed or edited.
pub fn Subject.key(self) -> Text {
  match self {
    :item(metric) => "{metric.kind.name} {metric.name}"
    :formula(plan) => "formula {plan.formula.id}"
  }
}

// The line items that its numbers come from.
pub fn Subject.items(self) -> List<Metric> {
  match self {
    :item(metric) => [metric]
    :formula(plan) => plan.items
  }
}

// A ratio between a flow and a balance covers a period, as a flow does.
pub fn Subject.kind(self) -> Kind {
  if @items().all(it => it.kind == :balance) { :balance } else { :flow }
}

pub fn Subject.is_always_trailing(self) -> Bool { self is :formula(plan) and plan.has_both_kinds() }

// It's none for money.
pub fn Subject.unit(self) -> Unit? {
  :formula(plan) = self else return none
  match plan.formula.form {
    :sum(_) => none
    :ratio(_, _, unit) => unit
    :growth(_) => :percentage
  }
}

// The quarters, which are in a row, and then their total. Trailing years overlap, so they have
// none.
pub fn Subject.columns(self, quarters: [Month], span: Span) -> List<Column> {
  last = quarters.last() else return []
  if span == :trailing_year or @is_always_trailing() { return columns_of(quarters) }
  columns_of(quarters) + [Column.total(last, quarters.size)]
}

pub fn Subject.line(self, company: Company, columns: [Column], options: Options) -> Line {
  // A balance, a ratio or growth never has a total, and nothing else is refused one.
  claim every cell in result.cells {
    (cell.content is :no_total) == (cell.column is :total(_, _) and not @can_be_added())
  }

  match self {
    :item(metric) => line(company, metric, columns, options)
    :formula(plan) => formula_line(company, plan, columns, options)
  }
}

pub spec fn Subject.can_be_added(self) -> Bool {
  match self {
    :item(metric) => metric.kind == :flow
    :formula(plan) => is_sum_of_flows(plan)
  }
}

pub type Content = item(Value?) | formula(Calculation) | no_total

// `period` is what the value really covers, which may be off its column's calendar months.
pub data Cell { column: Column, period: Period, content: Content, notes: List<Note> }

pub data Line { key company_id: Int, profile: Profile, cells: List<Cell>, changes: List<Change> }

pub fn Line.money_unit(self, scale: Scale) -> Text { "{@profile.currency} {scale.name}".trim() }

// Leaves out the total.
pub fn Line.quarter_cells(self) -> List<Cell> { @cells.filter(cell => cell.column is :quarter(_)) }

pub fn line(company: Company, metric: Metric, columns: [Column], options: Options) -> Line {
  // The table, the chart and the export are all made from these lines.
  claim every cell in result.cells {
    if cell.content is :item(some(value)) {
      is_allowed(value, metric.kind == :balance, options.may_estimate)
    }
  }

  // Each column has this company's number for this line item, in that column's period.
  claim result.company_id == company.id and result.profile == company.profile
  claim result.cells.size == columns.size
  claim every at, cell in result.cells {
    is_column(cell, columns[at], company.profile.year_end, options)
      and if cell.column is :total(_, _) and metric.kind == :balance {
        cell.content is :no_total
      } else {
        cell.content is :item(value)
          and values.is_answer(value, company.series(metric), cell.period, options.may_estimate)
          and value == company.series(metric).value(cell.period, options.may_estimate)
      }
  }

  series = company.series(metric)
  year_end = company.profile.year_end
  disputes = Disputes(series, year_end)
  Line {
    company_id: company.id,
    profile: company.profile,
    cells: columns.map(column => cell_of(series, disputes, year_end, column, options)),
    changes: disputes.changes,
  }
}

// There's no estimate unless it was asked for, and a balance is never any kind of sum.
pub spec fn is_allowed(value: Value, is_balance: Bool, may_estimate: Bool) -> Bool {
  (may_estimate or value.status() != :estimated) and is_balance == value.is_balance()
}

// The cell covers a quarter, a year or all of a total's quarters. That ends with the calendar
// quarter, or else with the company's own quarter that's at most a month from it.
pub spec fn is_column(cell: Cell, column: Column, year_end: time.Month, options: Options) -> Bool {
  Period { from, to } = cell.period
  (quarter, months) = match column {
    :quarter(end) => (end, if options.span == :quarter { 3 } else { 12 })
    :total(last, count) => (last, count * 3)
  }

  cell.column == column and to - from == months and match options.alignment {
    :calendar => to == quarter
    :nearest => quarter - 1 <= to <= quarter + 1 and (to + 1 - year_end) % 3 == 0
  }
}

fn cell_of(
  series: Series,
  disputes: Disputes,
  year_end: time.Month,
  column: Column,
  options: Options,
) -> Cell {
  claim if result.content is :item(some(value)) {
    is_allowed(value, series is :balances(_), options.may_estimate)
  }

  claim is_column(result, column, year_end, options)
  claim if column is :total(_, _) and series is :balances(_) {
    result.content is :no_total
  } else {
    result.content is :item(found)
      and values.is_answer(found, series, result.period, options.may_estimate)
      and found == series.value(result.period, options.may_estimate)
  }

  period = period_of(column, year_end, options)
  if column is :total(_, _) and series is :balances(_) {
    return Cell { column, period, content: :no_total, notes: [] }
  }

  value = series.value(period, options.may_estimate)
  notes = value.map(found => changes.notes_on(found, period, disputes, year_end, options.scale))
  Cell { column, period, content: :item(value), notes: notes else [] }
}

fn period_of(column: Column, year_end: time.Month, options: Options) -> Period {
  end = match options.alignment {
    :nearest => periods.nearest_fiscal_quarter(column.end(), year_end)
    :calendar => column.end()
  }

  Period.ending(end, if column is :total(_, count) { count * 3 } else { options.span.months })
}

fn formula_line(company: Company, plan: Plan, columns: [Column], chosen: Options) -> Line {
  claim result.company_id == company.id and result.profile == company.profile
  claim result.cells.size == columns.size

  // Each column has what this company's line items give for that column's period. A flow and a
  // balance meet only over twelve months.
  spec is_mixed =
    (any it in plan.items { it.kind == :flow }) and (any it in plan.items { it.kind == :balance })
  spec used = if is_mixed { Options { ..chosen, span: :trailing_year } } else { chosen }
  claim every at, cell in result.cells {
    is_column(cell, columns[at], company.profile.year_end, used)
      and if cell.column is :total(_, _) and not is_sum_of_flows(plan) {
        cell.content is :no_total
      } else {
        cell.content is :formula(found)
          and found.follows(plan, cell.period)
          and calculations.is_from(found.now, series_for(company, plan), chosen.may_estimate)
          and is_of(found.now, company, chosen.may_estimate)
          and (if found.earlier is some(earlier) { is_of(earlier, company, chosen.may_estimate) })
      }
  }

  options = if plan.has_both_kinds() { Options { ..chosen, span: :trailing_year } } else { chosen }
  series = series_for(company, plan)

  // So what's from these series is from this company.
  prove every sheet: Sheet {
    if calculations.is_from(sheet, series, chosen.may_estimate) {
      is_of(sheet, company, chosen.may_estimate)
    }
  }

  year_end = company.profile.year_end
  disputes = Map.of(plan.items, metric => (metric, Disputes(series[metric], year_end)))
  Line {
    company_id: company.id,
    profile: company.profile,
    cells: columns.map(column => formula_cell(plan, series, disputes, year_end, column, options)),
    changes: changes.of_items(disputes),
  }
}

pub fn series_for(company: Company, plan: Plan) -> Map<Metric, Series> {
  claim every metric, series in result {
    plan.items.has(metric) and (series is :flows(_)) == (metric.kind == :flow)
  }

  Map.of(plan.items, metric => (metric, company.series(metric)))
}

pub spec fn is_sum_of_flows(plan: Plan) -> Bool {
  plan.formula.form is :sum(_) and every item in plan.items { item.kind == :flow }
}

// Each line item in the sheet has the value that its own cell would.
pub spec fn is_of(sheet: Sheet, company: Company, may_estimate: Bool) -> Bool {
  opaque

  every part, entry in sheet.entries {
    if part is :item(metric) {
      entry.basis == :item(company.series(metric).value(sheet.period, may_estimate))
    }
  }
}

fn formula_cell(
  plan: Plan,
  series: Map<Metric, Series>,
  disputes: Map<Metric, Disputes>,
  year_end: time.Month,
  column: Column,
  options: Options,
) -> Cell {
  claim is_column(result, column, year_end, options)
  claim if column is :total(_, _) and not is_sum_of_flows(plan) {
    result.content is :no_total
  } else {
    result.content is :formula(found)
      and found.follows(plan, result.period)
      and calculations.is_from(found.now, series, options.may_estimate)
      and (if found.earlier is some(earlier) {
        calculations.is_from(earlier, series, options.may_estimate)
      })
  }

  period = period_of(column, year_end, options)
  if column is :total(_, _) and not plan.adds_up() {
    return Cell { column, period, content: :no_total, notes: [] }
  }

  found = plan.calculate(series, period, options.may_estimate)
  notes = changes.notes_on_formula(found, disputes, year_end, options.scale)
  Cell { column, period, content: :formula(found), notes }
}

pub fn Cell.outcome(self) -> Outcome {
  match @content {
    :item(some(value)) => :number(:money(value.amount), value.status())
    :item(none) => :undetermined
    :formula(found) => found.outcome
    :no_total => :no_total
  }
}

pub fn Cell.sources(self) -> List<Source> {
  match @content {
    :item(value) => value?.sources() else []
    :formula(found) => found.sources()
    :no_total => []
  }
}

pub fn Cell.has_caution(self) -> Bool { @notes.any(note => note.is_caution) }

pub fn Cell.dates(self, kind: Kind) -> Text {
  match (kind, @column) {
    (:balance, :quarter(_)) => "End of {periods.month_text(@period.to)}"
    else => @period.text()
  }
}

// Every calendar quarter from the first that any filing covers to the last.
pub fn quarters_of(work: Workspace) -> List<Month> {
  claim every at, quarter in result { quarter == result[0] + at * 3 }
  claim if result.first() is some(first) { first.floor_mod(3) == 2 }

  // No column of any filing ends outside the table.
  claim every column in used_columns(work) {
    if column.end is some(end) {
      result.first() is some(first) and result.last() is some(last) and first - 1 <= end <= last + 1
    }
  }

  var covered = List<Month>()
  columns = used_columns(work)
  for at, column in columns {
    invariant every done in columns[..at] {
      if done.end is some(end) { covered.has(end) }
    }

    end = column.end else continue
    covered += [end, end - max(0, (column.months else 0) - 3)]
  }

  first = periods.nearest_quarter(covered.min() else return [])
  last = periods.nearest_quarter(covered.max() else return [])
  List.filled_by((last - first) / 3 + 1, index => first + index * 3)
}

fn used_columns(work: Workspace) -> List<filings.Column> {
  work.companies.flat_map(company => company.filings.flat_map(it => it.used_columns()))
}
