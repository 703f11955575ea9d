// The proof that a total is the sum of the row that it's shown beside, and has its sources.
import time

import ../rules/adding_up { Run, are_in_row }
import ../rules/calculations { Plan }
import ../rules/formulas { Formulas }
import ../rules/metrics { Metric }
import ../rules/periods { Month }
import ../rules/sheets { Sheet }
import ../rules/values { Series }
import ./comparison { Cell, Column, Options, Subject }
import ./workspace { Company }

// The cell's amount, if it has one that's no estimate.
pub spec fn exactly(cell: Cell) -> Int? {
  :number(:money(amount), status) = cell.outcome() else return none
  if status == :estimated { none } else { amount }
}

// If the first `count` cells have numbers that aren't estimates, the last has just their sum.
pub spec fn adds_up(cells: [Cell], count: Int) -> Bool {
  cells.size == count + 1
    and if every cell in cells[..count] { exactly(cell) is not none } {
      exactly(cells[count]) == cells[..count].sum(cell => exactly(cell) else 0)
    }
}

// This is the line that the page shows and copies. The quarters on screen are in a row, and a plan
// has the saved definitions, as `quarters_of` and `subjects` claim.
pub proof fn total_is_sum_of_row(
  subject: Subject,
  saved: Formulas,
  company: Company,
  quarters: [Month],
  options: Options,
) {
  require subject.can_be_added() and options.span == :quarter
  require quarters.size > 0 and every at, quarter in quarters { quarter == quarters[0] + at * 3 }
  require if subject is :formula(plan) {
    saved.list.has(plan.formula) and every sum in plan.sums { saved.list.has(sum) }
  }

  claim if subject.columns(quarters, options.span) returns columns
      and subject.line(company, columns, options) returns line {
    adds_up(line.cells, quarters.size)
  }

  if subject.columns(quarters, options.span) returns columns
      and subject.line(company, columns, options) returns line {
    count = quarters.size
    prove columns.size == count + 1 and line.cells.size == count + 1

    periods_are_in_row(line.cells, columns, quarters[0], company.profile.year_end, options)
    match subject {
      :item(metric) => item_adds_up(line.cells, company.series(metric), options.may_estimate)
      :formula(plan) => sum_adds_up(
        line.cells,
        plan,
        saved,
        comparison.series_for(company, plan),
        options.may_estimate,
      )
    }
  }
}

spec fn is_row(cells: [Cell]) -> Bool {
  cells.size > 1
    and are_in_row(cells[..cells.size - 1].map(cell => cell.period), cells[cells.size - 1].period)
}

// Whatever the alignment, the total covers just its quarters' months, each once.
proof fn periods_are_in_row(
  cells: [Cell],
  columns: [Column],
  first: Month,
  year_end: time.Month,
  options: Options,
) {
  spec count = cells.size - 1

  require count > 0 and columns.size == cells.size and options.span == :quarter
  require every at in 0..count { columns[at] == :quarter(first + at * 3) }
  require columns[count] is :total(last, quarters)
    and last == first + (count - 1) * 3
    and quarters == count
  require every at, cell in cells { comparison.is_column(cell, columns[at], year_end, options) }

  claim is_row(cells)
}

proof fn item_adds_up(cells: [Cell], series: Series, may_estimate: Bool) {
  require is_row(cells) and series is :flows(_)
  require every cell in cells {
    cell.content is :item(value) and values.is_answer(value, series, cell.period, may_estimate)
  }

  claim adds_up(cells, cells.size - 1)

  quarters = cells[..cells.size - 1]
  if series is :flows(flows) and every cell in quarters { exactly(cell) is not none } {
    prove every cell in cells { exactly(cell) == flows.ledger.implies(cell.period) }
    adding_up.periods_add_up(
      flows.ledger,
      quarters.map(cell => cell.period),
      cells[cells.size - 1].period,
    )
  }
}

spec fn sheet_of(cell: Cell) -> Sheet {
  if cell.content is :formula(found) {
    found.now
  } else {
    Sheet { period: cell.period, entries: Map() }
  }
}

proof fn sum_adds_up(
  cells: [Cell],
  plan: Plan,
  saved: Formulas,
  series: Map<Metric, Series>,
  may_estimate: Bool,
) {
  require is_row(cells) and plan.formula.form is :sum(_)
  require saved.list.has(plan.formula) and every sum in plan.sums { saved.list.has(sum) }
  require every _, figures in series { figures is :flows(_) }
  require every cell in cells {
    cell.content is :formula(found)
      and found.follows(plan, cell.period)
      and calculations.is_from(found.now, series, may_estimate)
  }

  claim adds_up(cells, cells.size - 1)

  run = Run {
    quarters: cells[..cells.size - 1].map(sheet_of),
    whole: sheet_of(cells[cells.size - 1]),
  }

  prove every cell in cells {
    exactly(cell) == adding_up.exactly(sheet_of(cell), :sum(plan.formula.id))
  }

  adding_up.quarters_add_up(run, plan, saved, series, may_estimate)
}

// A line item's reported or derived number, such as a total, cites at least one printed figure.
pub proof fn numbers_have_sources(
  company: Company,
  metric: Metric,
  columns: [Column],
  options: Options,
) {
  claim if comparison.line(company, metric, columns, options) returns line {
    every cell in line.cells {
      if exactly(cell) is not none and cell.sources() returns sources { sources.size > 0 }
    }
  }
}
