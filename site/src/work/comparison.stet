// Lays the companies side by side, under calendar quarters.
import time

import ../rules/amounts { Scale }
import ../rules/metrics { Kind, Metric }
import ../rules/outcomes { Outcome }
import ../rules/periods { Month, Period }
import ../rules/values { Series, Value }
import ./changes { Change, Note }
import ./filings { Column }
import ./workspace { Company, Profile, Workspace }

pub table Span  | months: Int | label: Str {
  quarter       | 3           | "Quarters"
  trailing_year | 12          | "Trailing 12 months"
}

// What a column holds for a company whose quarters end in, say, January and April.
pub table Alignment | label: Str {
  nearest           | "Nearest fiscal quarter"
  calendar          | "Exact calendar months"
}

pub data Options {
  span: Span = :quarter,
  alignment: Alignment = :nearest,
  may_estimate: Bool = false,
  scale: Scale = :millions,
}

// `quarter` is the end of the cell's column, and `period` is what the value really covers.
pub data Cell { quarter: Month, period: Period, value: Value?, notes: List<Note> }

pub data Line { key company_id: Int, profile: Profile, cells: List<Cell>, changes: List<Change> }

pub fn line(company: Company, metric: Metric, quarters: [Month], options: Options) -> Line {
  // The table, the chart and the export are all made from these lines.
  claim every cell in result.cells {
    if cell.value is some(value) {
      is_allowed(value, metric.kind == :balance, options.may_estimate)
    }
  }

  // Each column has this company's number for this line item, in that column's period.
  claim result.company_id == company.id and result.profile == company.profile
  claim result.cells.size == quarters.size
  claim every at, cell in result.cells {
    is_column(cell, quarters[at], company.profile.year_end, options)
      and values.is_answer(cell.value, company.series(metric), cell.period, options.may_estimate)
      and cell.value == company.series(metric).value(cell.period, options.may_estimate)
  }

  series = company.series(metric)
  year_end = company.profile.year_end
  Line {
    company_id: company.id,
    profile: company.profile,
    cells: quarters.map(quarter => cell_of(series, year_end, quarter, options)),
    changes: changes.of_series(series, year_end),
  }
}

// There's no estimate unless it was asked for, and a balance is never any kind of sum.
pub spec fn is_allowed(value: Value, is_balance: Bool, may_estimate: Bool) -> Bool {
  (may_estimate or value.status() != :estimated) and is_balance == value.is_balance()
}

// The cell covers a quarter or a year. That ends with the calendar quarter, or else with the
// company's own quarter that's at most a month from it.
pub spec fn is_column(cell: Cell, quarter: Month, year_end: time.Month, options: Options) -> Bool {
  Period { from, to } = cell.period
  cell.quarter == quarter
    and to - from == (if options.span == :quarter { 3 } else { 12 })
    and match options.alignment {
      :calendar => to == quarter
      :nearest => quarter - 1 <= to <= quarter + 1 and (to + 1 - year_end) % 3 == 0
    }
}

fn cell_of(series: Series, year_end: time.Month, quarter: Month, options: Options) -> Cell {
  claim if result.value is some(value) {
    is_allowed(value, series is :balances(_), options.may_estimate)
  }

  claim is_column(result, quarter, year_end, options)
  claim values.is_answer(result.value, series, result.period, options.may_estimate)
  claim result.value == series.value(result.period, options.may_estimate)

  end = match options.alignment {
    :nearest => periods.nearest_fiscal_quarter(quarter, year_end)
    :calendar => quarter
  }

  period = Period.ending(end, options.span.months)
  value = series.value(period, options.may_estimate)
  notes = value.map(found => changes.notes_on(found, period, series, year_end, options.scale))
  Cell { quarter, period, value, notes: notes else [] }
}

pub fn Cell.outcome(self) -> Outcome {
  @value.map(value => Outcome.number(:money(value.amount), value.status())) else :undetermined
}

pub fn Cell.has_caution(self) -> Bool { @notes.any(note => note.is_caution) }

pub fn Cell.dates(self, kind: Kind) -> Text {
  match kind {
    :flow => @period.text()
    :balance => "End of {periods.month_text(@period.to)}"
  }
}

// Every calendar quarter from the first that any filing covers to the last.
pub fn quarters_of(work: Workspace) -> List<Month> {
  claim every at, quarter in result { quarter == result[0] + at * 3 }
  claim if result.first() is some(first) { first.floor_mod(3) == 2 }

  // No column of any filing ends outside the table.
  claim every column in used_columns(work) {
    if column.end is some(end) {
      result.first() is some(first) and result.last() is some(last) and first - 1 <= end <= last + 1
    }
  }

  var covered = List<Month>()
  columns = used_columns(work)
  for at, column in columns {
    invariant every done in columns[..at] {
      if done.end is some(end) { covered.has(end) }
    }

    end = column.end else continue
    covered += [end, end - max(0, (column.months else 0) - 3)]
  }

  first = periods.nearest_quarter(covered.min() else return [])
  last = periods.nearest_quarter(covered.max() else return [])
  List.filled_by((last - first) / 3 + 1, index => first + index * 3)
}

fn used_columns(work: Workspace) -> List<Column> {
  work.companies.flat_map(company => company.filings.flat_map(it => it.used_columns()))
}
