// A filing as the analyst confirmed it, and the figures that come out of it.
import ../paste/numbers { Notation, Number }
import ../rules/amounts { Amount, Scale }
import ../rules/figures { Source }
import ../rules/metrics { Metric }
import ../rules/periods { Month }

pub type ColumnEnd = Month where 1969 * 12 <= it < 2101 * 12

// A company that moves its year end may report up to 18 months at once.
pub type Length = Int where 1 <= it <= 18

// A column with no `months` is only a date, as in a balance sheet.
pub data Column {
  end: ColumnEnd?,
  months: Length?,
  is_used: Bool = true,
  is_restated: Bool = false,
}

pub data Row { name: Text, cells: List<Text>, metric: Metric? }

pub data Table { scale: Scale?, columns: List<Column>, rows: List<Row> }
  where rows.all(row => row.cells.size == columns.size)

pub data Filing { key id: Int, title: Text, pasted: Text, notation: Notation, tables: List<Table> }

// One number from a filing, with the dates of its column.
pub data Reading { end: Month, months: Length?, amount: Amount, source: Source }

// The other columns in use that have the same period, such as "As reported" beside "As restated".
pub fn Table.twins(self, at: Int) -> List<Column> {
  own = @columns[at]
  (@columns[..at] + @columns[at + 1..]).filter(
    other => other.is_used
      and other.end is not none
      and (other.end, other.months) == (own.end, own.months)
  )
}

// Whether each of a table's columns has the same period as another in use, in that table or in one
// that shares a line item with it. Either may then be the other's restatement.
pub fn Filing.repeated_columns(self, index: Int) -> List<Bool> {
  own = @tables.get(index) else return []
  items = own.rows.filter_map(row => row.metric)
  others = (@tables[..index] + @tables[index + 1..]).filter(
    table => table.rows.any(row => row.metric is some(metric) and items.has(metric))
  )
  together = Table {
    scale: none,
    columns: own.columns + others.flat_map(it => it.columns),
    rows: [],
  }

  List.filled_by(own.columns.size, at => not together.twins(at).is_empty())
}

// `rank` is the filing's place among its company's, counted from the oldest.
pub fn Filing.readings(self, metric: Metric, rank: Int) -> List<Reading> {
  // There's a reading for each of the line item's numbers, and no other.
  claim every reading in result { @prints(reading, metric, rank) }
  claim @is_read_into(result, metric, rank)

  var found = List<Reading>()
  for index, table in @tables {
    for at in 0..table.columns.size {
      invariant every reading in found { @prints(reading, metric, rank) }
      invariant every done in @tables[..index] {
        every other in 0..done.columns.size { @is_cell_in(found, done, other, metric, rank) }
      }

      invariant every other in 0..at { @is_cell_in(found, table, other, metric, rank) }

      found.push(@reading(index, at, metric, rank) else continue)
    }
  }

  found
}

fn Filing.reading(self, index: Int, at: Int, metric: Metric, rank: Int) -> Reading? {
  claim match result {
    some(reading) => @is_cell(reading, @tables[index], at, metric, rank)
    none => @number_in(@tables[index], at, metric) is none
  }

  table = @tables[index]
  column = table.columns[at]
  if not column.is_used { return none }
  (scale, end) = (try table.scale, try column.end)
  row = try table.rows.first_where(row => row.metric == metric)
  number = try numbers.read(row.cells[at], scale, @notation)
  is_original = not column.is_restated and @restates(column, metric)
  source = Source {
    filing: @title,
    recency: figures.recency_of(rank, is_original),
    row: row.name,
    column: if @tables.size == 1 {
      "column {at + 1}"
    } else {
      "table {index + 1}, column {at + 1}"
    },
    printed: row.cells[at],
    scale,
    precision: number.precision,
  }

  amount = if metric.is_spending { amounts.magnitude(number.amount) } else { number.amount }
  Reading { end, months: column.months, amount, source }
}

// The restatement may be beside the original, or in a table of its own.
fn Filing.restates(self, original: Column, metric: Metric) -> Bool {
  @tables.any(
    table => table.columns.any(
      column => column.is_restated
        and column.is_used
        and column.end == original.end
        and (column.months == original.months or metric.kind == :balance)
    ) and table.rows.any(row => row.metric == metric)
  )
}

// The number that a column has for a line item, if the column is in use and has been confirmed.
pub spec fn Filing.number_in(self, table: Table, at: Int, metric: Metric) -> Number? {
  column = try table.columns.get(at)
  if not column.is_used or column.end is none { return none }
  row = try table.rows.first_where(row => row.metric == metric)
  numbers.read(try row.cells.get(at), try table.scale, @notation)
}

// The reading has that number and its column's dates, and cites the place where it's printed.
pub spec fn Filing.is_cell(
  self,
  reading: Reading,
  table: Table,
  at: Int,
  metric: Metric,
  rank: Int,
) -> Bool {
  number = @number_in(table, at, metric) else return false
  column = table.columns.get(at) else return false
  source = reading.source
  is_flipped = metric.is_spending and number.amount < 0
  reading.amount == (if is_flipped { -number.amount } else { number.amount })
    and reading.end == column.end
    and reading.months == column.months
    and source.precision == number.precision
    and source.filing == @title
    and source.scale == table.scale
    and (any row in table.rows {
      row.metric == metric and row.name == source.row and row.cells.get(at) == source.printed
    })
    and source.recency == rank * 2 + if @is_superseded(column, metric) { 0 } else { 1 }
}

// This filing has a restated column for the same dates and line item, and this isn't one.
pub spec fn Filing.is_superseded(self, column: Column, metric: Metric) -> Bool {
  not column.is_restated and any table in @tables {
    (any row in table.rows { row.metric == metric }) and any other in table.columns {
      other.is_used
        and other.is_restated
        and other.end == column.end
        and (metric.kind == :balance or other.months == column.months)
    }
  }
}

pub spec fn Filing.prints(self, reading: Reading, metric: Metric, rank: Int) -> Bool {
  any table in @tables {
    any at in 0..table.columns.size { @is_cell(reading, table, at, metric, rank) }
  }
}

pub spec fn Filing.is_read_into(self, found: [Reading], metric: Metric, rank: Int) -> Bool {
  every table in @tables {
    every at in 0..table.columns.size { @is_cell_in(found, table, at, metric, rank) }
  }
}

pub spec fn Filing.is_cell_in(
  self,
  found: [Reading],
  table: Table,
  at: Int,
  metric: Metric,
  rank: Int,
) -> Bool {
  @number_in(table, at, metric) is none
    or any reading in found { @is_cell(reading, table, at, metric, rank) }
}

// The columns that give figures.
pub fn Filing.used_columns(self) -> List<Column> {
  mapped = @tables.filter(table => table.rows.any(row => row.metric is not none))
  mapped.flat_map(table => table.columns.filter(column => column.is_used))
}

pub fn Filing.latest_end(self) -> Month? {
  claim every column in @used_columns() {
    if column.end is some(end) { result is some(latest) and end <= latest }
  }

  claim if result is some(latest) {
    any column in @used_columns() { column.end == latest }
  }

  try @used_columns().filter_map(column => column.end).max()
}

pub fn Filing.rows(self) -> List<Row> { @tables.flat_map(table => table.rows) }

// A table has one row for a line item, so this takes it from any other row.
pub fn Table.map_row(edit self, at: Int, metric: Metric?) {
  for edit row in @rows {
    if row.metric == metric { row.metric = none }
  }

  @rows[at].metric = metric
}
