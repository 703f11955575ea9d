// A filing as the analyst confirmed it, and the figures that come out of it.
import ../paste/numbers { Notation }
import ../rules/amounts { Amount, Scale }
import ../rules/figures { Source }
import ../rules/metrics { Metric }
import ../rules/periods { Month }

pub type ColumnEnd = Month where 1969 * 12 <= it < 2101 * 12

// A company that moves its year end may report up to 18 months at once.
pub type Length = Int where 1 <= it <= 18

// A column with no `months` is only a date, as in a balance sheet.
pub data Column {
  end: ColumnEnd?,
  months: Length?,
  is_used: Bool = true,
  is_restated: Bool = false,
}

pub data Row { name: Text, cells: List<Text>, metric: Metric? }

pub data Table { scale: Scale?, columns: List<Column>, rows: List<Row> }
  where rows.all(row => row.cells.size == columns.size)

pub data Filing { key id: Int, title: Text, pasted: Text, notation: Notation, tables: List<Table> }

// One number from a filing, with the dates of its column.
pub data Reading { end: Month, months: Length?, amount: Amount, source: Source }

// The other columns in use that have the same period, such as "As reported" beside "As restated".
pub fn Table.twins(self, at: Int) -> List<Column> {
  own = @columns[at]
  (@columns[..at] + @columns[at + 1..]).filter(
    other => other.is_used
      and other.end is not none
      and (other.end, other.months) == (own.end, own.months)
  )
}

// `rank` is the filing's place among its company's, counted from the oldest.
pub fn Filing.readings(self, metric: Metric, rank: Int) -> List<Reading> {
  var found = List<Reading>()
  for index, table in @tables {
    scale = table.scale else continue
    row = table.rows.first_where(row => row.metric == metric) else continue
    for at, column in table.columns {
      if not column.is_used { continue }
      end = column.end else continue
      number = numbers.read(row.cells[at], scale, @notation) else continue

      // An original that's printed beside its restatement counts as a little older than the filing.
      is_original = table.twins(at).any(twin => twin.is_restated)
      source = Source {
        filing: @title,
        recency: rank * 2 + if is_original { 0 } else { 1 },
        row: row.name,
        column: if @tables.size == 1 {
          "column {at + 1}"
        } else {
          "table {index + 1}, column {at + 1}"
        },
        printed: row.cells[at],
        scale,
        precision: number.precision,
      }

      amount = if metric.is_spending { amounts.magnitude(number.amount) } else { number.amount }
      found.push(Reading { end, months: column.months, amount, source })
    }
  }

  found
}

// The columns that give figures.
pub fn Filing.used_columns(self) -> List<Column> {
  mapped = @tables.filter(table => table.rows.any(row => row.metric is not none))
  mapped.flat_map(table => table.columns.filter(column => column.is_used))
}

pub fn Filing.latest_end(self) -> Month? {
  try @used_columns().filter_map(column => column.end).max()
}

pub fn Filing.rows(self) -> List<Row> { @tables.flat_map(table => table.rows) }

// A table has one row for a line item, so this takes it from any other row.
pub fn Table.map_row(edit self, at: Int, metric: Metric?) {
  for edit row in @rows {
    if row.metric == metric { row.metric = none }
  }

  @rows[at].metric = metric
}
