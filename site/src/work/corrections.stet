// What the analyst has set otherwise than the page filled it in. A half-typed figure can hide a row
// or a whole table for a moment, so corrections are kept apart from the tables that they're for.
import ../paste/tables { PastedRow, PastedTable }
import ../rules/amounts { Scale }
import ../rules/metrics { Metric }
import ./filings { Column, Row, Table }

// A table is known by its heading, and by how many above it have the same one.
data TableKey { heading: Text, nth: Int }

// A row is the `nth` of the `count` in its table that have its name.
data RowKey { name: Text, cells: List<Text>, nth: Int, count: Int }

// A column's correction holds while its table has `count` of them.
type Correction =
  | scale(Scale?)
  | column(at: Int, count: Int, was: Column, now: Column)
  | row(RowKey, Metric?)
  | name(RowKey, Text)

// Each table's corrections, in the order that they were made.
pub type Corrections { made: Map<TableKey, List<Correction>> = Map() }

pub fn Corrections.new() -> Corrections { Corrections {} }

// Records each way in which `confirmed` differs from `filled`, for the table `found[index]`.
pub fn Corrections.record(
  edit self,
  found: [PastedTable],
  index: Int,
  filled: Table,
  confirmed: Table,
) {
  made = differences(filled, confirmed)
  if not made.is_empty() {
    @made.get_or_insert(table_key(found, index), []).extend(made)
  }
}

// Has every saved row keep its name and its line item, whatever is read or guessed for it later.
pub fn Corrections.keep_rows(edit self, found: [PastedTable], index: Int, saved: [Row]) {
  edit made = @made.get_or_insert(table_key(found, index), [])
  var rows = found[index].rows.map(it => Row { name: it.name, cells: it.cells, metric: none })
  var next = 0
  for row in saved {
    at = next + (found[index].rows[next..].find_where(it => was_saved_as(it, row)) else continue)
    if rows[at].name != row.name { made.push(:name(row_key(rows, at), row.name)) }
    rows[at].name = row.name
    next = at + 1
  }

  for at, row in saved { made.push(:row(row_key(saved, at), row.metric)) }
}

// An earlier version may have saved only the last line of a row's name, with any quote marks.
pub fn was_saved_as(read_now: PastedRow, saved: Row) -> Bool {
  read_now.cells.join("") == saved.cells.join("")
    and (saved.name == tables.no_name
      or read_now.name.replace("\"", "").ends_with(saved.name.replace("\"", "").trim()))
}

fn differences(filled: Table, confirmed: Table) -> List<Correction> {
  var found = List<Correction>()
  if confirmed.scale != filled.scale { found.push(:scale(confirmed.scale)) }
  for at, now in confirmed.columns {
    if filled.columns.get(at) is some(was) and was != now {
      found.push(:column(at, confirmed.columns.size, was, now))
    }
  }

  for at, row in confirmed.rows {
    if filled.rows.get(at) == row { continue }
    key = row_key(confirmed.rows, at)
    place = place_of(key, filled.rows) else continue
    if filled.rows[place].metric != row.metric { found.push(:row(key, row.metric)) }
  }

  found
}

// `table` is the page's guess for `found[index]`.
pub fn Corrections.applied_to(self, found: [PastedTable], index: Int, take table: Table) -> Table {
  for correction in @made.get(table_key(found, index)) else return table {
    match correction {
      :scale(scale) => table.scale = scale
      :column(at, count, was, now) => if count == table.columns.size {
        table.columns[at] = corrected_column(table.columns[at], was, now)
      }
      :row(key, metric) => table.map_row(place_of(key, table.rows) else continue, metric)
      :name(key, name) => table.rows[place_of(key, table.rows) else continue].name = name
    }
  }

  table
}

// An end or a length that wasn't corrected still follows the year end.
fn corrected_column(fresh: Column, was: Column, now: Column) -> Column {
  Column {
    ..now,
    end: if now.end == was.end { fresh.end } else { now.end },
    months: if now.months == was.months { fresh.months } else { now.months },
  }
}

fn table_key(found: [PastedTable], index: Int) -> TableKey {
  heading = found[index].heading
  TableKey { heading, nth: found[..index].count(above => above.heading == heading) }
}

fn row_key(rows: [Row], at: Int) -> RowKey {
  Row { name, cells, .. } = rows[at]
  nth = rows[..at].count(above => above.name == name)
  RowKey { name, cells, nth, count: rows.count(row => row.name == name) }
}

// Once a row of the same name has come or gone, only its figures tell which this one is.
fn place_of(key: RowKey, rows: [Row]) -> Int? {
  namesakes = List.filled_by(rows.size, at => at).filter(at => rows[at].name == key.name)
  if namesakes.size == key.count { return namesakes[key.nth] }
  try namesakes.first_where(at => rows[at].cells == key.cells)
}
