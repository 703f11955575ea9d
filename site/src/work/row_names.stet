// Suggests each row's line item, from its name and from the company's other filings. A name may be
// printed more than once, as "Inventories" is for a balance and for the change in it.
import ../rules/metrics { Metric }
import ./filings { Filing, Table }

// A table that `is_dated` has only dates and no periods, as a balance sheet does.
data RowName { text: Text, is_dated: Bool }

// The line items of one filing's rows, in order, for each name.
type Mappings = Map<RowName, List<Metric?>>

pub type Remembered { mappings: Mappings }

// `filings` are newest first. A name keeps its last line item until that's given to another row.
pub fn Remembered.new(filings: [Filing]) -> Remembered {
  var mappings: Mappings = Map()
  for filing in filings.reversed() {
    taken = filing.rows().filter_map(row => row.metric)
    for name, items in mappings_in(filing.tables) {
      earlier = (mappings.get(name) else []).filter_map(item => item)
      if earlier.is_empty()
          or items.any(item => item is not none)
          or earlier.any(it => taken.has(it)) {
        mappings[name] = items
      }
    }
  }

  Remembered { mappings }
}

fn mappings_in(tables: [Table]) -> Mappings {
  var found: Mappings = Map()
  for table in tables {
    for row in table.rows {
      found.get_or_insert(name_in(table, row.name), []).push(row.metric)
    }
  }

  found
}

fn name_in(table: Table, text: Str) -> RowName {
  RowName { text, is_dated: table.columns.all(column => column.months is none) }
}

pub fn Remembered.map_rows(self, edit tables: List<Table>) {
  all = mappings_in(tables)
  var seen = Map<RowName, Int>()
  for edit table in tables {
    for at in 0..table.rows.size {
      row = copy table.rows[at]
      name = name_in(table, row.name)
      nth = seen.get(name) else 0
      seen[name] = nth + 1
      metric = @line_item(name, nth, all[name].size) else continue
      if row.cells.all(cell => cell.has('%')) { continue }

      // The first row with a name wins, unless a total follows its parts.
      holder = table.rows.first_where(other => other.metric == metric)?.name
      if holder is some(first) and (is_total(first) or not is_total(row.name)) { continue }
      table.map_row(at, metric)
    }
  }
}

fn is_total(row_name: Str) -> Bool { metrics.plain_name(row_name).starts_with("total ") }

// For the `nth` of the `count` rows that have this name.
fn Remembered.line_item(self, name: RowName, nth: Int, count: Int) -> Metric? {
  usual = metrics.guess(name.text)

  // A table may look dated only because its lengths have still to be given.
  items =
    @mappings.get(name) else @mappings.get(RowName { ..name, is_dated: false }) else return usual
  if items.size == count { return items[nth] }

  // Otherwise there's no telling which row is which, so it's left unless that makes no difference.
  if items.all(item => item == items[0]) and (count < items.size or items[0] is none) {
    return items[0]
  }

  if count == 1 or items[0] == usual { usual } else { none }
}
