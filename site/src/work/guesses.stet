// The line item that each row is named like, whatever the company's other filings say. That turns
// on the row's table too, since "Revenue ($bn)" is Revenue only in a table of billions.
import ../paste/currencies
import ../paste/scales
import ../rules/asides
import ../rules/metrics { Metric }
import ./filings { Table }

// For each row of each of the tables that were `pasted`. Several rows may be named like one item.
pub fn for_rows(tables: [Table], pasted: Str) -> List<List<Metric?>> {
  tables.map(table => {
    scale_notes = scale_notes_in(table, () => currency_of_headings(tables, pasted))
    table.rows.map(row => metrics.guess(row.name, scale_notes: scale_notes))
  })
}

// The texts in the rows' brackets that only repeat their table's scale, as "$m" may. While the
// table has none, the line items' scales have to agree with each other.
fn scale_notes_in(table: Table, find_currency: fn() -> Text?) -> List<Text> {
  stated = table.rows
    .filter(row => row.name.has('('))
    .map(row => asides.part(row.name))
    .filter(name => metrics.looks_like_one(name.rest))
    .flat_map(name => name.asides)
    .flat_map(aside => [aside] + asides.remarks_in(aside))
    .filter_map(text => (text, try scales.alone_in(text)))
  (_, first) = stated.first() else return []
  if table.scale is none and stated.any(((_, scale)) => scale != first) { return [] }
  currency = find_currency()
  stated
    .filter(
      ((text, scale)) => scale == (table.scale else first) and currencies.fits(text, currency)
    )
    .map(((text, _)) => text)
}

// The rows' names are left out, or else "Revenue (€m)" would make a "$m" table one of euros, and so
// pass its own check.
fn currency_of_headings(tables: [Table], pasted: Str) -> Text? {
  var rest: Text = pasted
  for table in tables {
    for row in table.rows { rest = rest.replace(row.name, "") }
  }

  currencies.found_in(rest)
}
