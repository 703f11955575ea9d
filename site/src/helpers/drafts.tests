// Pastes as the editor does, and gives what's filled in, in forms that a test can compare.
import time

import ../rules/metrics
import ../rules/periods
import ../work/draft { Draft }
import ../work/filings { Column }
import ../work/workspace { Company }

// With no `company`, it's the first filing of a new one, Acme.
pub fn pasted(text: Str, company: read Company? = none) -> Draft {
  var draft = Draft(company)
  draft.paste(text)
  if company is none { draft.profile.name = "Acme" }
  draft
}

// Tabs stay if it `has_cells`, and otherwise become a PDF's spaces.
pub fn laid_out(text: Str, has_cells: Bool) -> Text {
  text.replace("\t", if has_cells { "\t" } else { " " })
}

// Gives a standard line item to a row of the first table.
pub fn with_row(take draft: Draft, at: Int, item: Str) -> Draft {
  draft.filing.tables[0].map_row(at, metrics.guess(item))
  draft
}

// Each row's line item, or "-".
pub fn items_of(draft: Draft) -> List<Text> {
  draft.filing.rows().map(row => "{row.metric?.name else "-"}")
}

// The end and the length that are filled in for each column.
pub type Filled = List<(Int?, Int?)>

// The columns of the last table, once the year end has been set.
pub fn filled_in(text: Str, year_end: time.Month) -> Filled {
  var draft = pasted(text)
  draft.set_year_end(year_end)
  draft.filing.tables.last_items(1)
    .flat_map(table => table.columns)
    .map(column => (column.end.map(it => Int(it)), column.months.map(it => Int(it))))
}

// The columns of the last table. One that's ticked and has no end is "?".
pub fn columns_of(text: Str) -> List<Text> {
  pasted(text).filing.tables.last_items(1).flat_map(table => table.columns).map(described)
}

fn described(column: Column) -> Text {
  if not column.is_used { return "unticked" }
  end = column.end else return "?"
  periods.Period.ending(end, column.months else return "at {periods.month_text(end)}").text()
}
