// What the page fills in for a paste, in words that a test can compare.
import ../rules/periods
import ./filings { Column }
import ./guessed_titles { pasted }

// Tabs stay if it `has_cells`, and otherwise become a PDF's spaces.
pub fn laid_out(text: Str, has_cells: Bool) -> Text {
  text.replace("\t", if has_cells { "\t" } else { " " })
}

// The columns of the last table. One that's ticked and has no end is "?".
pub fn columns_of(text: Str) -> List<Text> {
  pasted(text).filing.tables.last_items(1).flat_map(table => table.columns).map(described)
}

fn described(column: Column) -> Text {
  if not column.is_used { return "unticked" }
  end = column.end else return "?"
  periods.Period.ending(end, column.months else return "at {periods.month_text(end)}").text()
}
