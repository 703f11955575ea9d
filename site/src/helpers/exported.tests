// Reads both exports back by their headings.
import csv

import ../work/comparison { Options }
import ../work/exports
import ../work/workspace { Workspace }

// What an export says of one cell of the comparison. `column` is a calendar quarter, or "Total".
pub data Exported {
  company: Text,
  item: Text,
  measure: Text,
  column: Text,
  unit: Text,
  value: Text,
  label: Text,
  dates: Text,
  arithmetic: Text,
  sources: Text,
  notes: Text,
}

pub fn Exported.each_source(self) -> List<Text> {
  @sources.split_text("; ").filter(it => it != "").map(it => "{it}")
}

// As in "Oct–Dec 2025: 20 derived".
pub fn Exported.summary(self) -> Text { "{@dates}: {@value} {@label}" }

// The rows of "Download every number as CSV".
pub fn in_download(text: Str) -> List<Exported> {
  rows = csv.rows(text, ',')
  rows[1..].map(row => {
    under = Map.of(List.filled_by(row.size, at => at), at => (rows[0][at], row[at]))
    Exported {
      company: under["Company"],
      item: under["Line item"],
      measure: under["Measure"],
      column: under["Calendar quarter"],
      unit: under["Unit"],
      value: under["Value"],
      label: under["Label"],
      dates: under["Dates"],
      arithmetic: under["Arithmetic"],
      sources: under["Sources"],
      notes: under["Notes"],
    }
  })
}

pub fn download_of(work: Workspace, options: Options = Options {}) -> List<Exported> {
  in_download(exports.to_csv(exports.everything(work, options)))
}

// Each number that's exported for a line item or a formula.
pub fn numbers_of(work: Workspace, name: Str) -> List<Text> {
  download_of(work)
    .filter(it => it.item == name and it.value != "")
    .map(it => "{it.summary()}{if it.notes.contains("Caution") { ", caution" } else { "" }}")
}

// One company's cells in "Copy this table for a spreadsheet". That's a table of values, with one of
// the same shape under it for each other detail.
pub fn in_copy(rows: [List<Text>], company: Str) -> List<Exported> {
  [title, "Unit", ..] = rows[0] else panic("it starts with its headings")
  columns = rows[0][2..]
  (item, some(measure)) = title.cut_last_text(": ") else panic("its title has both")
  List.filled_by(columns.size, at => Exported {
    company,
    item,
    measure,
    column: columns[at],
    unit: copied_cell(rows, title, company, "Unit"),
    value: copied_cell(rows, title, company, columns[at]),
    label: copied_cell(rows, "Label", company, columns[at]),
    dates: copied_cell(rows, "Dates", company, columns[at]),
    arithmetic: copied_cell(rows, "Arithmetic", company, columns[at]),
    sources: copied_cell(rows, "Sources", company, columns[at]),
    notes: copied_cell(rows, "Notes", company, columns[at]),
  })
}

fn copied_cell(rows: [List<Text>], title: Str, company: Str, column: Str) -> Text {
  table = rows[rows.find_where(row => row.first() == title) else panic("it has that table")..]
  row = table[1..].first_where(it => it.first() == company) else panic("it has that company")
  row[table[0].find(column) else panic("each table has the same columns")]
}
