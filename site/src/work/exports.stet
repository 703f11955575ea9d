// The comparison as rows for a spreadsheet. No number leaves without its label and its sources.
import csv

import ../rules/amounts { Scale }
import ./comparison { Cell, Column, Line, Options, Span, Subject }
import ./formula_working
import ./working
import ./workspace { Workspace }

// What's said about each number.
table Detail | heading: Str {
  amount     | "Value"
  label      | "Label"
  dates      | "Dates"
  arithmetic | "Arithmetic"
  sources    | "Sources"
  notes      | "Notes"
}

fn Detail.of(self, line: Line, cell: Cell, subject: Subject, scale: Scale) -> Text {
  match (self, cell.outcome()) {
    (:dates, _) => cell.dates(subject.kind())
    (:label, outcome) => outcome.label()
    (_, :undetermined) => ""
    (:amount, outcome) => outcome.quantity()?.plain(scale) else ""
    (:arithmetic, _) => arithmetic(line, cell, subject, scale)
    (:sources, _) =>
      cell.sources().map(source => "{source.filing}, {working.place(source)}").join("; ")
    (:notes, _) => cell.notes
      .map(note => if note.is_caution { "Caution: {note.text}" } else { note.text })
      .join(" ")
  }
}

fn arithmetic(line: Line, cell: Cell, subject: Subject, scale: Scale) -> Text {
  year_end = line.profile.year_end
  match cell.content {
    :no_total => ""
    :item(value) => working.arithmetic(value else return "", cell.period, year_end, scale)
    :formula(found) => {
      steps = formula_working.arithmetic(found, year_end, scale)

      // A ratio's unit doesn't say what its parts are in.
      if subject.unit() is none {
        steps
      } else {
        "{steps} Amounts are in {line.money_unit(scale)}."
      }
    }
  }
}

fn unit(line: Line, subject: Subject, scale: Scale) -> Text {
  (subject.unit() else return line.money_unit(scale)).sign
}

fn measure(subject: Subject, span: Span) -> Str {
  match (subject.kind(), span) {
    (:balance, _) => "Balance"
    (:flow, :quarter) if not subject.is_always_trailing() => "Quarter"
    (:flow, _) => "Trailing 12 months"
  }
}

// A row for each company, line item or formula, and quarter, and another for each trailing year.
pub fn everything(work: Workspace, options: Options) -> List<List<Text>> {
  headings: List<Text> = ["Company", "Line item", "Measure", "Calendar quarter", "Unit"]
  var rows: List<List<Text>> = [headings + Detail.all.map(detail => "{detail.heading}")]
  columns = comparison.columns_of(comparison.quarters_of(work))
  for subject in comparison.subjects(work) {
    for span in Span.all {
      if subject.kind() == :balance and span != :quarter { continue }
      if subject.is_always_trailing() and span != :trailing_year { continue }
      for company in work.companies {
        line = subject.line(company, columns, Options { ..options, span })
        rows += line.cells.map(cell => long_row(line, cell, subject, span, options.scale))
      }
    }
  }

  rows
}

fn long_row(line: Line, cell: Cell, subject: Subject, span: Span, scale: Scale) -> List<Text> {
  start: List<Text> = [
    line.profile.name,
    subject.name(),
    measure(subject, span),
    cell.column.name(),
    unit(line, subject, scale),
  ]
  start + Detail.all.map(detail => detail.of(line, cell, subject, scale))
}

// The table as it's shown, and under it a table of the same shape for each other detail.
pub fn side_by_side(
  lines: [Line],
  columns: [Column],
  subject: Subject,
  options: Options,
) -> List<List<Text>> {
  var rows = List<List<Text>>()
  for detail in Detail.all {
    title: Text = if detail == :amount {
      "{subject.name()}: {measure(subject, options.span)}"
    } else {
      detail.heading
    }

    if not rows.is_empty() { rows.push([""]) }
    rows.push([title, "Unit"] + columns.map(Column.name))
    for line in lines {
      rows.push(
        [line.profile.name, unit(line, subject, options.scale)]
          + line.cells.map(cell => detail.of(line, cell, subject, options.scale))
      )
    }
  }

  rows
}

pub fn to_csv(rows: [List<Text>]) -> Text {
  var writer = csv.Writer.for_people(',')
  for row in rows { writer.write_row(row) }

  // Without this mark, Excel doesn't read the file as UTF-8.
  "\u{feff}{writer.take_text()}"
}
