// The comparison as rows for a spreadsheet. No number leaves without its label and its sources.
import csv

import ../rules/amounts { Scale }
import ../rules/metrics { Metric }
import ../rules/periods { Month, quarter_name }
import ./comparison { Cell, Line, Options, Span }
import ./working
import ./workspace { Workspace }

// What's said about each number.
table Detail | heading: Str {
  amount     | "Value"
  label      | "Label"
  dates      | "Dates"
  arithmetic | "Arithmetic"
  sources    | "Sources"
  notes      | "Notes"
}

fn Detail.of(self, line: Line, cell: Cell, metric: Metric, scale: Scale) -> Text {
  match (self, cell.value) {
    (:dates, _) => cell.dates(metric.kind)
    (:amount, _) => cell.outcome().quantity()?.plain(scale) else ""
    (:label, _) => cell.outcome().label()
    (_, none) => ""
    (:arithmetic, some(value)) =>
      working.arithmetic(value, cell.period, line.profile.year_end, scale)
    (:sources, some(value)) =>
      value.sources().map(source => "{source.filing}, {working.place(source)}").join("; ")
    (:notes, _) => cell.notes
      .map(note => if note.is_caution { "Caution: {note.text}" } else { note.text })
      .join(" ")
  }
}

fn unit(line: Line, scale: Scale) -> Text { "{line.profile.currency} {scale.name}".trim() }

fn measure(metric: Metric, span: Span) -> Str {
  match (metric.kind, span) {
    (:balance, _) => "Balance"
    (:flow, :quarter) => "Quarter"
    (:flow, :trailing_year) => "Trailing 12 months"
  }
}

// A row for each company, line item and quarter, and another for each trailing year.
pub fn everything(work: Workspace, options: Options) -> List<List<Text>> {
  headings: List<Text> = ["Company", "Line item", "Measure", "Calendar quarter", "Unit"]
  var rows: List<List<Text>> = [headings + Detail.all.map(detail => "{detail.heading}")]
  quarters = comparison.quarters_of(work)
  for metric in work.metrics() {
    for span in Span.all {
      if metric.kind == :balance and span != :quarter { continue }
      for company in work.companies {
        line = comparison.line(company, metric, quarters, Options { ..options, span })
        rows += line.cells.map(cell => long_row(line, cell, metric, span, options.scale))
      }
    }
  }

  rows
}

fn long_row(line: Line, cell: Cell, metric: Metric, span: Span, scale: Scale) -> List<Text> {
  start: List<Text> = [
    line.profile.name,
    metric.name,
    measure(metric, span),
    quarter_name(cell.quarter),
    unit(line, scale),
  ]
  start + Detail.all.map(detail => detail.of(line, cell, metric, scale))
}

// The table as it's shown, and under it a table of the same shape for each other detail.
pub fn side_by_side(
  lines: [Line],
  quarters: [Month],
  metric: Metric,
  options: Options,
) -> List<List<Text>> {
  var rows = List<List<Text>>()
  for detail in Detail.all {
    title: Text = if detail == :amount {
      "{metric.name}: {measure(metric, options.span)}"
    } else {
      detail.heading
    }

    if not rows.is_empty() { rows.push([""]) }
    rows.push([title, "Unit"] + quarters.map(quarter_name))
    for line in lines {
      rows.push(
        [line.profile.name, unit(line, options.scale)]
          + line.cells.map(cell => detail.of(line, cell, metric, options.scale))
      )
    }
  }

  rows
}

pub fn to_csv(rows: [List<Text>]) -> Text {
  var writer = csv.Writer.for_people(',')
  for row in rows { writer.write_row(row) }

  // Without this mark, Excel doesn't read the file as UTF-8.
  "\u{feff}{writer.take_text()}"
}
