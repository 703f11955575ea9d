// One pasted table, with a period to confirm over each column and a line item beside each row.
import fields
import time
import extra/data_table

import ../paste/numbers { Notation }
import ../rules/amounts { Scale }
import ../rules/metrics { Kind, Metric }
import ../rules/periods { Period, month_text }
import ../saved
import ../work/checks
import ../work/draft
import ../work/filings { Column, Table }
import ./listing

data SheetRow { place: Int, name: Text }
pub SheetRow is fields.Fields

// `are_repeated` goes by the columns, and `guessed` has what each row is named like.
pub view Mapping(
  edit sheet: Table,
  number: Int,
  are_repeated: [Bool],
  guessed: [Metric?],
  notation: Notation,
  year_end: time.Month,
) {
  live rows =
    List.filled_by(@sheet.rows.size, place => SheetRow { place, name: @sheet.rows[place].name })
  live columns = [
    data_table.column("name", "Row", sortable: false, cell_class: "wrap"),
    data_table.column("metric", "Line item", has_data: false),
  ]
    + List.filled_by(
      @sheet.columns.size,
      at => data_table.column("{at}", "Column {at + 1}", numeric: true, has_data: false),
    )
  live table =
    data_table.table(@rows, row => "{row.place}", @columns, query: listing.all_rows(@rows.size))
  live known = saved.work.known_metrics()

  <div class="card stack sheet" role="group" aria-label="Table {number}">
    <header class="row">
      <h3>"Table {number}"</h3>
      <select aria-label="Scale" aria-invalid={@sheet.scale is none} value={edit @sheet.scale}>
        <option value="">"Choose a scale…"</option>
        for scale in Scale.all { <option value={scale.name}>"In {scale.name}"</option> }
      </select>
    </header>
    <p class="narrow-only muted">"Scroll sideways for each column's period."</p>
    <data_table.Table table={@table} label="Figures" cards={false}>
      view header(index, column) {
        if column.field.to_int() is some(at) {
          <th scope="col">
            if at < @sheet.columns.size {
              // allow(old-index): its fields write at once, and a column is known only by its place.
              <ColumnHead
                column={edit @sheet.columns[at]}
                name={column.label}
                year_end={year_end}
                is_repeated={are_repeated.get(at) == true}
                has_problem={checks.column_problem(@sheet, at) is not none}
              />
            }
          </th>
        } else {
          <data_table.Header table={@table} index={index} column={column}/>
        }
      }
      view cell(listed, field) {
        row = @sheet.rows.get(listed.place) else return
        if field.to_int() is some(at) {
          text = row.cells.get(at) else return
          is_read = row.metric is not none and @sheet.columns[at].is_used
          is_amount = numbers.read(text, @sheet.scale else :billions, notation) is not none
          <span class="entry" class.unused={not is_read}>
            {text}
            if is_read and not is_amount { <small class="warning">" (no figure)"</small> }
          </span>
        } else if field == "metric" {
          <MetricChoice
            row_name={row.name}
            chosen={row.metric}
            known={@known}
            is_guessed={guessed.get(listed.place) is some(some(_))}
            on.choose={@sheet.map_row(listed.place, value)}
          />
        } else {
          <span class.unused={row.metric is none}>{row.name}</span>
        }
      }
    </data_table.Table>
  </div>
}

view ColumnHead(
  edit column: Column,
  name: Str,
  year_end: time.Month,
  is_repeated: Bool,
  has_problem: Bool,
) {
  <div class="head" class.problem={has_problem}>
    <label>
      <input type="checkbox" aria-label="Use {name.lower_ascii()}" checked={edit @column.is_used}/>
      <strong>{period_name(@column, year_end) else "{name}"}</strong>
    </label>
    <select aria-label="{name} covers" disabled={not @column.is_used} value={edit @column.months}>
      <option value="">"Balance at"</option>
      for months in lengths {
        <option value={months}>"{months.with_noun("month", "months")} to"</option>
      }
    </select>
    <input
      aria-label="{name} ends"
      placeholder="Month and year"
      disabled={not @column.is_used}
      value={@column.end.map(end => month_text(end)) else ""}
      on.change={@column.end = draft.typed_end(value)}
    />
    if is_repeated and @column.is_used {
      <label>
        <input type="checkbox" aria-label="{name} is restated" checked={edit @column.is_restated}/>
        "Restated"
      </label>
    }
  </div>
}

// The usual ones come first.
const lengths: List<Int> =
  List.filled_by(18, at => at + 1).sorted_by(months => months % 3 != 0 or months > 12)

fn period_name(column: Column, year_end: time.Month) -> Text? {
  end = try column.end
  Period.ending(end, column.months else return month_text(end)).name(year_end)
}

// A row that `is_guessed` is named like a standard line item, and can't become one of its own. So a
// row called "Cash" can't be made into a new flow.
view MetricChoice(
  row_name: Str,
  chosen: Metric?,
  known: [Metric],
  is_guessed: Bool,
  on.choose: Metric?,
) {
  is_formula = saved.work.is_formula_name(row_name)
  offered = metrics.offered(row_name, known, chosen, not is_guessed and not is_formula)

  <select
    class="metric"
    aria-label="Line item for {row_name}"
    value={offered.find_where(metric => metric == chosen)}
    on.change={on.choose(offered.get(value else -1))}
  >
    <option value="">"Not compared"</option>
    for kind in Kind.all {
      <optgroup label={if kind == :flow { "Over a period" } else { "Balance at a date" }}>
        for at, metric in offered key at {
          if metric.kind != kind { continue }
          <option value={at}>
            if known.has(metric) { {metric.name} } else { "{metric.name} (new {kind.name})" }
          </option>
        }
      </optgroup>
    }
  </select>
  if is_formula and chosen is none {
    <small class="taken">"A formula has this name, so a new line item can't."</small>
  }
}
