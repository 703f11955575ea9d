// The table of companies, quarters and totals. Each number is a button that opens its working.
import fields
import icons { Icon }
import extra/data_table

import ../rules/periods { short_name }
import ../shown
import ../work/comparison { Cell, Column, Line }
import ./labels { Letter, Swatch }
import ./listing

data GridRow { place: Int, company: Text }
pub GridRow is fields.Fields

pub view Grid() {
  live rows = List.filled_by(shown.lines.size, place => GridRow {
    place,
    company: shown.lines[place].profile.name,
  })

  live columns = [data_table.column("company", "Company", sortable: false)] + shown.columns.map(
    column => data_table.column(column.name(), column.name(), numeric: true, has_data: false)
  )
  live table =
    data_table.table(@rows, row => "{row.place}", @columns, query: listing.all_rows(@rows.size))

  <data_table.Table table={@table} label="Comparison" cards={false} class="pin-first quarters">
    view cell(row, field) {
      line = shown.lines.get(row.place) else return
      match line.cells.first_where(it => it.column.name() == field) {
        some(found) => <Number line={line} cell={found}/>
        none => <CompanyName line={line}/>
      }
    }
  </data_table.Table>
}

fn open_working(company_id: Int, column: Column) {
  shown.select(company_id, column)

  // On a narrow screen, compare.css puts the working under the table, where it may be out of sight.
  if not Window.matches_media("(min-width: 70rem)") { Window.scroll_into_view("working") }
}

view CompanyName(line: Line) {
  profile = line.profile
  currency = if profile.currency.is_empty() { "" } else { "{profile.currency} · " }

  <div class="company">
    <strong><Swatch company_id={line.company_id}/>{profile.name}</strong>
    <small>"{currency}Year to {short_name(profile.year_end - 1)}"</small>
  </div>
}

view Number(line: Line, cell: Cell) {
  outcome = cell.outcome()
  (text, spoken): (Text, Text) = match outcome {
    :undetermined => ("—", "empty")
    :no_total => ("—", outcome.label())
    :meaningless => ("n.m.", outcome.label())
    :number(quantity, status) => {
      rounded = quantity.rounded(shown.options.scale)
      (rounded, "{rounded}, {status.name}")
    }
  }

  caution = if cell.has_caution() { ", with a caution" } else { "" }
  is_total = cell.column is :total(_, _)
  dates = "{if is_total { "total for " } else { "" }}{cell.dates(shown.subject.kind())}"

  <button
    class="plain figure"
    class.is-total={is_total}
    class.is-estimate={outcome.status() == :estimated}
    aria-label="{line.profile.name}, {dates}: {spoken}{caution}"
    aria-pressed={shown.is_selected(line.company_id, cell.column)}
    on.click={open_working(line.company_id, cell.column)}
  >
    <span class="amount" class.muted={outcome is not :number(_, _)}>
      if cell.has_caution() { <Icon name={icons.triangle_alert} class="warning"/> }
      "{text} "
      if outcome.status() is some(status) { <Letter status={status}/> }
    </span>
    if cell.period.to != cell.column.end() { <small>"to {short_name(cell.period.to)}"</small> }
  </button>
}
