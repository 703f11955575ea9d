// What the analyst still has to settle before a filing is saved. A guess at a scale or a period
// would be wrong by a factor, so the page asks.
import unicode

import ../paste/currencies
import ../paste/numbers
import ../rules/periods
import ./draft { Draft }
import ./filings { Table }
import ./workspace { Workspace }

// Each of these stops the filing from being saved.
pub fn problems(draft: Draft, work: Workspace) -> List<Text> {
  tables = draft.filing.tables
  if tables.is_empty() { return ["Paste a table that has row names and figures."] }
  var found = naming_problems(draft, work)
  for index, table in tables {
    if table.rows.all(row => row.metric is none) { continue }
    prefix = if tables.size > 1 { "Table {index + 1}: " } else { "" }
    if table.scale is none {
      found.push("{prefix}Choose the scale that the figures are in.")
    }

    for at in 0..table.columns.size {
      if column_problem(table, at) is some(problem) {
        found.push("{prefix}Column {at + 1} {problem}.")
      }
    }
  }

  mapped = draft.filing.rows().filter_map(row => row.metric)

  // The row wasn't offered this, but another tab may have named the formula since.
  if mapped.first_where(metric => work.is_formula_name(metric.name)) is some(taken) {
    found.push("“{taken.name}” is a formula's name, so it can't be a line item's too.")
  }

  if found.is_empty() and mapped.all(metric => draft.filing.readings(metric, 0).is_empty()) {
    found.push("Choose a line item for at least one row that has figures.")
  }

  found
}

fn naming_problems(draft: Draft, work: Workspace) -> List<Text> {
  (profile, filing) = draft.finished()
  if profile.name.is_empty() { return ["Name the company."] }
  name = unicode.name_key(profile.name)
  for company in work.companies {
    if company.id != draft.company_id and unicode.name_key(company.profile.name) == name {
      return [
        "{company.profile.name} is already here. Choose it under Company, or use another name.",
      ]
    }

    if company.id == draft.company_id
        and company.filings.any(other => other.id != filing.id and other.title == filing.title) {
      return [
        "Another filing is called “{filing.title}”. Give this one its own title, so that sources can be told apart.",
      ]
    }
  }

  []
}

pub fn column_problem(table: Table, at: Int) -> Text? {
  column = table.columns[at]
  if not column.is_used { return none }
  if column.end is none { return "needs the month that it ends in" }
  has_flow = table.rows.any(row => row.metric?.kind == :flow and numbers.is_entry(row.cells[at]))
  if has_flow and column.months is none { return "needs the number of months that it covers" }
  if table.twins(at).any(twin => twin.is_restated == column.is_restated) {
    return "has the same period as another, so mark the restated one or leave one out"
  }

  none
}

// These may be as the analyst means them, and so they don't stop a save.
pub fn warnings(draft: Draft) -> List<Text> {
  (profile, filing) = draft.finished()
  var found = List<Text>()
  ends = filing.used_columns().filter_map(column => column.end)
  if ends.first_where(end => periods.nearest_fiscal_quarter(end, profile.year_end) != end)
      is some(end) {
    found.push(
      "{periods.month_text(end)} isn't a quarter end in a year that ends in {periods.short_name(profile.year_end - 1)}. Check the year end."
    )
  }

  seen = draft.guess_currency()
  if seen != "" and profile.currency != "" and not currencies.may_be(seen, profile.currency) {
    found.push(
      "This looks like {seen}, but the company reports in {profile.currency}. Currencies aren't converted."
    )
  }

  cells = filing.rows().flat_map(row => row.cells)
  if numbers.may_be_whole(cells, filing.notation.has_decimal_comma) is some(entry) {
    found.push(
      "“{entry}” is read with three decimal places. If it's a whole number, change “Decimal comma”."
    )
  }

  for (name, metric) in draft.remembered.missing_rows(filing) {
    found.push(
      "{metric.name} was last taken from “{name}”, and that row wasn't found here. Check which row it should be."
    )
  }

  unplaced = draft.found.flat_map(table => table.unplaced)
  if not unplaced.is_empty() {
    found.push(
      "Left out, for not having one figure in each column: {unplaced.join("; ")}. Mend the text to include them."
    )
  }

  found
}
