// A filing that's being pasted or edited. The page guesses all that it can, and guesses again when
// the text, the company or its year end changes. A field that the analyst has corrected no longer
// equals what was filled in, and that's how it's known to be left alone.
import time

import ../paste/currencies
import ../paste/numbers { Notation }
import ../paste/phrases
import ../paste/resolving
import ../paste/tables { PastedTable }
import ../rules/periods
import ./corrections { Corrections }
import ./filings { Column, ColumnEnd, Filing, Length, Row, Table }
import ./row_names { Remembered }
import ./workspace { Company, Profile }

// `found` has what was read for each of the filing's tables. `remembered` has the line items that
// the company's other filings give to their rows.
pub data Draft {
  company_id: Int? = none,
  profile: Profile = Profile {},
  filing: Filing,
  found: List<PastedTable> = [],
  remembered: Remembered = Remembered([]),
  corrections: Corrections = Corrections(),
}

pub fn Draft.new(company: read Company?) -> Draft {
  var draft = Draft {
    filing: Filing {
      id: workspace.unsaved,
      title: "",
      pasted: "",
      notation: Notation {},
      tables: [],
    },
  }

  draft.choose_company(company)
  draft
}

pub fn Draft.of(company: Company, filing: Filing) -> Draft {
  var draft = Draft { ..Draft(company), filing, found: tables.read(filing.pasted) }
  for index in 0..draft.found.size {
    saved = draft.confirmed_table(index) else continue
    draft.corrections.keep_rows(draft.found, index, saved.rows)
  }

  draft
}

pub fn Draft.paste(edit self, pasted: Str) {
  before = copy self
  @filing.pasted = pasted
  @found = tables.read(pasted)
  if @company_id is none {
    if @profile.year_end == before.guess_year_end() { @profile.year_end = @guess_year_end() }
    if @profile.currency == before.guess_currency() { @profile.currency = @guess_currency() }
  }

  if @filing.notation.has_decimal_comma == before.guess_decimal_comma() {
    @filing.notation.has_decimal_comma = @guess_decimal_comma()
  }

  @guess_again(before)
}

pub fn Draft.choose_company(edit self, company: read Company?) {
  before = copy self
  @company_id = company?.id
  @profile = company?.profile
    else Profile { year_end: @guess_year_end(), currency: @guess_currency() }
  @remembered = Remembered(company?.filings else [])
  @guess_again(before)
}

pub fn Draft.set_year_end(edit self, year_end: time.Month) {
  before = copy self
  @profile.year_end = year_end
  @guess_again(before)
}

// The title that's used if none is typed.
pub fn Draft.usual_title(self) -> Text {
  "Results to {periods.month_text(@filing.latest_end() else return "Results")}"
}

pub fn Draft.finished(self) -> (Profile, Filing) {
  title = if @filing.title.is_blank() { @usual_title() } else { "{@filing.title.trim()}" }
  (
    Profile {
      ..@profile,
      name: @profile.name.trim(),
      currency: @profile.currency.trim().upper_ascii(),
    },
    Filing { ..@filing, title },
  )
}

fn Draft.guess_year_end(self) -> time.Month {
  resolving.suggested_year_end(@found.flat_map(table => table.columns)) else 12
}

pub fn Draft.guess_currency(self) -> Text { currencies.found_in(@filing.pasted) else "" }

fn Draft.guess_decimal_comma(self) -> Bool {
  numbers.suggests_decimal_comma(@found.flat_map(table => table.rows.flat_map(row => row.cells)))
}

fn Draft.guess_table(self, index: Int) -> Table {
  found = @found[index]

  // A second statement seldom repeats the scale.
  scales = @found[
    @found[..=index].find_last_where(earlier => not earlier.scales.is_empty()) else index
  ].scales
  resolved = resolving.resolve_all(found.columns, @profile.year_end)
  Table {
    scale: if scales is [only] { only } else { none },
    columns: List.filled_by(found.columns.size, at => {
      (clue, (end, months)) = (found.columns[at], resolved[at])
      Column {
        end: ColumnEnd.of(end else 0),
        months: Length.of(months else 0),
        is_used: not clue.is_other,
        is_restated: clue.is_restated == true,
      }
    }),
    rows: found.rows.map(row => Row { name: row.name, cells: row.cells, metric: none }),
  }
}

fn Draft.guess_again(edit self, before: Draft) {
  for index, filled in before.filled_tables() {
    confirmed = before.confirmed_table(index) else continue
    @corrections.record(before.found, index, filled, confirmed)
  }

  @filing.tables = @filled_tables()
}

fn Draft.filled_tables(self) -> List<Table> {
  var guessed = Filing {
    ..@filing,
    tables: List.filled_by(@found.size, index => @guess_table(index)),
  }

  @remembered.map_rows(edit guessed)
  List.filled_by(
    @found.size,
    index => @corrections.applied_to(@found, index, guessed.tables[index]),
  )
}

// A filing may have been saved by a version that split its text into other tables than are found
// now. Then a table's rows say which saved one it was in.
fn Draft.confirmed_table(self, index: Int) -> Table? {
  found = @found[index]
  if @filing.tables.size == @found.size { return @filing.tables[index] }
  saved = try @filing.tables.max_by(table => table.rows.count(row => is_among(row, found)))
  rows = saved.rows.filter(row => is_among(row, found))
  if rows.is_empty() { none } else { Table { ..saved, rows } }
}

fn is_among(row: Row, found: PastedTable) -> Bool {
  found.rows.any(other => corrections.was_saved_as(other, row))
}

// Reads a month that's typed, such as "Jun 2026" or "30/6/26".
pub fn typed_end(text: Str) -> ColumnEnd? {
  [clue] = phrases.find_all(text) else return none
  if clue.month is none { return none }
  ColumnEnd.of(try resolving.resolve(clue, 12).0)
}
