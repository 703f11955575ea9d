// Which part of the comparison is on the screen. None of this is saved, so estimating is off
// whenever the page is opened.
import ./rules/metrics
import ./rules/periods { Month }
import ./saved
import ./work/comparison { Cell, Column, Line, Options, Subject }
import ./work/filings { Filing }

const most_columns = 8
const step = 4

pub var options = Options {}
var chosen_subject: Subject? = none
var quarters_back = 0

// A company's id and a column's name, so a total stays picked while its quarters change.
var chosen_cell: (Int, Text)? = none

pub live subjects = comparison.subjects(saved.work)

pub live subject: Subject = @subjects.first_where(it => it.key() == @chosen_subject?.key())
  else @subjects.first()
  else Subject.item(metrics.standard[0])

live all_quarters = comparison.quarters_of(saved.work)
live hidden_count = max(0, @all_quarters.size - most_columns)
live first_column = max(0, @hidden_count - @quarters_back)

pub live quarters: List<Month> =
  @all_quarters[@first_column..min(@first_column + most_columns, @all_quarters.size)]

pub live has_earlier = @first_column > 0
pub live has_later = @first_column < @hidden_count

pub live columns = @subject.columns(@quarters, @options.span)
pub live lines = saved.work.companies.map(company => @subject.line(company, @columns, @options))

// Until a number is picked, the working shows the latest quarter that took some arithmetic.
pub live selection = find_cell(
  @lines,
  (line, cell) => (line.company_id, cell.column.name()) == @chosen_cell,
)
  else find_quarter(@lines, cell => cell.outcome().status() == :derived)
  else find_quarter(@lines, cell => cell.outcome() != :undetermined)
  else find_quarter(@lines, _ => true)

fn find_quarter(among: [Line], is_wanted: fn(Cell) -> Bool) -> (Line, Cell)? {
  find_cell(among, (_, cell) => cell.column is :quarter(_) and is_wanted(cell))
}

fn find_cell(among: [Line], is_wanted: fn(Line, Cell) -> Bool) -> (Line, Cell)? {
  for line in among {
    if line.cells.last_where(cell => is_wanted(line, cell)) is some(cell) { return (line, cell) }
  }

  none
}

pub fn is_selected(company_id: Int, column: Column) -> Bool {
  @selection is some((line, cell)) and line.company_id == company_id and cell.column == column
}

pub fn select(company_id: Int, column: Column) { @chosen_cell = (company_id, column.name()) }
pub fn choose_subject(chosen: Subject) { @chosen_subject = chosen }
pub fn set_options(chosen: Options) { @options = chosen }
pub fn show_earlier() { @quarters_back = min(@quarters_back + step, @hidden_count) }

pub fn show_later() {
  @quarters_back = max(0, min(@quarters_back, @hidden_count) - step)
}

// Brings a filing that's just been saved into view, by selecting its latest quarter.
pub fn go_to_filing(company_name: Str, filing: Filing) {
  company = saved.work.companies.first_where(it => it.profile.name == company_name) else return
  mapped = filing.rows().filter_map(row => row.metric)
  is_touched = @subject.items().any(metric => mapped.has(metric))
  @chosen_subject = if is_touched {
    some(@subject)
  } else {
    mapped.first().map(it => Subject.item(it))
  }

  quarter = periods.nearest_quarter(filing.latest_end() else return)
  select(company.id, :quarter(quarter))
  if not @quarters.has(quarter) {
    @quarters_back = @all_quarters.count(other => other > quarter)
  }
}
