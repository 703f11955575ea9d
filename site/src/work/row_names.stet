// Suggests each row's line item, from its name and from the company's other filings. A name may be
// printed more than once, as "Inventories" is for a balance and for the change in it.
import ../paste/currencies
import ../paste/scales
import ../rules/asides
import ../rules/metrics { Metric }
import ./filings { Filing, Table }

// A table that `is_dated` has only dates and no periods, as a balance sheet does.
data RowName { text: Text, is_dated: Bool }

// The line items of one filing's rows, in order, for each name.
type Mappings = Map<RowName, List<Metric?>>

// The names of the rows that have had one line item. `last` are those in the newest filing that has
// it. `chosen` are those of them that the page wouldn't have guessed, and `ever_chosen` are such
// rows in any filing.
data Holders { last: List<Text> = [], chosen: List<Text> = [], ever_chosen: List<Text> = [] }

pub type Remembered { mappings: Mappings = Map(), holders: Map<Metric, Holders> = Map() }

// Why a row might get a line item, from the weakest reason to the strongest.
type Reason = guessed | remembered | last | chosen_before | chosen

data Suggestion { metric: Metric, reason: Reason }

// `filings` are newest first. A name keeps its last line item until that's given to another row.
pub fn Remembered.new(filings: [Filing]) -> Remembered {
  var mappings: Mappings = Map()
  for filing in filings.reversed() {
    taken = filing.rows().filter_map(row => row.metric)
    for name, items in mappings_in(filing.tables) {
      earlier = (mappings.get(name) else []).filter_map(item => item)
      if earlier.is_empty()
          or items.any(item => item is not none)
          or earlier.any(it => taken.has(it)) {
        mappings[name] = items
      }
    }
  }

  Remembered { mappings, holders: holders_in(filings) }
}

fn holders_in(filings: [Filing]) -> Map<Metric, Holders> {
  var all = Map<Metric, Holders>()
  for filing in filings.reversed() {
    var guessed = copy filing, latest = Map<Metric, Holders>()
    Remembered {}.map_rows(edit guessed)
    guesses = guessed.rows()
    for at, row in filing.rows() {
      edit holders = latest.get_or_insert(row.metric else continue, Holders {})
      holders.last.push(row.name)
      if guesses[at].metric != row.metric { holders.chosen.push(row.name) }
    }

    for metric, holders in latest {
      ever_chosen = Set.of((all.get(metric)?.ever_chosen else []) + holders.chosen).keys()
      all[metric] = Holders { ..holders, ever_chosen }
    }
  }

  all
}

fn mappings_in(tables: [Table]) -> Mappings {
  var found: Mappings = Map()
  for table in tables {
    for row in table.rows {
      found.get_or_insert(name_in(table, row.name), []).push(row.metric)
    }
  }

  found
}

fn name_in(table: Table, text: Str) -> RowName {
  RowName { text, is_dated: table.columns.all(column => column.months is none) }
}

// Gives each row the line item that it starts with, or none.
pub fn Remembered.map_rows(self, edit filing: Filing) {
  for index, suggestions in @suggestions(filing) {
    edit rows = filing.tables[index].rows
    for edit row in rows { row.metric = none }

    // Of rows with as good a reason, the first wins, unless a total follows its parts.
    var best = Map<Metric, (Int, Bool, Int)>()
    for at, suggestion in suggestions {
      Suggestion { metric, reason } = suggestion else continue
      rank = (Int(reason), is_total(rows[at].name), -at)
      best[metric] = max(rank, best.get(metric) else rank)
    }

    for metric, (_, _, place) in best { rows[-place].metric = metric }
  }
}

fn is_total(row_name: Str) -> Bool { metrics.plain_name(row_name).starts_with("total ") }

// The chosen rows that the page can't find in a filing, each with its line item. One is left
// out once the analyst has given that line item to a row herself.
pub fn Remembered.missing_rows(self, filing: Filing) -> List<(Text, Metric)> {
  var found = Set<Text>(), settled = Set<Metric>(), missing = Set<(Text, Metric)>()
  for index, suggestions in @suggestions(filing) {
    for at, row in filing.tables[index].rows {
      if suggestions[at] is not none { found.add(row.name) }
      if row.metric is some(metric) and suggestions[at]?.metric != metric { settled.add(metric) }
    }
  }

  for metric, holders in @holders {
    if settled.has(metric) { continue }
    for name in holders.chosen.filter(name => not found.has(name)) { missing.add((name, metric)) }
  }

  missing.keys()
}

// For each row of each table.
fn Remembered.suggestions(self, filing: Filing) -> List<List<Suggestion?>> {
  all = mappings_in(filing.tables)
  var seen = Map<RowName, Int>()
  filing.tables.map(table => {
    own_scales = own_scales_in(table, filing)
    table.rows.map(row => {
      name = name_in(table, row.name)
      nth = seen.get(name) else 0
      seen[name] = nth + 1
      if row.cells.all(cell => cell.has('%')) { return none }
      @suggestion(name, metrics.guess(row.name, own_scales: own_scales), nth, all[name].size)
    })
  })
}

// What the rows say in brackets that only gives their table's scale. While the table has none, the
// line items' scales have to agree with each other.
pub fn own_scales_in(table: Table, filing: Filing) -> List<Text> {
  stated = table.rows
    .filter(row => row.name.has('('))
    .map(row => asides.part(row.name))
    .filter(name => metrics.looks_like_one(name.rest))
    .flat_map(name => name.asides)
    .flat_map(aside => [aside] + asides.remarks_in(aside))
    .filter_map(text => (text, try scales.alone_in(text)))
  (_, first) = stated.first() else return []
  if table.scale is none and stated.any(((_, scale)) => scale != first) { return [] }
  var headings = copy filing.pasted
  for row in filing.rows() { headings = headings.replace(row.name, "") }
  currency = currencies.found_in(headings)
  stated
    .filter(
      ((text, scale)) => scale == (table.scale else first) and currencies.fits(text, currency)
    )
    .map(((text, _)) => text)
}

// For the `nth` of the `count` rows that have this name. `usual` is the guess for that name.
fn Remembered.suggestion(self, name: RowName, usual: Metric?, nth: Int, count: Int) -> Suggestion? {
  // A table may look dated only because its lengths have still to be given.
  items = @mappings.get(name) else @mappings.get(RowName { ..name, is_dated: false }) else []
  metric = try line_item(items, usual, nth, count)
  holders = @holders.get(metric) else Holders {}
  reason: Reason = match items.has(metric) {
    false => :guessed
    true if holders.chosen.has(name.text) => :chosen
    true if holders.ever_chosen.has(name.text) => :chosen_before
    true if holders.last.has(name.text) => :last
    true => :remembered
  }

  // Any other row is or was a guess, so it has to be one here too. While a chosen row has the line
  // item, only the rows that were saved along with it may have it.
  is_allowed = reason is :chosen | :chosen_before
    or (usual == metric
      and (holders.chosen.is_empty() or (reason == :last and items.size == count)))
  if is_allowed { Suggestion { metric, reason } } else { none }
}

// `items` are those that the rows of its name had.
fn line_item(items: [Metric?], usual: Metric?, nth: Int, count: Int) -> Metric? {
  if items.is_empty() { return usual }
  if items.size == count { return items[nth] }

  // Otherwise there's no telling which row is which, so it's left unless that makes no difference.
  if items.all(item => item == items[0]) and (count < items.size or items[0] is none) {
    return items[0]
  }

  if count == 1 or items[0] == usual { usual } else { none }
}
