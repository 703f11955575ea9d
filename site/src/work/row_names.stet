// Suggests each row's line item, from its name and from the company's other filings. A name may be
// printed more than once, as "Inventories" is for a balance and for the change in it.
import ../rules/metrics { Metric }
import ./filings { Filing, Row, Table }
import ./guesses

// A table that `is_dated` has only dates and no periods, as a balance sheet does.
data RowName { text: Text, is_dated: Bool }

// The line items of one filing's rows, in order, for each name.
type Mappings = Map<RowName, List<Metric?>>

// The names of the rows that have had one line item. `last` are those in the newest filing that has
// it. `chosen` are those of them that the page wouldn't have guessed, and `ever_chosen` are such
// rows in any filing.
data Holders { last: List<Text> = [], chosen: List<Text> = [], ever_chosen: List<Text> = [] }

pub type Remembered { mappings: Mappings = Map(), holders: Map<Metric, Holders> = Map() }

// Why a row might get a line item, from the weakest reason to the strongest.
type Reason = guessed | remembered | last | chosen_before | chosen

data Suggestion { metric: Metric, reason: Reason }

// `filings` are newest first. A name keeps its last line item until that's given to another row.
pub fn Remembered.new(filings: [Filing]) -> Remembered {
  var mappings: Mappings = Map()
  for filing in filings.reversed() {
    taken = filing.rows().filter_map(row => row.metric)
    for name, items in mappings_in(filing.tables) {
      earlier = (mappings.get(name) else []).filter_map(item => item)
      if earlier.is_empty()
          or items.any(item => item is not none)
          or earlier.any(it => taken.has(it)) {
        mappings[name] = items
      }
    }
  }

  Remembered { mappings, holders: holders_in(filings) }
}

fn holders_in(filings: [Filing]) -> Map<Metric, Holders> {
  var all = Map<Metric, Holders>()
  for filing in filings.reversed() {
    guessed = mapped_by_guesses(filing)
    var latest = Map<Metric, Holders>()
    for at, row in filing.rows() {
      edit holders = latest.get_or_insert(row.metric else continue, Holders {})
      holders.last.push(row.name)
      if guessed[at] != row.metric { holders.chosen.push(row.name) }
    }

    for metric, holders in latest {
      ever_chosen = Set.of((all.get(metric)?.ever_chosen else []) + holders.chosen).keys()
      all[metric] = Holders { ..holders, ever_chosen }
    }
  }

  all
}

// The line item that each row would start with in a new company's first filing. A saved row that
// has another is one that the analyst chose.
fn mapped_by_guesses(filing: Filing) -> List<Metric?> {
  var items = List<Metric?>()
  for index, usual in guesses.for_rows(filing.tables, filing.pasted) {
    rows = filing.tables[index].rows
    items += winners(rows, List.filled_by(rows.size, at => {
      if has_only_percentages(rows[at]) { return none }
      Suggestion { metric: try usual[at], reason: :guessed }
    }))
  }

  items
}

fn has_only_percentages(row: Row) -> Bool { row.cells.all(cell => cell.has('%')) }

fn mappings_in(tables: [Table]) -> Mappings {
  var found: Mappings = Map()
  for table in tables {
    for row in table.rows {
      found.get_or_insert(name_in(table, row.name), []).push(row.metric)
    }
  }

  found
}

fn name_in(table: Table, text: Str) -> RowName {
  RowName { text, is_dated: table.columns.all(column => column.months is none) }
}

// Gives each row the line item that it starts with, or none.
pub fn Remembered.map_rows(self, edit filing: Filing) {
  for index, suggestions in @suggestions(filing) {
    edit rows = filing.tables[index].rows
    for at, metric in winners(rows, suggestions) { rows[at].metric = metric }
  }
}

// A table has one row for a line item. Each row keeps its suggestion only if it's that one.
fn winners(rows: [Row], suggestions: [Suggestion?]) -> List<Metric?> {
  var best = Map<Metric, Candidate>()
  for at, suggestion in suggestions {
    Suggestion { metric, reason } = suggestion else continue
    is_total = metrics.plain_name(rows[at].name).starts_with("total ")
    candidate = Candidate { at, reason, is_total }
    if best.get(metric) is some(above) and not candidate.beats(above) { continue }
    best[metric] = candidate
  }

  var items = List<Metric?>.filled(rows.size, none)
  for metric, winner in best { items[winner.at] = metric }
  items
}

// A row that's suggested for some line item.
data Candidate { at: Int, reason: Reason, is_total: Bool }

// Of rows with as good a reason, the first wins, unless a total follows its parts.
fn Candidate.beats(self, above: Candidate) -> Bool {
  if @reason != above.reason { return Int(@reason) > Int(above.reason) }
  @is_total and not above.is_total
}

// The chosen rows that the page can't find in a filing, each with its line item. One is left
// out once the analyst has given that line item to a row herself.
pub fn Remembered.missing_rows(self, filing: Filing) -> List<(Text, Metric)> {
  if @holders.all((_, holders) => holders.chosen.is_empty()) { return [] }
  var found = Set<Text>(), settled = Set<Metric>(), missing = Set<(Text, Metric)>()
  for index, suggestions in @suggestions(filing) {
    for at, row in filing.tables[index].rows {
      if suggestions[at] is not none { found.add(row.name) }
      if row.metric is some(metric) and suggestions[at]?.metric != metric { settled.add(metric) }
    }
  }

  for metric, holders in @holders {
    if settled.has(metric) { continue }
    for name in holders.chosen.filter(name => not found.has(name)) { missing.add((name, metric)) }
  }

  missing.keys()
}

// For each row of each table.
fn Remembered.suggestions(self, filing: Filing) -> List<List<Suggestion?>> {
  all = mappings_in(filing.tables)
  var seen = Map<RowName, Int>()
  usual = guesses.for_rows(filing.tables, filing.pasted)
  List.filled_by(usual.size, index => {
    rows = filing.tables[index].rows
    List.filled_by(rows.size, at => {
      name = name_in(filing.tables[index], rows[at].name)
      nth = seen.get(name) else 0
      seen[name] = nth + 1
      if has_only_percentages(rows[at]) { return none }
      @suggestion(name, usual[index][at], nth, all[name].size)
    })
  })
}

// For the `nth` of the `count` rows that have this name. `usual` is the guess for that name.
fn Remembered.suggestion(self, name: RowName, usual: Metric?, nth: Int, count: Int) -> Suggestion? {
  // A table may look dated only because its lengths have still to be given.
  items = @mappings.get(name) else @mappings.get(RowName { ..name, is_dated: false }) else []
  metric = try line_item(items, usual, nth, count)
  holders = @holders.get(metric) else Holders {}
  reason: Reason = match items.has(metric) {
    false => :guessed
    true if holders.chosen.has(name.text) => :chosen
    true if holders.ever_chosen.has(name.text) => :chosen_before
    true if holders.last.has(name.text) => :last
    true => :remembered
  }

  // Any other row is or was a guess, so it has to be one here too. While a chosen row has the line
  // item, only the rows that were saved along with it may have it.
  is_allowed = reason is :chosen | :chosen_before
    or (usual == metric
      and (holders.chosen.is_empty() or (reason == :last and items.size == count)))
  if is_allowed { Suggestion { metric, reason } } else { none }
}

// `items` are those that the rows of its name had.
fn line_item(items: [Metric?], usual: Metric?, nth: Int, count: Int) -> Metric? {
  if items.is_empty() { return usual }
  if items.size == count { return items[nth] }

  // Otherwise there's no telling which row is which, so it's left unless that makes no difference.
  if items.all(item => item == items[0]) and (count < items.size or items[0] is none) {
    return items[0]
  }

  if count == 1 or items[0] == usual { usual } else { none }
}
