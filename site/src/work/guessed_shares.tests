// A group of columns is drawn for each heading first, so the right reading is known.
import ../helpers/drafts { Filled, filled_in, pasted }
import ../rules/periods { month_of }

type Quarter = Int where 1 <= it <= 4
type Year = Int where 2023 <= it <= 2025

data Column { year: Year, quarter: Quarter }
type Group = List<Column> where 1 <= it.size <= 4
type Groups = List<Group> where 2 <= it.size <= 3

// What the columns say of themselves. Dates and years have lengths over them, and the rest years.
type Kind = dates | wrapped_dates | short_dates | years | quarters | days | halves
type Order = oldest_first | newest_first | as_drawn | repeated

// A `spaced_page` has an empty cell after each heading and each figure, and a cell for each "$".
type Source = pdf | web_page | spaced_page | spreadsheet

type Corner = empty | units | worded | missing

data Drawn { groups: Groups, kind: Kind, order: Order, is_turned: Bool, corner: Corner }

// The headings come in either order.
fn Drawn.heading(self, group: Int) -> Int {
  if @is_turned { 2 - group } else { group }
}

fn Drawn.heading_text(self, group: Int) -> Text {
  at = @heading(group)
  match @kind {
    :dates | :wrapped_dates | :short_dates =>
      ["Quarter ended", "Nine months ended", "Year ended"][at]
    :years =>
      ["Three Months Ended June 30,", "Nine Months Ended September 30,", "Year Ended March 31,"][at]
    :quarters | :days | :halves => "{2023 + at}"
  }
}

// A text for each line of the column's own heading.
fn Drawn.texts(self, column: Column) -> List<Text> {
  month = periods.short_name(column.quarter * 3 - 1)
  match @kind {
    :dates => ["30 {month} {column.year}"]
    :wrapped_dates => ["{month} 30,", "{column.year}"]
    :short_dates => ["{month}'{column.year % 100}"]
    :years => ["{column.year}"]
    :quarters => ["Q{column.quarter}"]
    :days => ["{month} 28"]
    :halves => [if column.quarter <= 2 { "H1" } else { "H2" }]
  }
}

// Where the column's own heading puts it in time.
fn Drawn.time(self, column: Column) -> Int {
  match @kind {
    :dates | :wrapped_dates | :short_dates => column.year * 4 + column.quarter
    :years => column.year
    :quarters | :days => column.quarter
    :halves => (column.quarter + 1) / 2
  }
}

fn Drawn.period(self, column: Column, group: Int) -> (Int?, Int?) {
  at = @heading(group)
  match @kind {
    :dates | :wrapped_dates | :short_dates =>
      (month_of(column.year, column.quarter * 3), [3, 9, 12][at])
    :years => (month_of(column.year, [6, 9, 3][at]), [3, 9, 12][at])
    :quarters => (month_of(2023 + at, column.quarter * 3), 3)
    :days => (month_of(2023 + at, column.quarter * 3), none)
    :halves => (month_of(2023 + at, 6 * @time(column)), 6)
  }
}

// As much of its period as the column gives with no heading over it.
fn Drawn.own_period(self, column: Column) -> (Int?, Int?) {
  match @kind {
    :dates | :wrapped_dates | :short_dates => (@period(column, 0).0, none)
    :years | :days => (none, none)
    :quarters | :halves => (none, @period(column, 0).1)
  }
}

fn Drawn.arranged(self) -> List<List<Column>> {
  @groups.map(group => {
    once = Map.of(group, column => (@time(column), column)).values().sorted_by(it => @time(it))
    match @order {
      :oldest_first => once
      :newest_first => once.reversed()
      :as_drawn => group.list()
      :repeated => @groups[0].list()
    }
  })
}

fn Drawn.columns(self) -> List<Column> { @arranged().flatten() }

fn Drawn.text(self, source: Source) -> Text {
  gap = if source == :pdf { " " } else { "\t" }
  (sign, spacer) = if source == :spaced_page { ("$\t", "\t") } else { ("", "") }
  var text: Text = match @corner {
    :empty => gap
    :units => "$m{gap}"
    :worded => "Income statement{gap}"
    :missing => if source == :spreadsheet { gap } else { "" }
  }

  for at, group in @arranged() {
    text += "{if at > 0 { gap } else { "" }}{@heading_text(at)}{spacer}"
    if source == :spreadsheet { text += gap.repeat(group.size - 1) }
  }

  columns = @columns()
  for line in 0..@texts(columns[0]).size {
    text += "\n{gap}{columns.map(column => @texts(column)[line]).join("{spacer}{gap}")}{spacer}"
  }

  "{text}\nSales{"{gap}{sign}500{spacer}".repeat(columns.size)}"
}

// A line of years that aren't a run is taken for figures.
fn Drawn.is_table(self) -> Bool {
  years = @columns().map(column => column.year)
  @kind is not :years | :wrapped_dates or years.all(year => (year - years[0]).abs() < years.size)
}

// The periods, if each heading has this many columns.
fn Drawn.shared(self, sizes: [Int]) -> Filled {
  owners = List.filled_by(sizes.size, group => List.filled(sizes[group], group)).flatten()
  columns = @columns()
  List.filled_by(columns.size, at => @period(columns[at], owners[at]))
}

fn Drawn.right(self) -> Filled { @shared(@arranged().map(group => Int(group.size))) }

// Every way to give each of the headings one column or more.
fn all_sizes(columns: Int, headings: Int) -> List<List<Int>> {
  if headings == 1 { return [[columns]] }
  var found = List<List<Int>>()
  for first in 1..=columns - headings + 1 {
    found += all_sizes(columns - first, headings - 1).map(rest => [first] + rest)
  }

  found
}

fn cut_up(times: [Int], sizes: [Int]) -> List<List<Int>> {
  List.filled_by(sizes.size, at => times[sizes[..at].sum()..sizes[..=at].sum()].list())
}

// The rules in README.md, by trying every way.
fn Drawn.by_the_rules(self) -> Filled {
  times = @columns().map(column => @time(column))
  ways = all_sizes(times.size, @groups.size)
  if times.size == @groups.size { return @shared(ways[0]) }
  repeating = ways.filter(sizes => Set.of(cut_up(times, sizes)).size == 1)
  if repeating is [sizes] and Set.of(times).size > 1 { return @shared(sizes) }
  ordered = ways.filter(sizes => {
    groups = cut_up(times, sizes)
    groups.all(group => group == Set.of(group).keys().sorted())
      or groups.all(group => group == Set.of(group).keys().sorted().reversed())
  })

  if ordered is [sizes] and @kind != :halves { return @shared(sizes) }
  @columns().map(column => @own_period(column))
}

test "with no cells to show it, columns are shared as they repeat or run, or else left open" (
  drawn: Drawn,
  source: Source,
) {
  if not drawn.is_table() or source == :spreadsheet { return }
  expect filled_in(drawn.text(source), 12) == drawn.by_the_rules()
}

test "a column of a table that's in order is never filled in with another period than its own" (
  drawn: Drawn,
  source: Source,
) {
  if not drawn.is_table() or drawn.order == :as_drawn { return }
  (filled, right) = (filled_in(drawn.text(source), 12), drawn.right())
  expect filled.size == right.size
  for at, (end, months) in filled {
    expect end is none or end == right[at].0
    expect months is none or months == right[at].1
  }
}

test "a spreadsheet's empty cells give each column its heading, in any order" (drawn: Drawn) {
  if not drawn.is_table() { return }
  expect filled_in(drawn.text(:spreadsheet), 12) == drawn.right()
}

test "quarters beside the year to date are never filled in as longer" (
  groups: (Group, Group),
  is_pdf: Bool,
) {
  first = each("Quarter", "Quarter ended", "Three months ended", "3 months")
  second = each("YTD", "Year to date", "Cumulative")
  drawn = Drawn {
    groups: [groups.0, groups.1],
    kind: :dates,
    order: :newest_first,
    is_turned: false,
    corner: :empty,
  }

  text = drawn.text(if is_pdf { :pdf } else { :web_page })
    .replace(drawn.heading_text(0), first)
    .replace(drawn.heading_text(1), second)
  for at, (_, months) in filled_in(text, 12) {
    right = if at < drawn.arranged()[0].size { 3 } else { drawn.columns()[at].quarter * 3 }
    expect months is none or months == right
  }
}

test "a named quarter beside the year to date is never filled in as longer, if the years repeat" (
  quarter: Quarter,
  count: Quarter,
) {
  first = each(
    "Q{quarter}",
    "{quarter}Q",
    "{["First", "Second", "Third", "Fourth"][quarter - 1]} Quarter",
  )
  years = List.filled_by(count, at => "{2025 - at}").join(" ")
  text = "{first} {each("YTD", "Year to date")}\n{years} {years}\nSales{" 500".repeat(count * 2)}"
  expect filled_in(text, 12)[..count].all(period => (period.1 else 3) == 3)
}

test "a restatement beside its original is never filled in with another period" (
  drawn: Drawn,
  place: (u8, u8),
) {
  var groups = Drawn { ..drawn, kind: :dates, order: :newest_first }.arranged()
  group = place.0 % groups.size
  at = place.1 % groups[group].size
  groups[group].insert(at, copy groups[group][at])
  dated = Drawn { ..drawn, kind: :dates }
  var texts = List<Text>(), right: Filled = []
  for index, columns in groups {
    for nth, column in columns {
      mark = if index == group and nth == at + 1 { " restated" } else { "" }
      texts.push("{dated.texts(column)[0]}{mark}")
      right.push(dated.period(column, index))
    }
  }

  upper = List.filled_by(groups.size, index => dated.heading_text(index))
  text = "\t{upper.join("\t")}\n\t{texts.join("\t")}\nSales{"\t500".repeat(texts.size)}"
  for nth, (end, months) in filled_in(text, 12) {
    expect end == right[nth].0 and (months is none or months == right[nth].1)
  }
}

test "where a PDF gives each length its own lines, no column gets another's period" (
  drawn: Drawn,
  wrap: u8,
) {
  if not drawn.is_table() or drawn.kind is :quarters | :days | :halves { return }
  var text = Drawn { ..drawn, corner: :missing }.text(:pdf)
  for group in 0..drawn.groups.size {
    heading = drawn.heading_text(group)
    lines = match wrap % 3 {
      0 => heading
      1 => heading.replace("nded ", "nded\n")
      else => heading.replace(" ended", "\nended").replace(" Ended", "\nEnded")
    }

    text = text.replace(heading, "\n{lines}\n")
  }

  if drawn.corner == :worded and wrap % 3 == 1 { text = "Particulars {text.trim()}" }

  (filled, right) = (filled_in(text, 12), drawn.right())
  expect filled.size == right.size
  for at, (end, months) in filled {
    expect months is none and (end is none or end == right[at].0)
  }
}

const change_runs: List<List<Text>> = [["$", "%"], ["%"], ["€", "%"], ["%", "$"]]

test "changes beside the headings are unticked, and the rest are shared as they are without them" (
  drawn: Drawn,
  has_change: [Bool; 3],
  style: u8,
  source: Source,
) {
  if not drawn.is_table() or drawn.order == :as_drawn or drawn.kind == :wrapped_dates { return }
  if source == :spreadsheet or drawn.corner == :worded { return }
  run = change_runs[style % change_runs.size]
  var upper = List<Text>(), lower = List<Text>(), expected: Filled = [], ticks = List<Bool>()
  var rest = drawn.by_the_rules()[..]
  for at, group in drawn.arranged() {
    upper.push(drawn.heading_text(at))
    lower += group.map(column => drawn.texts(column)[0])
    expected += rest[..group.size]
    ticks += group.map(_ => true)
    rest = rest[group.size..]
    if has_change[at] {
      upper.push("Change")
      lower += run
      expected += List<(Int?, Int?)>.filled(run.size, (none, none))
      ticks += run.map(_ => false)
    }
  }

  gap = if source == :spaced_page { "\t\t" } else { "\t" }
  corner = if drawn.corner == :missing { "" } else { "\t" }
  figure = if source == :spaced_page { "\t$\t500" } else { "\t500" }
  text = "{corner}{upper.join(gap)}\n{corner}{lower.join(gap)}\nSales{figure.repeat(lower.size)}"

  // Plain text may ask, if it doesn't show a column of amounts.
  if source == :pdf {
    for at, (end, months) in filled_in(text.replace("\t", " "), 12) {
      expect end is none
        or (ticks[at] and (end, months) == (expected[at].0, months.map(_ => expected[at].1 else 0)))
    }

    return
  }

  expect filled_in(text, 12) == expected
  expect pasted(text).filing.tables[0].columns.map(column => column.is_used) == ticks
}
