// Finds the tables in pasted text. One paste may have several, such as an income statement and then
// a balance sheet, each under headings of its own.
import ../rules/amounts { Scale }
import ../rules/metrics
import ./clues { Clue }
import ./ended
import ./headings
import ./lines { RawRow }
import ./marks
import ./phrases
import ./prose
import ./scales
import ./wraps

// `cells` has one for each column.
pub data PastedRow { name: Text, cells: List<Text> }

pub const no_name = "(no name)"

// `scales` are those that the heading gives for money, with none for one that the page doesn't
// know. `unplaced` names the rows whose figures couldn't be matched up with the columns.
pub data PastedTable {
  heading: Text,
  scales: List<Scale?>,
  columns: List<Clue>,
  rows: List<PastedRow>,
  unplaced: List<Text>,
}

// A block that `lacks_columns` was started by a title, with no headings under it.
data Block {
  scales: List<Scale?>,
  heading: List<List<Text>>,
  rows: List<RawRow>,
  lacks_columns: Bool = false,
}

pub fn read(pasted: Str) -> List<PastedTable> {
  // `above` has the lines since the last row. The first `apart` have a blank line below them.
  var blocks = List<Block>(), above = List<List<Text>>(), apart = 0
  for line in lines.read(pasted) {
    match line {
      :blank => apart = above.size
      :words(cells) => above.push(cells)
      :years(row, cells) if not are_far_off(row, blocks.last()?.heading else [], above) =>
        above.push(cells)
      :row(row) | :years(row, _) => {
        whole = with_whole_name(row, edit above, apart, blocks)
        if new_block(blocks, above) is some(block) { blocks.push(block) }
        blocks[blocks.size - 1].rows.push(whole)
        above = []
        apart = 0
      }
    }
  }

  blocks.map(block => arrange(without_notes(block)))
}

// Takes the lines that start the row's name off the end of those `above` it.
fn with_whole_name(
  take row: RawRow,
  edit above: List<List<Text>>,
  apart: Int,
  blocks: [Block],
) -> RawRow {
  while above.size > apart and above.last() is some(line) {
    start = wraps.start_of_name(
      line,
      row,
      () => new_block(blocks, above[..above.size - 1]) is not none,
    ) else break
    row.name = "{start} {row.name}".trim()
    _ = above.pop()
  }

  row
}

// A report's tables are about much the same years, so numbers that are far from those in the
// `heading` of the last, and in the lines `since`, are figures.
fn are_far_off(row: RawRow, heading: [List<Text>], since: [List<Text>]) -> Bool {
  // Among the headings, a plain line may be a title's, as "Companies Act 2006" is.
  if row.is_padded and since.any(cells => names_columns(cells)) { return false }
  known = phrases.years_in(heading.flatten() + since.flatten())
  numbers_read = row.entries.filter_map(entry => clues.year_in(entry.text))
  not known.is_empty() and numbers_read.all(it => known.all(year => (it - year).abs() > 10))
}

// The table that these lines start, unless the rows after them go on with the last of `blocks`.
fn new_block(blocks: [Block], heading: [List<Text>]) -> Block? {
  loose_number = loose_number_in(blocks.last()?.rows.last()) else ""
  known = scales.for_money([loose_number] + heading.flatten())
  named: List<Scale?> = if known.is_empty() and scales.hint_at_another(heading.flatten()) {
    [none]
  } else {
    known.map(scale => some(scale))
  }

  if blocks.is_empty() or heading.any(cells => names_columns(cells) and not is_ended_title(cells)) {
    return Block { scales: named, heading, rows: [] }
  }

  if not ended.lengths_in(heading.flatten().join(" ")).is_empty() {
    return Block { scales: named, heading, rows: [], lacks_columns: true }
  }

  if named == [none] and not heading.flatten().any(cell => rescales_rows(cell)) { return none }

  // A new scale among the rows may be the money's, or only that of "Volumes (thousands)".
  earlier = (try blocks.last_where(block => not block.scales.is_empty())).scales
  if named.all(scale => earlier.has(scale)) { return none }
  Block { scales: Set.of(earlier + named).keys(), heading, rows: [] }
}

// "Per share (in dollars)" and "Borrowings in euros" say nothing of the line items below them, and
// nor do most sentences.
fn rescales_rows(cell: Str) -> Bool {
  words = clues.words_in(cell.lower_ascii().cut_text("except").0)
  if words.any(word => word is "per" | "eps") { return false }
  if words.any(word => word is "amounts" | "figures" | "expressed") {
    return scales.hint_at_another([cell])
  }

  name = cell.cut_in(ascii_set("(,")).0
  rest: Text = if prose.is_worded(name) {
    name.replace(" in ", " ") + cell[name.size..]
  } else {
    cell
  }

  not prose.is_sentence(cell) and scales.hint_at_another([rest])
}

// As in "Cash flows for the year ended June 30, 2025", but not "Cash flows Year ended June 30,
// 2025", which may be a corner and a heading.
fn is_ended_title(cells: [Text]) -> Bool {
  [text] = cells.filter(cell => not cell.is_empty()) else return false
  if ended.lengths_in(text).is_empty() or not prose.is_worded(text) { return false }
  words = clues.words_in(text)
  words.has("and") or (words.has("for") and phrases.years_in(cells).size <= 1)
}

// A sentence that wraps between "$1.2" and "billion" leaves a line that passes for a row.
fn loose_number_in(above: read RawRow?) -> Text? {
  row = try above
  [only] = row.entries else return none
  if row.is_padded and not metrics.looks_like_one(row.name) { only.text } else { none }
}

// A line with a date heads new columns, unless it's mostly about something else, as in "Senior
// notes due 2031".
pub fn names_columns(cells: [Text]) -> Bool {
  found = cells.flat_map(cell => clues.find_all(cell))
  dates = found.count(clue => clue.year is not none or clue.month is not none)

  // However long its heading is, a column of several quarters mustn't pass for the one above it.
  is_longer = found.any(clue => clue.may_span_quarters())
    or (found.any(clue => clue.is_to_date) and found.any(clue => clue.months_in is not none))
  is_comment = cells[1..].all(cell => cell.is_empty())
    and (cells[0].ends_with(".") or (dates == 0 and clues.has_long_prose_word(cells[0])))
  if is_longer and not is_comment { return true }
  if cells.any(cell => qualifies_rows(cell)) or marks_rows(cells) { return true }

  // The words of a row's name are in the first cell. Asides and numbers aren't counted, and nor
  // is the "plan" of "Share option plan 2020" a forecast, or the first word of "Increase in debt
  // due 2031" a mark.
  words = metrics.plain_name(cells[0]).words().list().size
  is_in_name =
    clues.says_forecast(cells[0]) or (marks.are_in(cells[0]) and prose.is_worded(cells[0]))
  dates >= 1 and words <= (found.size - if is_in_name { 1 } else { 0 }) * 2
}

// As "Year to date" and "As restated" do, but not "Profit for the year".
fn qualifies_rows(cell: Str) -> Bool {
  clue = phrases.whole_cell(cell)
  (clue.has_length() or clue.is_restated == true) and not prose.is_worded(cell)
}

// Whether a line among the rows marks the figures below it. "Increase (decrease) in:" only starts
// their names.
fn marks_rows(cells: [Text]) -> Bool {
  text = cells.join(" ")
  marks.are_in(text)
    and not prose.is_worded(text)
    and (not marks.are_in(cells[0])
      or marks.go_with_a_period(text)
      or clues.find_all(text).size > 1)
}

// Takes out the column of references to the notes, which would pass for figures.
fn without_notes(take block: Block) -> Block {
  is_mentioned = block.heading.any(cells => cells.join(" ").words().list().any(is_note))
  if not is_mentioned { return block }
  position = block.heading.filter_map(cells => cells.find_where(cell => is_note(cell))).first()
  widest = block.rows.map(row => row.entries.size).max() else return block
  has_references = block.rows.all(row => row.entries.size < widest or row.entries[0].text.size <= 2)
    and not headings.name_as_many(
      block.heading,
      widest,
      block.heading.any(cells => heads_notes(cells)),
    )
  for edit row in block.rows {
    is_reference = if row.is_padded {
      has_references and row.entries.size == widest
    } else {
      row.entries[0].position == position
    }

    if is_reference and row.entries.size > 1 { _ = row.entries.remove(0) }
  }

  for edit cells in block.heading {
    for edit cell in cells {
      if is_note(cell) { cell = "" }
    }
  }

  block
}

// As "Note £m £m" does, but not "See Notes".
fn heads_notes(cells: [Text]) -> Bool {
  text = cells.join(" ")
  at = text.words().list().find_where(is_note) else return false
  at == 0 or clues.find_all(text).any(Clue.names_a_time)
}

fn is_note(word: Str) -> Bool { word is "Note" | "Notes" | "NOTE" | "NOTES" }

fn arrange(block: Block) -> PastedTable {
  used =
    Set.of(block.rows.flat_map(row => row.entries.map(entry => entry.position))).keys().sorted()
  counts = block.rows.map(row => row.entries.size)
  usual = Set.of(counts).keys().max_by(count => (counts.count(other => other == count), count))
    else panic("a block has a row")
  is_grid = not block.rows.any(row => row.is_padded)
  positions = if is_grid { used } else { List.filled_by(usual, at => at + 1) }

  var rows = List<PastedRow>(), unplaced = List<Text>()
  for row in block.rows {
    name = if row.name.is_empty() { no_name } else { row.name[..] }
    if is_grid {
      cells = positions.map(
        at => "{row.entries.first_where(entry => entry.position == at)?.text else ""}"
      )
      rows.push(PastedRow { name, cells })
    } else if row.entries.size == usual {
      rows.push(PastedRow { name, cells: row.entries.map(entry => entry.text) })
    } else {
      unplaced.push(name)
    }
  }

  heading = block.heading.map(cells => cells.join(" ")).join("\n")
  PastedTable {
    heading,
    scales: block.scales,
    columns: headings.for_columns(if block.lacks_columns { [] } else { block.heading }, positions),
    rows,
    unplaced,
  }
}
