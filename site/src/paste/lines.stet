// Splits pasted text into lines of cells, and tells the rows of figures from everything else.
import csv
import unicode

import ../rules/metrics
import ./clues
import ./currencies
import ./ended
import ./marks
import ./numbers
import ./prose
import ./quotes

// `position` is the entry's place among its line's cells.
pub data Entry { position: Int, text: Text }

// The positions in a row that `is_padded` say nothing about its columns. A PDF has no cells, and a
// web page gives "$" and ")" cells of their own.
pub data RawRow { name: Text, entries: List<Entry>, is_padded: Bool }

// `years` are words and then a run of years, as in "Balance sheet 2025" or "Cost of sales 2010".
pub type Line = row(RawRow) | words(List<Text>) | years(RawRow, List<Text>) | blank

// Tries each way that cells may be separated, and keeps the one that finds the most rows.
pub fn read(pasted: Str) -> List<Line> {
  text = pasted.trim_prefix("\u{feff}")
    .replace("\u{a0}", " ")
    .replace("\u{202f}", "")
    .replace("\u{200b}", "")
  all = mended(with_plain_minus(quotes.with_whole_cells(text)).lines())
  filled = all.filter(line => not line.is_blank())
  var attempts = List<List<Line>>()
  for separator in separators {
    if text.has(separator) {
      attempts.push(
        filled.chunks_by(line => line.has('\t')).flat_map(run => read_run(run, separator))
      )
    }
  }

  attempts.push(filled.map(line => from_words(line)))
  best =
    attempts.min_by(lines => -lines.count(line => line is :row(_))) else panic("one was just added")
  var rest = best.reversed()
  all.map(line => if line.is_blank() { Line.blank } else { rest.pop() else panic("each is read") })
}

// A minus may be a hyphen or a non-breaking one. It's changed here, and not where a cell is read,
// so that a saved filing keeps the figures that were confirmed. Those in words are left alone.
fn with_plain_minus(pasted: Str) -> Text {
  var text: Text = pasted
  for hyphen in ["\u{2010}", "\u{2011}"] {
    pieces = text.split_text(hyphen).map(piece => "{piece}")
    text = pieces[0]
    for at in 1..pieces.size {
      (before, after) =
        (pieces[at - 1].bytes.last(), pieces[at].trim_start_chars(ascii_set(" ")).bytes.first())
      is_in_words =
        before is some('a'..='z' | 'A'..='Z' | '0'..='9') or after is some('a'..='z' | 'A'..='Z')
      text += "{if is_in_words { hyphen } else { "-" }}{pieces[at]}"
    }
  }

  text
}

// Lines without tabs are titles, unless they make a table of their own, with a date over a line
// item.
fn read_run(run: [Text], separator: csv.Separator) -> List<Line> {
  if separator == '\t' and not run[0].has('\t') {
    plain = run.map(line => from_words(line))
    item = plain.find_last_where(line => line is :row(row) and metrics.looks_like_one(row.name))
    above = run[..item else 0].flat_map(line => clues.find_all(line))
    if above.any(clue => clue.year is not none) { return plain }
  }

  run.map(line => from_cells(cells_of(line, separator)))
}

// Joins a date that's broken before its year, and takes out the dots that lead up to a figure.
fn mended(lines: [Str]) -> List<Text> {
  var whole = List<Text>()
  for line in lines {
    if not line.is_blank()
        and whole.find_last_where(above => not above.is_blank()) is some(at)
        and is_broken_date(whole[at], line) {
      whole.truncate(at + 1)
      whole[at] += " {line}"
    } else if line.cut_last_text("...") is (name, some(figures)) {
      whole.push("{name.trim_end_chars(ascii_set(". "))} {figures}")
    } else {
      whole.push(line)
    }
  }

  whole
}

// A line of several years is a row of headings, and not the end of one date.
fn is_broken_date(above: Str, line: Str) -> Bool {
  words = line.words().list()
  above.ends_with(",")
    and clues.year_in(words.first() else "") is not none
    and words.count(word => clues.year_in(word) is not none) == 1
}

pub const separators: List<csv.Separator> = ['\t', '|', ';', ',']

pub fn cells_of(line: Str, separator: csv.Separator) -> List<Text> {
  is_quoted = line.starts_with("\"") and line.contains("\",")
  if separator == ',' and not is_quoted and is_first_comma_in_number(line) { return [line] }

  // Markdown has a bar before the first cell too.
  inner = if separator == '|' and line.ends_with("|") { line.trim_prefix("|") } else { line }

  // A stray quote isn't CSV's, and so is part of its cell.
  lenient = csv.Leniency { quotes: :allow_stray, trim_around_quotes: true }
  rows = csv.rows(csv.repair(inner, separator, leniency: lenient), separator) catch _ {
    return inner.split_text("{Char(separator)}").map(cell => "{unicode.trim(cell)}")
  }

  (rows.first() else return [""]).map(cell => "{unicode.trim(cell)}")
}

// In "Revenue 1,234", the first comma is inside a number, and so separates nothing.
fn is_first_comma_in_number(line: Str) -> Bool {
  (before, some(after)) = line.cut(',') else return false
  last_word = before.words().list().last() else return false
  numbers.is_entry("{last_word},{after.words().list().first() else ""}")
}

pub fn from_cells(cells: [Text]) -> Line {
  name_at = cells.find_where(cell => not cell.is_empty()) else return :words(cells)
  has_name = not numbers.is_entry(cells[name_at]) and not is_padding(cells[name_at])
  row = RawRow {
    name: if has_name { cells[name_at] } else { "" },
    entries: entries_of(cells, if has_name { name_at + 1 } else { name_at }),
    is_padded: cells.any(cell => is_padding(cell)),
  }

  line_of(row, cells)
}

// In text from a PDF, the figures are the words at the end of the line.
pub fn from_words(line: Str) -> Line {
  // A line with tabs has cells, in which a space may be part of a number.
  if line.has('\t') { return :words([line.trim()]) }
  words = line.words().list().map(word => "{word}")
  last_word = words.find_last_where(
    word => not is_padding(word) and not numbers.is_entry(word) and not numbers.is_entry("{word})")
  )
  start = (last_word else -1) + 1
  row = RawRow {
    name: words[..start].join(" "),
    entries: entries_of(words, start),
    is_padded: true,
  }

  ends_in_date = (may_end_period(row.entries)
      or may_end_in_change(row)
      or may_end_dated_period(row))
    and ends_in_period(row.name)
  if ends_in_date { :words([line.trim()]) } else { line_of(row, [line.trim()]) }
}

fn line_of(take row: RawRow, cells: [Text]) -> Line {
  if has_figures(row) { return :row(row) }
  may_be_figures = not row.entries.is_empty()
    and row.entries.all(entry => clues.year_in(entry.text) is not none)
    and (prose.is_worded(row.name) or marks.are_in(row.name))
    and marks.other_clues(row.name).is_empty()
  if may_be_figures { :years(row, cells) } else { :words(cells) }
}

// As in "June 30", "Q2 26", "FY 26" or "Q1 – 3 2026", whose numbers are no figures.
fn may_end_period(entries: [Entry]) -> Bool {
  match entries {
    [only] => only.text.size <= 2
    [dash, last, year] =>
      numbers.is_dash(dash.text) and last.text.size == 1 and clues.year_in(year.text) is not none
    else => false
  }
}

// As in "Mar 29 Mar 30 %", but not "Margin in March 30 %".
fn may_end_in_change(row: RawRow) -> Bool {
  [only] = row.entries else return false
  only.text.trim_end_chars(ascii_set("%")).size <= 2
    and clues.find_all(row.name).count(clue => clue.month is not none) > 1
}

// As in "LTM Sep 30 2025", "Year ended June 30 2025" or "LTM Q3 2025 2023", which have only years
// after any day.
fn may_end_dated_period(row: RawRow) -> Bool {
  [first, .., _] = row.entries else return false
  row.entries[if first.text.size <= 2 { 1 } else { 0 }..].all(
    entry => clues.year_in(entry.text) is not none
  ) and (clues.has_trailing_word(row.name) or not ended.lengths_in(row.name).is_empty())
}

fn ends_in_period(name: Str) -> Bool {
  last_word = name.cut_last(' ').1 else name
  if last_word.lower_ascii() is "fy" | "fiscal" { return true }
  clues.find_all(last_word)
    .any(clue => clue.month is not none or clue.months_in is not none or clue.may_span_quarters())
}

fn is_padding(cell: Str) -> Bool {
  cell is ")" | "%" | ")%" | "%)"
    or (not cell.is_empty() and currencies.without_signs(cell).is_empty())
}

fn entries_of(cells: [Text], start: Int) -> List<Entry> {
  var entries = List<Entry>()
  for position in start..cells.size {
    text = cells[position]
    if currencies.without_signs(text).is_empty() { continue }
    if is_padding(text) and not entries.is_empty() {
      entries[entries.size - 1].text += text
    } else {
      entries.push(Entry { position, text })
    }
  }

  entries
}

// Years are a heading if they're a run, or beside one such as "Q3 2025", unless they're in a row
// such as Revenue.
fn has_figures(row: RawRow) -> Bool {
  figures = row.entries.filter(entry => numbers.is_entry(entry.text))
  if figures.is_empty() { return false }
  years = figures.filter_map(entry => clues.year_in(entry.text.cut_in(ascii_set("%*(")).0.trim()))
  if years.size < figures.size or metrics.looks_like_one(row.name) { return true }
  is_run = years.all(year => (year - years[0]).abs() < years.size)
  not (is_run or is_heading(row.name) or row.entries.any(entry => is_heading(entry.text)))
}

fn is_heading(text: Str) -> Bool {
  not numbers.is_entry(text)
    and clues.find_all(text).any(clue => clue.year is not none or clue.has_length())
    and not prose.is_worded(text)
}
