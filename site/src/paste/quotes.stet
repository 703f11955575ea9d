// A spreadsheet puts quote marks round a cell that has a line break. Two stray marks can look just
// the same, and then what's between them mustn't be lost.
import csv

import ./lines

// Puts each quoted cell on one line, with a space for each break.
pub fn with_whole_cells(pasted: Str) -> Text {
  if not pasted.has('"') { return pasted }
  in_use = lines.separators.filter(it => separates_cells(it, pasted))
  var whole = "", from = 0
  while pasted.bytes[from..].find('"') is some(offset) {
    open = from + offset
    whole.add(pasted[from..open])
    close = closing_mark(pasted, open)
    if close is some(at) and joined(pasted, open, at, whole, in_use) is some(cell) {
      whole.add(cell)
      from = at + 1
    } else {
      whole.push('"')
      from = open + 1
    }
  }

  whole + pasted[from..]
}

// A mark inside a cell is doubled.
fn closing_mark(pasted: Str, open: Int) -> Int? {
  if not is_edge(up_to(pasted, open).bytes.last()) { return none }
  var at = open + 1
  loop {
    at += try pasted.bytes[at..].find('"')
    if pasted.get(at + 1) != '"' {
      return if is_edge(past(pasted, at).get(0)) { at } else { none }
    }

    at += 2
  }
}

// The text on either side of a mark, without any spaces that pad it.
fn up_to(pasted: Str, mark: Int) -> Str { pasted[..mark].trim_end_chars(ascii_set(" ")) }
fn past(pasted: Str, mark: Int) -> Str { pasted[mark + 1..].trim_start_chars(ascii_set(" ")) }

fn is_edge(byte: u8?) -> Bool {
  byte is none | some('\n' | '\r') or separator_of(byte) is not none
}

fn separator_of(byte: u8?) -> csv.Separator? { try lines.separators.first_where(it => it == byte) }

// The cell between these marks, unless they're stray. `above` has the text before it, joined.
fn joined(pasted: Str, open: Int, close: Int, above: Str, in_use: [csv.Separator]) -> Text? {
  pieces = pasted[open + 1..close].split_in(ascii_set("\r\n"))
  if pieces.size == 1 { return pasted[open..=close] }
  rest = past(pasted, close)
  (before, after) = (separator_of(up_to(pasted, open).bytes.last()), separator_of(rest.get(0)))
  if before is not none and after is not none and before != after { return none }
  separator: csv.Separator? = in_use.first_where(it => it == (before else after))
  if pieces.any(piece => hides_row(piece, separator)) { return none }

  // A ditto mark may end one row and start the next.
  first = "{above.cut_last('\n').1 else above}{pieces[0]}"
  last = "{pieces[pieces.size - 1]}{rest.cut('\n').0}"
  if row_width(first, separator) is some(width) and row_width(last, separator) == width {
    return none
  }

  cell = pieces.map(piece => piece.trim()).filter(piece => not piece.is_empty()).join(" ")
  "\"{cell}\""
}

// In prose, a comma may be beside a quote mark too, but then a space or a new line follows it.
fn separates_cells(separator: csv.Separator, pasted: Str) -> Bool {
  pasted.lines()
    .filter(line => line.has(separator))
    .any(
      line => row_width(line, separator) is not none
        or line.split_text("\"{Char(separator)}")[1..].any(rest => (rest.get(0) else ' ') != ' ')
    )
}

// Unless the marks stand among cells that have a `separator`, it could be any kind of row.
fn hides_row(piece: Str, separator: csv.Separator?) -> Bool {
  piece.trim().has('\t')
    or row_width(piece, separator) is not none
    or (separator is none and lines.from_words(piece) is :row(row) and not row.name.is_empty())
}

// How many cells the line has, if it's a row of figures. Where the `separator` is known, a comma
// with a space after it is only punctuation, as in "Common stock, 1,000 shares".
fn row_width(line: Str, separator: csv.Separator?) -> Int? {
  text = line.replace(", ", if separator is none { "," } else { " " })
  for it in lines.separators.filter(it => it == (separator else it)) {
    cells = lines.cells_of(text, it)
    if lines.from_cells(cells) is :row(row) and row.entries.any(entry => entry.position > 0) {
      return cells.size
    }
  }

  none
}
