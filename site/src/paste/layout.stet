// What the places of a line's cells show about its headings. A spreadsheet keeps each one over its
// figures, but a web page has spacing cells, and a copy of either may lack the corner. `positions`
// are the columns' places among a line's cells.
import ./clues { Clue }
import ./currencies
import ./phrases
import ./prose

// Whether a line's headings are in the same cells as the columns' figures.
pub fn is_lined_up(cells: [Text], positions: [Int]) -> Bool {
  // A web page may have no corner, and an empty cell between each column's heading and the next.
  is_spaced = positions.size > 1
    and List.filled_by(cells.size, at => at).filter(at => cells[at] != "")
      == List.filled_by(positions.size, at => at * 2)
    and is_like(cells[0], cells[2])
  not is_spaced
    and positions.all(at => at < cells.size)
    and cells[1..].count(cell => not cell.is_empty())
      == positions.count(at => not cells[at].is_empty())
}

// A copy that starts at the first heading leaves out the empty corner.
pub fn starts_with_heading(cells: [Text], positions: [Int]) -> Bool {
  may_lack_corner(cells, positions.size) and not is_lined_up(cells, positions)
}

pub fn may_lack_corner(cells: [Text], count: Int) -> Bool {
  others = cells[1..].filter(cell => phrases.whole_cell(cell) != Clue {})
  Clue { ..phrases.whole_cell(cells[0]), is_other: false } != Clue {}
    and others.size < count
    and (count % (others.size + 1) == 0 or others.any(cell => is_like(cells[0], cell)))
}

// As "Quarter ended" is like "Year ended", and "FY24" like "H1 2025". Neither is over the other.
fn is_like(first: Str, second: Str) -> Bool {
  (left, right) = (phrases.whole_cell(first), phrases.whole_cell(second))
  prose.is_worded(first) == prose.is_worded(second)
    and right.names_a_time()
    and (left.year is none) == (right.year is none)
    and (left.has_length() == right.has_length() or (left.year is not none and right.month is none))
}

// In an upper line, a merged cell is followed by an empty one for each further column under it.
pub fn lined_up(cells: [Text], positions: [Int], is_lowest: Bool, has_years: Bool) -> List<Clue> {
  var found = List<Clue>()
  for at in positions {
    is_merged = cells[at].is_empty() and not is_lowest
    found.push(
      if is_merged and found.last() is some(left) {
        copy left
      } else {
        phrases.whole_cell(cells[at], has_years: has_years)
      }
    )
  }

  found
}

// Whether a spreadsheet's empty cells put each heading in `upper` at the start of an equal share of
// the cells in `lower`. A web page has empty cells too, but a merged one makes its line shorter.
pub fn are_equal_by_cells(upper: [Text], lower: [Text], columns: Int) -> Bool {
  (starts, places) = (filled(upper), filled(lower))
  places.size == columns
    and (upper.size == lower.size or places.last() == columns)
    and not starts.is_empty()
    and columns % starts.size == 0
    and starts == places.chunks(columns / starts.size).map(share => share[0])
}

// Whether `lower` heads each column, but has spacing cells that put its headings beyond the
// figures' `positions`. Then the empty cells of a shorter `upper` are only for spacing too.
pub fn is_spaced_out(upper: [Text], lower: [Text], positions: [Int]) -> Bool {
  // A copy that has no corner starts with the first column.
  places = filled(if starts_with_heading(lower, positions) { [""] + lower } else { lower })
  upper.size < lower.size and places.size == positions.size and places.last() != positions.last()
}

// The places of the cells that have text, after the corner.
fn filled(cells: [Text]) -> List<Int> {
  List.filled_by(cells.size, at => at).filter(at => at > 0 and not cells[at].is_empty())
}

// Each column's cell in a line that has a lone "$" over one of them, whatever its spacing cells.
pub fn cells_with_sign(cells: [Text], columns: Int) -> List<Text>? {
  all = cells.filter(cell => not cell.is_empty())
  own = if all.size == columns and cells[0] != "" and phrases.whole_cell(cells[0]).names_a_time() {
    all
  } else {
    cells[1..].filter(cell => not cell.is_empty())
  }

  if own.size == columns and own.any(cell => is_sign(cell)) { own } else { none }
}

pub fn is_sign(cell: Str) -> Bool { currencies.without_signs(cell).is_empty() }
