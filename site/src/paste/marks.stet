// A mark is a word such as "vs", "increase" or "pro forma", which says that a column holds no
// results. Titles and sentences have those words too, and plain text may not show their column.
import ./clues { Clue }
import ./phrases
import ./titles

// These words are as `clues.words_in` gives them. "Pro" may be on the line above its "forma".
pub fn is_mark(word: Str) -> Bool { is_change(word) or word == "forma" }

fn is_change(word: Str) -> Bool {
  word is "vs" | "increase" | "increases" | "decrease" | "decreases" | "change" | "changes"
}

// Whether a mark only goes on from the word before it, as in "% change" or "Increase (decrease)".
pub fn goes_on_from(word: Str, next: Str) -> Bool {
  if next == "change" { return word == "%" }
  is_change(next) and word != next and (is_change(word) or word is "%" | "yoy" | "growth")
}

// Beside a mark, these don't make a heading into a title.
pub fn is_companion(word: Str) -> Bool {
  is_link(word)
    or word is "pro" | "forma" | "with" | "prior" | "previous" | "previously" | "same" | "percent"
      | "percentage" | "amount" | "absolute" | "total" | "sequential" | "qoq" | "organic"
      | "underlying" | "historical" | "statutory" | "combined" | "adjusted" | "gaap" | "ifrs"
}

fn is_link(word: Str) -> Bool {
  word is "over" | "from" | "on" | "since" | "against" | "compared"
}

// Most texts have none, and needn't be split into words to show it.
pub fn are_in(text: Str) -> Bool {
  lower = text.lower_ascii()
  ["vs", "versus", "crease", "change", "forma"].any(part => lower.contains(part))
    and clues.words_in(text).any(word => is_mark(word))
}

pub fn are_all_changes(text: Str) -> Bool { are_in(text) and not clues.words_in(text).has("forma") }

// The clues that a text has apart from its marks.
pub fn other_clues(text: Str) -> List<Clue> {
  found = clues.find_all(text)
  if are_in(text) { found.filter(clue => not clue.is_other) } else { found }
}

// As in "Q3 2025 vs Q3 2024", which has no other mark.
pub fn compares_periods(text: Str) -> Bool {
  are_in(text)
    and clues.words_in(text).all(word => word == "vs" or not is_mark(word))
    and phrases.find_all(text) is [first, second, .., last]
    and first.names_a_time()
    and second.is_other
    and last.names_a_time()
}

// Whether a cell that wasn't set aside as a title has a heading's mark. If it `stands_apart`, as
// the corner does, it may be a comment such as "Change in working capital". But "Acme Pro forma"
// may be two headings.
pub fn are_in_heading(cell: Str, stands_apart: Bool) -> Bool {
  if not are_in(cell) { return false }
  is_comment = stands_apart
    and titles.is_worded(cell)
    and not cell.lower_ascii().ends_with("forma")
    and other_clues(cell).all(clue => not clue.names_a_time() and clue.is_restated is none)
  not is_comment and not titles.is_sentence(cell)
}

// Whether a line among the rows marks the figures below it. "Increase (decrease) in:" only starts
// their names.
pub fn head_rows(cells: [Text]) -> Bool {
  text = cells.join(" ")
  are_in(text)
    and not titles.is_worded(text)
    and (not are_in(cells[0]) or go_with_a_period(text) or clues.find_all(text).size > 1)
}

// The words from the first mark that goes with a period, as "pro forma" and "change from" do. "vs
// PY" has its own.
fn from_binding_mark(text: Str) -> Text? {
  words = clues.words_in(text)
  for at, word in words {
    next = words.get(at + 1) else ""
    if word == "forma"
        or (word == "vs" and next is not "py" | "ly" | "pcp")
        or (is_change(word) and is_link(next)) {
      return words[at..].join(" ")
    }
  }

  none
}

pub fn go_with_a_period(text: Str) -> Bool { from_binding_mark(text) is not none }

// Whether this could be just a piece of a change's heading, which has wrapped onto another line.
pub fn may_be_wrapped(text: Str) -> Bool {
  not go_with_a_period(text) and not clues.find_all(text).any(Clue.names_a_time)
}

// Whether a mark in plain text may be part of the heading beside it, and not a heading by itself.
// `columns` are what the lines below say, and they may show two groups if they `are_repeated`.
pub fn may_join_a_period(text: Str, columns: [Clue], are_repeated: Bool) -> Bool {
  found = phrases.find_all(text)
  periods = found.filter(Clue.names_a_time)
  if periods.is_empty() { return false }
  if from_binding_mark(text) is some(rest)
      and (clues.find_all(rest).any(Clue.names_a_time) or rest.starts_with("forma ")) {
    return true
  }

  // "Quarterly change" may head both "Q3 2025" and "Q2 2025".
  has_groups = are_repeated and columns.any(column => column != columns[0])
  phrases.fit(periods, columns.size) and columns.all(Clue.names_a_time) and not has_groups
}
