// A mark is a word such as "vs", "increase" or "pro forma", which says that a column holds no
// results. Titles and sentences have those words too, and plain text may not show their column.
import ./clues { Clue }
import ./phrases

// Beside a mark, these don't make a heading into a title. They're as `clues.words_in` gives them.
pub fn is_companion(word: Str) -> Bool {
  is_link(word)
    or word is "pro" | "forma" | "with" | "prior" | "previous" | "previously" | "same" | "percent"
      | "percentage" | "amount" | "absolute" | "total" | "sequential" | "qoq" | "organic"
      | "underlying" | "historical" | "statutory" | "combined" | "adjusted" | "gaap" | "ifrs"
}

fn is_link(word: Str) -> Bool {
  word is "over" | "from" | "on" | "since" | "against" | "compared"
}

// Most texts have none, and needn't be split into words to show it.
pub fn are_in(text: Str) -> Bool {
  lower = text.lower_ascii()
  ["vs", "versus", "crease", "change", "forma"].any(part => lower.contains(part))
    and clues.words_in(text).any(word => clues.is_mark(word))
}

pub fn are_all_changes(text: Str) -> Bool { are_in(text) and not clues.words_in(text).has("forma") }

// The clues that a text has apart from its marks.
pub fn other_clues(text: Str) -> List<Clue> {
  found = clues.find_all(text)
  if are_in(text) { found.filter(clue => not clue.is_other) } else { found }
}

// As in "Q3 2025 vs Q3 2024", which has no other mark.
pub fn compares_periods(text: Str) -> Bool {
  are_in(text)
    and clues.words_in(text).all(word => word == "vs" or not clues.is_mark(word))
    and phrases.find_all(text) is [first, second, .., last]
    and first.names_a_time()
    and second.is_other
    and last.names_a_time()
}

// The words from the first mark that goes with a period, as "pro forma" and "change from" do. "vs
// PY" has its own.
fn from_binding_mark(text: Str) -> Text? {
  words = clues.words_in(text)
  for at, word in words {
    next = words.get(at + 1) else ""
    if word == "forma"
        or (word == "vs" and next is not "py" | "ly" | "pcp")
        or (clues.is_change(word) and is_link(next)) {
      return words[at..].join(" ")
    }
  }

  none
}

pub fn go_with_a_period(text: Str) -> Bool { from_binding_mark(text) is not none }

// Whether this could be just a piece of a change's heading, which has wrapped onto another line.
pub fn may_be_wrapped(text: Str) -> Bool {
  not go_with_a_period(text) and not clues.find_all(text).any(Clue.names_a_time)
}

// Whether a mark in plain text may be part of the heading beside it, and not a heading by itself.
// `columns` are what the lines below say, and they may show two groups if they `are_repeated`.
pub fn may_join_a_period(text: Str, columns: [Clue], are_repeated: Bool) -> Bool {
  found = phrases.find_all(text)
  periods = found.filter(Clue.names_a_time)
  if periods.is_empty() { return false }
  if from_binding_mark(text) is some(rest)
      and (clues.find_all(rest).any(Clue.names_a_time) or rest.starts_with("forma ")) {
    return true
  }

  // "Quarterly change" may head both "Q3 2025" and "Q2 2025".
  has_groups = are_repeated and columns.any(column => column != columns[0])
  phrases.fit(periods, columns.size) and columns.all(Clue.names_a_time) and not has_groups
}
