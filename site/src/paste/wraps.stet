// A long name wraps onto several lines, and only the last of them has the row's figures.
import unicode

import ./clues { Clue }
import ./ended
import ./lines { RawRow }
import ./marks
import ./prose
import ./scales
import ./tables
import ./units

// The start of the row's name, if that's what the line directly above it is. That line
// `follows_headings` if no row comes between it and the start of its table.
pub fn start_of_name(line: [Text], row: RawRow, follows_headings: fn() -> Bool) -> Text? {
  [text] = line.filter(cell => not cell.is_empty()) else return none
  is_over_figures = (try line.find(text)) >= max(1, row.entries[0].position)
  is_small = row.name.first_chars(1).char_list().any(first => unicode.is_lower(first))
  is_open = is_joining(text.words().list().last() else "")
  if not (is_small or is_open) or is_over_figures or text.ends_with(":") { return none }
  if not ended.lengths_in(text).is_empty() or not scales.for_money([text]).is_empty() {
    return none
  }

  // "Change from" may head a column, but not where it runs on into a small letter.
  runs_on = is_open and is_small and not clues.find_all(text).any(Clue.names_a_time)
  if tables.names_columns([text]) and not runs_on { return none }

  // But for their joining words, "Increase in", and "Increase" over "in cash", would be headings.
  may_be_heading = scales.hint_at_another([text])
    or is_label(text)
    or (not is_joining(row.name.cut(' ').0) and speaks_of_columns(text) and follows_headings())
  if may_be_heading and not is_open { none } else { text }
}

// The bracket is that of "provided by (used in)".
fn is_joining(word: Str) -> Bool {
  word.trim_suffix(")").lower_ascii() is "of" | "on" | "in" | "and" | "&" | "or" | "to" | "for"
    | "from" | "by" | "with" | "at" | "per" | "before" | "after" | "the"
}

// As "(Unaudited)", "EUR EUR", "Group Parent Group Parent" and a ruled line are.
fn is_label(text: Str) -> Bool {
  words = clues.words_in(text)
  if words.is_empty() {
    return not text.char_list().any(char => unicode.is_letter(char))
  }

  words.all(
    word => units.is_unit(word)
      or word is "unaudited" | "audited" | "actual" | "note" | "notes" | "shares" | "in"
      or words.count(other => other == word) > 1
  )
}

// A name may have a change or a bare length among its words, as "Profit for the year" does.
fn speaks_of_columns(text: Str) -> Bool {
  if not prose.is_worded(text) { return not clues.find_all(text).is_empty() }
  marks.other_clues(text).any(clue => clue != Clue { months: clue.months, naming: clue.naming })
}
