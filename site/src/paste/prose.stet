// Tells the words of titles and sentences from those of column headings, by one text alone.
// titles.stet adds what the lines around it show.
import ../rules/metrics
import ./clues { Clue }
import ./marks
import ./quarters
import ./units

// Whether it has a word that isn't about periods or units, such as "Results" or "Stockholm".
pub fn is_worded(text: Str) -> Bool { not prose_words(text).is_empty() }

pub fn prose_words(text: Str) -> List<Text> {
  found = plain_words(text).filter(word => is_prose_word(word))
  if marks.are_in(text) { found.filter(word => not marks.is_companion(word)) } else { found }
}

// In plain text, a note on the units may share a line with a heading. "LTM by quarter" is a title.
fn is_prose_word(word: Str) -> Bool {
  is_needed = word is "the" | "for" | "and" | "from" | "thru" | "end" | "date" | "full" | "last"
    | "past" | "latest" | "one" | "iii" | "twenty" | "thirty" | "fifty" | "week" | "weeks" | "month"
    | "months" | "qtr" | "qtrs" | "periods" | "financial" | "audited" | "note" | "amounts"
    | "except" | "per" | "share" | "shares" | "data"
  is_short = 3 <= word.size <= 4 and not speaks(word) and not units.is_unit(word)
  not is_needed and (is_short or word == "by" or clues.has_long_prose_word(word))
}

// Unlike `clues.words_in`, this leaves out digits and all that's in brackets, and respells nothing.
pub fn plain_words(text: Str) -> List<Text> {
  metrics.plain_name(text).words().list().map(word => "{word}")
}

pub fn speaks(text: Str) -> Bool { not clues.find_all(text).is_empty() }

// The point after "% chg." ends no sentence.
pub fn is_sentence(text: Str) -> Bool {
  last = text.strip_suffix(".")?.words().list().last() else return false
  is_worded(text) and (last.size > 4 or last.bytes.any(byte => byte.is_digit()))
}

// Whether this is no line of headings, even where it wasn't set aside as a title.
pub fn is_no_heading(text: Str) -> Bool {
  joins_periods(text) or (is_worded(text) and not clues.find_all(text).any(Clue.names_a_time))
}

// As in "Q4 and FY 2025", "Fourth quarter and 2025" or "three and nine months", but not in "Years
// ended June 30, 2025 and 2024".
pub fn joins_periods(text: Str) -> Bool {
  var plain = text.lower_ascii()
  for joint in ["&", "+", "/ ", " vs ", " vs. ", " versus "] {
    plain = plain.replace(joint, " and ")
  }

  sides = plain.replace("/f", " and f").split_text(" and ")
  var follows_period = false
  for at in 1..sides.size {
    left = sides[at - 1]
    follows_period = follows_period or names_a_period(left)
    right = sides[at].words().list().filter(word => word is not "the" | "for" | "first")
    first = right.first() else continue
    last = left.words().list().last()?.trim_suffix("-") else ""
    ends_in_number = quarters.counts.has(last) or last.parse_digits(10) is not none
    is_joined = if clues.year_in(first) is not none {
      follows_period and not ends_in_number
    } else {
      starts_with_period(right) and (follows_period or ends_in_number)
    }

    if is_joined { return true }
  }

  false
}

// "Loss for the quarter" doesn't, since it says the same without its first word.
fn starts_with_period(words: [Str]) -> Bool {
  (whole, rest) = (words.join(" "), words[1..].join(" "))
  words[0] is "annual" | "full"
    or (names_a_period(whole) and clues.find_all(whole) != clues.find_all(rest))
}

pub fn names_a_period(text: Str) -> Bool {
  text.lower_ascii().contains("annual")
    or clues.find_all(text).any(clue => clue.has_length() or clue.naming is not none)
}

// "Income statement, cumulative" heads the columns, but "Cumulative sales doubled." doesn't.
pub fn is_headline(text: Str) -> Bool {
  if not clues.says_cumulative(text) { return clues.has_long_prose_word(text) }
  text.ends_with(".") and clues.find_all(text).has(clues.maybe_to_date)
}
