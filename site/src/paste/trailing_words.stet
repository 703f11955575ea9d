// Decides which heading a trailing word such as "LTM" belongs to in plain text, which has no cells
// to show it.
import ./clues { Clue }
import ./phrases

// The headings in a line over `count` columns, or none if a word could belong to more than one.
pub fn headings_in(text: Str, count: Int) -> List<Clue>? {
  if clues.says_cumulative(text) { return none }
  parts = try parts_of(clues.find_all(text))
  if count == 1 and parts.size == 2 { return [phrases.merged(parts)] }
  var found = List<Clue>()
  for part in parts {
    if found.last() is some(word) and is_lone_word(word) and takes_word(found, part) {
      found[found.size - 1] = phrases.merged([word, part])
    } else {
      found.push(part)
    }
  }

  if are_own_headings(found, count) { found } else { none }
}

fn is_lone_word(clue: Clue) -> Bool { clue.has_trailing_word and not clue.names_an_end() }

// Each trailing word by itself, and the headings between them.
fn parts_of(found: [Clue]) -> List<Clue>? {
  var parts = List<Clue>()
  for run in try runs_of(found) {
    if phrases.has_two_readings(run.filter(clue => not clue.is_to_date)) { return none }
    parts += phrases.grouped(run)
  }

  // In "LTM September 30, 2025 2024", the second year may have the words of the first. In "2023 LTM
  // Sep 2024 2024", the years are fiscal years.
  for at in 1..parts.size {
    if parts[at - 1].month is none or parts[at].is_other or parts[at].has_length() { continue }
    is_among_years = parts[..=at] is [.., before, word, _, after]
      and word.has_trailing_word
      and before.is_lone_year()
      and after.is_lone_year()
    if not is_among_years { return none }
  }

  parts
}

// Cuts a line on both sides of each trailing word, and wherever else a heading may have ended, so
// that nothing passes from one heading to the next. Returns none if a date has two readings.
fn runs_of(found: [Clue]) -> List<List<Clue>>? {
  var runs = List<List<Clue>>()
  for at, clue in found {
    (before, after) = (found.get(at - 1) else Clue {}, found.get(at + 1) else Clue {})
    heading = phrases.grouped(runs.last() else []).last() else Clue {}
    if is_unclear_date(clue, before, heading) { return none }

    // Only a year can have more after it, as in "2025 Q3".
    goes_on = heading.is_lone_year() and clue.months_in is not none
    is_cut = clue.has_trailing_word
      or before.has_trailing_word
      or (before.year is not none and not goes_on and clue.is_restated is none)
      or (heading.month is not none and clue.has_length())
      or (clue.month is not none and not clue.is_ending and after.has_trailing_word)
    if is_cut or runs.is_empty() { runs.push([]) }
    runs[runs.size - 1].push(clue)
  }

  runs
}

// In "2024 Sep 2025", the month may go with either year. In "FY24 Sep 2025" and "Q3'24 Sep 2025",
// the "24" is read as its day, and so is the "9" of "Sep 9M".
fn is_unclear_date(date: Clue, before: Clue, heading: Clue) -> Bool {
  if date.month is none { return false }
  lacks_year = before.year is none and (before.naming is not none or before.months_in is not none)
  (date.year is none and heading.is_lone_year())
    or (date.year is none and date.day is some(9 | 12))
    or (lacks_year and date.day is not none and not date.is_ending)
}

// Whether the word at the end of `found` belongs to the heading that's `next`.
fn takes_word(found: [Clue], next: Clue) -> Bool {
  is_date = next.month is not none and not next.has_length()
  is_part = next.months_in is not none and next.months is some(3 | 6) and not next.is_to_date
  before = found.get(found.size - 2) else return is_date
  is_whole_year = before.is_lone_year() or (before.months == 12 and not before.has_trailing_word)

  // In "Three months ended June 30, LTM June 30,", only the second date is without a length.
  (is_whole_year and (is_part or is_date))
    or (is_date and before.has_length() and before.months_in is none)
}

// Whether each word that's left heads columns by itself, as in "Q3 Q3 R12 Full year" over a line of
// years. It does if the headings wouldn't fit the columns otherwise.
fn are_own_headings(found: [Clue], count: Int) -> Bool {
  var fewest = found.size
  for at, clue in found {
    if not is_lone_word(clue) { continue }
    if found.any(other => other.year is not none or other.is_to_date) { return false }
    if found.any(other => other.has_trailing_word and other.names_an_end()) { return false }
    sides = [found.get(at - 1) else Clue {}, found.get(at + 1) else Clue {}]
    if sides.all(side => side.months == 3) { return false }
    if sides.any(could_take_word) { fewest -= 1 }
  }

  for size in fewest..found.size {
    if phrases.fit(found[..size], count) { return false }
  }

  true
}

// As "Q3", "Sep" and "Twelve months" could, but not "Quarter" or "Full year".
fn could_take_word(clue: Clue) -> Bool {
  not clue.has_trailing_word and (clue.names_an_end() or (clue.is_trailing and clue.months == 12))
}
