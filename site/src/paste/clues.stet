// Finds what the words of a heading say about a period, as in "Six months ended 30 June" or "2Q26".
import time

import ../rules/metrics
import ../rules/periods { Month }
import ./quarters
import ./units

// What some words of a heading say, or what all of a column's headings say together.
pub data Clue {
  // The period's length.
  months: Int? = none,
  // How far into the fiscal year the period ends, which is 9 for "Q3".
  months_in: Int? = none,
  // It runs from the start of the fiscal year, as with "YTD" or "cumulative".
  is_to_date: Bool = false,
  // Its `months` are several quarters, as with "Q1-Q3", or with "LTM" over "Q3".
  spans_quarters: Bool = false,
  // It may be longer than a quarter, and nothing shows how long. So the analyst is asked.
  has_open_length: Bool = false,
  // Its `months` have no date of their own, and run to the end of whatever is under them.
  is_trailing: Bool = false,
  // A word such as "LTM" makes it twelve months that needn't be a fiscal year.
  has_trailing_word: Bool = false,

  // As much of a date as is given.
  day: Int? = none,
  month: time.Month? = none,
  year: Int? = none,
  // The day follows its month, as in "Mar 26".
  day_may_be_year: Bool = false,
  // The year is as in "FY26", and isn't the calendar year of every month in it.
  is_fiscal: Bool = false,
  // How the words name a fiscal year, if they do.
  naming: Naming? = none,
  // The date follows a word such as "ended".
  is_ending: Bool = false,
  // Nothing shows which heading gives its end, or its date could be two. So the analyst is asked.
  has_open_end: Bool = false,

  // True for "restated", and false for "as reported".
  is_restated: Bool? = none,
  // The column holds no results, and may be a change or a forecast.
  is_other: Bool = false,

  // What a title says of a column that names its part of a fiscal year.
  title_end: TitleEnd? = none,
  // The last month that the table's titles cover.
  reported_to: Month? = none,
} where if (months else 0) > 3 { not has_open_length } else { not spans_quarters }

// A fiscal year is named as in "FY26" or "2025/26", or else in full along with how much of it is
// meant, as in "Full year" or "Nine months 2026".
pub type Naming = fy | in_full

// The month in which a title says that its period ended, and the length of that period.
pub data TitleEnd { month: time.Month, year: Int?, months: Int? }

pub fn Clue.may_span_quarters(self) -> Bool { @spans_quarters or @has_open_length }
pub fn Clue.speaks_of_months(self) -> Bool { @months is not none or @may_span_quarters() }
pub fn Clue.has_length(self) -> Bool { @speaks_of_months() or @is_to_date }
pub fn Clue.names_a_time(self) -> Bool { @has_length() or @month is not none or @year is not none }

pub fn Clue.is_lone_year(self) -> Bool {
  @year is not none and @month is none and not @has_length()
}

// Whether it gives its end whatever the company's year end is.
pub fn Clue.has_own_date(self) -> Bool { @month is not none and not @is_fiscal }

// Whether it names a date, or a part of the fiscal year such as "Q3". A year alone names no end.
pub fn Clue.names_an_end(self) -> Bool { @month is not none or @months_in is not none }

// Whether it names a part of a fiscal year along with the year, as "Q3 2026" and "FY26" do.
pub fn Clue.names_its_period(self) -> Bool {
  @year is not none
    and (@months_in is not none or (@naming is not none and @month is none and @months != 3))
}

// If it `may_be_several` quarters, and `months` doesn't say how many, its length is left open.
pub fn Clue.with_length(self, months: Int?, may_be_several: Bool) -> Clue {
  is_long = (months else 0) > 3
  Clue {
    ..self,
    months,
    spans_quarters: may_be_several and is_long,
    has_open_length: may_be_several and not is_long,
  }
}

// Takes from `fallback` whatever this doesn't say.
pub fn Clue.over(self, fallback: Clue) -> Clue {
  dated = if @month is none { fallback } else { self }
  sized = if @speaks_of_months() { self } else { fallback }
  Clue {
    months: sized.months,
    spans_quarters: sized.spans_quarters,
    has_open_length: sized.has_open_length,
    months_in: @months_in else fallback.months_in,
    is_to_date: @is_to_date or fallback.is_to_date,
    day: dated.day,
    day_may_be_year: dated.day_may_be_year,
    month: dated.month,
    year: @year else fallback.year,
    is_fiscal: if @year is none { fallback.is_fiscal } else { @is_fiscal },
    is_restated: @is_restated else fallback.is_restated,
    is_other: @is_other or fallback.is_other,
    naming: @naming else fallback.naming,
    is_trailing: sized.is_trailing and (@speaks_of_months() or @month is none),
    has_trailing_word: sized.has_trailing_word or (fallback.has_trailing_word and @months == 12),
    reported_to: @reported_to else fallback.reported_to,
    has_open_end: @has_open_end or fallback.has_open_end,
  }
}

pub fn year_in(word: Str) -> Int? {
  year = try word.parse_digits(10)
  if 1970 <= year <= 2099 { year } else { none }
}

// The clues in the order that they're written.
pub fn find_all(text: Str) -> List<Clue> {
  var plain = text.lower_ascii()
  for dash in ["–", "—", "−", "‐", "‑", "‒", "~", "--", ".."] { plain = plain.replace(dash, "-") }
  plain = plain.replace("’", "'").replace("‘", "'")

  // In "Quarterly report Q1-Q3", the first word gives no length.
  if plain.contains("quarterly") and not quarters.find_all(plain).is_empty() {
    plain = plain.replace("quarterly", "")
  }

  mentions = quarters.find_all(plain)
  opening = words_of_lower(plain[..mentions.first()?.from else plain.size])

  // A narrow column may wrap between "Rolling" and "12 months".
  if mentions.is_empty() and not opening.is_empty() and opening.all(word => makes_trailing(word)) {
    return [unclear_trailing_word]
  }

  var found = among(opening)
  for index, mention in mentions {
    words = words_of_lower(plain[mention.to..mentions.get(index + 1)?.from else plain.size])
    (clue, used) = with_short_year(mention.clue, words, 0)
    found += [clue] + among(words[used..])
  }

  found
}

fn among(words: [Text]) -> List<Clue> {
  var found = List<Clue>(), at = 0
  while at < words.size {
    rest = words[at..]
    match trailing_word(rest)
        else numeric_date(rest)
        else fiscal_part(rest)
        else written_date(rest)
        else counted(rest)
        else cumulative(rest)
        else single_word(rest) {
      some((clue, used)) => {
        found.push(in_context(clue, words[..at], rest[0], rest[used..]))
        at += used
      }
      none => at += 1
    }
  }

  found
}

// Adds what the words on either side say about a clue that starts with the word `first`.
fn in_context(take clue: Clue, before: [Text], first: Str, after: [Text]) -> Clue {
  lead = before.last_where(word => word is not "on" | "of" | "the") else ""
  clue.is_ending = clue.month is not none and leads_to_end(lead)
  if (clue.months else 0) <= 3 or clue.month is not none or clue.year is not none { return clue }
  if clue.has_trailing_word { return clue }
  if is_trailing(clue, lead, first, after) {
    return Clue { ..clue, is_trailing: true, naming: none }
  }

  if lead == "full" or year_in(word_at(after, 0)) is not none { clue.naming = :in_full }
  clue
}

// As in "Rolling 6 months", "12 months" or "Nine months ended", but not "12 months 2026".
fn is_trailing(clue: Clue, lead: Str, first: Str, after: [Text]) -> Bool {
  if lead is "trailing" | "rolling" { return true }
  is_ended = word_at(after, 0) is "ended" | "ending"
  rest = after[if is_ended { 1 } else { 0 }..]
  if year_in(word_at(rest, 0)) is not none or word_at(rest, 0) == "fy" { return false }
  is_count = first.parse_digits(10) is not none
  (is_count and clue.months == 12) or (is_ended and clue.months_in is none and first != "fy")
}

pub fn leads_to_end(word: Str) -> Bool {
  word is "ended" | "ending" | "end" | "to" | "through" | "at" | "as"
}

const spellings: List<(Text, Text)> = [
  ("year to date", "ytd"), ("half year", "half"), ("fiscal quarter", "quarter"),
  ("fiscal year", "fy"), ("fiscal", "fy"),
  ("first", "1"), ("second", "2"), ("third", "3"), ("fourth", "4"),
  ("three", "3"), ("six ", "6 "), ("nine ", "9 "), ("twelve", "12"), ("thirteen", "13"),
  ("fourteen", "14"),
  ("twenty 6", "26"), ("thirty 9", "39"), ("fifty two", "52"), ("fifty 3", "53"),
  ("pro forma", "forma"), ("proforma", "forma"), ("versus", "vs"),
]

pub fn words_in(text: Str) -> List<Text> { words_of_lower(text.lower_ascii()) }

// Letters and digits come apart, so "1Q26" is three words. A "/" stands for any mark between two
// digits, and "to" for a dash after a month. "Dec'24" gets its whole year, which can't pass for a
// day.
fn words_of_lower(text: Str) -> List<Text> {
  bytes = text.bytes
  var spaced = ""
  for at, byte in bytes {
    (before, after) = (bytes.get(at - 1) else ' ', bytes.get(at + 1) else ' ')
    if byte.is_digit() != before.is_digit() { spaced.push(' ') }
    if before == '\'' and is_two_digits(bytes[at..]) and ends_in_date(spaced) { spaced.add("20") }
    match byte {
      'a'..='z' | '0'..='9' => spaced.push(byte)
      '-' | '/' | '.' if before.is_digit() and after.is_digit() => spaced.add("/")
      '-' if month_in(spaced.words().list().last() else "") is not none => spaced.add(" to ")
      '%' => spaced.add(" % ")
      else => spaced.push(' ')
    }
  }

  var plain = spaced.words().list().join(" ")
  for (long, short) in spellings { plain = plain.replace(long, short) }
  plain.words().list().filter(word => word is not "st" | "nd" | "rd" | "th").map(word => "{word}")
}

fn is_two_digits(bytes: [u8]) -> Bool {
  (bytes.find_where(byte => not byte.is_digit()) else bytes.size) == 2
}

// As "Dec" and "Dec 28" do.
fn ends_in_date(text: Str) -> Bool {
  words = text.words().list()
  last = words.last() else return false
  month_in(if last.parse_digits(10) is none { last } else { words.get(words.size - 2) else "" })
    is not none
}

pub fn month_in(word: Str) -> time.Month? {
  if word.size < 3 { return none }
  time.Month.of(1 + try time.month_names.find_where(name => name.lower_ascii().starts_with(word)))
}

// A clue, and how many words it took.
type Match = (Clue, Int)

fn word_at(words: [Text], at: Int) -> Str { words.get(at) else "" }
fn number_at(words: [Text], at: Int) -> Int? { word_at(words, at).parse_digits(10) }

// Reads the "26" of "Q1 26", but not the "30" of "Q2 30 June" or the "12" of "Q3 12 months".
fn short_year_at(words: [Text], at: Int) -> Int? {
  if word_at(words, at).size != 2 or month_in(word_at(words, at + 1)) is not none { return none }
  if counted(words[at..]) is not none or (words[at], word_at(words, at + 1)) is ("12", "m") {
    return none
  }

  2000 + try number_at(words, at)
}

// The number after "Q1" is its year, unless it starts a date or a pair of years such as "24/25".
fn with_short_year(clue: Clue, words: [Text], used: Int) -> Match {
  at = if word_at(words, used) == "/" { used + 1 } else { used }
  year = short_year_at(words, at) else return (clue, used)
  if numeric_date(words[at..]) is not none { return (clue, used) }
  (Clue { ..clue, year }, at + 1)
}

// Reads "2026-03-31", "31.03.2026", "3/31/26", "03/2026" and the fiscal year "2025/26".
fn numeric_date(words: [Text]) -> Match? {
  if word_at(words, 1) != "/" { return none }
  (a, b) = (try number_at(words, 0), try number_at(words, 2))
  if word_at(words, 3) == "/" and number_at(words, 4) is some(c) {
    if year_in(words[0]) is some(year) {
      return (Clue { year, month: time.Month.of(b), day: c }, 5)
    }

    year = year_in(words[4]) else short_year_at(words, 4)

    // Only the analyst can say whether 02/05 is in February or in May. It still counts as a date.
    if a != b and max(a, b) <= 12 {
      return (Clue { year, month: time.Month.of(a), day: b, has_open_end: true }, 5)
    }

    return (Clue { year, month: time.Month.of(min(a, b)), day: max(a, b) }, 5)
  }

  if b > 12 and b % 100 == (a % 100 + 1) % 100 { return (fiscal_year(2000 + b % 100), 3) }

  (
    Clue {
      year: try (year_in(words[0]) else year_in(words[2])),
      month: try time.Month.of(min(a, b)),
    },
    3,
  )
}

fn fiscal_year(year: Int) -> Clue { Clue { year, is_fiscal: true, naming: :fy } }

// Reads "Q3", "3Q26", "second half", "9M" and "FY26".
fn fiscal_part(words: [Text]) -> Match? {
  if words[0] == "fy" and number_at(words, 1) is not none {
    if word_at(words, 2) == "/" and numeric_date(words[1..]) is some((clue, used)) {
      return (clue, used + 1)
    }

    return (fiscal_year(try (year_in(words[1]) else short_year_at(words, 1))), 2)
  }

  (unit, count) = if words[0] is "q" | "h" {
    (words[0][..], try number_at(words, 1))
  } else {
    (word_at(words, 1), try number_at(words, 0))
  }

  clue = match (unit, count) {
    ("q" | "quarter", 1..=4) => Clue { months: 3, months_in: count * 3 }
    ("h" | "half", 1..=2) => Clue { months: 6, months_in: count * 6 }
    ("m", 3 | 6 | 9 | 12) => Clue { months: count, months_in: count }
    else => return none
  }

  with_short_year(clue, words, 2)
}

// Reads "30 June", "30-Jun-26", "June 30", "June" and "Jan–Jun".
fn written_date(words: [Text]) -> Match? {
  if day_at(words, 0) is some(day) and month_in(word_at(words, 1)) is some(month) {
    if day == 1 and month_range(words[1..]) is some((clue, used)) { return (clue, used + 1) }
    return with_short_year(
      Clue { day, month },
      words,
      if word_at(words, 2) == "to" { 3 } else { 2 },
    )
  }

  month = try month_in(words[0])
  if word_at(words, 1) == "to" {
    return month_range(words) else with_short_year(Clue { month }, words[..min(3, words.size)], 2)
  }

  day = day_at(words, 1) else return (Clue { month }, 1)
  (Clue { day, month, day_may_be_year: day < 30 }, 2)
}

fn month_range(words: [Text]) -> Match? {
  if words.size < 3 or words[1] != "to" { return none }
  day = day_at(words, 2)
  at = if day is none { 2 } else { 3 }
  (first, month) = (try month_in(words[0]), try month_in(word_at(words, at)))

  // In "Mar-25 Jun-25", the number is a year.
  if day is not none and word_at(words, at + 1) == "to" { return none }

  // "January to 5 April" ends with March.
  last = month - if (day else 31) < 15 and month != first { 1 } else { 0 }
  with_short_year(Clue { months: (last - first).floor_mod(12) + 1, day, month }, words, at + 1)
}

fn day_at(words: [Text], at: Int) -> Int? { try time.Day.of(try number_at(words, at)) }

// Reads "9 months" and "13 weeks".
fn counted(words: [Text]) -> Match? {
  match (word_at(words, 1), try number_at(words, 0)) {
    ("months" | "month", count) if 1 <= count <= 18 => (Clue { months: count }, 2)
    ("weeks" | "week", count) if 12 <= count <= 53 => (Clue { months: (count + 6) / 13 * 3 }, 2)
    else => none
  }
}

// Reads "LTM", "R12", "last twelve months", "rolling year" and "12-month rolling".
fn trailing_word(words: [Text]) -> Match? {
  used = match words {
    ["ltm" | "ttm", ..] => 1
    ["r", "12", ..] | ["trailing" | "rolling", "year", ..] => 2
    [word, "12" | "52" | "53", ..] if makes_trailing(word) => match counted(words[1..]) {
      some((length, _)) if length.months == 12 => 3
      none if words[1] == "12" and word_at(words, 2) is not "days" | "years" => 2
      else => return none
    }
    ["12", "months" | "month" | "m", "trailing" | "rolling", ..] if word_at(words, 3) != "12" => 3
    else => return none
  }

  (Clue { months: 12, is_trailing: true, has_trailing_word: true }, used)
}

pub fn has_trailing_word(text: Str) -> Bool { find_all(text).any(clue => clue.has_trailing_word) }

fn makes_trailing(word: Str) -> Bool { word is "trailing" | "rolling" | "last" }

// A column that a trailing word may or may not belong to.
pub const unclear_trailing_word = Clue { ..maybe_trailing, has_trailing_word: true }

// A column that may or may not be the year to date.
pub const maybe_to_date = Clue { is_to_date: true, has_open_length: true }

// A column that may or may not be under a trailing length.
pub const maybe_trailing = Clue { is_trailing: true, has_open_length: true }

pub fn says_cumulative(text: Str) -> Bool { words_in(text).any(word => is_cumulative(word)) }

fn is_cumulative(word: Str) -> Bool { word is "cumulative" | "cumulatively" | "cumulated" | "cum" }

// "Cumulative effect" starts a row's name, and "Cumulative sales" may only start a headline.
fn cumulative(words: [Text]) -> Match? {
  if not is_cumulative(words[0]) { return none }
  if counted(words[1..]) is some((clue, used)) and clue.months != 3 { return (clue, used + 1) }
  match word_at(words, 1) {
    "effect" | "translation" | "foreign" | "preferred" | "preference" | "redeemable" => none
    "figures" | "results" | "basis" | "total" | "totals" => (Clue { is_to_date: true }, 1)
    _ if words[1..].first_items(2).any(word => is_long_prose_word(word)) => (maybe_to_date, 1)
    else => (Clue { is_to_date: true }, 1)
  }
}

// A title or a sentence has words that no column's heading needs, as in "Interim report Q1-Q3".
// This goes by those of five letters or more, and `prose.is_worded` counts shorter ones too.
pub fn has_long_prose_word(text: Str) -> Bool {
  words_of_lower(metrics.plain_name(text)).any(word => is_long_prose_word(word))
}

fn is_long_prose_word(word: Str) -> Bool {
  is_filler = word is "ended" | "ending" | "through" | "period" | "unaudited" | "actual" | "actuals"
    | "trailing" | "rolling" | "consecutive"
  is_clue = is_cumulative(word) or month_in(word) is not none or single_word([word]) is not none
  word.size > 4 and not is_filler and not is_clue and not units.is_unit(word)
}

pub fn says_forecast(text: Str) -> Bool { words_in(text).any(word => is_forecast(word)) }

fn is_forecast(word: Str) -> Bool {
  word is "forecast" | "guidance" | "outlook" | "budget" | "plan" | "target" | "consensus"
    | "projected" | "estimate" | "estimated" | "est"
}

fn single_word(words: [Text]) -> Match? {
  if year_in(words[0]) is some(year) { return (Clue { year }, 1) }
  if goes_on_from(words[0], word_at(words, 1)) { return none }
  clue = match words[0] {
    "quarter" | "quarters" | "quarterly" => Clue { months: 3 }
    "half" | "hy" => Clue { months: 6 }
    "year" | "years" | "fy" => Clue { months: 12, naming: :fy }
    "ytd" => Clue { is_to_date: true }
    "restated" | "recast" | "revised" => Clue { is_restated: true }
    "reported" => Clue { is_restated: false }
    "adjustment" | "adjustments" => Clue { is_other: true }
    "%" | "variance" | "growth" | "yoy" | "e" | "f" => Clue { is_other: true }
    word if is_forecast(word) or is_mark(word) => Clue { is_other: true }
    else => return none
  }

  (clue, 1)
}

// marks.stet says what a mark is. "Pro" may be on the line above its "forma".
pub fn is_mark(word: Str) -> Bool { is_change(word) or word == "forma" }

pub fn is_change(word: Str) -> Bool {
  word is "vs" | "increase" | "increases" | "decrease" | "decreases" | "change" | "changes"
}

// Whether a mark only goes on from the word before it, as in "% change" or "Increase (decrease)".
fn goes_on_from(word: Str, next: Str) -> Bool {
  if next == "change" { return word == "%" }
  is_change(next) and word != next and (is_change(word) or word is "%" | "yoy" | "growth")
}
