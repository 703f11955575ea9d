// Finds where a heading speaks of several quarters, as in "Q1–Q3" or "Three Quarters Ended". That
// turns on dashes, spaces and "third" against "three", which the other clues do without.
import ./clues { Clue }

// The bytes from `from` to `to` of a text say what `clue` does.
pub data Mention { from: Int, to: Int, clue: Clue }

// `text` is in lower case, and has "-" for every dash.
pub fn find_all(text: Str) -> List<Mention> {
  tokens = tokens_of(text)
  var found = List<Mention>(), at = 0
  while at < tokens.size {
    rest = tokens[at..]

    // In "2025-Q1 2025-Q2", the second year isn't the first quarter's.
    follows_year = word_at(tokens, at - 1) == "-" and year_at(tokens, at - 2) is not none
    if (range(rest, follows_year) else count(rest)) is some((clue, used)) {
      found.push(Mention { from: rest[0].from, to: rest[used - 1].to, clue })
      at += used
    } else if quarter_at(rest, 0) is some(one) and one.form == :number_first {
      at += one.end
    } else {
      at += 1
    }
  }

  // A narrow column may wrap between "Three" and "Quarters Ended".
  if not tokens.is_empty() and tokens.all(token => counts[1..].has(token.word)) {
    found.push(Mention { from: 0, to: text.size, clue: unclear })
  }

  found
}

pub const unclear = Clue { has_open_length: true }

// No column covers more than 18 months.
fn covering(count: Int, last: Int?) -> Clue {
  if not (2 <= count <= 6) { return unclear }
  Clue { spans_quarters: true, months: count * 3, months_in: last.map(number => number * 3) }
}

// Reads "Q1-Q3", "Q1-3", "1st to 3rd quarter" and "4Q24-3Q25". A list such as "Q1+Q3" is unclear.
fn range(tokens: [Token], follows_year: Bool) -> (Clue, Int)? {
  first = try quarter_at(tokens, 0)
  if year_at(tokens, first.end) is some((year, link)) {
    if follows_year or first.form == :bare or not is_range_link(word_at(tokens, link)) {
      return none
    }

    last = try quarter_at(tokens, link + 1)
    quarters = ((try year_at(tokens, last.end)).0 - year) * 4 + last.number - first.number + 1
    if last.form == :bare or last.number > 4 or quarters < 2 { return none }
    return (covering(quarters, last.number), last.end)
  }

  link = word_at(tokens, first.end)
  last = joined_to(tokens, first) else {
    is_cut_short = link == "-" and tokens.size == first.end + 1 and is_tight(tokens, first.end)
    return if is_cut_short and first.form != :bare { (unclear, tokens.size) } else { none }
  }

  var final = last
  while joined_to(tokens, final) is some(next) { final = next }

  // "Table 1 - 3Q25" and "Q1 to 3/31" may be one quarter.
  is_doubtful = not is_tight(tokens, first.end + 1)
    and ((first.end == 1 and not ordinals.has(tokens[0].word))
      or (last.form == :bare and is_tight(tokens, last.end)))
  is_clear = is_range_link(link) and final == last and last.number <= 4 and not is_doubtful
  (
    if is_clear { covering(last.number - first.number + 1, last.number) } else { unclear },
    final.end,
  )
}

fn is_range_link(word: Str) -> Bool { word is "-" | "to" | "through" | "thru" }

// The next quarter of a range or a list.
fn joined_to(tokens: [Token], first: Quarter) -> Quarter? {
  (link, at) = (word_at(tokens, first.end), first.end + 1)
  if not is_range_link(link) and link is not "+" | "&" | "/" | "," | "and" { return none }
  next = try quarter_at(tokens, at)
  after = word_at(tokens, next.end)

  // In "Q1 to  Q3 to", two headings each go on to a date below.
  if link == "to" and after == "to" { return none }

  // "Q1, Q3" may head two columns, but "Q1, 2" can't.
  if link == "," and first.form != :bare and next.form != :bare { return none }
  is_quarter = match (first.form, next.form) {
    // "Table 1-Third Quarter" has only one.
    (:bare, :number_first) =>
      digit_in(word_at(tokens, at - 2)) is none or not ordinals.has(word_at(tokens, at))
    (:bare, _) | (:number_first, :bare) => false
    // So have "Q1 - 3 months" and "Q1 to 3 April".
    (:word_first, :bare) => after is not "m" | "month" | "months" | "quarters" | "half" | "six"
        | "nine"
      and (is_tight(tokens, at) or clues.month_in(after) is none)
    else => true
  }

  if is_quarter { next } else { none }
}

// Reads "three quarters", "first 3 fiscal quarters" and "four-quarter period".
fn count(tokens: [Token]) -> (Clue, Int)? {
  lead = tokens[0].word
  at = if lead is "first" | "last" | "past" { 1 } else { 0 }
  word = word_at(tokens, at)
  noun = after_adjectives(tokens, at + 1)
  (is_plural, next) = (word_at(tokens, noun) is "quarters" | "qtrs", word_at(tokens, noun + 1))
  if is_plural and word is "several" | "multiple" | "many" | "few" | "both" | "all" | "combined" {
    return (unclear, noun + 1)
  }

  // "3. quarter" is the third.
  is_adjective = word_at(tokens, noun) == "quarter" and (counts.has(word) or next == "period")
  if not is_plural and not is_adjective { return none }
  quarters = try (place_in(counts, word) else word.parse_digits(10))
  if not (2 <= quarters <= 24) { return none }

  // "Last five quarters" and "Five-quarter trend" may head five columns of one quarter each.
  is_one_period = next is "ended" | "ending" | "to" | "through" | "period"
    or (is_plural and lead is not "last" | "past")
  if not is_one_period { return (unclear, noun + 1) }
  (covering(quarters, if lead == "first" and quarters <= 4 { quarters } else { none }), noun + 1)
}

// These are as in "Q3", as in "3Q" or "third quarter", and as in "3" or "third".
type Form = word_first | number_first | bare

// `end` is the place of the token after it.
data Quarter { number: Int, form: Form, end: Int }

fn quarter_at(tokens: [Token], at: Int) -> Quarter? {
  (word, next) = (word_at(tokens, at), word_at(tokens, at + 1))
  if word is "q" | "qtr" | "quarter" | "quarters" {
    number = try (digit_in(next) else place_in(counts[..4], next))
    return Quarter { number, form: :word_first, end: at + 2 }
  }

  number = try (digit_in(word) else place_in(ordinals, word) else place_in(numerals, word))
  end = if next is "st" | "nd" | "rd" | "th" { at + 2 } else { at + 1 }
  noun = after_adjectives(tokens, end)
  is_named = match word_at(tokens, noun) {
    // The second "Q" of "Q1-3 Q1-3" starts a new heading.
    "q" => is_tight(tokens, noun) or digit_in(word_at(tokens, noun + 1)) is none
    "quarter" | "qtr" => true
    "quarters" | "qtrs" => end == at + 2 or ordinals.has(word)
    else => false
  }

  if is_named {
    Quarter { number, form: :number_first, end: noun + 1 }
  } else {
    Quarter { number, form: :bare, end }
  }
}

// Reads "2025", "/25" or "FY25", and returns the place of the token after it too.
fn year_at(tokens: [Token], start: Int) -> (Int, Int)? {
  var at = start
  while word_at(tokens, at) is "-" | "/" | "," | "of" | "fy" | "fiscal" { at += 1 }
  word = word_at(tokens, at)
  (if word.size == 2 { 2000 + try word.parse_digits(10) } else { try clues.year_in(word) }, at + 1)
}

fn after_adjectives(tokens: [Token], start: Int) -> Int {
  var at = start
  while word_at(tokens, at) is "fiscal" | "financial" | "calendar" | "consecutive" | "full"
        | "cumulative" | "rolling" | "trailing" | "most" | "recent"
      or (word_at(tokens, at) == "-"
        and word_at(tokens, at + 1).starts_with("quarter")
        and is_tight(tokens, at)) {
    at += 1
  }

  at
}

pub const counts: List<Text> = [
  "one", "two", "three", "four", "five", "six", "seven", "eight", "nine", "ten", "eleven", "twelve",
  "thirteen", "fourteen", "fifteen", "sixteen", "seventeen", "eighteen", "nineteen", "twenty",
]

const ordinals: List<Text> = ["first", "second", "third", "fourth"]
const numerals: List<Text> = ["i", "ii", "iii", "iv"]

fn place_in(names: [Text], word: Str) -> Int? { 1 + try names.find_where(name => name == word) }

fn digit_in(word: Str) -> Int? {
  if word.size == 1 and word != "0" { word.parse_digits(10) } else { none }
}

// A run of letters, a run of digits, or a mark that may join two quarters.
data Token { word: Text, from: Int, to: Int }

fn tokens_of(text: Str) -> List<Token> {
  var tokens = List<Token>()
  for at, byte in text.bytes {
    before = text.get(at - 1) else ' '
    match (before, byte) {
      ('a'..='z', 'a'..='z') | ('0'..='9', '0'..='9') => {
        edit token = tokens[tokens.size - 1]
        token.word.add(text[at..at + 1])
        token.to += 1
      }
      (_, 'a'..='z' | '0'..='9' | '-' | '+' | '&' | '/' | ',') =>
        tokens.push(Token { word: text[at..at + 1], from: at, to: at + 1 })
      else => continue
    }
  }

  tokens
}

fn word_at(tokens: [Token], at: Int) -> Str { tokens.get(at)?.word else "" }

// Whether this token follows the one before it with nothing between them.
fn is_tight(tokens: [Token], at: Int) -> Bool {
  at < tokens.size and tokens[at].from == tokens[at - 1].to
}
