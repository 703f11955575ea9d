// What a row's name says in brackets. Most of it makes the row something else, as "adjusted" does,
// so only what's listed here is passed over.
import ./metrics { Metric }

// A name without its brackets, and what's in each pair. An inner pair is part of the outer one.
pub data Parted { rest: Text, asides: List<Text> }

pub fn part(name: Str) -> Parted {
  var parted = Parted { rest: "", asides: [] }, depth = 0
  for char in name.chars {
    if char == '(' and depth == 0 { parted.asides.push("") }
    if char == '(' { depth += 1 }
    edit text = if depth == 0 { parted.rest } else { parted.asides[parted.asides.size - 1] }
    text.push_char(if char is '(' | ')' { ' ' } else { char })
    if char == ')' and depth > 0 {
      depth -= 1
      parted.rest.push(' ')
    }
  }

  parted
}

// One pair of brackets may hold several, as in "(unaudited, $m)".
pub fn remarks_in(aside: Str) -> List<Text> {
  aside.replace(", ", ";").split_text(";").map(remark => "{remark.trim()}")
}

// Whether a row that's named like this line item is still that item, with this in its brackets.
pub fn leaves_alone(remark: Str, metric: Metric) -> Bool {
  words = words_in(remark)
  if words.all(word => is_footnote(word)) or is_reference(words) { return true }
  match words.join(" ")[..] {
    "unaudited" | "audited" | "gaap" | "us gaap" | "u s gaap" | "ifrs" | "deficit" => true
    "loss" | "losses" | "used" | "used in" | "used for" | "used by" | "outflow" =>
      metric.kind == :flow
    plain => metrics.named(plain) == metric or (metric.kind == :balance and is_period_end(words))
  }
}

const gaps: List<Text> = [
  ",", ".", "-", "–", "/", "'", "‘", "’", "\"", "“", "”",
  "*", "†", "‡", "⁰", "¹", "²", "³", "⁴", "⁵", "⁶", "⁷", "⁸", "⁹",
]

// Any other sign, such as "%", stays among the words, and so does a letter of any alphabet.
fn words_in(remark: Str) -> List<Text> {
  var text = remark.lower_ascii().replace("&", " and ")
  for gap in gaps { text = text.replace(gap, " ") }
  text.words().list().map(word => "{word}")
}

// The letters stop short of "k", "m" and "x", which are units.
fn is_footnote(word: Str) -> Bool {
  (word.size <= 2 and word.parse_digits(10) is not none)
    or (word.size == 1 and word[0] is 'a'..='j')
    or word is "ii" | "iii" | "iv" | "v" | "vi"
}

// As in "Note 4", "notes 3 and 12a" or "see note B1".
fn is_reference(words: [Text]) -> Bool {
  rest = words[if words.first() == "see" { 1 } else { 0 }..]
  rest is ["note" | "notes", _, ..]
    and rest[1..].all(
      word => is_footnote(word)
        or word == "and"
        or (word.size <= 3 and word.bytes.any(byte => byte.is_digit()) and not word.has('%'))
    )
}

fn is_period_end(words: [Text]) -> Bool {
  match words.filter(word => word is not "as" | "at" | "of" | "the" | "balance")[..] {
    ["closing" | "ending"] => true
    ["end", length] | [length, "end"] => length is "period" | "year" | "quarter"
    else => false
  }
}
