// Finds the scales that a heading gives for its money. A word such as "million" gives one unless
// it's part of an amount, or is said only of shares.
import unicode

import ../rules/amounts { Scale }
import ../rules/metrics
import ./clues
import ./currencies
import ./marks
import ./numbers
import ./quarters
import ./units

// `pieces` are the heading's lines or cells, in order. Each scale is returned once.
pub fn for_money(pieces: [Text]) -> List<Scale> {
  Set.of(statements(pieces).flat_map(words => stated_in(words))).keys()
}

// The scale that a text gives, if it says nothing else, as "$m" and "in thousands of euros" do.
pub fn alone_in(text: Str) -> Scale? {
  words = words_of(text)
  [scale] = words.filter_map(word => units.scale_named(word.text)) else return none
  for at, word in words {
    // As in "HK$" and "US dollars".
    is_country = word.text.size <= 2 and text_at(words, at + 1) == "$" and not is_number(word.text)
    is_filler = word.text is "$" | "in" | "of" | "amounts" | ","
    if not is_country and not is_filler and units.scale_named(word.text) is none { return none }
  }

  scale
}

// Whether these speak of a scale that the page may not know, as "₹ crore" and "(in dollars)" do.
pub fn hint_at_another(pieces: [Text]) -> Bool {
  for words in statements(pieces) {
    for at, word in words {
      if word.text is "crore" | "crores" | "lakh" | "lakhs" | "lacs" { return true }
      if word.text == "in" and starts_with_currency(words[at + 1..]) { return true }
    }
  }

  false
}

// As "New Taiwan dollars" does, but not "$5".
fn starts_with_currency(words: [Word]) -> Bool {
  at = words.first_items(4)
      .find_where(word => word.text == "$" or currencies.is_rarer_word(word.text))
    else return false
  words[..at].all(
    word => not is_break(word.text)
      and not is_number(word.text)
      and units.scale_named(word.text) is none
  ) and not starts_with_figure(words[at + 1..])
}

// `text` is in lower case, and is "$" for any currency. A word that `is_plain` was written in small
// letters alone, as most words of a sentence are.
data Word { text: Text, is_plain: Bool }

fn text_at(words: [Word], at: Int) -> Str { words.get(at)?.text else "" }
fn last_text(words: [Word]) -> Str { text_at(words, words.size - 1) }

fn stated_in(words: [Word]) -> List<Scale> {
  var found = List<Scale>(), start = 0
  for at, word in words {
    scale = units.scale_named(word.text) else continue
    (subject, object) = (words[start..at], object_of(words, at))
    if not is_in_amount(words, at, object) and not is_only_for_shares(word, subject, object) {
      found.push(scale)
    }

    start = at + 1 + object.size
  }

  found
}

// The words that say what a scale counts, as in "thousands of shares" or "million EUR".
fn object_of(words: [Word], at: Int) -> [Word] {
  rest = words[at + 1..]
  var object = rest[..rest.find_where(word => is_break(word.text)) else rest.size]

  // In "thousands of shares and dollars in millions", the dollars go with the second scale.
  next_scale = object.find_where(word => units.scale_named(word.text) is not none)
  object = object[..next_scale else object.size]
  if object.find_where(word => word.text == "and") is some(joint)
      and (next_scale is not none or text_at(object, joint + 1) != "$") {
    object = object[..joint]
  }

  before = text_at(words, at - 1)
  is_attached = text_at(object, 0) is "of" | "for"
    or (is_share_label(object) and before != "$")
    or (object is [only] and only.text == "$" and (before != "in" or text_at(rest, 1) == "and"))
  if is_attached { object } else { object[..0] }
}

fn is_in_amount(words: [Word], at: Int, object: [Word]) -> Bool {
  (word, rest, next) = (words[at], words[at + 1..], text_at(words, at + 1))
  lead = words[..(words[..at].find_last_where(other => other.text != "$") else -1) + 1]
  has_currency = lead.size < at or (next == "$" and rest.get(1)?.is_plain != true)
  if announces_scale(lead) { return false }

  // As in "$1.2 billion" and "MSEK 950".
  if ends_in_figure(lead, is_before_currency: lead.size < at) or starts_with_figure(rest) {
    return true
  }

  // As in "hundreds of millions", "saved millions" and "our first billion dollar year".
  is_in_prose = word.is_plain
    and lead.last()?.is_plain == true
    and last_text(lead) is not "in" | "and" | "except"
  if leads_to_amount(last_text(lead)) or (is_in_prose and not has_currency) { return true }

  // As in "thousands of stores" and "Millions of dollars were saved."
  if next == "of" {
    currency = object.find_where(other => other.text == "$") else return true
    ends_a_sentence = text_at(rest, object.size) == "." and (at > 0 or currency < object.size - 1)
    return ends_a_sentence or text_at(object, currency + 1) is "of" | "in"
  }

  // "EUR 1,000" by itself heads a table that's in thousands.
  word.text == "1,000" and not (has_currency and stands_alone(lead, rest))
}

// As in "(in", "amounts in" and "expressed in".
fn announces_scale(lead: [Word]) -> Bool {
  before = text_at(lead, lead.size - 2)
  is_verb = before is "is" | "are" | "expressed" | "stated" | "presented" | "reported" | "shown"
  last_text(lead) == "in" and (is_verb or is_break(before) or is_money(before))
}

// "12.3 (11.0) million" has a figure, but the number in "2025 MSEK" or "June 30 $m" is a date's.
fn ends_in_figure(lead: [Word], is_before_currency: Bool = false) -> Bool {
  at = lead.size - if last_text(lead) == ")" and not is_before_currency { 2 } else { 1 }
  (number, before) = (text_at(lead, at), text_at(lead, at - 1))
  is_in_prose = lead.get(at - 1)?.is_plain == true and marks.other_clues(before).is_empty()
  if clues.year_in(number) is not none {
    return not is_before_currency and (before == "$" or is_in_prose)
  }

  is_month_end =
    number is "30" | "31" and clues.month_in(before) is not none and text_at(lead, at - 2) != "in"
  is_number(number)
    and not is_month_end
    and (is_in_prose or number.size > 2 or not is_before_currency)
}

// The number in "MSEK 2025" or "£m 26 weeks" is no figure.
fn starts_with_figure(rest: [Word]) -> Bool {
  number = text_at(rest, 0)
  date: Text = if number.size <= 2 { "{number} {text_at(rest, 1)}" } else { number }
  numbers.is_entry(number)
    and is_number(number)
    and units.scale_named(number) is none
    and marks.other_clues(date).is_empty()
}

fn stands_alone(lead: [Word], rest: [Word]) -> Bool {
  before = last_text(lead)
  (before == "in" or is_break(before) or clues.year_in(before) is not none)
    and units.scale_named(text_at(rest, 0)) is none
    and rest.first_where(word => word.text != "$")?.is_plain != true
}

fn is_only_for_shares(scale: Word, subject: [Word], object: [Word]) -> Bool {
  if last_text(subject) == "$" or currencies.is_word(scale.text[1..]) { return false }
  if object.any(word => word.text == "$") { return false }
  if last_shares(object) is not none { return true }
  at = last_shares(subject) else return false

  // Money shares the scale in "dollars and shares in millions", but not in "USD ($) shares in
  // millions" or "shares, $0.01 par value, in millions".
  (before, after) =
    (subject[..at].filter(word => not describes_shares(word.text)), subject[at + 1..])
  if last_text(before) == "and" and is_money(text_at(before, before.size - 2)) { return false }
  if text_at(after, 0) == "and" and is_money(text_at(after, 1)) { return false }

  // Commas set the shares aside in "dollars, except share data, in millions".
  is_aside = before.map(word => word.text) is [.., "(", "$" | "amounts", ",", "except"]
  if is_aside and text_at(after, after.size - 2) == "," { return false }
  currency = after.find_last_where(word => word.text == "$") else return true
  is_number(text_at(after, currency + 1))
}

// "Per share" and "share capital" are about money.
fn last_shares(words: [Word]) -> Int? {
  for at, word in reverse words {
    next = text_at(words, at + 1)
    is_count = match word.text {
      "shs" | "adss" => true
      "share" | "ads" => words[..at].last_items(2).all(other => other.text != "per")
        and next is not "based" | "capital" | "premium" | "repurchases" | "of"
      "stock" | "units" | "employees" => next is "in" | "outstanding"
      else => word.text.split_text("-").has("shares")
    }

    if is_count { return at }
  }

  none
}

// As in "Weighted average shares outstanding".
fn is_share_label(words: [Word]) -> Bool {
  last_shares(words) is not none
    and words.count(word => not describes_shares(word.text) and word.text != ":") == 1
}

// Cuts the heading at the end of each sentence, and of each line or cell that doesn't run on.
fn statements(pieces: [Text]) -> List<List<Word>> {
  var found = List<List<Word>>(), open = List<Word>()
  for words in pieces.map(piece => words_of(piece)) {
    if words.is_empty() { continue }
    if not runs_on(open, words) { found.push(replace(edit open, [])) }
    for word in words {
      open.push(word)
      if word.text == "." { found.push(replace(edit open, [])) }
    }
  }

  found.push(open)
  found
}

fn runs_on(above: [Word], below: [Word]) -> Bool {
  (last, first) = (last_text(above), text_at(below, 0))
  is_broken_amount = is_number(last)
    and first is "000" | "thousand" | "million" | "billion" | "bn" | "mn" | "m" | "msek" | "meur"
      | "musd"
    and (last.size > 2 or marks.other_clues(text_at(above, above.size - 2)).is_empty())
  is_broken_amount
    or (last is "in" | "of" | "and" and text_at(above, above.size - 2) != "as")
    or above.last_where(word => word.text is "(" | ")")?.text == "("
    or is_share_label(above)
    or (last == "shares" and first == "in" and is_break(text_at(above, above.size - 2)))
}

// A number keeps its marks, and any other mark that ends a phrase is a word of its own.
fn words_of(piece: Str) -> List<Word> {
  var text = piece.replace("A$", "$").replace("’", "'").replace("–", " - ").replace("—", " - ")
  for (sign, _) in currencies.signs { text = text.replace(sign, " $ ") }
  for thousand in ["1 000", "1.000", "1'000"] { text = text.replace(thousand, "1,000") }

  chars = text.char_list()
  var spaced = "", letters = 0
  for at, char in chars {
    is_in_number =
      (chars.get(at - 1) else ' ').is_digit() and (chars.get(at + 1) else ' ').is_digit()
    match char {
      ',' | '.' | '\'' | '/' if is_in_number => spaced.push_char(char)
      // The point after "U.S", "Inc" or "Rs" doesn't end a sentence.
      '.' if 1 <= letters <= 3 and at < chars.size - 1 => spaced.push(' ')
      ',' | '.' | ';' | ':' => spaced.add(" {char} ")
      '(' | '[' => spaced.add(" ( ")
      ')' | ']' => spaced.add(" ) ")
      'a'..='z' | 'A'..='Z' | '0'..='9' | '$' | '-' | '&' | '%' => spaced.push_char(char)
      else => spaced.push_char(if unicode.is_letter(char) { char } else { ' ' })
    }

    letters = if char is 'a'..='z' | 'A'..='Z' { letters + 1 } else { 0 }
  }

  spaced.replace(" & ", " and ").words().list().map(written => {
    lower = written.lower_ascii()
    Word {
      text: if currencies.is_word(lower) { "$" } else { lower },
      is_plain: written.bytes.all(byte => byte is 'a'..='z'),
    }
  })
}

const number_words: List<Text> = quarters.counts + [
  "a", "thirty", "forty", "fifty", "sixty", "seventy", "eighty", "ninety", "hundred", "few",
  "several",
]

fn is_number(word: Str) -> Bool {
  if number_words.has(word.cut_last('-').1 else word) { return true }

  // "1.2-1.3" and "RMB950" end in numbers too, but "2025-26" and "Q3" are periods.
  (word.bytes.last() else ' ').is_digit()
    and (numbers.is_entry(word)
      or clues.find_all(word).all(clue => clue.is_other or clue.has_open_end))
}

fn is_money(word: Str) -> Bool {
  word is "$" | "amounts" | "figures" | "income" | "earnings" or metrics.looks_like_one(word)
}

fn is_break(word: Str) -> Bool {
  word is "" | "(" | ")" | "," | ";" | ":" | "." | "-" | "except"
}

fn leads_to_amount(word: Str) -> Bool {
  word is "to" | "of" | "by" | "from" | "was" | "were" | "the"
}

fn describes_shares(word: Str) -> Bool {
  word is "number" | "of" | "common" | "ordinary" | "basic" | "diluted" | "weighted" | "average"
    | "weighted-average" | "outstanding" | "data"
}
