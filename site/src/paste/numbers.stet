// Reads numbers as financial statements print them, such as "$ (1,234.5)".
import ../rules/amounts { Amount, Scale, power_of_ten }
import ../rules/figures { Precision }
import ./currencies

pub data Notation { has_decimal_comma: Bool = false, dash_is_zero: Bool = false }
pub data Number { amount: Amount, precision: Precision }

// Returns none for anything but an amount of money, such as a percentage or a fraction of a cent.
pub fn read(text: Str, scale: Scale, notation: Notation) -> Number? {
  // The amount is exactly the printed number times its scale.
  claim match as_printed(text, notation) {
    some((digits, places)) if places <= scale.places => result is some(number)
      and number.amount * 10.power(places) == digits * scale.hundredths()
      and number.precision * 10.power(places) == scale.hundredths()
    else => result is none
  }

  (digits, places) = try as_printed(text, notation)
  if places > scale.places { return none }
  precision = power_of_ten(scale.places - places)
  proof power_of_sum(10, scale.places - places, places)
  Number { amount: precision * digits, precision }
}

fn as_printed(text: Str, notation: Notation) -> (Int, Size)? {
  is_nil = notation.dash_is_zero and is_dash(text)
  digits_of(if is_nil { "0" } else { text }, notation.has_decimal_comma)
}

pub fn is_dash(text: Str) -> Bool {
  currencies.without_signs(text) is "-" | "--" | "–" | "—" | "−"
}

// Whether this could stand in a column of figures, even if it isn't an amount.
pub fn is_entry(text: Str) -> Bool {
  bare = text.replace("%", "")
  is_dash(bare)
    or bare.lower_ascii() is "n/a" | "na" | "n.a." | "nm" | "n/m" | "n.m."
    or digits_of(bare, false) is not none
    or digits_of(bare, true) is not none
}

// Goes by the entries that read only one way. A table that has nothing but "1.234" keeps its point.
pub fn suggests_decimal_comma(entries: [Text]) -> Bool {
  entries.count(entry => digits_of(entry, true) is not none)
    > entries.count(entry => digits_of(entry, false) is not none)
}

// An entry such as "12.345" that's read with decimals, if all of them would read the other way too.
pub fn may_be_whole(entries: [Text], has_decimal_comma: Bool) -> Text? {
  figures = entries.filter(entry => digits_of(entry, has_decimal_comma) is not none)
  if figures.any(entry => digits_of(entry, not has_decimal_comma) is none) { return none }
  try figures.first_where(entry => digits_of(entry, has_decimal_comma)?.1 == 3)
}

// Returns the digits as one whole number, and how many of them follow the decimal mark.
fn digits_of(text: Str, has_decimal_comma: Bool) -> (Int, Size)? {
  bare = currencies.without_signs(without_footnote(text)).replace("−", "-").replace("–", "-")
  negated = bare.strip_prefix("(")?.strip_suffix(")") else bare.strip_prefix("-")
  unsigned = (negated else bare.trim_prefix("+")).trim()
  (grouped, decimals) = unsigned.cut(if has_decimal_comma { ',' } else { '.' })
  if decimals == "" { return none }
  whole = try ungrouped(grouped, if has_decimal_comma { "." } else { "," })
  fraction = decimals else ""
  digits = try "{whole}{fraction}".parse_digits(10)
  (if negated is none { digits } else { -digits }, fraction.size)
}

// The groups are checked, so that "1,5" isn't taken for fifteen. India has groups of two.
fn ungrouped(text: Str, mark: Str) -> Text? {
  groups = text.replace(" ", mark).replace("'", mark).replace("’", mark).split_text(mark)
  (first, rest) = (groups[0], groups[1..])
  if first.is_empty() { return none }
  if rest.last() is some(last) {
    if first.size > 3 or first == "0" or last.size != 3 { return none }
    if rest.any(group => group.size is not 2 | 3) { return none }
  }

  groups.join("")
}

// Takes the mark off "1,234*" or "1,234 (a)".
fn without_footnote(text: Str) -> Str {
  (before, mark) = text.cut_last('(')
  has_mark = mark is some(inside) and inside.size == 2 and before.bytes.any(byte => byte.is_digit())
  if has_mark { before } else { text.trim_suffix("*") }
}
