fn cents(text: Str, notation: Notation = Notation {}) -> Amount? {
  read(text, :units, notation)?.amount
}

test "amounts are read as statements print them" {
  expect cents("$ 1,234.5") == 123_450
  expect cents(each("(1,234)", "$(1,234)", "-1234", "−1 234", "(1,234)(a)")) == -123_400
  expect cents("(5)") == -500
  expect cents("12,34,567*") == 123_456_700
  expect cents("1.234,5", notation: Notation { has_decimal_comma: true }) == 123_450
}

test "what isn't an amount is refused" {
  expect cents(
    each(
      "",
      "12%",
      "n/a",
      "1,5",
      "0,123",
      "30,",
      "31.12.2025",
      "(12",
      "1.234",
      "99999999999999999999",
    )
  ) is none
}

test "a dash is zero only if that's been confirmed" {
  expect cents("—") is none
  expect cents("—", notation: Notation { dash_is_zero: true }) == 0
}

test "the scale and the decimals set the precision" {
  expect read("1.5", :millions, Notation {})
    == Number { amount: 150_000_000, precision: 10_000_000 }
}

test "an amount that's written reads back" (amount: i32, scale: Scale) {
  expect read(amounts.exact(amount, scale), scale, Notation {})?.amount == i128(amount)
}

expect suggests_decimal_comma(["1.234", "56,7"])
expect not suggests_decimal_comma(["1,234", "567"])

type Decimals = Int where 0 <= it <= 3
type Sign = plain | plus | minus | long_minus | brackets
type Grouping = ungrouped | by_mark | by_space | by_apostrophe

// The number is written out a digit at a time, so nothing here shares a slip with the reader.
test "a printed number is worth its digits times its scale, however it's written" (
  digits: u32,
  decimals: Decimals,
  sign: Sign,
  grouping: Grouping,
  has_decimal_comma: Bool,
  has_currency: Bool,
) {
  gap = match grouping {
    :ungrouped => ""
    :by_mark => if has_decimal_comma { "." } else { "," }
    :by_space => " "
    :by_apostrophe => "'"
  }

  var text = "", left = Int(digits), place = -decimals
  while left > 0 or place <= 0 {
    if place == 0 and decimals > 0 { text = "{if has_decimal_comma { "," } else { "." }}{text}" }
    if place > 0 and place % 3 == 0 { text = "{gap}{text}" }
    text = "{left % 10}{text}"
    left /= 10
    place += 1
  }

  (signed, factor) = match sign {
    :plain => (text, 1)
    :plus => ("+{text}", 1)
    :minus => ("-{text}", -1)
    :long_minus => ("−{text}", -1)
    :brackets => ("({text})", -1)
  }

  printed = if has_currency { "€ {signed}" } else { signed }
  for (scale, worth) in [
    (Scale.units, 1),
    (:thousands, 1_000),
    (:millions, 1_000_000),
    (:billions, 1_000_000_000),
  ] {
    amount = read(printed, scale, Notation { has_decimal_comma })?.amount
    if scale == :units and decimals == 3 {
      expect amount is none
    } else {
      expect amount == i128(digits) * factor * worth * 100 / 10.pow(decimals)
    }
  }
}
