fn cents(text: Str, notation: Notation = Notation {}) -> Amount? {
  read(text, :units, notation)?.amount
}

test "amounts are read as statements print them" {
  expect cents("$ 1,234.5") == 123_450
  expect cents(each("(1,234)", "$(1,234)", "-1234", "−1 234", "(1,234)(a)")) == -123_400
  expect cents("(5)") == -500
  expect cents("12,34,567*") == 123_456_700
  expect cents("1.234,5", notation: Notation { has_decimal_comma: true }) == 123_450
}

test "what isn't an amount is refused" {
  expect cents(
    each(
      "",
      "12%",
      "n/a",
      "1,5",
      "0,123",
      "30,",
      "31.12.2025",
      "(12",
      "1.234",
      "99999999999999999999",
    )
  ) is none
}

test "a dash is zero only if that's been confirmed" {
  expect cents("—") is none
  expect cents("—", notation: Notation { dash_is_zero: true }) == 0
}

test "the scale and the decimals set the precision" {
  expect read("1.5", :millions, Notation {})
    == Number { amount: 150_000_000, precision: 10_000_000 }
}

test "an amount that's written reads back" (amount: i32, scale: Scale) {
  expect read(amounts.exact(amount, scale), scale, Notation {})?.amount == i128(amount)
}

expect suggests_decimal_comma(["1.234", "56,7"])
expect not suggests_decimal_comma(["1,234", "567"])
