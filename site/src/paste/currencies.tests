test "the currency comes from the headings" {
  expect found_in("UNAUDITED, in €m") == "EUR"
  expect found_in("CAD millions, $") == "CAD"
}

test "a dollar sign with letters before it gives USD only if they say so" (
  letters: [u8; 2],
  is_short: Bool,
) {
  prefix =
    letters[if is_short { 1 } else { 0 }..].map(letter => "{Char(u8('A') + letter % 26)}").join("")
  expect (found_in("({prefix}$ million)\nSales $5") == "USD") == (prefix == "US")
}

test "a code is the currency, whatever sign is beside it and whatever scale it has" {
  code = each("SEK", "NZD", "MXN", "CNY", "EUR")
  expect found_in("{each("", "M", "T", "K")}{code}\nSales {each("$", "¥", "")}5") == code
}
