// The currencies that the page knows, by their codes, signs and names. They're never converted.

const codes: List<Text> = [
  "USD", "EUR", "GBP", "JPY", "CHF", "CAD", "AUD", "SEK", "NOK", "DKK", "CNY", "HKD", "INR", "KRW",
  "NZD", "SGD", "TWD", "PLN", "CZK", "HUF", "ZAR", "BRL", "MXN", "ILS",
]

pub const signs: List<(Text, Text)> = [
  ("£", "GBP"), ("€", "EUR"), ("¥", "JPY"), ("₹", "INR"), ("₩", "KRW"), ("US$", "USD"),
  ("$", "USD"),
]

// These words are in lower case. They make a scale the money's, as in "millions of euros", but
// `found_in` gives no currency for a name, or for "NIS".
const words: List<Text> = [
  "dollar", "dollars", "euro", "euros", "pounds", "sterling", "yen", "francs", "kronor", "kroner",
  "kr", "yuan", "renminbi", "rupees", "won", "pesos", "reais", "rand", "baht", "rupiah", "ringgit",
  "rmb", "nis",
] + codes.map(code => code.lower_ascii())

// These count only after "in", as in "(in Rs.)".
const rarer_words: List<Text> = [
  "rs", "rupee", "pound", "franc", "krona", "krone", "peso", "lira", "zloty", "shekels", "dirhams",
  "riyals", "naira", "tenge",
]

pub fn is_word(word: Str) -> Bool { words.has(word) }
pub fn is_rarer_word(word: Str) -> Bool { rarer_words.has(word) }

pub fn without_signs(text: Str) -> Text {
  var bare: Text = text
  for (sign, _) in signs { bare = bare.replace(sign, "") }
  bare.trim()
}

// The code of the currency that a text is in. Any code in it comes before any sign.
pub fn found_in(text: Str) -> Text? {
  pieces = text.replace("RMB", "CNY").split_in(ascii_set(" \t\r\n(),.;:|'\""))
  for code in codes {
    // As in "MSEK" and "TEUR".
    if ["", "M", "T", "K"].any(scale => pieces.has("{scale}{code}")) { return code }
  }

  (sign, code) = try signs.first_where(((sign, _)) => text.contains(sign))
  if sign != "$" { return code }
  named = text.split_text("$").map(piece => piece[piece.trim_end_chars(capitals).size..])
  dollar_of(named[..named.size - 1].first_where(letters => letters != "") else "")
}

const capitals = ascii_set_where(byte => byte is 'A'..='Z')

// The currency of a "$" that has these letters before it.
table dollar_of(letters: Str) -> Text? {
  "" or "USD" => "USD"
  "A" or "AU" => "AUD"
  "C" or "CA" => "CAD"
  "HK"        => "HKD"
  "MX"        => "MXN"
  "NT"        => "TWD"
  "NZ"        => "NZD"
  "R"         => "BRL"
  "S"         => "SGD"
  else        => none
}

// Whether a paste for which that code was `found` may be in the currency `own`. A bare "$" is found
// as USD, but may be any dollar. This has only the code to go by, so "US$" and "USD" pass too.
pub fn may_be(found: Str, own: Str) -> Bool {
  found == own or (found == "USD" and own.ends_with("D"))
}

// The same for what's in a row's brackets, but stricter: "US$m" there is no other dollar. A text
// that names no currency fits any, and so does any text if `own` isn't known.
pub fn fits(text: Str, own: Text?) -> Bool {
  (some(found), some(code)) = (found_in(text), own) else return true
  if text.contains("US") { found == code } else { may_be(found, code) }
}
