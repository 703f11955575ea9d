// Money is kept in whole hundredths of its currency, whatever scale it was printed in, so no sum
// or difference is ever rounded.

// An Int would overflow on some years of a large company's results in won or rupiah.
pub type Amount = i128

pub table Scale | places: Int {
  units         | 2
  thousands     | 5
  millions      | 8
  billions      | 11
}

// What a printed 1 is worth. It's written out, so that a slip in `places` can't get into the
// claims.
pub spec fn Scale.hundredths(self) -> Int {
  100 * match self {
    :units => 1
    :thousands => 1_000
    :millions => 1_000_000
    :billions => 1_000_000_000
  }
}

pub proof fn places_are_right(scale: Scale) { claim 10.power(scale.places) == scale.hundredths() }

pub fn power_of_ten(places: Int) -> Amount {
  claim result >= 1
  claim result == 10.power(places)

  var power: Amount = 1
  for done in 0..places {
    invariant power == 10.power(done)

    power *= 10
  }

  power
}

// Every digit of the amount, in a form that a spreadsheet reads, as in "-1234.567".
pub fn plain(amount: Amount, scale: Scale) -> Text {
  with_point(amount, scale.places).without_trailing_zeros()
}

// Every digit of the amount, in a form that a person reads, as in "−1,234.567".
pub fn exact(amount: Amount, scale: Scale) -> Text { typeset(plain(amount, scale)) }

// Rounds to one decimal place. An amount under 1 keeps all its digits, so that it can't pass for 0.
pub fn rounded(amount: Amount, scale: Scale) -> Text {
  tenth = power_of_ten(scale.places - 1)
  if magnitude(amount) < tenth * 10 and amount % tenth != 0 { return exact(amount, scale) }
  half = if amount < 0 { -tenth / 2 } else { tenth / 2 }
  typeset(with_point((amount + half) / tenth, 1))
}

pub fn magnitude(amount: Amount) -> Amount {
  claim result >= 0 and (result == amount or result == -amount)

  if amount < 0 { -amount } else { amount }
}

pub fn with_point(number: Amount, places: Int) -> Text {
  digits = "{magnitude(number)}".pad_start(places + 1, fill: '0')
  sign = if number < 0 { "-" } else { "" }
  "{sign}{digits.first_bytes(digits.size - places)}.{digits.last_bytes(places)}"
}

pub fn typeset(number: Str) -> Text { number.with_commas().replace("-", "−") }
