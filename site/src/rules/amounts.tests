test "an amount is written in full in any scale" {
  expect plain(-123_456_700_000, :millions) == "-1234.567"
  expect exact(-123_456_700_000, :millions) == "−1,234.567"
  expect exact(123_456_700_000, :units) == "1,234,567,000"
  expect exact(123_456_700_000, :billions) == "1.234567"
  expect exact(0, :thousands) == "0"
}

test "rounding goes away from zero at a half, and never hides a small amount" {
  expect rounded(123_455_000_000, :millions) == "1,234.6"
  expect rounded(-123_455_000_000, :millions) == "−1,234.6"
  expect rounded(123_454_999_999, :millions) == "1,234.5"
  expect rounded(1_200_000, :millions) == "0.012"
  expect rounded(0, :millions) == "0.0"
}
