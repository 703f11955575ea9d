// A ratio or a growth, which is kept as an exact fraction until it's written. It isn't an Amount,
// so it can't be given to any code that adds, subtracts or spreads.
import ./amounts { Amount, magnitude }

pub table Unit | sign: Str | factor: Int {
  percentage   | "%"       | 100
  multiple     | "x"       | 1
}

pub data Quotient { dividend: Amount, divisor: Amount, unit: Unit } where divisor > 0

const table_places = 1
const full_places = 4

// The quotient as a count of its last decimal place, so 17.39% to one place is 174.
fn Quotient.digits(self, places: Int) -> i128 {
  claim is_nearest(
    result,
    @dividend * (if @unit == :percentage { 100 } else { 1 }) * 10.power(places),
    @divisor,
  )

  nearest(@dividend * @unit.factor * amounts.power_of_ten(places), @divisor)
}

fn nearest(dividend: i128, divisor: i128) -> i128 {
  require divisor > 0
  claim is_nearest(result, dividend, divisor)

  size = (magnitude(dividend) * 2 + divisor) / (divisor * 2)
  if dividend < 0 { -size } else { size }
}

// No whole number is nearer to the fraction, and of two that are as near, it's the further from 0.
spec fn is_nearest(whole: Int, dividend: Int, divisor: Int) -> Bool {
  excess = (whole * divisor - dividend) * 2
  if dividend < 0 { -divisor <= excess < divisor } else { -divisor < excess <= divisor }
}

// For a spreadsheet, as in "-17.6471".
pub fn Quotient.plain(self) -> Text {
  amounts.with_point(@digits(full_places), full_places).without_trailing_zeros()
}

// For the working, as in "−17.6471%".
pub fn Quotient.full(self) -> Text { "{amounts.typeset(@plain())}{@unit.sign}" }

// For the table, as in "−17.6%".
pub fn Quotient.rounded(self) -> Text {
  "{amounts.typeset(amounts.with_point(@digits(table_places), table_places))}{@unit.sign}"
}

// For the chart, as a count of the working's last decimal place.
pub fn Quotient.height(self) -> i128 { @digits(full_places) }

pub fn Quotient.at_height(height: i128, unit: Unit) -> Quotient {
  Quotient { dividend: height, divisor: amounts.power_of_ten(full_places) * unit.factor, unit }
}
