import ../helpers/builders { balance, figure, span }

fn answer(series: Series, from: Int, to: Int, may_estimate: Bool = false) -> (Amount, Status)? {
  series.value(span(from, to), may_estimate).map(value => (value.amount, value.status()))
}

test "a quarter is reported, derived, estimated or empty" {
  revenue = Series.flows(Flows([figure(0, 3, 100), figure(0, 6, 210), figure(0, 12, 470)]))
  expect answer(revenue, 0, 3) == (100, :reported)
  expect answer(revenue, 3, 6) == (110, :derived)
  expect answer(revenue, 6, 9) is none
  expect answer(revenue, 6, 9, may_estimate: true) == (130, :estimated)
  expect answer(revenue, 12, 15, may_estimate: true) is none
}

test "a year of cash is the cash at its end, as restated" {
  cash =
    Series.balances([balance(3, 10), balance(6, 20), balance(12, 40), balance(12, 38, recency: 1)])
  expect answer(cash, 0, 12) == (38, :reported)
  expect answer(cash, 6, 9) is none
  expect answer(cash, 6, 9, may_estimate: true) == (29, :estimated)
  expect answer(cash, 12, 15, may_estimate: true) is none
}

test "a balance is estimated from the nearest two, and cites both" {
  cash = Series.balances([
    balance(12, 90),
    balance(0, 0),
    balance(9, 40, recency: 1),
    balance(3, 10, recency: 2),
  ])
  expect answer(cash, 3, 6, may_estimate: true) == (25, :estimated)
  expect cash.value(span(3, 6), true)?.sources() == [builders.source(2), builders.source(1)]
}
