import ../helpers/builders { balance, figure, span }
import ../rules/reconcile { Flows }
import ../rules/values { Series }

fn written(series: Series, period: Period) -> Text? {
  arithmetic(try series.value(period, true), period, 12, :units)
}

test "each kind of value has its arithmetic" {
  revenue =
    Series.flows(Flows([figure(0, 6, 20_000), figure(0, 12, 45_000), figure(12, 18, 23_000)]))
  expect written(revenue, span(0, 12)) == "As printed"
  expect written(revenue, span(6, 18)) == "450 (FY25) + 230 (H1 FY26) − 200 (H1 FY25) = 480"
  expect written(revenue, span(6, 9)) == "3/6 × [450 (FY25) − 200 (H1 FY25)] ≈ 125"
  cash = Series.balances([balance(0, 1000), balance(12, 5000)])
  expect written(cash, span(0, 3)) == "3/12 of the way from 10 (Dec 2024) to 50 (Dec 2025) ≈ 20"
}

test "a cross-check takes undetermined quarters together" {
  known = Flows([figure(0, 6, 200), figure(0, 9, 320), figure(0, 12, 450)]).ledger
  found = cross_check(known, span(9, 12), known.terms(span(9, 12)) else [])
  expect found == CrossCheck {
    whole: span(0, 12),
    total: 450,
    parts: [(span(0, 6), 200), (span(6, 9), 120), (span(9, 12), 130)],
  }
}

test "an estimate that's carried into another has its own arithmetic and sources" {
  revenue = Series.flows(Flows([
    figure(0, 12, 40_000),
    figure(9, 21, 49_000, recency: 1),
    figure(12, 24, 60_000, recency: 2),
  ]))
  first = "Q4 FY25: 3/12 × [400 (FY25)] ≈ 100;"
  expect written(revenue, span(9, 12)) == "3/12 × [400 (FY25)] ≈ 100"
  expect written(revenue, span(12, 15))
    == "{first} 3/9 × [490 (Oct 2025–Sep 2026) − 100 (Q4 FY25, estimated)] ≈ 130"
  expect written(revenue, span(21, 24))
    == "{first} 3/3 × [600 (FY26) − 490 (Oct 2025–Sep 2026) + 100 (Q4 FY25, estimated)] ≈ 210"
  expect revenue.value(span(12, 15), true)?.sources() == [builders.source(0), builders.source(1)]
}
