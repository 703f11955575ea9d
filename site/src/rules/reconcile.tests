import ../helpers/builders { figure, span }

fn changes(flows: Flows) -> List<(Amount, Amount, Reason)> {
  flows.set_aside.map(entry => (entry.figure.amount, entry.new_amount(), entry.reason()))
}

test "a restated figure wins, in whichever order it comes" (is_reversed: Bool) {
  reported: List<Figure> = [
    figure(0, 3, 100),
    figure(0, 3, 99, recency: 1),
    figure(0, 3, 99, recency: 2),
  ]
  flows = Flows(if is_reversed { reported.reversed() } else { reported })
  expect flows.ledger.amount(span(0, 3)) == 99
  expect changes(flows) == [(100, 99, :restated)]
}

test "a later half year and second quarter restate the first quarter" {
  flows = Flows([figure(0, 3, 100), figure(3, 6, 110, recency: 1), figure(0, 6, 200, recency: 1)])
  expect flows.ledger.amount(span(0, 3)) == 90
  expect changes(flows) == [(100, 90, :restated)]
}

test "a rounding difference leaves the printed quarters alone" {
  flows = Flows([
    figure(0, 3, 100),
    figure(3, 6, 101, recency: 1),
    figure(0, 6, 200, recency: 1),
    figure(0, 9, 300, recency: 2),
  ])
  expect flows.ledger.amount(span(0, 3)) == 100
  expect flows.ledger.amount(span(6, 9)) == 99
  expect changes(flows) == [(200, 201, :rounding)]
}

test "a filing that contradicts itself keeps its quarters" {
  flows = Flows([figure(0, 6, 250), figure(0, 3, 100), figure(3, 6, 110)])
  expect changes(flows) == [(250, 210, :conflict)]
}

type Few = Int where 0 <= it <= 3

test "no figure is lost, and none is overruled without a record" (
  drawn: List<(Few, Few, i8, Few)>,
) {
  reported = drawn.map(
    ((at, more, amount, recency)) => figure(at * 3, (at + more + 1) * 3, amount, recency: recency)
  )
  flows = Flows(reported)
  for each in reported {
    amount = flows.ledger.amount(each.period)
    expect amount is not none
    expect amount == each.amount
      or flows.set_aside.any(
        entry => entry.figure.period == each.period and entry.figure.amount == each.amount
      )
  }
}

test "a restatement isn't lost because a still later filing has fewer digits" {
  flows = Flows([
    figure(0, 3, 500),
    figure(3, 6, 530),
    figure(0, 6, 960, recency: 1),
    figure(6, 9, 500, recency: 2, precision: 100),
    figure(0, 9, 1500, recency: 2, precision: 100),
  ])
  expect [span(0, 3), span(3, 6), span(0, 6)].map(period => flows.ledger.amount(period))
    == [500, 500, 1000]
  expect changes(flows) == [(530, 460, :restated), (960, 1000, :rounding)]
}

test "whatever their digits, a figure gives way to no older one but for rounding" (
  drawn: List<(Few, Few, i8, Few, Bool)>,
) {
  flows = Flows(
    drawn.map(
      ((at, more, amount, recency, is_coarse)) => figure(
        at * 3,
        (at + more % 2 + 1) * 3,
        amount,
        recency: recency,
        precision: if is_coarse { 200 } else { 1 },
      )
    )
  )
  for entry in flows.set_aside {
    recencies = entry.instead.map(term => term.figure.source.recency)
    expect entry.reason() == :rounding or recencies.all(it => it >= entry.figure.source.recency)
  }
}
