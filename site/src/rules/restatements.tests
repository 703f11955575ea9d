import ../helpers/builders { figure, span }

test "a restatement dates from the first filing that shows it, in whichever order they come" (
  is_reversed: Bool,
) {
  reported: List<Figure> = [
    figure(0, 3, 100),
    figure(0, 3, 99, recency: 1),
    figure(0, 3, 99, recency: 2),
  ]
  expect find_all(:flows(Flows(if is_reversed { reported.reversed() } else { reported })))
    == [Restatement { last_printed: 0, first_shown: 1 }]
}

fn is_mixed(reported: List<Figure>, period: Period) -> Bool {
  flows = Flows(reported)
  terms = flows.ledger.terms(period) else panic("it's determined")
  across_sum(find_all(:flows(flows)), terms) is not none
}

fn is_fourth_quarter_mixed(reported: List<Figure>) -> Bool { is_mixed(reported, span(9, 12)) }

test "a restated year less nine months is mixed, until those are restated too" {
  originals: List<Figure> = [figure(0, 9, 300), figure(0, 12, 400, recency: 1)]
  year = figure(0, 12, 360, recency: 3)
  expect not is_fourth_quarter_mixed(originals)
  expect is_fourth_quarter_mixed(originals + [year])
  expect not is_fourth_quarter_mixed(originals + [year, figure(0, 9, 270, recency: 2)])
}

test "a year that's restated a second time is mixed again" {
  expect is_fourth_quarter_mixed([
    figure(0, 9, 300),
    figure(0, 9, 270, recency: 1),
    figure(0, 12, 360, recency: 2),
    figure(0, 12, 340, recency: 3),
  ])
}

test "a sum isn't mixed if its figures are all from after the restatement, or don't overlap" {
  expect not is_fourth_quarter_mixed([
    figure(0, 12, 400),
    figure(0, 9, 270, recency: 1),
    figure(0, 12, 360, recency: 1),
  ])
  expect not is_mixed(
    [figure(0, 3, 100), figure(3, 6, 110), figure(3, 6, 105, recency: 1)],
    span(0, 6),
  )
}
