import ./figures { Figure }
import ./helpers { balance, figure, month, span }
import ./reconcile { Flows }

fn estimate(reported: List<Figure>, from: Int, to: Int) -> Amount? {
  (try shares(Flows(reported).ledger, span(from, to))).sum(share => share.amount)
}

test "a half year is split into two quarters that add up to it" {
  expect estimate([figure(0, 6, 101)], 0, 3) == 50
  expect estimate([figure(0, 6, 101)], 3, 6) == 51
}

test "the shortest known period is the one that's spread" {
  expect estimate([figure(0, 12, 500), figure(0, 6, 200)], 6, 9) == 150
}

test "a known quarter in the middle of a year is taken out first" {
  expect estimate([figure(0, 12, 400), figure(3, 6, 250)], 0, 3) == 50
}

test "a calendar quarter takes its months from two fiscal quarters" {
  expect estimate([figure(1, 4, 300), figure(4, 7, 600)], 3, 6) == 100 + 400
}

test "nothing is estimated beyond the figures, or in a gap between them" {
  expect estimate([figure(0, 6, 100)], 4, 7) is none
  expect estimate([figure(0, 3, 100), figure(6, 9, 100)], 3, 6) is none
}

test "a year's estimated quarters add up to it" (year: i32, known: i32) {
  at = each(0, 3, 6, 9)
  reported: List<Figure> = [figure(0, 12, year), figure(at, at + 3, known)]
  expect [0, 3, 6, 9].filter_map(from => estimate(reported, from, from + 3)).sum() == year
}

expect between(balance(0, 100), balance(12, 20), month(3)) == 80
