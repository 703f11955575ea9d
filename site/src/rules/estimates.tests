import ./figures { Figure }
import ../helpers/builders { balance, figure, month, span }
import ./reconcile { Flows }

fn estimate(reported: List<Figure>, from: Int, to: Int) -> Amount? {
  (try over(Flows(reported).ledger, span(from, to))).amount()
}

test "a half year is split into two quarters that add up to it" {
  expect estimate([figure(0, 6, 101)], 0, 3) == 50
  expect estimate([figure(0, 6, 101)], 3, 6) == 51
}

test "the shortest known period is the one that's spread" {
  expect estimate([figure(0, 12, 500), figure(0, 6, 200)], 6, 9) == 150
}

test "a known quarter in the middle of a year is taken out first" {
  expect estimate([figure(0, 12, 400), figure(3, 6, 250)], 0, 3) == 50
}

test "a calendar quarter takes its months from two fiscal quarters" {
  expect estimate([figure(1, 4, 300), figure(4, 7, 600)], 3, 6) == 100 + 400
}

test "nothing is estimated beyond the figures, or in a gap between them" {
  expect estimate([figure(0, 6, 100)], 4, 7) is none
  expect estimate([figure(0, 3, 100), figure(6, 9, 100)], 3, 6) is none
}

test "a year's estimated quarters add up to it" (year: i32, known: i32) {
  at = each(0, 3, 6, 9)
  reported: List<Figure> = [figure(0, 12, year), figure(at, at + 3, known)]
  expect [0, 3, 6, 9].filter_map(from => estimate(reported, from, from + 3)).sum() == year
}

expect between(balance(0, 100), balance(12, 20), month(3)) == 80

test "a year's estimated quarters add up to it, and to a trailing year that crosses it" {
  reported: List<Figure> = [figure(0, 12, 400), figure(9, 21, 490), figure(12, 24, 600)]
  expect List.filled_by(8, at => estimate(reported, at * 3, at * 3 + 3))
    == [100, 100, 100, 100, 130, 130, 130, 210]
}

test "of two periods that cross, the shorter is spread evenly" {
  reported: List<Figure> = [figure(0, 12, 400), figure(9, 15, 320)]
  expect List.filled_by(5, at => estimate(reported, at * 3, at * 3 + 3)) == [80, 80, 80, 160, 160]
}

// Checks the estimates for each month and each quarter, given figures that agree with `totals`.
fn check_estimates(totals: [i32], spans: [(Int, Int)], precision: Precision) {
  reported = spans.map(
    ((from, to)) => figure(from, to, Int(totals[to]) - totals[from], precision: precision)
  )
  printed = Flows(reported).ledger
  monthly = List.filled_by(totals.size - 1, from => over(printed, span(from, from + 1)))
  for from, found in monthly {
    expect (found is not none) == spans.any(it => it.0 <= from < it.1)
    one = found else continue
    check_working(one, reported)

    // A month that's determined rests on no estimate.
    if printed.amount(span(from, from + 1)) is not none { expect one.earlier.is_empty() }
  }

  for to in 1..totals.size {
    for from in 0..to {
      parts = monthly[from..to].filter_map(found => found?.amount())
      if printed.amount(span(from, to)) is some(known) { expect parts.sum() == known }
      if to - from == 3 {
        whole = over(printed, span(from, to))?.amount()
        expect whole == if parts.size == 3 { some(parts.sum()) } else { none }
      }
    }
  }
}

// Each step uses only printed figures and earlier steps, and is its fraction of them but for
// rounding.
fn check_working(found: Estimate, reported: [Figure]) {
  for at, share in found.earlier.map(step => step.1) + found.shares {
    pool = share.pool
    expect not pool.terms.is_empty() and pool.terms.all(term => reported.has(term.figure))
    for carried in pool.carried {
      expect found.earlier.first_items(at)
        .any(((period, earlier)) => period == carried.period and earlier.amount == carried.amount)
    }

    gap = share.amount * pool.months.size - pool.amount() * share.month_count
    expect amounts.magnitude(gap) < pool.precision * pool.months.size
  }
}

test "estimates add up to every known period, whichever periods of five months are printed" {
  var all = List<(Int, Int)>()
  for to in 2..=5 {
    for from in 0..to - 1 { all.push((from, to)) }
  }

  all += [(1, 2), (3, 4)]
  for chosen in 0..1 << all.size {
    spans =
      List.filled_by(all.size, at => at).filter(at => ((chosen >> at) & 1) == 1).map(at => all[at])
    check_estimates([0, 101, 347, 290, 1013, 1777], spans, 1)
  }
}

type Start = Int where 0 <= it <= 24
type Length = Int where 1 <= it <= 12
type Spans = List<(Start, Length)> where it.size <= 10

test "estimates add up to every known period, however the periods cross" (
  totals: [i32; 37],
  drawn: Spans,
  is_coarse: Bool,
) {
  check_estimates(
    totals,
    drawn.map(((from, months)) => (Int(from), from + months)),
    if is_coarse { 100 } else { 1 },
  )
}

test "a long run of years that each cross the next adds up too" {
  totals = List.filled_by(120, at => i32(at * at * 7))
  check_estimates(totals, List.filled_by(22, at => (at * 5, at * 5 + 12)), 1)
}

// By way of the two estimates that make up months 2 to 7, the first month would take one term less.
test "what's determined is worked out from printed figures, even if estimates would be shorter" {
  totals = List.filled_by(22, at => i32(at * at))
  check_estimates(totals, [(0, 7), (1, 13), (10, 13), (7, 10), (4, 21)], 1)
}
