import ../helpers/builders { figure, span }

fn ledger_of(reported: [Figure]) -> Ledger {
  var ledger = Ledger()
  for each in reported { expect ledger.add(each) is none }
  ledger
}

fn signed(ledger: Ledger, period: Period) -> List<Amount>? {
  (try ledger.terms(period)).map(Term.amount)
}

test "year-to-date figures give single quarters" {
  ledger = ledger_of([figure(0, 12, 460), figure(0, 3, 100), figure(0, 9, 330), figure(0, 6, 210)])
  expect ledger.amount(span(3, 6)) == 110
  expect ledger.amount(span(9, 12)) == 130
  expect signed(ledger, span(9, 12)) == [-330, 460]
}

test "half years give a trailing year, but no quarter" {
  ledger = ledger_of([figure(0, 6, 200), figure(0, 12, 450), figure(12, 18, 230)])
  expect signed(ledger, span(6, 18)) == [-200, 450, 230]
  expect ledger.amount(span(0, 3)) is none
}

test "a figure that contradicts the others is refused" {
  var ledger = ledger_of([figure(0, 3, 100), figure(3, 6, 110)])
  expect ledger.add(figure(0, 6, 200)) == 210
  expect ledger.add(figure(0, 6, 210)) is none
  expect signed(ledger, span(0, 6)) == [210]
}

type Edge = Int where 0 <= it <= 5

// A period is open if raising the running total at some quarter ends would change it, and yet leave
// every figure as it is. This tries each such set of quarter ends.
fn is_open(reported: [(Edge, Edge)], from: Int, to: Int) -> Bool {
  for raised in 0..64 {
    if splits(raised, from, to) and not reported.any(((a, b)) => splits(raised, a, b)) {
      return true
    }
  }

  false
}

fn splits(raised: Int, a: Int, b: Int) -> Bool { ((raised >> a) & 1) != ((raised >> b) & 1) }

test "a period is found just when it's determined" (
  totals: [i16; 6],
  reported: List<(Edge, Edge)>,
) {
  var ledger = Ledger()
  for (a, b) in reported {
    (from, to) = (min(a, b), max(a, b))
    if from < to {
      expect ledger.add(figure(from * 3, to * 3, Int(totals[to]) - totals[from])) is none
    }
  }

  for to in 1..=5 {
    for from in 0..to {
      found = signed(ledger, span(from * 3, to * 3)).map(terms => terms.sum())
      if is_open(reported, from, to) {
        expect found is none
      } else {
        expect found == i128(totals[to]) - totals[from]
      }
    }
  }
}
