// Estimates what the figures leave open. A known amount is spread evenly over its months, and
// nothing is ever projected beyond the figures.
import ./amounts { Amount }
import ./figures { Balance, Precision, Term }
import ./ledger { Ledger }
import ./periods { Month, Period }

// What was earned in the `months` of the period `whole` that no shorter period accounts for.
pub data Pool { whole: Period, months: List<Month>, terms: List<Term> }

pub fn Pool.amount(self) -> Amount { @terms.sum(Term.amount) }

// The part of an estimate that comes from one pool.
pub data Share { pool: Pool, month_count: Int, amount: Amount }

// Returns none if any month of the period lies outside all the figures.
pub fn shares(ledger: Ledger, period: Period) -> List<Share>? {
  boundaries = ledger.boundaries()
  var found = Map<Period, Share>()
  for month in period.from + 1..=period.to {
    whole = try shortest_around(ledger, boundaries, month)
    if not found.has(whole) {
      found[whole] = Share { pool: pool_of(ledger, boundaries, whole), month_count: 0, amount: 0 }
    }

    edit share = found.get(whole) else panic("it was just added")
    share.month_count += 1
    share.amount += share.pool.share_of(month)
  }

  found.values()
}

fn shortest_around(ledger: Ledger, boundaries: [Month], month: Month) -> Period? {
  split = boundaries.partition_point(boundary => boundary < month)
  var best: Period? = none
  for from in reverse boundaries[..split] {
    for to in boundaries[split..] {
      if best is some(shorter) and shorter.months() <= to - from { break }
      if ledger.amount(Period { from, to }) is not none { best = Period { from, to } }
    }
  }

  best
}

// Takes the known periods out of `whole`, as when a year and only its second quarter are reported.
fn pool_of(ledger: Ledger, boundaries: [Month], whole: Period) -> Pool {
  var pool = Pool { whole, months: [], terms: ledger.terms(whole) else panic("it's determined") }
  var from = whole.from
  while from < whole.to {
    known_to = boundaries.last_where(
      to => from < to < whole.to and ledger.amount(Period { from, to }) is not none
    )
    if known_to is some(to) and ledger.terms(Period { from, to }) is some(known) {
      pool.terms += known.map(term => Term { ..term, is_subtracted: not term.is_subtracted })
      from = to
    } else {
      from += 1
      pool.months.push(from)
    }
  }

  pool
}

fn Pool.share_of(self, month: Month) -> Amount {
  before = @months.find(month) else panic("a shorter period would have been chosen")
  precision = @terms.map(term => term.figure.source.precision).min() else panic("a sum has terms")
  part(@amount(), before + 1, @months.size, precision)
    - part(@amount(), before, @months.size, precision)
}

// The first `count` of `total` equal parts, with no more digits than the source had. A month's
// share is the difference between two of these, so that the shares add up whatever the rounding.
fn part(amount: Amount, count: Int, total: Int, precision: Precision) -> Amount {
  require 0 <= count <= total and total > 0
  claim if count == 0 { result == 0 }
  claim if count == total { result == amount }
  claim min(0, amount) <= result <= max(0, amount)

  if count == total { amount } else { amount * count / total / precision * precision }
}

// The point on a straight line from one balance to the next.
pub fn between(earlier: Balance, later: Balance, at: Month) -> Amount {
  require earlier.at < at < later.at
  claim min(earlier.amount, later.amount) <= result <= max(earlier.amount, later.amount)

  precision = min(earlier.source.precision, later.source.precision)
  earlier.amount
    + part(later.amount - earlier.amount, at - earlier.at, later.at - earlier.at, precision)
}
