// Estimates what the figures leave open. A known amount is spread over its months, as evenly as its
// digits allow, and nothing is ever projected beyond the figures.
//
// Two known periods may cross, as a year and a trailing year do. If each were spread by itself,
// they would disagree on the months that they share. So the shorter is spread first, and its
// estimates are carried into the other.
import ./amounts { Amount }
import ./figures { Balance, Figure, Precision, Source, Term }
import ./ledger { Ledger }
import ./periods { Month, Period }

// What was earned in the `months` of the period `whole` that no shorter period accounts for.
pub data Pool {
  whole: Period,
  months: List<Month>,
  terms: List<Term>,
  carried: List<Carried>,
  precision: Precision,
}

// A line of a sum that's an earlier estimate, and not a printed figure.
pub data Carried { period: Period, amount: Amount, is_subtracted: Bool }

pub fn Pool.amount(self) -> Amount {
  @terms.sum(Term.amount)
    + @carried.sum(it => if it.is_subtracted { -it.amount } else { it.amount })
}

// The part of an estimate that comes from one pool.
pub data Share { pool: Pool, month_count: Int, amount: Amount }

// `earlier` has the working for each amount that's carried, before any that uses it.
pub data Estimate { earlier: List<(Period, Share)>, shares: List<Share> }

pub fn Estimate.amount(self) -> Amount { @shares.sum(share => share.amount) }

pub fn Estimate.terms(self) -> List<Term> {
  @earlier.flat_map(((_, share)) => share.pool.terms) + @shares.flat_map(share => share.pool.terms)
}

// Returns none if any month of the period lies outside all the figures.
pub fn over(printed: Ledger, period: Period) -> Estimate? {
  if shortest_crossed(printed.stretches()) is none {
    return spread(printed, printed, Map(), period)
  }

  (known, settled) = uncrossed(printed)
  spread(printed, known, settled, period)
}

// The estimates that had to be made first, in the order that they were made.
type Settled = Map<Period, Share>

// `known` has the printed figures and the settled estimates, and none of its periods cross.
fn spread(printed: Ledger, known: Ledger, settled: Settled, period: Period) -> Estimate? {
  stretches = known.stretches()
  var found = Map<Period, Share>()
  for month in period.from + 1..=period.to {
    around = try stretches.filter(it => it.from < month <= it.to).min_by(Period.months)
    whole = settled.get(around)?.pool.whole else around
    if not found.has(whole) {
      pool = settled.get(around)?.pool else pool_of(whole, printed, known, settled)
      found[whole] = Share { pool, month_count: 0, amount: 0 }
    }

    edit share = found.get(whole) else panic("it was just added")
    share.month_count += 1
    share.amount += share.pool.share_of(month)
  }

  shares = found.values()
  Estimate { earlier: carried_into(shares, settled), shares }
}

fn carried_into(shares: [Share], settled: Settled) -> List<(Period, Share)> {
  var wanted = shares.flat_map(share => share.pool.carried), earlier = List<(Period, Share)>()
  for period in settled.keys().reversed() {
    if wanted.any(it => it.period == period) {
      wanted += settled[period].pool.carried
      earlier.insert(0, (period, settled[period]))
    }
  }

  earlier
}

// Spreads crossed periods until there are none. The estimates go into a copy of the ledger, which
// then works out what they leave for the other periods.
fn uncrossed(printed: Ledger) -> (Ledger, Settled) {
  var known = printed, settled: Settled = Map()
  while shortest_crossed(known.stretches()) is some(whole) {
    pool = pool_of(whole, printed, known, settled)
    var from = whole.from
    for to in known.boundaries().filter(it => whole.from < it <= whole.to) {
      period = Period { from, to }
      from = to
      months = pool.months.filter(month => period.from < month <= period.to)
      if months.is_empty() { continue }
      amount = months.sum(month => pool.share_of(month))
      settled[period] = Share { pool, month_count: months.size, amount }
      if known.add(stand_in(period, amount, pool.precision)) is not none {
        panic("a pool's months are open, but for their total")
      }
    }
  }

  (known, settled)
}

// It never leaves this module, since `pool_of` turns it into what's carried.
fn stand_in(period: Period, amount: Amount, precision: Precision) -> Figure {
  source = Source {
    filing: "",
    recency: 0,
    row: "",
    column: "",
    printed: "",
    scale: :units,
    precision,
  }

  Figure { period, amount, source }
}

// Two periods cross if they share some months, and neither contains the other. Of two that are as
// short, the earlier is chosen. `stretches` are in the order of their ends.
fn shortest_crossed(stretches: [Period]) -> Period? {
  var crossed = List<Period>()
  for at, later in stretches {
    for earlier in reverse stretches[..at] {
      if earlier.to <= later.from { break }
      if earlier.from < later.from { crossed += [earlier, later] }
    }
  }

  crossed.min_by(period => (period.months(), period.to))
}

// Takes the known periods out of `whole`, as when a year and only its second quarter are reported.
fn pool_of(whole: Period, printed: Ledger, known: Ledger, settled: Settled) -> Pool {
  boundaries = known.boundaries()
  var terms = terms_for(whole, printed, known), months = List<Month>()
  var from = whole.from
  while from < whole.to {
    known_to = boundaries.last_where(
      to => from < to < whole.to and known.amount(Period { from, to }) is not none
    )
    if known_to is some(to) {
      inside = terms_for(Period { from, to }, printed, known)
      terms += inside.map(term => Term { ..term, is_subtracted: not term.is_subtracted })
      from = to
    } else {
      from += 1
      months.push(from)
    }
  }

  Pool {
    whole,
    months,
    terms: terms.filter(term => not settled.has(term.figure.period)),
    carried: terms.filter(term => settled.has(term.figure.period)).map(term => Carried {
      period: term.figure.period,
      amount: term.figure.amount,
      is_subtracted: term.is_subtracted,
    }),
    precision: terms.map(term => term.figure.source.precision).min() else panic("a sum has terms"),
  }
}

// A sum of printed figures is preferred, even to a shorter one that has an estimate.
fn terms_for(period: Period, printed: Ledger, known: Ledger) -> List<Term> {
  printed.terms(period) else known.terms(period) else panic("it's determined")
}

fn Pool.share_of(self, month: Month) -> Amount {
  before = @months.find(month) else panic("a shorter period would have been chosen")
  part(@amount(), before + 1, @months.size, @precision)
    - part(@amount(), before, @months.size, @precision)
}

// The first `count` of `total` equal parts, with no more digits than the source had. A month's
// share is the difference between two of these, so that the shares add up whatever the rounding.
fn part(amount: Amount, count: Int, total: Int, precision: Precision) -> Amount {
  require 0 <= count <= total and total > 0
  claim if count == 0 { result == 0 }
  claim if count == total { result == amount }
  claim min(0, amount) <= result <= max(0, amount)

  if count == total { amount } else { amount * count / total / precision * precision }
}

// The point on a straight line from one balance to the next.
pub fn between(earlier: Balance, later: Balance, at: Month) -> Amount {
  require earlier.at < at < later.at
  claim min(earlier.amount, later.amount) <= result <= max(earlier.amount, later.amount)

  precision = min(earlier.source.precision, later.source.precision)
  earlier.amount
    + part(later.amount - earlier.amount, at - earlier.at, later.at - earlier.at, precision)
}
