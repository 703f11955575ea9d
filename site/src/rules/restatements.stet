// Finds when a line item was restated, and which sums and growth cross a restatement, and so need a
// caution. That can't be told from the figures in use, since a later reprint hides which filing
// first showed a change.
import ./figures { Balance, Figure, Recency, Term, rank_of }
import ./ledger { Ledger }
import ./metrics { Metric }
import ./periods { Period }
import ./reconcile { Flows }
import ./sheets { Sheet }
import ./values { Series }

// A number was `last_printed` in one filing, and a later one has `first_shown` that it no longer
// holds.
pub data Restatement { last_printed: Recency, first_shown: Recency }

pub fn find_all(series: Series) -> List<Restatement> {
  match series {
    :flows(flows) => among_flows(flows)
    :balances(balances) => among_balances(balances)
  }
}

// Where nothing gives way now, nothing ever did.
fn among_flows(flows: Flows) -> List<Restatement> {
  if flows.set_aside.is_empty() { return [] }
  disputed = Set.of(flows.set_aside.map(entry => entry.figure.period))
  overlapping(flows.reported)
    .filter(group => group.any(figure => disputed.has(figure.period)))
    .flat_map(group => as_they_came(group))
}

// Figures can only disagree within one of these groups, which is seldom longer than a year.
fn overlapping(reported: [Figure]) -> List<List<Figure>> {
  var starts = List<Int>(), end: Int? = none
  for period in reported.map(figure => figure.period).sorted_by(period => period.from) {
    if period.from >= (end else period.from) { starts.push(period.from) }
    end = max(period.to, end else period.to)
  }

  var groups = List.filled(starts.size, List<Figure>())
  for figure in reported {
    groups[starts.partition_point(start => start <= figure.period.from) - 1].push(figure)
  }

  groups
}

// Judges each filing by the figures that still stood when it came. So a figure gives way only once.
fn as_they_came(reported: [Figure]) -> List<Restatement> {
  var standing = List<Figure>(), earlier = List<Ledger>(), found = List<Restatement>()
  for recency in Set.of(reported.map(figure => figure.source.recency)).keys().sorted() {
    // An original beside its restatement may only recall what an earlier filing gave.
    printed = reported.filter(
      figure => figure.source.recency == recency
        and not (reported.any(
          it => it.period == figure.period and figure.source.is_original_of(it.source)
        ) and earlier.any(known => known.amount(figure.period) == figure.amount))
    )

    so_far = Flows((copy standing) + printed)
    standing.retain(figure => printed.all(it => it.period != figure.period))
    standing += printed
    for entry in so_far.set_aside {
      reason = entry.reason()
      if reason == :restated {
        found.push(Restatement { last_printed: entry.figure.source.recency, first_shown: recency })
      }

      if reason != :rounding { standing.retain(figure => figure != entry.figure) }
    }

    earlier.push(so_far.ledger)
  }

  found
}

// A balance is restated by the first filing that changes it by more than rounding.
fn among_balances(reported: [Balance]) -> List<Restatement> {
  shown = reported.filter(balance => not is_recalled(balance, reported))
  shown.filter_map(was => {
    later = shown.filter(it => it.at == was.at and it.source.recency > was.source.recency)
    changed = later.filter(it => not reconcile.are_within_rounding(it, was))
    first_shown = try changed.map(it => it.source.recency).min()
    Restatement { last_printed: was.source.recency, first_shown }
  })
}

// As with a flow, an original beside its restatement may only recall what an earlier filing gave.
fn is_recalled(balance: Balance, reported: [Balance]) -> Bool {
  Balance { at, amount, source } = balance
  reported.any(it => it.at == at and source.is_original_of(it.source))
    and reported.any(
      it => it.at == at and it.amount == amount and it.source.recency < source.recency
    )
}

// Finds two overlapping figures in a sum, of which only the newer can reflect a restatement. Taking
// one from the other puts the whole restatement into what's left. Returns the newer one first.
pub fn across_sum(all: [Restatement], terms: [Term]) -> (Figure, Figure)? {
  // A caution always names two overlapping figures of the sum, with a restatement between them.
  claim if result is some((newer, older)) {
    (any term in terms { term.figure == newer })
      and (any term in terms { term.figure == older })
      and newer.period.from < older.period.to
      and older.period.from < newer.period.to
      and any it in all {
        older.source.recency < it.first_shown <= newer.source.recency
      }
  }

  // Any such two get one, unless the older filing restated something too, and each figure that was
  // restated between them is older still.
  claim result is not none or every older in terms {
    every newer in terms {
      (a, b) = (older.figure, newer.figure)
      every it in all {
        if a.period.from < b.period.to
            and b.period.from < a.period.to
            and a.source.recency < it.first_shown <= b.source.recency {
          it.last_printed < a.source.recency
            and any own in all { own.first_shown == a.source.recency }
        }
      }
    }
  }

  for older in terms {
    for newer in terms {
      if newer.figure.period.overlaps(older.figure.period)
          and changes_basis(all, older.figure.source.recency, newer.figure.source.recency) {
        return (newer.figure, older.figure)
      }
    }
  }

  none
}

// A restatement rolls through a year's filings, as each restates its own comparatives. Two of those
// are on the same basis.
fn changes_basis(all: [Restatement], older: Recency, newer: Recency) -> Bool {
  is_rolling = all.any(it => it.first_shown == older)
  all.any(it => older < it.first_shown <= newer and not (is_rolling and it.last_printed < older))
}

// The two periods of a growth, with the one from the newer filing first, if a restatement of this
// line item lies between their filings. Either period may be the newer one.
// Unlike a sum, growth goes by whole filings, and has no exception for a restatement that rolls.
pub fn across_growth(
  all: [Restatement],
  metric: Metric,
  earlier: Sheet,
  now: Sheet,
) -> (Period, Period)? {
  if all.is_empty() { return none }
  (first, second) = (ranks_in(earlier, metric), ranks_in(now, metric))
  if lies_between(all, first, second) { return (now.period, earlier.period) }
  if lies_between(all, second, first) { (earlier.period, now.period) } else { none }
}

fn ranks_in(sheet: Sheet, metric: Metric) -> List<Int> {
  sheet.value(metric).sources().map(source => rank_of(source.recency))
}

// Whether a restating filing is newer than one of `before`, and no newer than one of `after`.
fn lies_between(all: [Restatement], before: [Int], after: [Int]) -> Bool {
  (some(oldest), some(newest)) = (before.min(), after.max()) else return false
  all.any(it => oldest < rank_of(it.first_shown) <= newest)
}
