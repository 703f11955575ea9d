// Finds when a line item was restated, and which sums take a whole restatement. That can't be told
// from the figures in use, since a later reprint hides which filing first showed a change.
import ./figures { Balance, Figure, Term }
import ./ledger { Ledger }
import ./reconcile { SetAside }

// The filing with this `recency` was the first to show that `figure` no longer holds. If several
// filings had printed that figure, this is the last of them.
pub data Restatement { recency: Int, figure: Figure }

// `set_aside` has what gives way among all that's `reported`. Where nothing does, nothing ever did.
pub fn find_all(reported: [Figure], set_aside: [SetAside]) -> List<Restatement> {
  if set_aside.is_empty() { return [] }
  disputed = Set.of(set_aside.map(entry => entry.figure.period))
  overlapping(reported)
    .filter(group => group.any(figure => disputed.has(figure.period)))
    .flat_map(group => as_they_came(group))
}

// Figures can only disagree within one of these groups, which is seldom longer than a year.
fn overlapping(reported: [Figure]) -> List<List<Figure>> {
  var starts = List<Int>(), end: Int? = none
  for period in reported.map(figure => figure.period).sorted_by(period => period.from) {
    if period.from >= (end else period.from) { starts.push(period.from) }
    end = max(period.to, end else period.to)
  }

  var groups = List.filled(starts.size, List<Figure>())
  for figure in reported {
    groups[starts.partition_point(start => start <= figure.period.from) - 1].push(figure)
  }

  groups
}

// Judges each filing by the figures that still stood when it came. So a figure gives way only once.
fn as_they_came(reported: [Figure]) -> List<Restatement> {
  var standing = List<Figure>(), earlier = List<Ledger>(), found = List<Restatement>()
  for recency in Set.of(reported.map(figure => figure.source.recency)).keys().sorted() {
    // An original beside its restatement may only recall what an earlier filing gave.
    printed = reported.filter(
      figure => figure.source.recency == recency
        and not (reported.any(
          it => it.period == figure.period and figure.source.is_original_of(it.source)
        ) and earlier.any(known => known.amount(figure.period) == figure.amount))
    )

    so_far = reconcile.reconciled((copy standing) + printed)
    standing.retain(figure => printed.all(it => it.period != figure.period))
    standing += printed
    for entry in so_far.set_aside {
      reason = entry.reason()
      if reason == :restated { found.push(Restatement { recency, figure: entry.figure }) }
      if reason != :rounding { standing.retain(figure => figure != entry.figure) }
    }

    earlier.push(so_far.ledger)
  }

  found
}

// Finds two overlapping figures in a sum, of which only the newer can reflect a restatement. Taking
// one from the other puts the whole restatement into what's left. Returns the newer one first.
pub fn mixed_bases(all: [Restatement], terms: [Term]) -> (Figure, Figure)? {
  // A caution always names two overlapping figures of the sum, with a restatement between them.
  claim if result is some((newer, older)) {
    (any term in terms { term.figure == newer })
      and (any term in terms { term.figure == older })
      and newer.period.from < older.period.to
      and older.period.from < newer.period.to
      and any it in all { older.source.recency < it.recency <= newer.source.recency }
  }

  // Any such two get one, unless the older filing restated something too, and each figure that was
  // restated between them is older still.
  claim result is not none or every older in terms {
    every newer in terms {
      (a, b) = (older.figure, newer.figure)
      every it in all {
        if a.period.from < b.period.to
            and b.period.from < a.period.to
            and a.source.recency < it.recency <= b.source.recency {
          it.figure.source.recency < a.source.recency
            and any own in all { own.recency == a.source.recency }
        }
      }
    }
  }

  for older in terms {
    for newer in terms {
      if newer.figure.period.overlaps(older.figure.period)
          and changes_basis(all, older.figure.source.recency, newer.figure.source.recency) {
        return (newer.figure, older.figure)
      }
    }
  }

  none
}

// A restatement rolls through a year's filings, as each restates its own comparatives. Two of those
// are on the same basis.
fn changes_basis(all: [Restatement], older: Int, newer: Int) -> Bool {
  is_rolling = all.any(it => it.recency == older)
  all.any(
    it => older < it.recency <= newer and not (is_rolling and it.figure.source.recency < older)
  )
}

// The `recency` of each filing that was the first to change a balance by more than rounding.
pub fn among_balances(reported: [Balance]) -> List<Int> {
  shown = reported.filter(balance => not is_recalled(balance, reported))
  shown.filter_map(was => {
    later = shown.filter(it => it.at == was.at and it.source.recency > was.source.recency)
    try later.filter(it => not are_within_rounding(it, was)).map(it => it.source.recency).min()
  })
}

fn is_recalled(balance: Balance, reported: [Balance]) -> Bool {
  Balance { at, amount, source } = balance
  reported.any(it => it.at == at and source.is_original_of(it.source))
    and reported.any(
      it => it.at == at and it.amount == amount and it.source.recency < source.recency
    )
}

pub fn are_within_rounding(a: Balance, b: Balance) -> Bool {
  reconcile.is_rounding(a.amount - b.amount, a.source.precision + b.source.precision)
}
