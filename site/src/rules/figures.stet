// The numbers that a company has printed. A figure for a period and a balance at a date are
// different types, so a balance can't be given to any code that adds or subtracts periods.
import ./amounts { Amount, Scale }
import ./periods { Month, Period }

// Of two printed numbers, the one with the higher recency counts as newer. Each filing has two, so
// that an original is a little older than the restatement that's printed with it.
pub type Recency = Int

// `rank` is the filing's place among its company's, counted from the oldest.
pub fn recency_of(rank: Int, is_original: Bool) -> Recency {
  rank * 2 + if is_original { 0 } else { 1 }
}

pub fn rank_of(recency: Recency) -> Int { recency / 2 }

// Where a number was printed. `precision` is what its last printed digit is worth.
pub data Source {
  filing: Text,
  recency: Recency,
  row: Text,
  column: Text,
  printed: Text,
  scale: Scale,
  precision: Precision,
}

// Whether these are an original and its restatement in one filing, given that their dates agree.
pub fn Source.is_original_of(self, other: Source) -> Bool {
  @recency < other.recency and rank_of(@recency) == rank_of(other.recency)
}

pub type Precision = Amount where it >= 1

pub data Figure { period: Period, amount: Amount, source: Source }
pub data Balance { at: Month, amount: Amount, source: Source }

// One line of a sum.
pub data Term { figure: Figure, is_subtracted: Bool }

pub fn Term.amount(self) -> Amount {
  if @is_subtracted { -@figure.amount } else { @figure.amount }
}

pub spec fn total_of(terms: [Term]) -> Int {
  terms.sum(term => if term.is_subtracted { -term.figure.amount } else { term.figure.amount })
}

// The terms' periods come to just this one, so that no month is left out, or counted twice.
pub spec fn makes_up(terms: [Term], period: Period) -> Bool {
  chain_end(period.from, terms) == period.to
}

// Where the terms lead from `start`, going forward through each one that's added and back through
// each that's subtracted. It's none if one doesn't begin where the one before it stopped.
pub spec fn chain_end(start: Month, terms: [Term]) -> Month? {
  last = terms.last() else return start
  at = try chain_end(start, terms[..terms.size - 1])
  Period { from, to } = last.figure.period
  if last.is_subtracted {
    if at == to { from } else { none }
  } else {
    if at == from { to } else { none }
  }
}
