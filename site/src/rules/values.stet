// Answers the page's one question: what was this line item in this period, and how do we know?
import ./amounts { Amount }
import ./estimates { Estimate }
import ./figures { Balance, Figure, Source, Term }
import ./periods { Month, Period }
import ./reconcile { Flows, is_current }

pub table Status | label: Str  | letter: Str {
  reported       | "Reported"  | "R"
  derived        | "Derived"   | "D"
  estimated      | "Estimated" | "E"
}

pub type Basis =
  | figure(Figure)
  | sum(List<Term>)
  | shares(Estimate)
  | balance(Balance)
  | between(earlier: Balance, later: Balance)

pub data Value { amount: Amount, basis: Basis }

// The label follows from how the number was reached, so the two can't disagree.
pub fn Value.status(self) -> Status {
  match @basis {
    :figure(_) | :balance(_) => :reported
    :sum(_) => :derived
    :shares(_) | :between(_, _) => :estimated
  }
}

pub spec fn Value.is_balance(self) -> Bool { @basis is :balance(_) | :between(_, _) }

// The figures for periods that went into the value. A balance has none.
pub fn Value.terms(self) -> List<Term> {
  match @basis {
    :figure(figure) => [Term { figure, is_subtracted: false }]
    :sum(terms) => terms
    :shares(estimate) => estimate.terms()
    :balance(_) | :between(_, _) => []
  }
}

pub fn Value.sources(self) -> List<Source> {
  // Every printed number that went into the value is cited, and no other.
  claim every source: Source { result.has(source) == @rests_on(source) }

  match @basis {
    :balance(balance) => [balance.source]
    :between(earlier, later) => [earlier.source, later.source]
    :figure(_) | :sum(_) | :shares(_) => Set.of(@terms().map(term => term.figure.source)).keys()
  }
}

pub spec fn Value.rests_on(self, source: Source) -> Bool {
  match @basis {
    :figure(figure) => figure.source == source
    :sum(terms) => any term in terms { term.figure.source == source }
    :shares(estimate) => any term in estimate.terms() { term.figure.source == source }
    :balance(balance) => balance.source == source
    :between(earlier, later) => earlier.source == source or later.source == source
  }
}

// All that one company has reported for one line item.
pub type Series = flows(Flows) | balances(List<Balance>)

// A balance is the one at the period's end, however long the period is.
pub fn Series.value(self, period: Period, may_estimate: Bool) -> Value? {
  claim if result is some(value) { may_estimate or value.status() != :estimated }
  claim if result is some(value) { (self is :balances(_)) == value.is_balance() }
  claim if self is :balances(balances) and result is some(value) { is_no_sum(value, balances) }
  claim is_answer(result, self, period, may_estimate)

  match self {
    :flows(flows) => flow_over(flows, period, may_estimate)
    :balances(balances) => balance_at(balances, period.to, may_estimate)
  }
}

// What the figures determine is always given, exactly and with its working, whether or not
// estimating is on. Anything else is empty, or else was asked for and is labeled as an estimate.
pub spec fn is_answer(found: Value?, series: Series, period: Period, may_estimate: Bool) -> Bool {
  match series {
    :flows(flows) if flows.ledger.implies(period) is some(amount) =>
      found is some(value) and value.amount == amount and is_worked_out(value, flows, period)
    :balances(balances) if balances.any(balance => balance.at == period.to) => found is some(value)
      and value.basis is :balance(balance)
      and value.amount == balance.amount
      and is_latest(balance, balances, period.to)
    else => if found is some(value) { may_estimate and value.status() == :estimated } else { true }
  }
}

// It's called reported if a figure in use is for just this period, and otherwise it's a sum of
// them.
pub spec fn is_worked_out(value: Value, flows: Flows, period: Period) -> Bool {
  used = flows.ledger.figures
  match value.basis {
    :figure(figure) =>
      used.has(figure) and figure.period == period and figure.amount == value.amount
    :sum(terms) => figures.total_of(terms) == value.amount
      and figures.makes_up(terms, period)
      and (every term in terms { used.has(term.figure) })
      and (every figure in used { figure.period != period })
    else => false
  }
}

// The amount is within the range of the reported balances, which a sum of them would leave.
pub spec fn is_no_sum(value: Value, balances: [Balance]) -> Bool {
  (any low in balances { low.amount <= value.amount })
    and (any high in balances { value.amount <= high.amount })
}

fn flow_over(flows: Flows, period: Period, may_estimate: Bool) -> Value? {
  // A determined period has exactly its amount, whether or not estimating is on.
  claim if flows.ledger.implies(period) is some(amount) {
    result is some(value) and value.amount == amount and value.status() != :estimated
  }

  claim if result is some(value) and value.status() != :estimated {
    is_worked_out(value, flows, period)
  }

  // Any other period is empty, or else was asked for and is labeled as an estimate.
  claim if flows.ledger.implies(period) is none and result is some(value) {
    may_estimate and value.status() == :estimated
  }

  claim if result is some(value) and value.basis is :figure(figure) {
    figure.period == period and figure.amount == value.amount and is_current(figure, flows.reported)
  }

  claim if result is some(value) and value.basis is :sum(terms) {
    figures.total_of(terms) == value.amount and every term in terms {
      flows.ledger.figures.has(term.figure) and is_current(term.figure, flows.reported)
    }
  }

  if flows.ledger.figures.first_where(figure => figure.period == period) is some(figure) {
    return Value { amount: figure.amount, basis: :figure(figure) }
  }

  if flows.ledger.amount(period) is some(amount) and flows.ledger.terms(period) is some(terms) {
    return Value { amount, basis: :sum(terms) }
  }

  if not may_estimate { return none }
  estimate = try estimates.over(flows.ledger, period)
  Value { amount: estimate.amount(), basis: :shares(estimate) }
}

fn balance_at(balances: [Balance], at: Month, may_estimate: Bool) -> Value? {
  claim if any balance in balances { balance.at == at } {
    result is some(value)
      and value.basis is :balance(found)
      and value.amount == found.amount
      and is_latest(found, balances, at)
  } else if result is some(value) {
    may_estimate and value.status() == :estimated
  }

  claim if result is some(value) { is_no_sum(value, balances) }

  // An estimate lies between the nearest balances on either side, as last reported.
  claim if result is some(value) and value.basis is :between(earlier, later) {
    earlier.at < at < later.at
      and is_latest(earlier, balances, earlier.at)
      and is_latest(later, balances, later.at)
      and (every other in balances { other.at <= earlier.at or later.at <= other.at })
      and min(earlier.amount, later.amount) <= value.amount <= max(earlier.amount, later.amount)
  }

  if latest_at(balances, at) is some(balance) {
    return Value { amount: balance.amount, basis: :balance(balance) }
  }

  if not may_estimate { return none }
  dates = balances.map(balance => balance.at)
  earlier = try latest_at(balances, try dates.filter(date => date < at).max())
  later = try latest_at(balances, try dates.filter(date => date > at).min())
  Value { amount: estimates.between(earlier, later, at), basis: :between(earlier, later) }
}

pub spec fn is_latest(balance: Balance, balances: [Balance], at: Month) -> Bool {
  balances.has(balance) and balance.at == at and every other in balances {
    other.at != at or other.source.recency <= balance.source.recency
  }
}

// The balance from the latest filing that has one at this date.
pub fn latest_at(balances: [Balance], at: Month) -> Balance? {
  claim if result is some(found) {
    is_latest(found, balances, at)
  } else {
    every other in balances { other.at != at }
  }

  balances.filter(balance => balance.at == at).min_by(balance => -balance.source.recency)
}
