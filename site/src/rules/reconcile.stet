// Decides which figures to believe when a company's filings disagree. The later filing wins, and
// whatever gives way is kept on record, so that the page can say what changed.
import ./amounts { Amount, magnitude }
import ./figures { Balance, Figure, Term }
import ./ledger { History, Ledger }
import ./periods { Period }

pub table Reason | label: Str {
  restated       | "Restated"
  rounding       | "Rounding"
  conflict       | "Doesn't add up"
}

// A figure that isn't used, since the figures in `instead` give another amount for its period.
pub data SetAside { figure: Figure, instead: List<Term> }

pub fn SetAside.new_amount(self) -> Amount { @instead.sum(Term.amount) }

pub fn SetAside.reason(self) -> Reason {
  claim (result == :rounding) == is_within_rounding(self)

  precisions = @figure.source.precision + @instead.sum(term => term.figure.source.precision)
  if is_rounding(@new_amount() - @figure.amount, precisions) { return :rounding }
  has_later = @instead.any(term => term.figure.source.recency > @figure.source.recency)
  if has_later { :restated } else { :conflict }
}

fn SetAside.undoes_restatement(self) -> Bool {
  @reason() != :rounding
    and @instead.any(term => term.figure.source.recency < @figure.source.recency)
}

// Each printed number may be out by half of its last digit. `precisions` adds up those digits.
fn is_rounding(gap: Amount, precisions: Amount) -> Bool { magnitude(gap) * 2 < precisions }

pub fn are_within_rounding(a: Balance, b: Balance) -> Bool {
  is_rounding(a.amount - b.amount, a.source.precision + b.source.precision)
}

// All that one company has reported for one line item that's earned or spent over time.
pub type Flows {
  pub readonly reported: List<Figure>,
  pub readonly ledger: Ledger,
  pub readonly set_aside: List<SetAside>,
}
  claim every figure in @ledger.figures { is_current(figure, @reported) }
  // No figure is lost. One that's current is either used or on record.
  claim every figure in @reported {
    if is_current(figure, @reported) {
      @ledger.figures.has(figure) or is_on_record(figure, @set_aside)
    }
  }
  // Nor is one set aside without a cause.
  claim every entry in @set_aside { is_contradicted(entry, @reported) }
  // A figure never gives way to an older one, unless only rounding separates them.
  claim every entry in @set_aside { is_outranked(entry) or is_within_rounding(entry) }
  // Whatever gives way, a period that was printed is never left empty.
  claim determines(@ledger, @reported)

pub spec fn determines(known: Ledger, reported: [Figure]) -> Bool {
  every figure in reported { known.implies(figure.period) is not none }
}

pub spec fn is_on_record(figure: Figure, set_aside: [SetAside]) -> Bool {
  any entry in set_aside { entry.figure == figure }
}

// Other reported figures make up the same period, and come to a different amount.
pub spec fn is_contradicted(entry: SetAside, reported: [Figure]) -> Bool {
  reported.has(entry.figure)
    and (every term in entry.instead { reported.has(term.figure) and term.figure != entry.figure })
    and figures.makes_up(entry.instead, entry.figure.period)
    and figures.total_of(entry.instead) != entry.figure.amount
}

pub spec fn is_outranked(entry: SetAside) -> Bool {
  every term in entry.instead { term.figure.source.recency >= entry.figure.source.recency }
}

// The gap is less than half a last digit for each number that was printed.
pub spec fn is_within_rounding(entry: SetAside) -> Bool {
  gap = figures.total_of(entry.instead) - entry.figure.amount
  digits = entry.figure.source.precision + entry.instead.sum(term => term.figure.source.precision)
  -digits < gap * 2 < digits
}

// The figure was reported, and no later filing has one for the same period.
pub spec fn is_current(figure: Figure, reported: [Figure]) -> Bool {
  reported.has(figure) and every other in reported {
    if other.period == figure.period { other.source.recency <= figure.source.recency }
  }
}

pub fn Flows.new(take reported: List<Figure>) -> Flows {
  claim result.reported == reported

  var set_aside = List<SetAside>()
  current = without_reprinted(reported, edit set_aside)
  var believed = without_contradicted(current, edit set_aside)

  // Quarters go in first, so that one that was printed is shown as it was printed, and a rounding
  // difference falls in a quarter that had to be derived anyway.
  believed.sort_by(figure => figure.period.months() != 3)
  loop {
    invariant every figure in believed { is_current(figure, reported) }
    invariant every figure in reported {
      if is_current(figure, reported) { believed.has(figure) or is_on_record(figure, set_aside) }
    }

    invariant every entry in set_aside { is_contradicted(entry, reported) and is_outranked(entry) }
    invariant every known: Ledger {
      if determines(known, believed) { determines(known, reported) }
    }

    (used, refused) = entered(believed)

    // Two figures may each be within rounding of a later one that has few digits, and yet differ.
    clash = refused.first_where(SetAside.undoes_restatement)
      else return Flows { reported, ledger: used, set_aside: set_aside + refused }
    set_aside.push(drop_oldest(clash, edit believed))
  }
}

// Offers the figures in this order, and returns those that were refused too.
fn entered(believed: [Figure]) -> (Ledger, List<SetAside>) {
  claim determines(result.0, believed)
  claim every figure in result.0.figures { believed.has(figure) }
  claim every figure in believed {
    result.0.figures.has(figure) or is_on_record(figure, result.1)
  }

  claim every entry in result.1 { is_contradicted(entry, believed) }
  claim if is_newest_first(believed) {
    every entry in result.1 { is_outranked(entry) }
  }

  var used = Ledger(), refused = List<SetAside>()
  for at, figure in believed {
    invariant every kept in used.figures { believed[..at].has(kept) }

    if offer(edit used, figure) is some(entry) { refused.push(entry) }
  }

  (used, refused)
}

spec fn is_newest_first(reported: [Figure]) -> Bool {
  every at, figure in reported {
    every before in reported[..at] { before.source.recency >= figure.source.recency }
  }
}

// Of all the figures in a disagreement, the oldest gives way to the rest.
fn drop_oldest(clash: SetAside, edit believed: List<Figure>) -> SetAside {
  proved require is_contradicted(clash, believed)
  claim is_contradicted(result, old believed) and is_outranked(result)
  claim every figure in believed { (old believed).has(figure) }
  claim every figure in old believed { believed.has(figure) or figure == result.figure }
  claim every known: Ledger {
    if determines(known, believed) { determines(known, old believed) }
  }

  var involved = [clash.figure] + clash.instead.map(term => term.figure)
  involved.sort_by(figure => -figure.source.recency)
  prove every figure in involved { believed.has(figure) }
  oldest = entered(involved).1.first() else panic("they disagree in any order")
  prove is_contradicted(oldest, believed)
  believed.retain(figure => figure != oldest.figure)
  prove every term in oldest.instead { believed.has(term.figure) }

  oldest
}

// Where the filings agree with something that may really have happened, nothing gives way.
pub proof fn agreeing_figures_are_used(flows: Flows, history: History) {
  require ledger.explains(history, flows.reported)
  claim flows.set_aside.is_empty()

  if flows.set_aside.first() is some(entry) {
    ledger.chains_add_up(history, entry.figure.period.from, entry.instead)
  }
}

// Drops each figure whose period is printed again in a later filing.
fn without_reprinted(reported: [Figure], edit set_aside: List<SetAside>) -> List<Figure> {
  claim every figure in result { is_current(figure, reported) }
  claim every figure in reported {
    if is_current(figure, reported) { result.has(figure) }
  }

  claim every entry in set_aside {
    (old set_aside).has(entry) or (is_contradicted(entry, reported) and is_outranked(entry))
  }

  claim every figure in reported {
    any kept in result { kept.period == figure.period }
  }

  var current = List<Figure>()
  for figure in reported {
    later = reported.filter(
      other => other.period == figure.period and other.source.recency > figure.source.recency
    )
    match later.min_by(other => other.source.recency) {
      none => current.push(figure)
      some(next) => if next.amount != figure.amount {
        set_aside.push(SetAside { figure, instead: [Term { figure: next, is_subtracted: false }] })
      }
    }
  }

  prove every figure in reported {
    any kept in current { kept.period == figure.period }
  } by {
    reprints = reported.filter(other => other.period == figure.period)
    prove reprints.max_by(other => other.source.recency) is some(latest)
      and is_current(latest, reported)
  }

  current
}

// Drops each figure that later ones contradict by more than rounding, as when a half year and its
// second quarter imply a new first quarter. Within a filing, the shorter periods are believed.
fn without_contradicted(
  take current: List<Figure>,
  edit set_aside: List<SetAside>,
) -> List<Figure> {
  claim every figure in result { (old current).has(figure) }
  claim every figure in old current { result.has(figure) or is_on_record(figure, set_aside) }
  claim every entry in set_aside {
    (old set_aside).has(entry) or (is_contradicted(entry, old current) and is_outranked(entry))
  }

  claim every known: Ledger {
    if determines(known, result) { determines(known, old current) }
  }

  current.sort_by(figure => (-figure.source.recency, figure.period.months(), figure.period.to))
  var trial = Ledger(), believed = List<Figure>()
  for at, figure in current {
    invariant every done in current[..at] { believed.has(done) or is_on_record(done, set_aside) }
    invariant every kept in trial.figures { believed.has(kept) }
    invariant every kept in believed { current[..at].has(kept) }
    invariant every entry in set_aside {
      (old set_aside).has(entry) or (is_contradicted(entry, current) and is_outranked(entry))
    }

    invariant every known: Ledger {
      if determines(known, believed) { determines(known, current[..at]) }
    }

    if offer(edit trial, figure) is some(refused) and refused.reason() != :rounding {
      set_aside.push(refused)
    } else {
      believed.push(figure)
    }
  }

  believed
}

fn offer(edit ledger: Ledger, figure: Figure) -> SetAside? {
  claim every kept in ledger.figures { kept == figure or (old ledger.figures).has(kept) }
  claim ledger.implies(figure.period) is not none
  claim every period: Period {
    if (old ledger).implies(period) is not none { ledger.implies(period) is not none }
  }

  claim match result {
    none => ledger.figures == old ledger.figures + [figure]
    some(refused) => identical(ledger, old ledger)
      and refused.figure == figure
      and is_contradicted(refused, ledger.figures + [figure])
      and every term in refused.instead { ledger.figures.has(term.figure) }
  }

  if ledger.add(figure) is none { return none }
  SetAside { figure, instead: ledger.terms(figure.period) else panic("a refusal has a cause") }
}
