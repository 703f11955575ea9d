// Puts a value's arithmetic into words, for the page and for the export.
import time

import ../rules/amounts { Amount, Scale, exact }
import ../rules/estimates { Share }
import ../rules/figures { Source, Term }
import ../rules/ledger { Ledger }
import ../rules/metrics { Kind }
import ../rules/periods { Period, month_text }
import ../rules/values { Value }

// What's added comes first, as a person would write it.
pub fn in_order(terms: [Term]) -> List<Term> { terms.sorted_by(term => term.is_subtracted) }

pub fn arithmetic(value: Value, period: Period, year_end: time.Month, scale: Scale) -> Text {
  total = exact(value.amount, scale)
  match value.basis {
    :figure(_) | :balance(_) => "As printed"
    :sum(terms) => "{sum_text(terms, year_end, scale)} = {total}"
    :shares(estimate) => {
      earlier = estimate.earlier.map(
        ((
          part,
          share,
        )) => "{part.name(year_end)}: {share_text(share, year_end, scale)} ≈ {exact(share.amount, scale)}; "
      )
      parts = estimate.shares.map(share => share_text(share, year_end, scale))
      "{earlier.join("")}{parts.join(" + ")} ≈ {total}"
    }
    :between(earlier, later) => {
      from = "{exact(earlier.amount, scale)} ({month_text(earlier.at)})"
      to = "{exact(later.amount, scale)} ({month_text(later.at)})"
      "{period.to - earlier.at}/{later.at - earlier.at} of the way from {from} to {to} ≈ {total}"
    }
  }
}

fn share_text(share: Share, year_end: time.Month, scale: Scale) -> Text {
  carried = share.pool.carried.map(it => {
    sign = if it.is_subtracted { "−" } else { "+" }
    " {sign} {exact(it.amount, scale)} ({it.period.name(year_end)}, estimated)"
  })

  "{share.month_count}/{share.pool.months.size} × [{sum_text(share.pool.terms, year_end, scale)}{carried.join("")}]"
}

fn sum_text(terms: [Term], year_end: time.Month, scale: Scale) -> Text {
  parts = in_order(terms).map(term => {
    sign = if term.is_subtracted { "−" } else { "+" }
    "{sign} {exact(term.figure.amount, scale)} ({term.figure.period.name(year_end)})"
  })

  parts.join(" ").trim_prefix("+ ")
}

pub fn period_name(period: Period, kind: Kind, year_end: time.Month) -> Text {
  match kind {
    :flow => period.name(year_end)
    :balance => "End of {month_text(period.to)}"
  }
}

// Where in its filing to find the number.
pub fn place(source: Source) -> Text {
  "“{source.row}”, {source.column}: {source.printed} in {source.scale.name}"
}

// The parts that a period comes apart into, which a person can add up to check a derived value.
pub data CrossCheck { whole: Period, total: Amount, parts: List<(Period, Amount)> }

// A quarter is checked against the reported period that it came out of, and a trailing year against
// its own quarters. Quarters that aren't determined are taken together.
pub fn cross_check(ledger: Ledger, period: Period, terms: [Term]) -> CrossCheck? {
  around = terms.map(term => term.figure.period).filter(other => other.contains(period))
  whole = around.max_by(Period.months) else period
  var parts = List<(Period, Amount)>(), from = whole.from
  for to in whole.from + 1..=whole.to {
    part = Period { from, to }
    parts.push((part, ledger.amount(part) else continue))
    from = to
  }

  if parts.size < 2 { return none }
  CrossCheck { whole, total: try ledger.amount(whole), parts }
}
