// Tells the analyst where filings disagree, and which numbers in the comparison that touches.
import time

import ../rules/amounts { Amount, Scale, exact }
import ../rules/calculations { Calculation }
import ../rules/figures { Balance }
import ../rules/metrics { Metric }
import ../rules/periods { Period }
import ../rules/reconcile { Reason, SetAside }
import ../rules/restatements { Restatement }
import ../rules/values { Series, Value }
import ./working

// For a balance, `period` is the month that ends at its date.
pub data Change {
  period: Period,
  name: Text,
  reason: Reason,
  was: Amount,
  was_in: Text,
  now: Amount,
  now_in: List<Text>,
}

// All that one company's filings disagree on, for one line item.
pub data Disputes { changes: List<Change>, restatements: List<Restatement> }

pub fn Disputes.new(series: Series, year_end: time.Month) -> Disputes {
  found = match series {
    :flows(flows) => flows.set_aside.map(entry => of_flow(entry, year_end))
    :balances(balances) => balances.filter_map(balance => of_balance(balance, balances))
  }

  if found.is_empty() { return Disputes { changes: [], restatements: [] } }
  Disputes {
    changes: Set.of(found).keys().sorted_by(change => (change.period.to, change.period.months())),
    restatements: restatements.find_all(series),
  }
}

// A formula may have several line items, so each change is named with its own.
pub fn of_items(disputes: Map<Metric, Disputes>) -> List<Change> {
  disputes.keys().flat_map(metric => disputes[metric].changes.map(change => Change {
    ..change,
    name: "{metric.name}: {change.name}",
  }))
}

fn of_flow(entry: SetAside, year_end: time.Month) -> Change {
  Change {
    period: entry.figure.period,
    name: entry.figure.period.name(year_end),
    reason: entry.reason(),
    was: entry.figure.amount,
    was_in: entry.figure.source.filing,
    now: entry.new_amount(),
    now_in: Set.of(entry.instead.map(term => term.figure.source.filing)).keys(),
  }
}

fn of_balance(balance: Balance, all: [Balance]) -> Change? {
  latest = try values.latest_at(all, balance.at)
  if latest.amount == balance.amount { return none }
  is_rounding = reconcile.are_within_rounding(latest, balance)
  is_later = latest.source.recency > balance.source.recency
  Change {
    period: Period.ending(balance.at, 1),
    name: "End of {periods.month_text(balance.at)}",
    reason: if is_rounding { :rounding } else if is_later { :restated } else { :conflict },
    was: balance.amount,
    was_in: balance.source.filing,
    now: latest.amount,
    now_in: [latest.source.filing],
  }
}

pub fn Change.text(self, scale: Scale) -> Text {
  (was, now) = (exact(@was, scale), exact(@now, scale))
  filings = @now_in.map(title => "“{title}”").join(" and ")
  match @reason {
    :restated => "{@name} was {was} in “{@was_in}”, and is restated to {now} by {filings}."
    :rounding => "{@name} is printed as {was} in “{@was_in}”, and comes to {now} from {filings}. That's within rounding."
    :conflict => "{@name} is printed as {was} in “{@was_in}”, but other figures there give {now}, and those are used."
  }
}

// A caution means that the number may mislead, though its arithmetic is right.
pub data Note { is_caution: Bool, text: Text }

pub fn notes_on(
  value: Value,
  period: Period,
  disputes: Disputes,
  year_end: time.Month,
  scale: Scale,
) -> List<Note> {
  terms = value.terms()
  var notes = List<Note>()
  if restatements.across_sum(disputes.restatements, terms) is some((newer, older)) {
    notes.push(Note {
      is_caution: true,
      text: "{older.period.name(year_end)} was printed before a restatement, and {newer.period.name(year_end)} after it. They may be on different bases, and then the whole difference falls in this number.",
    })
  }

  used: List<Period> = match value.basis {
    :balance(balance) => [Period.ending(balance.at, 1)]
    :between(earlier, later) => [Period.ending(earlier.at, 1), Period.ending(later.at, 1)]
    :figure(_) | :sum(_) | :shares(_) => terms.map(term => term.figure.period) + [period]
  }

  for change in disputes.changes {
    // When a total doesn't add up, the slip may be in any of its parts.
    is_caution = change.reason == :conflict
    if used.any(part => part == change.period or (is_caution and change.period.contains(part))) {
      notes.push(Note { is_caution, text: change.text(scale) })
    }
  }

  notes
}

// All that's noted on the formula's line items, each once, and growth's own cautions.
pub fn notes_on_formula(
  found: Calculation,
  disputes: Map<Metric, Disputes>,
  year_end: time.Month,
  scale: Scale,
) -> List<Note> {
  if found.outcome == :undetermined { return [] }
  var notes = List<Note>()
  for sheet in found.sheets() {
    for metric, own in disputes {
      notes += notes_on(sheet.value(metric), sheet.period, own, year_end, scale)
    }
  }

  if found.earlier is some(earlier) {
    for metric, own in disputes {
      (newer, older) =
        restatements.across_growth(own.restatements, metric, earlier, found.now) else continue
      notes.push(growth_caution(metric, newer, older, year_end))
    }
  }

  Set.of(notes).keys()
}

fn growth_caution(metric: Metric, newer: Period, older: Period, year_end: time.Month) -> Note {
  before = working.period_name(older, metric.kind, year_end)
  after = working.period_name(newer, metric.kind, year_end)
  Note {
    is_caution: true,
    text: "{metric.name} ({before}) uses a figure that was printed before a restatement, and {metric.name} ({after}) one that was printed after it. The growth may compare different bases.",
  }
}
