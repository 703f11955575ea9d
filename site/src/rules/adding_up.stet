// The proof that the quarters of a sum of flows add up to its trailing year, or its total.
import ./calculations { Plan, is_from }
import ./formulas { Addend, Addends, Formula, Formulas, Part }
import ./ledger { Ledger }
import ./metrics { Metric }
import ./periods { Period }
import ./sheets { Sheet, is_worked_out, signed }
import ./values { Series }

pub spec data Run { quarters: List<Sheet>, whole: Sheet }

// The sheets are one company's, for any number of periods in a row and for all of them together.
pub spec fn Run.is_of(
  self,
  sums: [Formula],
  series: Map<Metric, Series>,
  may_estimate: Bool,
) -> Bool {
  are_in_row(@quarters.map(sheet => sheet.period), @whole.period)
    and (every _, figures in series { figures is :flows(_) })
    and (every sheet in @quarters { is_sound(sheet, sums, series, may_estimate) })
    and is_sound(@whole, sums, series, may_estimate)
}

pub spec fn are_in_row(parts: [Period], whole: Period) -> Bool {
  parts.size > 0
    and parts[0].from == whole.from
    and parts[parts.size - 1].to == whole.to
    and every at in 1..parts.size { parts[at].from == parts[at - 1].to }
}

// Periods in a row that are each determined add up to the whole, which is then determined too.
pub proof fn periods_add_up(known: Ledger, parts: [Period], whole: Period) {
  decreases parts.size
  require are_in_row(parts, whole) and every part in parts { known.implies(part) is not none }
  claim known.implies(whole) == parts.sum(part => known.implies(part) else 0)

  if parts.size > 1 {
    periods_add_up(known, parts[..parts.size - 1], Period { ..whole, to: parts[parts.size - 2].to })
  }
}

// This is what `Plan.calculate` claims of its sheets.
pub spec fn is_sound(
  sheet: Sheet,
  sums: [Formula],
  series: Map<Metric, Series>,
  may_estimate: Bool,
) -> Bool {
  is_worked_out(sheet.entries, sums) and is_from(sheet, series, may_estimate)
}

// The part's amount, if it has one that's no estimate.
pub spec fn exactly(sheet: Sheet, part: Part) -> Int? {
  number = try sheet.number(part)
  if number.status == :estimated { none } else { number.amount }
}

pub spec fn Run.total_of_quarters(self, part: Part) -> Int? {
  if any sheet in @quarters { exactly(sheet, part) is none } { return none }
  @quarters.sum(sheet => exactly(sheet, part) else 0)
}

pub spec fn Run.adds_up(self, part: Part) -> Bool {
  if @whole.entries.has(part) and @total_of_quarters(part) is some(total) {
    exactly(@whole, part) == total
  } else {
    true
  }
}

// If all the quarters have numbers that aren't estimates, the whole has just their total.
pub proof fn quarters_add_up(
  run: Run,
  plan: Plan,
  all: Formulas,
  series: Map<Metric, Series>,
  may_estimate: Bool,
) {
  require all.list.has(plan.formula) and every sum in plan.sums { all.list.has(sum) }
  require run.is_of(plan.sums, series, may_estimate)
  claim run.adds_up(:sum(plan.formula.id))

  sums_add_up(run, all, series, may_estimate, all.list.size)
}

proof fn sums_add_up(
  run: Run,
  all: Formulas,
  series: Map<Metric, Series>,
  may_estimate: Bool,
  count: Int,
) {
  decreases count
  require run.is_of(all.list, series, may_estimate) and 0 <= count <= all.list.size
  claim every sum in all.list[..count] { run.adds_up(:sum(sum.id)) }

  if count > 0 {
    sums_add_up(run, all, series, may_estimate, count - 1)
    sum = all.list[count - 1]
    if run.whole.entries.has(:sum(sum.id)) and run.total_of_quarters(:sum(sum.id)) is not none {
      if sum.form is :sum(addends) {
        prove every addend in addends { run.adds_up(addend.part) } by {
          if addend.part is :item(metric) { item_adds_up(run, all, series, may_estimate, metric) }
        }

        // Ids are distinct, so all the sheets go by this one definition.
        prove every sheet in run.quarters {
          sheets.is_total(sheet.number(:sum(sum.id)), addends, sheet.entries)
        }

        total_adds_up(run, :sum(sum.id), addends)
      }
    }
  }
}

proof fn item_adds_up(
  run: Run,
  all: Formulas,
  series: Map<Metric, Series>,
  may_estimate: Bool,
  metric: Metric,
) {
  require run.is_of(all.list, series, may_estimate)
  claim run.adds_up(:item(metric))

  item_is_implied(run.whole, all, series, may_estimate, metric)
  if run.whole.entries.has(:item(metric))
      and run.total_of_quarters(:item(metric)) is not none
      and series.get(metric) is some(:flows(flows)) {
    prove every sheet in run.quarters {
      exactly(sheet, :item(metric)) == flows.ledger.implies(sheet.period)
    }

    periods_add_up(flows.ledger, run.quarters.map(sheet => sheet.period), run.whole.period)
  }
}

proof fn item_is_implied(
  sheet: Sheet,
  all: Formulas,
  series: Map<Metric, Series>,
  may_estimate: Bool,
  metric: Metric,
) {
  require is_sound(sheet, all.list, series, may_estimate)
  claim if sheet.entries.has(:item(metric)) {
    series.get(metric) is some(figures)
      and if figures is :flows(flows) {
        exactly(sheet, :item(metric)) == flows.ledger.implies(sheet.period)
      }
  }
}

proof fn total_adds_up(run: Run, sum: Part, addends: [Addend]) {
  require every sheet in run.quarters { sheets.is_total(sheet.number(sum), addends, sheet.entries) }
  require sheets.is_total(run.whole.number(sum), addends, run.whole.entries)
  require every addend in addends { run.adds_up(addend.part) }
  claim run.adds_up(sum)

  if run.total_of_quarters(sum) is not none { addends_add_up(run, addends) }
}

proof fn addends_add_up(run: Run, addends: [Addend]) {
  require every addend in addends {
    run.total_of_quarters(addend.part) is some(total) and exactly(run.whole, addend.part) == total
  }

  claim addends.sum(it => signed(run.whole.entries, it))
    == run.quarters.sum(sheet => addends.sum(it => signed(sheet.entries, it)))

  if not addends.is_empty() {
    addends_add_up(run, addends[..addends.size - 1])
    last_addend(run.quarters, addends)
  }
}

proof fn last_addend(quarters: [Sheet], addends: [Addend]) {
  require addends.size > 0

  spec last = addends[addends.size - 1]

  require every sheet in quarters { exactly(sheet, last.part) is not none }

  spec total = quarters.sum(sheet => exactly(sheet, last.part) else 0)
  claim quarters.sum(sheet => addends.sum(it => signed(sheet.entries, it)))
    == quarters.sum(sheet => addends[..addends.size - 1].sum(it => signed(sheet.entries, it)))
      + (if last.is_subtracted { -total } else { total })

  if not quarters.is_empty() { last_addend(quarters[..quarters.size - 1], addends) }
}
