// Works out a formula for one company and one period, from the numbers of its parts.
import ./figures { Source }
import ./formulas { Formula, Formulas, Part }
import ./metrics { Metric }
import ./outcomes { Outcome }
import ./periods { Period }
import ./quotients { Quotient, Unit }
import ./sheets { Number, Sheet }
import ./values { Series, Value }

// A formula, with all the line items and sums that it rests on. A sum is the last of its own
// `sums`.
pub data Plan { formula: Formula, items: List<Metric>, sums: List<Formula> }

pub fn Plan.new(formula: Formula, all: Formulas) -> Plan {
  claim result.formula == formula
  claim every sum in result.sums { sum == formula or all.list.has(sum) }

  var needed = Set.of(formula.parts()), items = formula.items(), sums = List<Formula>()
  if formula.form is :sum(_) { sums.push(formula) }
  for other in reverse all.list {
    if not needed.has(:sum(other.id)) { continue }
    for part in other.parts() { _ = needed.add(part) }
    items += other.items()
    sums.push(other)
  }

  Plan { formula, items: Set.of(items).keys(), sums: sums.reversed() }
}

// Only a ratio between a flow and a balance does.
pub fn Plan.has_both_kinds(self) -> Bool {
  @items.any(it => it.kind == :flow) and @items.any(it => it.kind == :balance)
}

// Only a sum of flows can be added up across periods.
pub fn Plan.adds_up(self) -> Bool {
  @formula.form is :sum(_) and @items.all(it => it.kind == :flow)
}

// Growth alone has a sheet for a year `earlier`.
pub data Calculation { formula: Formula, now: Sheet, earlier: Sheet?, outcome: Outcome }

// The outcome is just what the parts' numbers give, and those are for this period alone, or for
// growth the one a year earlier too.
pub spec fn Calculation.follows(self, plan: Plan, period: Period) -> Bool {
  @formula == plan.formula
    and @now.period == period
    and sheets.is_worked_out(@now.entries, plan.sums)
    and match plan.formula.form {
      :sum(_) => @earlier is none
        and @now.entries.has(:sum(@formula.id))
        and match @now.number(:sum(@formula.id)) {
          some(total) => @outcome == :number(:money(total.amount), total.status)
          none => @outcome == :undetermined
        }
      :ratio(dividend, divisor, unit) => @earlier is none
        and @now.entries.has(dividend)
        and @now.entries.has(divisor)
        and is_quotient(@outcome, @now.number(dividend), @now.number(divisor), unit, 0)
      :growth(part) => @earlier is some(earlier)
        and earlier.period.from == period.from - 12
        and earlier.period.to == period.to - 12
        and sheets.is_worked_out(earlier.entries, plan.sums)
        and @now.entries.has(part)
        and earlier.entries.has(part)
        and is_quotient(@outcome, @now.number(part), earlier.number(part), :percentage, 1)
    }
}

// It's exactly `top` ÷ `bottom` − `less`, if both have numbers and `bottom` is above zero.
pub spec fn is_quotient(
  outcome: Outcome,
  top: Number?,
  bottom: Number?,
  unit: Unit,
  less: Int,
) -> Bool {
  (some(a), some(b)) = (top, bottom) else return outcome == :undetermined
  if b.amount <= 0 { return outcome == :meaningless }
  outcome is :number(:quotient(quotient), status)
    and quotient.dividend == a.amount - less * b.amount
    and quotient.divisor == b.amount
    and quotient.unit == unit
    and status != :reported
    and (status == :estimated) == (a.status == :estimated or b.status == :estimated)
}

// Each line item in the sheet has what its series gives for the sheet's period.
pub spec fn is_from(sheet: Sheet, series: Map<Metric, Series>, may_estimate: Bool) -> Bool {
  every part, entry in sheet.entries {
    if part is :item(metric) {
      series.get(metric) is some(figures)
        and entry.basis is :item(value)
        and values.is_answer(value, figures, sheet.period, may_estimate)
        and value == figures.value(sheet.period, may_estimate)
    }
  }
}

// `series` has the company's figures for each of the plan's line items.
pub fn Plan.calculate(
  self,
  series: Map<Metric, Series>,
  period: Period,
  may_estimate: Bool,
) -> Calculation {
  claim result.follows(self, period)
  claim is_from(result.now, series, may_estimate)
  claim if result.earlier is some(earlier) { is_from(earlier, series, may_estimate) }

  now = @sheet(series, period, may_estimate)
  match @formula.form {
    :sum(_) => {
      number = now.entries[:sum(@formula.id)].number
      outcome = number.map(it => Outcome.number(:money(it.amount), it.status)) else :undetermined
      Calculation { formula: @formula, now, earlier: none, outcome }
    }
    :ratio(dividend, divisor, unit) => {
      outcome = ratio(now.entries[dividend].number, now.entries[divisor].number, unit)
      Calculation { formula: @formula, now, earlier: none, outcome }
    }
    :growth(part) => {
      earlier = @sheet(series, Period { from: period.from - 12, to: period.to - 12 }, may_estimate)
      outcome = growth(now.entries[part].number, earlier.entries[part].number)
      Calculation { formula: @formula, now, earlier, outcome }
    }
  }
}

fn Plan.sheet(self, series: Map<Metric, Series>, period: Period, may_estimate: Bool) -> Sheet {
  claim result.period == period and sheets.is_worked_out(result.entries, @sums)
  claim is_from(result, series, may_estimate)

  var found = Map<Metric, Value?>()
  for metric, figures in series { found[metric] = figures.value(period, may_estimate) }
  Sheet(period, found, @sums)
}

fn ratio(dividend: Number?, divisor: Number?, unit: Unit) -> Outcome {
  (some(over), some(under)) = (dividend, divisor) else return :undetermined
  if under.amount <= 0 { return :meaningless }
  is_estimated = over.status == :estimated or under.status == :estimated
  :number(
    :quotient(Quotient { dividend: over.amount, divisor: under.amount, unit }),
    if is_estimated { :estimated } else { :derived },
  )
}

fn growth(now: Number?, earlier: Number?) -> Outcome {
  (some(to), some(from)) = (now, earlier) else return :undetermined
  ratio(Number { ..to, amount: to.amount - from.amount }, from, :percentage)
}

// The period's own sheet comes first.
pub fn Calculation.sheets(self) -> List<Sheet> {
  if @earlier is some(earlier) { [@now, earlier] } else { [@now] }
}

// The line items' own values, in each period.
pub fn Calculation.values(self) -> List<Value> { @sheets().flat_map(Sheet.values) }

pub fn Calculation.sources(self) -> List<Source> {
  // Every printed number that went into a part is cited once, and no other.
  claim every source: Source {
    result.has(source) == any value in @values() { value.rests_on(source) }
  }

  claim every at, source in result { not result[..at].has(source) }

  Set.of(@values().flat_map(Value.sources)).keys()
}
