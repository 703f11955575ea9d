// Works out a formula for one company and one period, from the numbers of its parts.
import ./figures { Source }
import ./formulas { Formula, Formulas, Part }
import ./metrics { Metric }
import ./outcomes { Outcome }
import ./periods { Period }
import ./quotients { Quotient, Unit }
import ./sheets { Number, Sheet }
import ./values { Series, Value }

// A formula, with all the line items and sums that it rests on. A sum is the last of its own
// `sums`.
pub data Plan { formula: Formula, items: List<Metric>, sums: List<Formula> }

pub fn Plan.new(formula: Formula, all: Formulas) -> Plan {
  var needed = Set.of(formula.parts()), items = formula.items(), sums = List<Formula>()
  if formula.form is :sum(_) { sums.push(formula) }
  for other in reverse all.list {
    if not needed.has(:sum(other.id)) { continue }
    for part in other.parts() { _ = needed.add(part) }
    items += other.items()
    sums.push(other)
  }

  Plan { formula, items: Set.of(items).keys(), sums: sums.reversed() }
}

// Only a ratio between a flow and a balance does.
pub fn Plan.has_both_kinds(self) -> Bool {
  @items.any(it => it.kind == :flow) and @items.any(it => it.kind == :balance)
}

// Growth alone has a sheet for a year `earlier`.
pub data Calculation { formula: Formula, now: Sheet, earlier: Sheet?, outcome: Outcome }

// `series` has the company's figures for each of the plan's line items.
pub fn Plan.calculate(
  self,
  series: Map<Metric, Series>,
  period: Period,
  may_estimate: Bool,
) -> Calculation {
  now = @sheet(series, period, may_estimate)
  match @formula.form {
    :sum(_) => {
      number = now.entries[:sum(@formula.id)].number
      outcome = number.map(it => Outcome.number(:money(it.amount), it.status)) else :undetermined
      Calculation { formula: @formula, now, earlier: none, outcome }
    }
    :ratio(dividend, divisor, unit) => {
      outcome = ratio(now.entries[dividend].number, now.entries[divisor].number, unit)
      Calculation { formula: @formula, now, earlier: none, outcome }
    }
    :growth(part) => {
      earlier = @sheet(series, Period { from: period.from - 12, to: period.to - 12 }, may_estimate)
      outcome = growth(now.entries[part].number, earlier.entries[part].number)
      Calculation { formula: @formula, now, earlier, outcome }
    }
  }
}

fn Plan.sheet(self, series: Map<Metric, Series>, period: Period, may_estimate: Bool) -> Sheet {
  var found = Map<Metric, Value?>()
  for metric, figures in series { found[metric] = figures.value(period, may_estimate) }
  Sheet(period, found, @sums)
}

fn ratio(dividend: Number?, divisor: Number?, unit: Unit) -> Outcome {
  (some(over), some(under)) = (dividend, divisor) else return :undetermined
  if under.amount <= 0 { return :meaningless }
  is_estimated = over.status == :estimated or under.status == :estimated
  :number(
    :quotient(Quotient { dividend: over.amount, divisor: under.amount, unit }),
    if is_estimated { :estimated } else { :derived },
  )
}

fn growth(now: Number?, earlier: Number?) -> Outcome {
  (some(to), some(from)) = (now, earlier) else return :undetermined
  ratio(Number { ..to, amount: to.amount - from.amount }, from, :percentage)
}

// The period's own sheet comes first.
pub fn Calculation.sheets(self) -> List<Sheet> {
  if @earlier is some(earlier) { [@now, earlier] } else { [@now] }
}

pub fn Calculation.sources(self) -> List<Source> {
  Set.of(@sheets().flat_map(Sheet.values).flat_map(Value.sources)).keys()
}
