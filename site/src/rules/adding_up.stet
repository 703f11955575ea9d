// The proof that the quarters of a sum of flows add up to its trailing year.
import ./calculations { Plan, is_from }
import ./formulas { Addend, Addends, Formula, Formulas, Part }
import ./metrics { Metric }
import ./sheets { Sheet, is_worked_out, signed }
import ./values { Series }

pub spec data Year { first: Sheet, second: Sheet, third: Sheet, fourth: Sheet, whole: Sheet }

// The sheets are one company's, for four periods in a row and for all of them together.
pub spec fn Year.is_of(
  self,
  sums: [Formula],
  series: Map<Metric, Series>,
  may_estimate: Bool,
) -> Bool {
  @whole.period.from == @first.period.from
    and @first.period.to == @second.period.from
    and @second.period.to == @third.period.from
    and @third.period.to == @fourth.period.from
    and @fourth.period.to == @whole.period.to
    and (every _, figures in series { figures is :flows(_) })
    and is_sound(@first, sums, series, may_estimate)
    and is_sound(@second, sums, series, may_estimate)
    and is_sound(@third, sums, series, may_estimate)
    and is_sound(@fourth, sums, series, may_estimate)
    and is_sound(@whole, sums, series, may_estimate)
}

// This is what `Plan.calculate` claims of its sheets.
pub spec fn is_sound(
  sheet: Sheet,
  sums: [Formula],
  series: Map<Metric, Series>,
  may_estimate: Bool,
) -> Bool {
  is_worked_out(sheet.entries, sums) and is_from(sheet, series, may_estimate)
}

// The part's amount, if it has one that's no estimate.
pub spec fn exactly(sheet: Sheet, part: Part) -> Int? {
  number = try sheet.number(part)
  if number.status == :estimated { none } else { number.amount }
}

pub spec fn Year.total_of_quarters(self, part: Part) -> Int? {
  (try exactly(@first, part))
    + (try exactly(@second, part))
    + (try exactly(@third, part))
    + (try exactly(@fourth, part))
}

pub spec fn Year.adds_up(self, part: Part) -> Bool {
  if @whole.entries.has(part) and @total_of_quarters(part) is some(total) {
    exactly(@whole, part) == total
  } else {
    true
  }
}

// If all four quarters have numbers that aren't estimates, the year has just their total.
pub proof fn quarters_add_up(
  year: Year,
  plan: Plan,
  all: Formulas,
  series: Map<Metric, Series>,
  may_estimate: Bool,
) {
  require all.list.has(plan.formula) and every sum in plan.sums { all.list.has(sum) }
  require year.is_of(plan.sums, series, may_estimate)
  claim year.adds_up(:sum(plan.formula.id))

  sums_add_up(year, all, series, may_estimate, all.list.size)
}

proof fn sums_add_up(
  year: Year,
  all: Formulas,
  series: Map<Metric, Series>,
  may_estimate: Bool,
  count: Int,
) {
  decreases count
  require year.is_of(all.list, series, may_estimate) and 0 <= count <= all.list.size
  claim every sum in all.list[..count] { year.adds_up(:sum(sum.id)) }

  if count > 0 {
    sums_add_up(year, all, series, may_estimate, count - 1)
    sum = all.list[count - 1]
    if year.whole.entries.has(:sum(sum.id)) and year.total_of_quarters(:sum(sum.id)) is not none {
      if sum.form is :sum(addends) {
        prove every addend in addends { year.adds_up(addend.part) } by {
          if addend.part is :item(metric) { item_adds_up(year, all, series, may_estimate, metric) }
        }

        // Ids are distinct, so all five sheets go by this one definition.
        has_total(year.first, all, count - 1, addends)
        has_total(year.second, all, count - 1, addends)
        has_total(year.third, all, count - 1, addends)
        has_total(year.fourth, all, count - 1, addends)
        has_total(year.whole, all, count - 1, addends)
        total_adds_up(year, :sum(sum.id), addends)
      }
    }
  }
}

proof fn item_adds_up(
  year: Year,
  all: Formulas,
  series: Map<Metric, Series>,
  may_estimate: Bool,
  metric: Metric,
) {
  require year.is_of(all.list, series, may_estimate)
  claim year.adds_up(:item(metric))

  item_is_implied(year.first, all, series, may_estimate, metric)
  item_is_implied(year.second, all, series, may_estimate, metric)
  item_is_implied(year.third, all, series, may_estimate, metric)
  item_is_implied(year.fourth, all, series, may_estimate, metric)
  item_is_implied(year.whole, all, series, may_estimate, metric)
}

proof fn item_is_implied(
  sheet: Sheet,
  all: Formulas,
  series: Map<Metric, Series>,
  may_estimate: Bool,
  metric: Metric,
) {
  require is_sound(sheet, all.list, series, may_estimate)
  claim if sheet.entries.has(:item(metric)) {
    series.get(metric) is some(figures)
      and if figures is :flows(flows) {
        exactly(sheet, :item(metric)) == flows.ledger.implies(sheet.period)
      }
  }
}

proof fn has_total(sheet: Sheet, all: Formulas, at: Int, addends: Addends) {
  require 0 <= at < all.list.size and all.list[at].form == :sum(addends)
  require is_worked_out(sheet.entries, all.list) and sheet.entries.has(:sum(all.list[at].id))
  claim sheets.is_total(sheet.number(:sum(all.list[at].id)), addends, sheet.entries)
}

proof fn total_adds_up(year: Year, sum: Part, addends: [Addend]) {
  require sheets.is_total(year.first.number(sum), addends, year.first.entries)
  require sheets.is_total(year.second.number(sum), addends, year.second.entries)
  require sheets.is_total(year.third.number(sum), addends, year.third.entries)
  require sheets.is_total(year.fourth.number(sum), addends, year.fourth.entries)
  require sheets.is_total(year.whole.number(sum), addends, year.whole.entries)
  require every addend in addends { year.adds_up(addend.part) }
  claim year.adds_up(sum)

  if year.total_of_quarters(sum) is not none { addends_add_up(year, addends) }
}

proof fn addends_add_up(year: Year, addends: [Addend]) {
  require every addend in addends {
    year.total_of_quarters(addend.part) is some(total) and exactly(year.whole, addend.part) == total
  }

  claim addends.sum(it => signed(year.whole.entries, it))
    == addends.sum(it => signed(year.first.entries, it))
      + addends.sum(it => signed(year.second.entries, it))
      + addends.sum(it => signed(year.third.entries, it))
      + addends.sum(it => signed(year.fourth.entries, it))

  if not addends.is_empty() { addends_add_up(year, addends[..addends.size - 1]) }
}
