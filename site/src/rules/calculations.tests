import ../helpers/builders { balance, figure, item, span, sum_of }
import ./reconcile { Flows }

// Revenue is known by the quarter, EBIT only for the first half, and Capex not at all.
fn series_of(metric: Metric) -> Series {
  match metric.name {
    "Revenue" =>
      :flows(Flows([figure(-12, -9, 80), figure(-9, -6, 0), figure(0, 3, 100), figure(3, 6, 120)]))
    "Operating income" => :flows(Flows([figure(0, 6, -40, recency: 1)]))
    "Cash" => :balances([balance(-9, 40), balance(3, 30)])
    else => :flows(Flows([]))
  }
}

// Works out the last of the formulas.
fn last_of(defined: [Formula], period: Period, may_estimate: Bool = false) -> Calculation {
  var all = Formulas()
  for formula in defined { all.put(formula) }
  plan = Plan(defined[defined.size - 1], all)
  plan.calculate(Map.of(plan.items, it => (it, series_of(it))), period, may_estimate)
}

fn written(form: formulas.Form, period: Period, may_estimate: Bool = false) -> Text {
  match last_of([Formula { id: 1, name: "", form }], period, may_estimate: may_estimate).outcome {
    :undetermined => "—"
    :meaningless => "n.m."
    :no_total => panic("only a cell of the Total column has that")
    :number(:money(amount), status) => "{amount} {status.letter}"
    :number(:quotient(quotient), status) => "{quotient.full()} {status.letter}"
  }
}

test "a sum is estimated if any part is, and a missing part is never zero" {
  costs = sum_of(1, [item("Revenue"), item("EBIT")]).form
  expect written(costs, span(0, 6), may_estimate: each(false, true)) == "260 D"
  expect written(costs, span(0, 3)) == "—"
  expect written(costs, span(0, 3), may_estimate: true) == "120 E"
  expect written(sum_of(1, [item("Revenue"), item("Capex")]).form, span(0, 3), may_estimate: true)
    == "—"
}

test "a ratio needs both parts, and then a divisor above zero" {
  expect written(:ratio(item("EBIT"), item("Revenue"), :percentage), span(0, 6)) == "−18.1818% D"
  expect written(:ratio(item("Revenue"), item("EBIT"), :multiple), span(0, 6)) == "n.m."
  expect written(:ratio(item("Capex"), item("EBIT"), :multiple), span(0, 6)) == "—"
}

test "growth is from the same period or date a year earlier" {
  expect written(:growth(item("Revenue")), span(0, 3)) == "25% D"
  expect written(:growth(item("Revenue")), span(3, 6), may_estimate: each(false, true)) == "n.m."
  expect written(:growth(item("Revenue")), span(-12, -9)) == "—"
  expect written(:growth(item("Cash")), span(each(0, -9), 3)) == "−25% D"
}

test "a sum that's used many times is worked out once, and so cited once" {
  var defined: List<Formula> = [sum_of(1, [item("Revenue"), item("EBIT")])]
  for id in 2..=60 {
    addend = formulas.Addend { part: :sum(id - 1), is_subtracted: false }
    defined.push(Formula { id, name: "", form: :sum([addend, addend]) })
  }

  found = last_of(defined, span(0, 6))
  expect found.outcome == :number(:money(i128(260) * 2.pow(59)), :derived)
  expect found.now.entries.size == 62
    and found.sources() == [builders.source(0), builders.source(1)]
}
