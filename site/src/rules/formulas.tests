import ../helpers/builders { item, sum_of }

fn refusal(edit formulas: Formulas, formula: Formula) -> Refusal? {
  before = copy formulas
  formulas.put(formula) catch e {
    expect formulas == before
    return e
  }

  none
}

// 1 is a sum of flows, 2 uses that, and 3 is a ratio that uses 2.
fn chain() -> Formulas {
  var formulas = Formulas()
  formulas.put(sum_of(1, [item("Revenue"), item("EBIT")]))
  formulas.put(sum_of(2, [:sum(1), item("Capex")]))
  formulas.put(Formula { id: 3, name: "Ratio", form: :ratio(:sum(2), item("Cash"), :multiple) })
  formulas
}

test "a sum can't mix flows and balances, or make another sum do so" {
  var formulas = chain()
  expect refusal(edit formulas, sum_of(4, [:sum(2), item("Cash")])) == :mixed("Sum 4")
  expect refusal(edit formulas, sum_of(1, [item("Debt"), item("Cash")])) == :mixed("Sum 2")
}

test "a sum may change its kind, and one that's made only of it follows" {
  var formulas = chain()
  formulas.put(sum_of(2, [:sum(1), :sum(1)]))
  formulas.put(sum_of(1, [item("Debt"), item("Cash")]))
  expect formulas.kind_of(:sum(2)) == :balance
}

test "a formula can't use itself, however indirectly" {
  var formulas = chain()
  formulas.put(sum_of(4, [:sum(2), item("Revenue")]))
  expect refusal(edit formulas, sum_of(1, [item("Revenue"), :sum(each(1, 2, 4))])) == :circular
}

test "a sum may come to use one that was added after it" {
  var formulas = chain()
  formulas.put(sum_of(4, [item("Revenue"), item("EBIT")]))
  formulas.put(sum_of(1, [:sum(4), item("EBIT")]))
  expect formulas.list.map(it => it.id) == [4, 1, 2, 3]
}

test "a part can't be a ratio, or a sum that's gone" {
  var formulas = chain()
  expect refusal(edit formulas, sum_of(4, [item("Revenue"), :sum(each(3, 9))])) == :unknown_part
}

test "a sum that's in use can't be deleted, or made a ratio or growth" {
  var formulas = chain()
  form: Form = each(Form.growth(item("Cash")), :ratio(item("Debt"), item("Cash"), :multiple))
  expect refusal(edit formulas, Formula { id: 2, name: "New", form }) == :in_use("Sum 2", ["Ratio"])
  expect formulas.remove(1) fails Refusal.in_use(_, _)
  expect formulas == chain()
  for id in [3, 2, 1] { formulas.remove(id) }
  expect formulas.list.is_empty()
}

type Id = Int where 1 <= it <= 4
type Drawn = flow | balance | sum(Id)
type Step = sum(Id, Drawn, Drawn) | growth(Id, Drawn) | remove(Id)

fn Drawn.part(self) -> Part {
  match self {
    :flow => item("Revenue")
    :balance => item("Cash")
    :sum(id) => :sum(id)
  }
}

// The kinds of all the line items under a part. It's none if that goes round in a circle, or comes
// to anything but a line item or a sum.
fn kinds_under(part: Part, all: Map<Int, Formula>, depth: Int = 0) -> List<Kind>? {
  if depth > all.size { return none }
  match part {
    :item(metric) => [metric.kind]
    :sum(id) => {
      :sum(addends) = (try all.get(id)).form else return none
      var kinds = List<Kind>()
      for addend in addends { kinds += try kinds_under(addend.part, all, depth: depth + 1) }
      kinds
    }
  }
}

fn is_allowed(all: Map<Int, Formula>) -> Bool {
  all.all((id, formula) => match formula.form {
    :sum(_) => kinds_under(:sum(id), all) is some(kinds) and Set.of(kinds).size == 1
    else => formula.parts().all(part => kinds_under(part, all) is not none)
  })
}

test "a change is refused just when the formulas that it would leave aren't allowed" (
  steps: List<Step>,
) {
  var formulas = chain()
  for step in steps {
    before = Map.of(formulas.list, it => (it.id, it))
    var wanted = copy before
    (id, formula): (Int, Formula?) = match step {
      :sum(id, first, second) => (id, sum_of(id, [first.part(), second.part()]))
      :growth(id, part) => (id, Formula { id, name: "Growth", form: :growth(part.part()) })
      :remove(id) => (id, none)
    }

    if formula is some(put) {
      wanted[id] = put
      _ = refusal(edit formulas, put)
    } else {
      _ = wanted.swap_remove(id)
      formulas.remove(id) catch _ {}
    }

    expect Map.of(formulas.list, it => (it.id, it))
      == if is_allowed(wanted) { wanted } else { before }
  }
}
