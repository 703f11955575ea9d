// The analyst's own sums, ratios and growth, which she defines once for every company.
import ./metrics { Kind, Metric }
import ./quotients { Unit }

// A sum is known by its id, so that it can be renamed.
pub type Part = item(Metric) | sum(id: Int)

pub data Addend { part: Part, is_subtracted: Bool }
pub type Addends = List<Addend> where it.size >= 2

pub type Form = sum(Addends) | ratio(dividend: Part, divisor: Part, unit: Unit) | growth(Part)

pub data Formula { key id: Int, name: Text, form: Form }

pub fn Formula.parts(self) -> List<Part> {
  match @form {
    :sum(addends) => addends.map(addend => addend.part)
    :ratio(dividend, divisor, _) => [dividend, divisor]
    :growth(part) => [part]
  }
}

// Each sum comes before the formulas that use it, so they can be worked out from the top down.
pub type Formulas { pub readonly list: List<Formula> = [] }
  // So no formula uses itself, however indirectly, or a ratio, a growth or a sum that's gone.
  claim is_in_order(@list)
  claim every formula in @list { not is_mixed(formula, @list) }

spec fn is_in_order(list: [Formula]) -> Bool {
  every at, formula in list {
    (every above in list[..at] { above.id != formula.id })
      and (every part in formula.parts() { is_among(part, list[..at]) })
  }
}

fn is_among(part: Part, list: [Formula]) -> Bool {
  part is not :sum(_) or list.any(formula => part == :sum(formula.id) and formula.form is :sum(_))
}

fn is_mixed(formula: Formula, list: [Formula]) -> Bool {
  formula.form is :sum(addends)
    and addends.any(addend => kind_in(list, addend.part) != kind_in(list, addends[0].part))
}

// A sum is of the same kind as its first part.
fn kind_in(list: [Formula], part: Part) -> Kind {
  var first = part
  for formula in reverse list {
    if first == :sum(formula.id) and formula.form is :sum(addends) { first = addends[0].part }
  }

  match first {
    :item(metric) => metric.kind
    :sum(_) => panic("a sum comes before the formulas that use it")
  }
}

pub fn Formulas.new() -> Formulas { Formulas {} }

pub fn Formulas.get(self, id: Int) -> read Formula? { @list.first_where(it => it.id == id) }
pub fn Formulas.kind_of(self, part: Part) -> Kind { kind_in(@list, part) }

pub type Refusal =
  | blank_name
  | taken_name(Text)
  | mixed(sum: Text)
  | circular
  | in_use(sum: Text, users: List<Text>)
  | unknown_part

pub fn Refusal.text(self) -> Text {
  match self {
    :blank_name => "Name the formula."
    :taken_name(name) => "There's already a line item or a formula called “{name}”."
    :mixed(sum) => "“{sum}” would mix flows and balances, which can't be added or subtracted."
    :circular => "A formula can't use itself, even through another sum."
    :in_use(sum, users) => "“{sum}” is used by {users.map(name => "“{name}”").join(" and ")}, so it has to stay as a sum."
    :unknown_part => "Each part has to be a line item or a sum that's still here."
  }
}

// Adds the formula, or puts it in the place of the one with its id.
pub fn Formulas.put(edit self, formula: Formula) {
  if @list.has(formula) { return }
  var above = List<Formula>(), users = List<Formula>()
  var affected: List<Part> = [:sum(formula.id)]
  for other in @list {
    if other.id == formula.id { continue }
    if other.parts().any(part => affected.has(part)) {
      users.push(other)
      affected.push(:sum(other.id))
    } else {
      above.push(other)
    }
  }

  if formula.parts().any(part => affected.has(part)) { fail Refusal.circular }
  if formula.form is not :sum(_) { @check_unused(formula.id) }
  if not formula.parts().all(part => is_among(part, above)) { fail Refusal.unknown_part }
  list = above + [formula] + users
  if list.first_where(it => is_mixed(it, list)) is some(sum) { fail Refusal.mixed(sum.name) }
  @list = list
}

pub fn Formulas.remove(edit self, id: Int) {
  @check_unused(id)
  @list.retain(formula => formula.id != id)
}

fn Formulas.check_unused(self, id: Int) {
  users = @list.filter(formula => formula.parts().has(:sum(id)))
  if @get(id) is some(sum) and not users.is_empty() {
    fail Refusal.in_use(sum.name, users.map(user => user.name))
  }
}
