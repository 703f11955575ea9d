// The analyst's own sums, ratios and growth, which she defines once for every company.
import json { Json }

import ./metrics { Kind, Metric }
import ./quotients { Unit }

// A sum is known by its id, so that it can be renamed.
pub type Part = item(Metric) | sum(id: Int)

pub data Addend { part: Part, is_subtracted: Bool }
pub type Addends = List<Addend> where it.size >= 2

pub type Form = sum(Addends) | ratio(dividend: Part, divisor: Part, unit: Unit) | growth(Part)

pub data Formula { key id: Int, name: Text, form: Form }

pub fn Formula.parts(self) -> List<Part> {
  match @form {
    :sum(addends) => addends.map(addend => addend.part)
    :ratio(dividend, divisor, _) => [dividend, divisor]
    :growth(part) => [part]
  }
}

// The parts that are line items.
pub fn Formula.items(self) -> List<Metric> {
  @parts().filter_map(part => if part is :item(metric) { some(metric) } else { none })
}

// Each sum comes before the formulas that use it, so they can be worked out from the top down.
pub type Formulas { pub readonly list: List<Formula> = [] }
  // So no formula uses itself, however indirectly, or a ratio, a growth or a sum that's gone.
  // allow(slow-guard): each formula is entered by hand, so there are few.
  claim is_in_order(@list)
  // Each part of a sum is of the same kind as the sum.
  // allow(slow-guard): as above.
  claim every formula in @list { not is_mixed(formula, @list) }

pub Formulas is Json

spec fn is_in_order(list: [Formula]) -> Bool {
  every at, formula in list {
    (every above in list[..at] { above.id != formula.id })
      and (every part in formula.parts() { is_among(part, list[..at]) })
  }
}

fn is_among(part: Part, list: [Formula]) -> Bool {
  part is not :sum(_) or list.any(formula => part == :sum(formula.id) and formula.form is :sum(_))
}

fn is_mixed(formula: Formula, list: [Formula]) -> Bool {
  formula.form is :sum(addends)
    and addends.any(addend => kind_in(list, addend.part) != kind_in(list, :sum(formula.id)))
}

// A sum is of the same kind as its first part.
fn kind_in(list: [Formula], part: Part) -> Kind? {
  claim if part is :item(metric) { result == metric.kind }

  var first = part
  for formula in reverse list {
    if first == :sum(formula.id) and formula.form is :sum(addends) { first = addends[0].part }
  }

  if first is :item(metric) { metric.kind } else { none }
}

pub fn Formulas.new() -> Formulas { Formulas {} }

pub fn Formulas.get(self, id: Int) -> read Formula? { @list.first_where(it => it.id == id) }

pub fn Formulas.kind_of(self, part: Part) -> Kind {
  kind_in(@list, part) else panic("it's a line item or one of these sums")
}

pub fn Formulas.name_of(self, part: Part) -> Text {
  match part {
    :item(metric) => metric.name
    :sum(id) => (@get(id) else panic("a sum that's in use can't be deleted")).name
  }
}

// As in "Total debt − Cash".
pub fn Formulas.definition(self, form: Form) -> Text {
  match form {
    :sum(addends) => addends
      .map(it => "{if it.is_subtracted { "−" } else { "+" }} {@name_of(it.part)}")
      .join(" ")
      .trim_prefix("+ ")
    :ratio(dividend, divisor, unit) =>
      "{@name_of(dividend)} ÷ {@name_of(divisor)}, as a {unit.name}"
    :growth(part) => "Growth of {@name_of(part)} from a year earlier"
  }
}

pub type Refusal =
  | blank_name
  | taken_name(Text)
  | mixed(sum: Text)
  | circular
  | in_use(sum: Text, users: List<Text>)
  | unknown_part

pub fn Refusal.text(self) -> Text {
  match self {
    :blank_name => "Name the formula."
    :taken_name(name) => "There's already a line item or a formula called “{name}”."
    :mixed(sum) => "“{sum}” would mix flows and balances, which can't be added or subtracted."
    :circular => "A formula can't use itself, even through another sum."
    :in_use(sum, users) => "“{sum}” is used by {users.map(name => "“{name}”").join(" and ")}, so it can't be deleted, or made a ratio or growth."
    :unknown_part => "Each part has to be a line item or a sum that's still here."
  }
}

// Adds the formula, or puts it in the place of the one with its id.
pub fn Formulas.put(edit self, formula: Formula) {
  claim if fails { identical(self, old self) }
  claim if succeeds {
    every it: Formula {
      @list.has(it) == (it == formula or (it.id != formula.id and (old @list).has(it)))
    }
  }

  if @list.has(formula) { return }
  (above, users) = @split_at(formula.id)
  if formula.parts().any(part => is_affected(part, formula.id, users)) { fail Refusal.circular }
  if formula.form is not :sum(_) { @check_unused(formula.id) }
  if not formula.parts().all(part => is_among(part, above)) { fail Refusal.unknown_part }
  self = unmixed(above + [formula] + users)
}

// Returns the formulas that don't use the one with this id, and those that do, however indirectly.
fn Formulas.split_at(self, id: Int) -> (List<Formula>, List<Formula>) {
  claim is_split(result.0, result.1, @list, id)

  var above = List<Formula>(), users = List<Formula>()
  for at, other in @list {
    invariant is_split(above, users, @list[..at], id)

    if other.id == id { continue }
    if other.parts().any(part => is_affected(part, id, users)) {
      users.push(other)
    } else {
      above.push(other)
    }
  }

  (above, users)
}

// Between them they have all the others, and they'd be in order with a sum of this id between them.
spec fn is_split(above: [Formula], users: [Formula], list: [Formula], id: Int) -> Bool {
  (every it in above { it.id != id and list.has(it) })
    and (every it in users { it.id != id and list.has(it) })
    and (every it in list { it.id == id or above.has(it) or users.has(it) })
    and is_in_order(above)
    and every at, user in users {
      (every other in above { other.id != user.id })
        and (every other in users[..at] { other.id != user.id })
        and every part in user.parts() {
          part == :sum(id) or is_among(part, above) or is_among(part, users[..at])
        }
    }
}

fn is_affected(part: Part, id: Int, users: [Formula]) -> Bool {
  part == :sum(id) or users.any(user => part == :sum(user.id))
}

fn unmixed(take list: List<Formula>) -> Formulas {
  proved require is_in_order(list)

  if list.first_where(it => is_mixed(it, list)) is some(sum) { fail Refusal.mixed(sum.name) }
  Formulas { list }
}

pub fn Formulas.remove(edit self, id: Int) {
  claim if fails {
    identical(self, old self)
  } else {
    @list == (old @list).filter(it => it.id != id)
  }

  @check_unused(id)
  self = unmixed(@list.filter(formula => formula.id != id))
}

fn Formulas.check_unused(self, id: Int) {
  claim succeeds == every formula in @list { not formula.parts().has(:sum(id)) }

  users = @list.filter(formula => formula.parts().has(:sum(id)))
  if @get(id) is some(sum) and not users.is_empty() {
    fail Refusal.in_use(sum.name, users.map(user => user.name))
  }
}
