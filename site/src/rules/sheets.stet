// One company's numbers in one period, for the line items and the sums that a formula rests on.
// Each is worked out once, however many sums use it.
import ./amounts { Amount }
import ./formulas { Addend, Addends, Formula, Part }
import ./metrics { Kind, Metric }
import ./periods { Period }
import ./values { Status, Value }

pub data Number { amount: Amount, status: Status }

pub type Basis = item(Value?) | sum(Addends)

pub data Entry { name: Text, kind: Kind, number: Number?, basis: Basis }

// Each sum comes after its parts.
pub data Sheet { period: Period, entries: Map<Part, Entry> }

pub spec fn Sheet.number(self, part: Part) -> Number? { number_in(@entries, part) }

spec fn number_in(entries: Map<Part, Entry>, part: Part) -> Number? {
  (try entries.get(part)).number
}

// A line item has its own value's number, and a sum has what its parts' numbers give, as one of
// `sums` defines it.
pub spec fn is_worked_out(entries: Map<Part, Entry>, sums: [Formula]) -> Bool {
  every part, entry in entries {
    match (part, entry.basis) {
      (:item(_), :item(none)) => entry.number is none
      (:item(_), :item(some(value))) => entry.number
        == Number { amount: value.amount, status: value.status() }
      (:sum(id), :sum(addends)) => (any sum in sums { sum.id == id and sum.form == :sum(addends) })
        and is_total(entry.number, addends, entries)
      else => false
    }
  }
}

// A sum has a number just when every part has one. It's estimated if any part is, and never
// reported.
pub spec fn is_total(number: Number?, addends: [Addend], entries: Map<Part, Entry>) -> Bool {
  match number {
    none => any addend in addends {
      entries.has(addend.part) and number_in(entries, addend.part) is none
    }
    some(it) => (every addend in addends { number_in(entries, addend.part) is not none })
      and it.amount == addends.sum(addend => signed(entries, addend))
      and it.status != :reported
      and (it.status == :estimated)
        == any addend in addends { number_in(entries, addend.part)?.status == :estimated }
  }
}

pub spec fn signed(entries: Map<Part, Entry>, addend: Addend) -> Int {
  amount = number_in(entries, addend.part)?.amount else 0
  if addend.is_subtracted { -amount } else { amount }
}

// `sums` are in the order of `Formulas`, and `found` has each line item that they use.
pub fn Sheet.new(period: Period, found: Map<Metric, Value?>, sums: [Formula]) -> Sheet {
  claim result.period == period and is_worked_out(result.entries, sums)
  claim has_values(result.entries, found)

  var entries = Map<Part, Entry>()
  for metric, value in found {
    invariant is_worked_out(entries, sums) and has_values(entries, found)
    invariant every part, _ in entries { part is :item(_) }

    number = value.map(it => Number { amount: it.amount, status: it.status() })
    entries[:item(metric)] = Entry {
      name: metric.name,
      kind: metric.kind,
      number,
      basis: :item(value),
    }
  }

  for sum in sums {
    invariant is_worked_out(entries, sums) and has_values(entries, found)

    if entries.has(:sum(sum.id)) { panic("each sum is listed once") }
    :sum(addends) = sum.form else panic("a ratio or a growth is never a part")
    entry = Entry {
      name: sum.name,
      kind: entries[addends[0].part].kind,
      number: total(addends, entries),
      basis: :sum(addends),
    }

    entries[:sum(sum.id)] = entry
  }

  Sheet { period, entries }
}

spec fn has_values(entries: Map<Part, Entry>, found: Map<Metric, Value?>) -> Bool {
  every part, entry in entries {
    if part is :item(metric) {
      found.get(metric) is some(value) and entry.basis == :item(value)
    }
  }
}

fn total(addends: [Addend], entries: Map<Part, Entry>) -> Number? {
  claim is_total(result, addends, entries)

  var amount: Amount = 0, is_estimated = false
  for addend in addends {
    number = try entries[addend.part].number
    amount += if addend.is_subtracted { -number.amount } else { number.amount }
    if number.status == :estimated { is_estimated = true }
  }

  Number { amount, status: if is_estimated { :estimated } else { :derived } }
}

// A line item's own number, for a formula whose parts all have one.
pub fn Sheet.value(self, metric: Metric) -> Value {
  :item(some(value)) = @entries[:item(metric)].basis else panic("the formula would be empty too")
  value
}

pub fn Sheet.values(self) -> List<Value> {
  @entries.values().filter_map(entry => if entry.basis is :item(value) { value } else { none })
}
