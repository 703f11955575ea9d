// One company's numbers in one period, for the line items and the sums that a formula rests on.
// Each is worked out once, however many sums use it.
import ./amounts { Amount }
import ./formulas { Addend, Addends, Formula, Part }
import ./metrics { Kind, Metric }
import ./periods { Period }
import ./values { Status, Value }

pub data Number { amount: Amount, status: Status }

pub type Basis = item(Value?) | sum(Addends)

pub data Entry { name: Text, kind: Kind, number: Number?, basis: Basis }

// Each sum comes after its parts.
pub data Sheet { period: Period, entries: Map<Part, Entry> }

// `sums` are in the order of `Formulas`, and `found` has each line item that they use.
pub fn Sheet.new(period: Period, found: Map<Metric, Value?>, sums: [Formula]) -> Sheet {
  var entries = Map<Part, Entry>()
  for metric, value in found {
    number = value.map(it => Number { amount: it.amount, status: it.status() })
    entries[:item(metric)] = Entry {
      name: metric.name,
      kind: metric.kind,
      number,
      basis: :item(value),
    }
  }

  for sum in sums {
    :sum(addends) = sum.form else panic("a ratio or a growth is never a part")
    entry = Entry {
      name: sum.name,
      kind: entries[addends[0].part].kind,
      number: total(addends, entries),
      basis: :sum(addends),
    }

    entries[:sum(sum.id)] = entry
  }

  Sheet { period, entries }
}

fn total(addends: [Addend], entries: Map<Part, Entry>) -> Number? {
  var amount: Amount = 0, is_estimated = false
  for addend in addends {
    number = try entries[addend.part].number
    amount += if addend.is_subtracted { -number.amount } else { number.amount }
    if number.status == :estimated { is_estimated = true }
  }

  Number { amount, status: if is_estimated { :estimated } else { :derived } }
}

// A line item's own number, for a formula whose parts all have one.
pub fn Sheet.value(self, metric: Metric) -> Value {
  :item(some(value)) = @entries[:item(metric)].basis else panic("the formula would be empty too")
  value
}

pub fn Sheet.values(self) -> List<Value> {
  @entries.values().filter_map(entry => if entry.basis is :item(value) { value } else { none })
}
