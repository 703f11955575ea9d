import ../rules/figures { Balance, Figure, Precision, Source }
import ../rules/formulas { Addend, Formula, Part }
import ../rules/metrics
import ../rules/periods { Period }

pub fn source(recency: Int) -> Source {
  Source {
    filing: "Filing {recency}",
    recency,
    row: "",
    column: "",
    printed: "",
    scale: :units,
    precision: 1,
  }
}

// Months count from the start of 2025, so 0 to 3 is its first quarter.
pub fn month(count: Int) -> Int { periods.month_of(2024, 12) + count }
pub fn span(from: Int, to: Int) -> Period { Period { from: month(from), to: month(to) } }

pub fn figure(
  from: Int,
  to: Int,
  amount: Int,
  recency: Int = 0,
  precision: Precision = 1,
) -> Figure {
  Figure { period: span(from, to), amount, source: Source { ..source(recency), precision } }
}

pub fn balance(at: Int, amount: Int, recency: Int = 0) -> Balance {
  Balance { at: month(at), amount, source: source(recency) }
}

pub fn item(name: Str) -> Part {
  :item(metrics.guess(name) else panic("it's a standard name"))
}

// The first part less all the others.
pub fn sum_of(id: Int, parts: [Part]) -> Formula {
  addends = List.filled_by(parts.size, at => Addend { part: parts[at], is_subtracted: at > 0 })
  Formula { id, name: "Sum {id}", form: :sum(addends) }
}
