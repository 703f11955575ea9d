// Lays out a formula's arithmetic, for the page and for the export.
import time

import ../rules/amounts { Scale, exact }
import ../rules/calculations { Calculation }
import ../rules/formulas { Addend, Part }
import ../rules/periods { Period }
import ../rules/sheets { Entry, Number, Sheet }
import ../rules/values { Status }
import ./working

// A part in one period. In an equation, it has the `sign` that's written before it.
pub data Operand { sign: Text, entry: Entry, period: Period }

fn operand(sheet: Sheet, part: Part, sign: Str = "") -> Operand {
  Operand { sign, entry: sheet.entries[part], period: sheet.period }
}

pub fn Operand.dates(self, year_end: time.Month) -> Text {
  working.period_name(@period, @entry.kind, year_end)
}

pub fn Operand.name(self, year_end: time.Month) -> Text { "{@entry.name}, {@dates(year_end)}" }

// The formula's own parts. Growth is the quotient of its two, less 1.
pub fn equation(found: Calculation) -> List<Operand> {
  match found.formula.form {
    :sum(addends) => added(found.now, addends)
    :ratio(dividend, divisor, _) => [
      operand(found.now, dividend),
      operand(found.now, divisor, sign: "÷"),
    ]
    :growth(part) => [
      operand(found.now, part),
      operand(found.earlier else panic("growth has two periods"), part, sign: "÷"),
    ]
  }
}

fn added(sheet: Sheet, addends: [Addend]) -> List<Operand> {
  List.filled_by(addends.size, at => {
    sign = if addends[at].is_subtracted { "−" } else if at > 0 { "+" } else { "" }
    operand(sheet, addends[at].part, sign: sign)
  })
}

// A part that the formula rests on, and its own parts if it's a sum.
pub data Step { part: Operand, operands: List<Operand> }

// Each part comes once, after the sums that use it.
pub fn steps(found: Calculation) -> List<Step> {
  found.sheets().flat_map(sheet => {
    var sums = List<Step>(), items = List<Step>()
    for part, entry in sheet.entries {
      if part == :sum(found.formula.id) { continue }
      match entry.basis {
        :sum(addends) =>
          sums.push(Step { part: operand(sheet, part), operands: added(sheet, addends) })
        :item(_) => items.push(Step { part: operand(sheet, part), operands: [] })
      }
    }

    sums.reversed() + items
  })
}

// Why a ratio or a growth isn't meaningful.
pub fn objection(found: Calculation) -> Text {
  name = if found.formula.form is :growth(_) { "the earlier number" } else { "the divisor" }
  "{name} is {if number_of(equation(found)[1]).amount == 0 { "zero" } else { "negative" }}"
}

// For a formula whose parts all have numbers.
pub fn arithmetic(found: Calculation, year_end: time.Month, scale: Scale) -> Text {
  less_one = if found.formula.form is :growth(_) { " − 1" } else { "" }
  ending = match found.outcome {
    :number(quantity, status) => "{equals(status)} {quantity.full(scale)}"
    else => "is not meaningful, since {objection(found)}"
  }

  parts =
    steps(found).map(step => " {step.part.name(year_end)}: {step_text(step, year_end, scale)}.")
  "{operands_text(equation(found), year_end, scale)}{less_one} {ending}.{parts.join("")}"
}

fn step_text(step: Step, year_end: time.Month, scale: Scale) -> Text {
  if step.part.entry.basis is :item(some(value)) {
    return working.arithmetic(value, step.part.period, year_end, scale)
  }

  total = number_of(step.part)
  "{operands_text(step.operands, year_end, scale)} {equals(total.status)} {exact(total.amount, scale)}"
}

fn operands_text(operands: [Operand], year_end: time.Month, scale: Scale) -> Text {
  parts = operands.map(it => {
    number = number_of(it)
    "{it.sign} {exact(number.amount, scale)} ({it.name(year_end)}, {number.status.name})"
  })

  parts.join(" ").trim()
}

fn equals(status: Status) -> Str {
  if status == :estimated { "≈" } else { "=" }
}

fn number_of(part: Operand) -> Number {
  part.entry.number else panic("the formula would be empty too")
}
