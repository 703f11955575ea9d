// Draws a sum as a person would write it, with a bar under each line for the months that it covers.
import time

import ../rules/amounts { Amount }
import ../rules/estimates { Share }
import ../rules/figures { Term }
import ../rules/outcomes { Outcome }
import ../rules/periods { Period, month_text }
import ../rules/values { Value }
import ../shown
import ../work/formula_working { Operand }
import ../work/working
import ./labels { Letter }

table Role   | sign: Str {
  first      | ""
  added      | "+"
  subtracted | "−"
  subtotal   | "→"
  result     | "="
  estimate   | "≈"
}

// The months that all the bars of one sum are drawn against.
data Axis { extent: Period, year_end: time.Month }

pub view Sum(value: Value, period: Period, year_end: time.Month) {
  spans = value.terms().map(term => term.figure.period)
  from = min(period.from, spans.map(it => it.from).min() else period.from)
  to = max(period.to, spans.map(it => it.to).max() else period.to)
  axis = Axis { extent: Period { from, to }, year_end }

  <ol class="sum {value.status().name}">
    match value.basis {
      :figure(_) | :balance(_) => {}
      :sum(terms) => {
        <Terms terms={terms} axis={axis}/>
        <PeriodStep role={:result} period={period} amount={value.amount} axis={axis}/>
      }
      :shares(estimate) => {
        for (part, share) in estimate.earlier key part.to {
          <ShareSteps share={share} axis={axis}/>
          <PeriodStep role={:estimate} period={part} amount={share.amount} axis={axis}/>
        }
        for index, share in estimate.shares key index { <ShareSteps share={share} axis={axis}/> }
        <PeriodStep role={:estimate} period={period} amount={value.amount} axis={axis}/>
      }
      :between(earlier, later) => {
        <Step role={:first} name="End of {month_text(earlier.at)}" amount={earlier.amount}/>
        <Step role={:first} name="End of {month_text(later.at)}" amount={later.amount}/>
        <Step
          role={:estimate}
          name="{period.to - earlier.at} of {later.at - earlier.at} months along"
          amount={value.amount}
        />
      }
    }
  </ol>
}

// A formula, or one of its sums, with each part's number and label.
pub view Equation(
  operands: [Operand],
  is_growth: Bool = false,
  name: Str,
  outcome: Outcome,
  year_end: time.Month,
) {
  <ol class="sum">
    for index, operand in operands key index {
      number = operand.entry.number else continue
      <li>
        <span class="sign">"{operand.sign} "</span>
        <span>"{operand.entry.name} " <small>"{operand.dates(year_end)} "</small></span>
        <span class="number">
          "{amounts.exact(number.amount, shown.options.scale)} " <Letter status={number.status}/>
        </span>
      </li>
    }
    if is_growth {
      <li><span class="sign">"− "</span><span></span><span class="number">"1"</span></li>
    }
    if outcome is :number(quantity, status) {
      role: Role = if status == :estimated { :estimate } else { :result }
      <li class={role.name}>
        <span class="sign">"{role.sign} "</span>
        <span>"{name} "</span>
        <span class="number">
          "{quantity.full(shown.options.scale)} " <Letter status={status}/>
        </span>
      </li>
    }
  </ol>
}

view ShareSteps(share: Share, axis: Axis) {
  total = share.pool.months.size
  name = if share.month_count == total {
    "All of that"
  } else {
    "{share.month_count} of its {total} months"
  }

  <Terms terms={share.pool.terms} axis={axis}/>
  for index, carried in share.pool.carried key index {
    role: Role = if carried.is_subtracted { :subtracted } else { :added }
    <PeriodStep
      role={role}
      period={carried.period}
      amount={carried.amount}
      axis={axis}
      is_carried={true}
    />
  }
  <Step role={:subtotal} name={name} amount={share.amount}/>
}

view Terms(terms: [Term], axis: Axis) {
  for index, term in working.in_order(terms) key index {
    role: Role = if term.is_subtracted { :subtracted } else if index == 0 { :first } else { :added }
    <PeriodStep role={role} period={term.figure.period} amount={term.figure.amount} axis={axis}/>
  }
}

view PeriodStep(role: Role, period: Period, amount: Amount, axis: Axis, is_carried: Bool = false) {
  month_width = 100.0 / F64(axis.extent.months())
  dates = if period.fiscal_name(axis.year_end) is none { "" } else { period.text() }
  name = "{period.name(axis.year_end)}{if is_carried { ", estimated" } else { "" }}"

  <Step role={role} name={name} dates={dates} amount={amount}>
    <span class="track">
      <span
        class="bar"
        style.margin-inline-start="{F64(period.from - axis.extent.from) * month_width}%"
        style.width="{F64(period.months()) * month_width}%"
      ></span>
    </span>
  </Step>
}

view Step(role: Role, name: Str, dates: Str = "", amount: Amount, children: view()) {
  <li class={role.name}>
    <span class="sign">"{role.sign} "</span>
    <span>"{name} " <small>"{dates} "</small></span>
    <span class="number">{amounts.exact(amount, shown.options.scale)}</span>
    children()
  </li>
}
