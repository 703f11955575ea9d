// The working behind the selected number: its arithmetic, a check on that, and its sources.
import time

import ../rules/amounts { exact }
import ../rules/calculations { Calculation }
import ../rules/outcomes { Outcome }
import ../rules/values { Series, Value }
import ../saved
import ../shown
import ../work/comparison { Cell, Line, Options }
import ../work/formula_working
import ../work/working { CrossCheck }
import ../work/workspace { Company }
import ./labels { Label, Swatch }
import ./sums { Equation, Sum }

pub view Inspector() {
  (line, cell) = shown.selection else return
  company = saved.work.company(line.company_id) else return
  year_end = line.profile.year_end
  is_total = cell.column is :total(_, _)
  name = "{shown.subject.name()}{if is_total { " · Total" } else { "" }}"

  <aside id="working" class="stack" aria-label="Working">
    <hgroup>
      <h3><Swatch company_id={line.company_id}/>{line.profile.name}</h3>
      <p>"{name} · {cell.dates(shown.subject.kind())}"</p>
    </hgroup>
    <Headline line={line} outcome={cell.outcome()}/>
    if is_total and cell.outcome() == :undetermined { <EmptyQuarters line={line}/> }
    match cell.content {
      :item(found) => {
        :item(metric) = shown.subject else return
        series = company.series(metric)
        match found {
          some(value) => <Working value={value} cell={cell} series={series} year_end={year_end}/>
          none => <Gap cell={cell} series={series} year_end={year_end}/>
        }
      }
      :formula(found) => if found.outcome == :undetermined {
        <FormulaGap found={found} cell={cell} company={company}/>
      } else {
        <FormulaWorking found={found} cell={cell} line={line}/>
      }
      :no_total => <NoTotal/>
    }
  </aside>
}

view Headline(line: Line, outcome: Outcome) {
  match outcome {
    :number(quantity, status) => <p class="headline" aria-live="polite">
      <strong>"{quantity.full(shown.options.scale)} "</strong>
      <span class="muted">
        if quantity is :money(_) { "{line.profile.currency} {shown.options.scale.name} " }
      </span>
      <Label status={status}/>
    </p>
    :meaningless => <p class="headline"><strong class="muted">"Not meaningful"</strong></p>
    :no_total => <p class="headline"><strong class="muted">"No total"</strong></p>
    :undetermined => <p class="headline"><strong class="muted">"Not determined"</strong></p>
  }
}

view Working(value: Value, cell: Cell, series: Series, year_end: time.Month) {
  <p class="muted">{explanation(value)}</p>
  <Sum value={value} period={cell.period} year_end={year_end}/>
  <Notes cell={cell}/>
  if series is :flows(flows)
      and value.basis is :sum(terms)
      and working.cross_check(flows.ledger, cell.period, terms) is some(found) {
    <AddsUp found={found} cell={cell} year_end={year_end}/>
  }
  <Sources cell={cell}/>
}

view FormulaWorking(found: Calculation, cell: Cell, line: Line) {
  (year_end, scale) = (line.profile.year_end, shown.options.scale)

  if shown.subject.unit() is not none {
    <p class="muted">
      if found.outcome == :meaningless {
        "There's no number, since {formula_working.objection(found)}. "
      }
      "Amounts are in {line.money_unit(scale)}."
    </p>
  }
  <Equation
    operands={formula_working.equation(found)}
    is_growth={found.formula.form is :growth(_)}
    name={found.formula.name}
    outcome={found.outcome}
    year_end={year_end}
  />
  <Notes cell={cell}/>
  for index, step in formula_working.steps(found) key index {
    (part, entry) = (step.part, step.part.entry)
    number = entry.number else continue
    <div class="step">
      <h4>
        "{part.name(year_end)}: {exact(number.amount, scale)} " <Label status={number.status}/>
      </h4>
      if entry.basis is :item(some(value)) {
        if number.status != :derived { <small>{explanation(value)}</small> }
        <Sum value={value} period={part.period} year_end={year_end}/>
      } else {
        <Equation
          operands={step.operands}
          name={entry.name}
          outcome={:number(:money(number.amount), number.status)}
          year_end={year_end}
        />
      }
    </div>
  }
  <Sources cell={cell}/>
}

view Notes(cell: Cell) {
  for index, note in cell.notes key index {
    <p class="note" class.caution={note.is_caution}>{note.text}</p>
  }
}

view Sources(cell: Cell) {
  <div>
    <h4>"Sources"</h4>
    <ul class="sources">
      for index, source in cell.sources() key index {
        <li>"{source.filing} " <small>{working.place(source)}</small></li>
      }
    </ul>
  </div>
}

fn explanation(value: Value) -> Str {
  match value.basis {
    :figure(_) => "The company printed this figure for just these months."
    :balance(_) => "The company printed this balance for this date."
    :sum(_) => "This follows exactly from printed figures."
    :shares(_) => "This spreads what's known evenly over its months, and so ignores the seasons."
    :between(_, _) => "This is on a straight line between the two nearest balances."
  }
}

view AddsUp(found: CrossCheck, cell: Cell, year_end: time.Month) {
  <div>
    <h4>"Adds up to {exact(found.total, shown.options.scale)} for {found.whole.name(year_end)}"</h4>
    <ul class="parts">
      for (period, amount) in found.parts key period.to {
        <li class="derived" class.current={period == cell.period}>
          <small>"{period.name(year_end)} "</small>
          {exact(amount, shown.options.scale)}
        </li>
      }
    </ul>
  </div>
}

view NoTotal() {
  <p>
    match shown.subject {
      :formula(plan)
        if plan.formula.form is :ratio(
          _, _, _,
        ) => "A ratio is never added up across periods, since the sum would mean nothing."
      :formula(plan)
        if plan.formula.form is :growth(
          _
        ) => "Growth is never added up across periods, since the sum would mean nothing."
      else => "A balance stands at a date, so it's never added up across periods."
    }
  </p>
}

view EmptyQuarters(line: Line) {
  empty = line.quarter_cells().filter(cell => cell.outcome() == :undetermined)
  names = empty.map(cell => cell.column.name()).join(", ")

  <p>"An empty quarter is never taken for zero, and this row has no number for {names}."</p>
}

view Gap(cell: Cell, series: Series, year_end: time.Month) {
  <p>
    if shown.options.alignment == :calendar and year_end % 3 != 0 {
      "This company's quarters don't end with the calendar's."
    } else if series is :balances(_) {
      "No filing here has this balance at this date."
    } else {
      "No sum or difference of the printed figures gives just these months."
    }
  </p>
  <EstimateOffer is_in_reach={series.value(cell.period, true) is not none}/>
}

view FormulaGap(found: Calculation, cell: Cell, company: Company) {
  empty = formula_working.steps(found).filter(step => step.part.entry.basis is :item(none))
  estimated =
    shown.subject.line(company, [cell.column], Options { ..shown.options, may_estimate: true })

  <p>"A missing part is never taken for zero, and there's no number for:"</p>
  <ul class="missing">
    for index, step in empty key index { <li>{step.part.name(company.profile.year_end)}</li> }
  </ul>
  <EstimateOffer is_in_reach={estimated.cells[0].outcome() != :undetermined}/>
}

view EstimateOffer(is_in_reach: Bool) {
  if not is_in_reach {
    <p class="muted">
      "The figures don't reach far enough for an estimate either. Add a filing that covers this date."
    </p>
  } else {
    <button on.click={shown.set_options(Options { ..shown.options, may_estimate: true })}>
      "Switch on estimating"
    </button>
  }
}
