// The working behind the selected number: its arithmetic, a check on that, and its sources.
import time

import ../rules/amounts { exact }
import ../rules/values { Series, Value }
import ../saved
import ../shown
import ../work/comparison { Cell, Options }
import ../work/working { CrossCheck }
import ./labels { Label, Swatch }
import ./sums { Sum }

pub view Inspector() {
  (line, cell) = shown.selection else return
  company = saved.work.company(line.company_id) else return
  series = company.series(shown.metric)
  :item(found) = cell.content else return

  <aside id="working" class="stack" aria-label="Working">
    <hgroup>
      <h3><Swatch company_id={line.company_id}/>{line.profile.name}</h3>
      <p>"{shown.metric.name} · {cell.dates(shown.metric.kind)}"</p>
    </hgroup>
    match found {
      some(value) => {
        <p class="headline" aria-live="polite">
          <strong>"{exact(value.amount, shown.options.scale)} "</strong>
          <span class="muted">"{line.profile.currency} {shown.options.scale.name} "</span>
          <Label status={value.status()}/>
        </p>
        <Working value={value} cell={cell} series={series} year_end={line.profile.year_end}/>
      }
      none => <Gap cell={cell} series={series} year_end={line.profile.year_end}/>
    }
  </aside>
}

view Working(value: Value, cell: Cell, series: Series, year_end: time.Month) {
  <p class="muted">{explanation(value)}</p>
  <Sum value={value} period={cell.period} year_end={year_end}/>
  for index, note in cell.notes key index {
    <p class="note" class.caution={note.is_caution}>{note.text}</p>
  }
  if series is :flows(flows)
      and value.basis is :sum(terms)
      and working.cross_check(flows.ledger, cell.period, terms) is some(found) {
    <AddsUp found={found} cell={cell} year_end={year_end}/>
  }
  <div>
    <h4>"Sources"</h4>
    <ul class="sources">
      for index, source in value.sources() key index {
        <li>"{source.filing} " <small>{working.place(source)}</small></li>
      }
    </ul>
  </div>
}

fn explanation(value: Value) -> Str {
  match value.basis {
    :figure(_) => "The company printed this figure for just these months."
    :balance(_) => "The company printed this balance for this date."
    :sum(_) => "This follows exactly from printed figures."
    :shares(_) => "This spreads what's known evenly over its months, and so ignores the seasons."
    :between(_, _) => "This is on a straight line between the two nearest balances."
  }
}

view AddsUp(found: CrossCheck, cell: Cell, year_end: time.Month) {
  <div>
    <h4>"Adds up to {exact(found.total, shown.options.scale)} for {found.whole.name(year_end)}"</h4>
    <ul class="parts">
      for (period, amount) in found.parts key period.to {
        <li class="derived" class.current={period == cell.period}>
          <small>"{period.name(year_end)} "</small>
          {exact(amount, shown.options.scale)}
        </li>
      }
    </ul>
  </div>
}

view Gap(cell: Cell, series: Series, year_end: time.Month) {
  <p class="headline"><strong class="muted">"Not determined"</strong></p>
  <p>
    if shown.options.alignment == :calendar and year_end % 3 != 0 {
      "This company's quarters don't end with the calendar's."
    } else if series is :balances(_) {
      "No filing here has this balance at this date."
    } else {
      "No sum or difference of the printed figures gives just these months."
    }
  </p>
  if series.value(cell.period, true) is none {
    <p class="muted">
      "The figures don't reach far enough for an estimate either. Add a filing that covers this date."
    </p>
  } else {
    <button on.click={shown.set_options(Options { ..shown.options, may_estimate: true })}>
      "Switch on estimating"
    </button>
  }
}
