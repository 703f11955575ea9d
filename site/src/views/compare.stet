// The main screen: the choice of line item, the options, and the comparison that they give.
import icons { Icon }

import ../rules/amounts { Scale }
import ../rules/values { Status }
import ../shown
import ../work/comparison { Alignment, Options, Span }
import ../work/formula_draft { FormulaDraft }
import ./chart { Chart }
import ./formula_editor { Definition, FormulaEditor }
import ./grid { Grid }
import ./inspector { Inspector }
import ./labels { Letter }

// The formula that's open in its dialog, as it was when it was opened.
var opened: FormulaDraft? = none

pub view Compare() {
  <div class="compare">
    <section class="stack" aria-label="Comparison">
      <MetricChoice/>
      <Heading/>
      <Grid/>
      <Legend/>
    </section>
    <Inspector/>
    <section class="stack" aria-label="Chart and restatements">
      <Chart/>
      <Disagreements/>
    </section>
  </div>
  if @opened is some(start) { <FormulaEditor start={start} on.close={@opened = none}/> }
}

view MetricChoice() {
  <div class="row metrics" role="group" aria-label="Line item">
    for subject in shown.subjects key subject.key() {
      <button aria-pressed={subject == shown.subject} on.click={shown.choose_subject(subject)}>
        {subject.name()}
      </button>
    }
    <button class="ghost" on.click={@opened = FormulaDraft {}}>
      <Icon name={icons.plus}/>"Add a formula"
    </button>
  </div>
}

view Heading() {
  currencies = Set.of(shown.lines.map(line => line.profile.currency)).keys()
  currency = if currencies is [only] and only != "" { "{only} " } else { "" }
  unit: Text = match shown.subject.unit() {
    none => "in {currency}{shown.options.scale.name}"
    some(it) => "as a {it.name}"
  }

  <header class="row">
    <h2>"{shown.subject.name()} " <small>{unit}</small></h2>
    <Controls/>
  </header>
  if shown.subject is :formula(plan) {
    <Definition formula={plan.formula} on.edit={@opened = FormulaDraft.of(plan.formula)}/>
  }
  if shown.subject.unit() is none and currencies.count(code => code != "") > 1 {
    <p class="alert warning">
      "These companies report in different currencies, which aren't converted."
    </p>
  }
  if shown.subject.is_always_trailing() {
    <p class="muted">
      "This always uses the trailing twelve months, and the balance at their end."
    </p>
  } else if shown.subject.kind() == :balance {
    what = if shown.subject.unit() is none { "is a balance" } else { "comes from balances" }
    <p class="muted">
      "This {what} at each quarter's end, so it's never added up over twelve months."
    </p>
  }
}

view Controls() {
  <div class="row end controls">
    if shown.subject.kind() == :flow and not shown.subject.is_always_trailing() {
      <div class="segmented" role="group" aria-label="Period">
        for span in Span.all {
          <button
            aria-pressed={span == shown.options.span}
            on.click={shown.set_options(Options { ..shown.options, span })}
          >
            {span.label}
          </button>
        }
      </div>
    }
    <label>
      <input
        type="checkbox"
        role="switch"
        checked={shown.options.may_estimate}
        on.change={shown.set_options(Options { ..shown.options, may_estimate: checked })}
      />
      "Estimate gaps"
    </label>
    <select
      aria-label="Show in"
      value={shown.options.scale}
      on.change={shown.set_options(Options { ..shown.options, scale: value })}
    >
      for scale in Scale.all { <option value={scale.name}>"In {scale.name}"</option> }
    </select>
  </div>
}

view Legend() {
  <div class="row legend">
    for status in Status.all { <span><Letter status={status}/>{status.label}</span> }
    <span>"— Not determined"</span>
    if shown.subject.unit() is not none { <span>"n.m. Not meaningful"</span> }
    <div class="row end controls">
      if shown.lines.any(line => line.profile.year_end % 3 != 0) {
        <select
          aria-label="Quarters that are off the calendar"
          value={shown.options.alignment}
          on.change={shown.set_options(Options { ..shown.options, alignment: value })}
        >
          for alignment in Alignment.all {
            <option value={alignment.name}>{alignment.label}</option>
          }
        </select>
      }
      if shown.has_earlier or shown.has_later { <Pager/> }
    </div>
  </div>
}

view Pager() {
  <div class="pager">
    <button class="ghost" disabled={not shown.has_earlier} on.click={shown.show_earlier()}>
      <Icon name={icons.chevron_left}/>"Earlier"
    </button>
    <button class="ghost" disabled={not shown.has_later} on.click={shown.show_later()}>
      "Later" <Icon name={icons.chevron_right}/>
    </button>
  </div>
}

view Disagreements() {
  count = shown.lines.sum(line => line.changes.size)

  if count == 0 { return }
  <details class="changes">
    <summary>"{count.with_noun("printed figure", "printed figures")} gave way to others"</summary>
    <ul class="list">
      for line in shown.lines {
        for index, change in line.changes key index {
          <li>
            <div>"{line.profile.name} " <small>{change.text(shown.options.scale)}</small></div>
            <span class="badge" class.warning={change.reason == :conflict}>
              {change.reason.label}
            </span>
          </li>
        }
      }
    </ul>
  </details>
}
