// The main screen: the choice of line item, the options, and the comparison that they give.
import icons { Icon }

import ../rules/amounts { Scale }
import ../rules/values { Status }
import ../shown
import ../work/comparison { Alignment, Options, Span }
import ./chart { Chart }
import ./grid { Grid }
import ./inspector { Inspector }
import ./labels { Letter }

pub view Compare() {
  <div class="compare">
    <section class="stack" aria-label="Comparison">
      <MetricChoice/>
      <Heading/>
      <Grid/>
      <Legend/>
    </section>
    <Inspector/>
    <section class="stack" aria-label="Chart and restatements">
      <Chart/>
      <Disagreements/>
    </section>
  </div>
}

view MetricChoice() {
  <div class="row metrics" role="group" aria-label="Line item">
    for metric in shown.metrics_in_use key "{metric.kind.name} {metric.name}" {
      <button aria-pressed={metric == shown.metric} on.click={shown.choose_metric(metric)}>
        {metric.name}
      </button>
    }
  </div>
}

view Heading() {
  currencies = Set.of(shown.lines.map(line => line.profile.currency)).keys()
  currency = if currencies is [only] and only != "" { "{only} " } else { "" }

  <header class="row">
    <h2>"{shown.metric.name} " <small>"in {currency}{shown.options.scale.name}"</small></h2>
    <Controls/>
  </header>
  if currencies.count(code => code != "") > 1 {
    <p class="alert warning">
      "These companies report in different currencies, which aren't converted."
    </p>
  }
  if shown.metric.kind == :balance {
    <p class="muted">
      "This is a balance at each quarter's end, so it's never added up over twelve months."
    </p>
  }
}

view Controls() {
  <div class="row end controls">
    if shown.metric.kind == :flow {
      <div class="segmented" role="group" aria-label="Period">
        for span in Span.all {
          <button
            aria-pressed={span == shown.options.span}
            on.click={shown.set_options(Options { ..shown.options, span })}
          >
            {span.label}
          </button>
        }
      </div>
    }
    <label>
      <input
        type="checkbox"
        role="switch"
        checked={shown.options.may_estimate}
        on.change={shown.set_options(Options { ..shown.options, may_estimate: checked })}
      />
      "Estimate gaps"
    </label>
    <select
      aria-label="Show in"
      value={shown.options.scale}
      on.change={shown.set_options(Options { ..shown.options, scale: value })}
    >
      for scale in Scale.all { <option value={scale.name}>"In {scale.name}"</option> }
    </select>
  </div>
}

view Legend() {
  <div class="row legend">
    for status in Status.all { <span><Letter status={status}/>{status.label}</span> }
    <span>"— Not determined"</span>
    <div class="row end controls">
      if shown.lines.any(line => line.profile.year_end % 3 != 0) {
        <select
          aria-label="Quarters that are off the calendar"
          value={shown.options.alignment}
          on.change={shown.set_options(Options { ..shown.options, alignment: value })}
        >
          for alignment in Alignment.all {
            <option value={alignment.name}>{alignment.label}</option>
          }
        </select>
      }
      if shown.has_earlier or shown.has_later { <Pager/> }
    </div>
  </div>
}

view Pager() {
  <div class="pager">
    <button class="ghost" disabled={not shown.has_earlier} on.click={shown.show_earlier()}>
      <Icon name={icons.chevron_left}/>"Earlier"
    </button>
    <button class="ghost" disabled={not shown.has_later} on.click={shown.show_later()}>
      "Later" <Icon name={icons.chevron_right}/>
    </button>
  </div>
}

view Disagreements() {
  count = shown.lines.sum(line => line.changes.size)

  if count == 0 { return }
  <details class="changes">
    <summary>"{count.with_noun("printed figure", "printed figures")} gave way to others"</summary>
    <ul class="list">
      for line in shown.lines {
        for index, change in line.changes key index {
          <li>
            <div>"{line.profile.name} " <small>{change.text(shown.options.scale)}</small></div>
            <span class="badge" class.warning={change.reason == :conflict}>
              {change.reason.label}
            </span>
          </li>
        }
      }
    </ul>
  </details>
}
