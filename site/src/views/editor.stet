// The screen where a filing is pasted, confirmed and saved.
import router
import time
import uploads
import widgets/dialog
import widgets/toasts

import ../paste/numbers
import ../saved
import ../shown
import ../work/checks
import ../work/draft { Draft }
import ../work/example
import ../work/guesses
import ../work/workspace
import ./mapping { Mapping }

pub view Editor(start: Draft, on.close) {
  var edited = start
  live is_new = start.filing.id == workspace.unsaved
  live problems = checks.problems(@edited, saved.work)

  task guard_work {
    run while @edited != start

    await router.ask_before_leaving("Leave without saving this filing?")
  }

  fn save() {
    if not @problems.is_empty() { return }
    (company_id, (profile, filing)) = (@edited.company_id, @edited.finished())
    saved.change(work => _ = work.save(company_id, profile, filing))

    shown.go_to_filing(profile.name, filing)

    // If storage is full, the filing lasts as long as the tab does, and the slot says that it
    // failed.
    if not saved.has_failed {
      toasts.show("Saved “{filing.title}” for {profile.name}.", kind: :success)
    }

    on.close()
  }

  action cancel() {
    skip if running

    if @edited == start
        or await dialog.confirm(
          "Discard what you've entered?",
          accept: "Discard",
          decline: "Keep editing",
          is_destructive: true,
        ) {
      await on.close()
    }
  }

  <div class="editor stack">
    <div class="opening">
      <PasteBox draft={edit @edited}/>
      <Naming draft={edit @edited} is_new={@is_new}/>
    </div>
    if not @edited.filing.tables.is_empty() { <Confirming draft={edit @edited}/> }
    <footer class="row">
      <ul class="problems" aria-live="polite">
        for problem in @problems[..min(3, @problems.size)] { <li>{problem}</li> }
      </ul>
      <button class="ghost end" on.click={cancel()}>"Cancel"</button>
      <button class="primary" disabled={not @problems.is_empty()} on.click={save()}>
        "Confirm and save"
      </button>
    </footer>
  </div>
}

view PasteBox(edit draft: Draft) {
  action open(files: List<File>) {
    queue if running

    file = files.first() else return
    match await Files.read_text(file) {
      some(text) => @draft.paste(text)
      none =>
        toasts.show("That isn't a text or CSV file. Copy its table and paste that.", kind: :error)
    }
  }

  <section class="stack">
    <header class="row">
      <h2><span class="step">"1"</span>"Paste the tables"</h2>
      <div class="row end">
        if @draft.filing.pasted.is_empty() {
          <button class="ghost small" on.click={@draft.paste(example.to_try)}>
            "Try a sample"
          </button>
        }
        <uploads.FileButton
          class="ghost small"
          accept=".csv,.tsv,.txt"
          multiple={false}
          on.files={open(value)}
        >
          "Open a CSV file"
        </uploads.FileButton>
      </div>
    </header>
    <textarea
      aria-label="Pasted tables"
      autofocus
      wrap="off"
      spellcheck="false"
      placeholder="Copy from a PDF, a web page or a spreadsheet, with the column headings.\nSeveral statements from one filing can go in together."
      value={@draft.filing.pasted}
      on.input={@draft.paste(value)}
    ></textarea>
  </section>
}

view Naming(edit draft: Draft, is_new: Bool) {
  <section class="stack">
    <h2><span class="step">"2"</span>"Say whose they are"</h2>
    if is_new and not saved.work.companies.is_empty() {
      <label>
        "Company"
        <select
          value={@draft.company_id}
          on.change={@draft.choose_company(saved.work.company(value))}
        >
          <option value="">"A new company"</option>
          for company in saved.work.companies {
            <option value={company.id}>{company.profile.name}</option>
          }
        </select>
      </label>
    }
    <label>"Company name" <input value={edit @draft.profile.name}/></label>
    <div class="pair">
      <label>
        "Year ends in"
        <select value={@draft.profile.year_end} on.change={@draft.set_year_end(value)}>
          for index, name in time.month_names key index {
            <option value={index + 1}>{name}</option>
          }
        </select>
      </label>
      <label>"Currency" <input value={edit @draft.profile.currency}/></label>
    </div>
    if saved.work.company(@draft.company_id) is some(known)
        and known.profile.year_end != @draft.profile.year_end {
      <p class="alert warning">
        "Its other filings keep the dates that you confirmed, so check those too."
      </p>
    }
    <label>
      "Title to cite" <input placeholder={@draft.usual_title()} value={edit @draft.filing.title}/>
    </label>
  </section>
}

view Confirming(edit draft: Draft) {
  // These stand between, so that typing a name or a title doesn't have every row guessed again.
  live tables = @draft.filing.tables
  live pasted = @draft.filing.pasted
  live guessed = guesses.for_rows(@tables, @pasted)

  <section class="stack">
    <header class="row">
      <h2><span class="step">"3"</span>"Confirm the periods, and map the rows"</h2>
      <label class="end">
        <input type="checkbox" checked={edit @draft.filing.notation.has_decimal_comma}/>
        "Decimal comma, as in 1.234,5"
      </label>
      if @draft.filing.rows().any(row => row.cells.any(cell => numbers.is_dash(cell))) {
        <label>
          <input type="checkbox" checked={edit @draft.filing.notation.dash_is_zero}/>
          "A dash means zero"
        </label>
      }
    </header>
    for warning in checks.warnings(@draft) { <p class="alert warning">{warning}</p> }
    for index in 0..@draft.filing.tables.size {
      <Mapping
        sheet={edit @draft.filing.tables[index]}
        number={index + 1}
        are_repeated={@draft.filing.repeated_columns(index)}
        guessed={@guessed.get(index) else []}
        notation={@draft.filing.notation}
        year_end={@draft.profile.year_end}
      />
    }
  </section>
}
