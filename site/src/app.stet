import icons { Icon }
import router
import widgets/dialog
import widgets/tabs
import widgets/toasts
import widgets/tooltips

import ./saved
import ./views/compare { Compare }
import ./views/editor { Editor }
import ./views/export_menu { ExportMenu }
import ./views/library { Library }
import ./work/draft { Draft }
import ./work/example
import ./work/workspace { Workspace }

table Section | label: Str {
  comparison  | "Compare"
  filings     | "Filings"
}

var section = Section.comparison

// The filing that's open in the editor, as it was when it was opened.
var opened: Draft? = none

fn close_editor() {
  @opened = none
  Window.focus("paste")
}

// What's shown starts afresh after a reload, so the old scroll position may be out of reach. Stet
// then keeps pulling the page towards it, even from under a click, until a link is followed or the
// person scrolls. A link to the same address adds nothing to the history.
task start_at_top { router.push(router.with_current_query("/")) }

view Page() {
  <div class="page">
    <header class="row">
      <hgroup>
        <h1>"Filings to Comparable Quarters"</h1>
        <p>"Any year end and any scale, side by side. Pick a number to see its arithmetic."</p>
      </hgroup>
      if @opened is none { <Actions/> }
    </header>
    <main>
      if @opened is some(start) {
        <Editor start={start} on.close={close_editor()}/>
      } else if saved.work.companies.is_empty() {
        <Welcome/>
      } else {
        <Sections/>
      }
    </main>
    <dialog.ConfirmDialog/>
    <toasts.ToastList/>
    <tooltips.Tooltips/>
  </div>
}

view Actions() {
  <div class="row end">
    <button
      class="ghost icon"
      aria-label="Undo"
      data-tip="Undo"
      disabled={not saved.can_undo}
      on.click={saved.step_back()}
    >
      <Icon name={icons.undo_2}/>
    </button>
    <button
      class="ghost icon"
      aria-label="Redo"
      data-tip="Redo"
      disabled={not saved.can_redo}
      on.click={saved.step_forward()}
    >
      <Icon name={icons.redo_2}/>
    </button>
    <ExportMenu/>
    <button id="paste" class="primary" on.click={@opened = Draft(none)}>
      <Icon name={icons.clipboard_paste}/>"Paste a filing"
    </button>
  </div>
}

view Sections() {
  if saved.is_unreadable {
    <p class="alert danger">
      "The work that was saved in this browser can't be read, so this is the example."
    </p>
  }
  <div class="row sections">
    <tabs.Tabs
      id="sections"
      aria-label="Sections"
      items={Section.all}
      selected={@section}
      on.select={@section = value}
    >
      view label(item) { {item.label} }
    </tabs.Tabs>
    if saved.work.companies.any(company => company.is_example) {
      <p class="end muted">
        "The example's companies are made up. "
        <button
          class="link"
          on.click={saved.change(work => work.companies.retain(company => not company.is_example))}
        >
          "Clear the example"
        </button>
      </p>
    }
  </div>
  <tabs.Panel id="sections">
    match @section {
      :comparison => <Compare/>
      :filings => <Library on.open={@opened = value}/>
    }
  </tabs.Panel>
}

fn show_example() {
  saved.change(work => if work.companies.is_empty() {
    work.restore(Workspace { ..example.work, formulas: work.formulas })
  })
}

view Welcome() {
  <div class="empty">
    <Icon name={icons.calendar_range}/>
    <h2>"Nothing to compare yet"</h2>
    <p>
      "Paste a company's results, confirm the periods and map the rows. Your figures stay in this browser."
    </p>
    <div class="row">
      <button on.click={@opened = Draft(none)}>"Paste the first filing"</button>
      <button class="ghost" on.click={show_example()}>"Show the example"</button>
    </div>
  </div>
}
