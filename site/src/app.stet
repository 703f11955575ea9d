import icons { Icon }
import widgets/dialog
import widgets/toasts
import widgets/tooltips

import ./saved
import ./views/compare { Compare }
import ./views/editor { Editor }
import ./work/draft { Draft }

// The filing that's open in the editor, as it was when it was opened.
var opened: Draft? = none

view Page() {
  <div class="page">
    <header class="row">
      <hgroup>
        <h1>"Filings to Comparable Quarters"</h1>
        <p>"Any year end, any scale, and the arithmetic behind every figure."</p>
      </hgroup>
      if @opened is none { <Actions/> }
    </header>
    <main>
      if @opened is some(start) {
        <Editor start={start} on.close={@opened = none}/>
      } else {
        <Compare/>
      }
    </main>
    <dialog.ConfirmDialog/>
    <toasts.ToastList/>
    <tooltips.Tooltips/>
  </div>
}

view Actions() {
  <div class="row end">
    <button
      class="ghost icon"
      aria-label="Undo"
      data-tip="Undo"
      disabled={not saved.can_undo}
      on.click={saved.step_back()}
    >
      <Icon name={icons.undo_2}/>
    </button>
    <button
      class="ghost icon"
      aria-label="Redo"
      data-tip="Redo"
      disabled={not saved.can_redo}
      on.click={saved.step_forward()}
    >
      <Icon name={icons.redo_2}/>
    </button>
    <button id="paste" class="primary" on.click={@opened = Draft(none)}>
      <Icon name={icons.clipboard_paste}/>"Paste a filing"
    </button>
  </div>
}
