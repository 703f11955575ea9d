import browser
import icons { Icon }
import extra/data_table/clipboard_text
import widgets/menus
import widgets/toasts

import ../saved
import ../shown
import ../work/exports

pub view ExportMenu() {
  <menus.Menu disabled={saved.work.companies.is_empty()}>
    view label() { <Icon name={icons.download}/> "Export" }
    <menus.MenuItem on.click={copy_table()}>"Copy this table for a spreadsheet"</menus.MenuItem>
    <menus.MenuItem on.click={download()}>"Download every number as CSV"</menus.MenuItem>
  </menus.Menu>
}

action copy_table() {
  skip if running

  rows = exports.side_by_side(shown.lines, shown.columns, shown.subject, shown.options)
  if await Clipboard.write(clipboard_text.write(rows)) {
    toasts.show("Copied, with each number's label and sources.", kind: :success)
  } else {
    toasts.show("This browser wouldn't copy it. Download the CSV instead.", kind: :error)
  }
}

fn download() {
  text = exports.to_csv(exports.everything(saved.work, shown.options))
  Files.download(Files.from_bytes("comparable-quarters.csv", "text/csv", text))
}
