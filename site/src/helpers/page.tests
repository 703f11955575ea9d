// Steps and readings for the tests that open the page.
import json
import test_tabs { BrowserTab, css, open_tab }

import ../work/workspace { Workspace }
import ./exported { in_download }

// The page, with this as its saved work.
pub fn showing(work: Workspace) -> BrowserTab {
  tab = open_tab("/")
  tab.store(:unsent, "workspace", json.encode(work))
  tab
}

// Starts the first filing of a new company.
pub fn paste(tab: BrowserTab, company: Str, text: Str) {
  tab.click("Paste a filing")
  tab.paste("Pasted tables", text)
  tab.type("Company name", company)
}

// The editor, with Acme's first filing in it.
pub fn editor_with(text: Str) -> BrowserTab {
  tab = open_tab("/")
  paste(tab, "Acme", text)
  tab
}

// The same, with a spreadsheet's tabs or a PDF's spaces between the cells.
pub fn editor_with_gap(gap: Str, text: Str) -> BrowserTab { editor_with(text.replace("\t", gap)) }

// What stops the filing from being saved.
pub fn problems(tab: BrowserTab) -> List<Text> { tab.texts(css(".problems li")) }

// For a table of two columns.
pub fn asks_for_periods(tab: BrowserTab) -> Bool {
  problems(tab)
      == ["Column 1 needs the month that it ends in.", "Column 2 needs the month that it ends in."]
    and tab.is_disabled("Confirm and save")
}

pub fn asks_for_each_end(tab: BrowserTab, count: Int) -> Bool {
  List.filled_by(count, at => tab.value("Column {at + 1} ends")).all(end => end == "")
    and tab.is_disabled("Confirm and save")
}

pub fn ticks(tab: BrowserTab, count: Int) -> List<Bool> {
  List.filled_by(count, at => tab.is_checked("Use column {at + 1}"))
}

pub fn lengths(tab: BrowserTab, count: Int) -> List<Text> {
  List.filled_by(count, at => tab.value("Column {at + 1} covers"))
}

// Saves the filing, and returns each number that's then exported for Acme.
pub fn saved_and_exported(tab: BrowserTab) -> List<Text> {
  tab.click("Confirm and save")
  tab.click("Export")
  tab.click("Download every number as CSV")
  in_download(tab.downloads()[0].text())
    .filter(it => it.company == "Acme" and it.value != "")
    .map(it => "{it.item}, {it.summary()}")
}

// One company's quarters in the comparison, each with its label's letter.
pub fn row(tab: BrowserTab, index: Int) -> Text {
  tab.texts(css(".quarters tbody tr:nth-child({index + 1}) .figure:not(.is-total) .amount"))
    .join(", ")
}

// Each company's total, with its label's letter.
pub fn totals(tab: BrowserTab) -> Text { tab.texts(css(".is-total .amount")).join(", ") }
