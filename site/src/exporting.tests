import csv
import test_tabs { open_tab }

import ./helpers/exported { Exported, download_of, in_copy, in_download }
import ./work/comparison { Options }
import ./work/example
import ./work/exports

// Each line of the example's download, with bars between its cells.
fn example_lines() -> List<Text> {
  csv.rows(exports.to_csv(exports.everything(example.work, Options {})), ',')
    .map(it => it.join("|"))
}

test "every exported number has a label, its arithmetic and its sources" {
  may_estimate = each(false, true)
  rows = download_of(example.work, options: Options {
    may_estimate,
    alignment: each(:nearest, :calendar),
  })

  // Three companies and eleven quarters, for three flows in two measures and one balance.
  expect rows.size == 3 * 11 * 7
  for row in rows {
    Exported { item, measure, value, label, arithmetic, sources, .. } = row
    expect (item == "Cash") == (measure == "Balance")
    expect (value == "") == (label == "not determined")
    if value != "" {
      expect label is "reported" | "derived" | "estimated" and arithmetic != "" and sources != ""
    }
  }

  expect rows.any(row => row.label == "estimated") == may_estimate
}

test "a derived quarter and a loss are exported in full" {
  rows = example_lines()
  expect rows[0].trim_prefix("\u{feff}")
    == "Company|Line item|Measure|Calendar quarter|Unit|Value|Label|Dates|Arithmetic|Sources|Notes"
  expect rows.has(
    "Brackenfell|Revenue|Quarter|Q3 2026|USD millions|345.3|derived|Jul–Sep 2026|655.1 (H1 FY27) − 309.8 (Q1 FY27) = 345.3|First-quarter update, FY27, “Turnover”, column 1: 309.8 in millions; Interim results, FY27, “Turnover”, column 1: 655.1 in millions|"
  )
  expect rows.any(
    row => row.starts_with(
      "Cinder Trail|Net income|Quarter|Q1 2024|USD millions|-9|reported|Feb–Apr 2024|"
    )
  )
  expect rows.any(row => row.contains("|536.806|") and row.contains("|Caution: FY25 was printed"))
}

test "the download follows the page's options" with test_tabs {
  tab = open_tab("/")
  tab.click("Estimate gaps")
  tab.click("Export")
  tab.click("Download every number as CSV")
  [file] = tab.downloads() else panic("there should be one")
  expect file.name == "comparable-quarters.csv"
  starts = in_download(file.text())
    .map(it => [it.company, it.item, it.measure, it.column, it.unit, it.value, it.label].join("|"))
  expect starts.has("Brackenfell|Revenue|Quarter|Q4 2025|USD millions|335.6|estimated")
}

test "the copy has the table on the screen, with labels and sources under it" with test_tabs {
  tab = open_tab("/")
  tab.click("Cash")
  tab.click("Export")
  tab.click("Copy this table for a spreadsheet")
  rows = csv.rows(tab.copied() else "", '\t')
  expect rows[0].join("|").starts_with("Cash: Balance|Unit|Q4 2024|Q1 2025")
  companies = "Alder Outdoor|Brackenfell|Cinder Trail"
  expect rows.map(row => row.first_items(1).join("")).join("|")
    == ["Cash: Balance", "Label", "Dates", "Arithmetic", "Sources", "Notes"]
      .map(title => "{title}|{companies}")
      .join("||")

  cells = in_copy(rows, "Brackenfell")
  expect rows.all(row => row.first() != "Brackenfell" or row.has("USD millions"))
  expect cells.map(it => it.value) == ["", "124", "", "118.3", "", "149.6", "", "141.2", ""]
  expect cells[..2].map(it => it.label) == ["not determined", "reported"]
  expect cells.any(
    it => it.sources
      == "Annual report, FY26, “Cash at bank and in hand”, column 2: 124.0 in millions"
  )
}
