import csv
import test_tabs { css, open_tab }

import ./work/comparison { Options }
import ./work/example
import ./work/exports

fn exported(options: Options) -> List<List<Text>> {
  csv.rows(exports.to_csv(exports.everything(example.work, options)), ',')
}

test "every exported number has a label, its arithmetic and its sources" {
  may_estimate = each(false, true)
  rows = exported(Options { may_estimate, alignment: each(:nearest, :calendar) })[1..]

  // Three companies and eleven quarters, for three flows in two measures and one balance.
  expect rows.size == 3 * 11 * 7
  for row in rows {
    [_, item, measure, _, _, amount, label, _, arithmetic, sources, _] = row else panic("too short")
    expect (item == "Cash") == (measure == "Balance")
    expect (amount == "") == (label == "not determined")
    if amount != "" {
      expect label is "reported" | "derived" | "estimated" and arithmetic != "" and sources != ""
    }
  }

  expect rows.any(row => row[6] == "estimated") == may_estimate
}

test "a derived quarter and a loss are exported in full" {
  rows = exported(Options {}).map(row => row.join("|"))
  expect rows.has(
    "Brackenfell|Revenue|Quarter|Q3 2026|USD millions|345.3|derived|Jul–Sep 2026|655.1 (H1 FY27) − 309.8 (Q1 FY27) = 345.3|First-quarter update, FY27, “Turnover”, column 1: 309.8 in millions; Interim results, FY27, “Turnover”, column 1: 655.1 in millions|"
  )
  expect rows.any(
    row => row.starts_with(
      "Cinder Trail|Net income|Quarter|Q1 2024|USD millions|-9|reported|Feb–Apr 2024|"
    )
  )
  expect rows.any(row => row.contains("|536.806|") and row.contains("|Caution: FY25 was printed"))
}

test "the download follows the page's options" with test_tabs {
  tab = open_tab("/")
  tab.click("Estimate gaps")
  tab.click("Export")
  tab.click("Download every number as CSV")
  [file] = tab.downloads() else panic("there should be one")
  expect file.name == "comparable-quarters.csv"
  starts = csv.rows(file.text(), ',').map(row => row[..7].join("|"))
  expect starts.has("Brackenfell|Revenue|Quarter|Q4 2025|USD millions|335.6|estimated")
}

test "the copy has the table on the screen, with labels and sources under it" with test_tabs {
  tab = open_tab("/")
  tab.click("Cash")
  tab.click("Export")
  tab.click("Copy this table for a spreadsheet")
  lines = (tab.copied() else "").replace("\t", "|").lines()
  expect lines[0].starts_with("Cash: Balance|Unit|Q4 2024|Q1 2025")
  expect lines[2] == "Brackenfell|USD millions||124||118.3||149.6||141.2|"
  expect lines[7].starts_with("Brackenfell|USD millions|not determined|reported|")
  expect lines[22].contains(
    "Annual report, FY26, “Cash at bank and in hand”, column 2: 124.0 in millions"
  )
}
