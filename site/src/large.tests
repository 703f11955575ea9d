import test_tabs

import ./helpers/companies { work_of }
import ./helpers/page { row, showing, totals }
import ./helpers/workspaces { add_company }
import ./work/workspace { Workspace }

// Each quarter has 900 trillion of revenue, so the running total passes what an Int holds.
fn annual_report(year: Int) -> Text {
  """
    KRW billions
    Q1 {year} H1 {year} FY{year}
    Revenue 900,000 1,800,000 3,600,000
    Net income 1 3 10
    Cash 5 6 8
    """
}

test "ten companies with thirty years each are shown and exported" with test_tabs {
  set_time_limit(120s)
  reports = List.filled_by(30, at => annual_report(1997 + at))
  var work = Workspace {}
  for number in 1..=10 { add_company(edit work, "Company {number}", reports) }
  tab = showing(work)
  tab.type("Show in", "In billions")
  tab.click("Estimate gaps")
  expect row(tab, 9).ends_with("900,000.0 R, 900,000.0 D, 900,000.0 E, 900,000.0 E")
  expect totals(tab) == List.filled(10, "7,200,000.0 D").join(", ")
  tab.click("Export")
  tab.click("Copy this table for a spreadsheet")
  expect (tab.copied() else "").lines()[10].ends_with("\t900000\t7200000")
  tab.click("Export")
  tab.click("Download every number as CSV")
  expect tab.downloads()[0].text().lines().size == 1 + 10 * 120 * 5
}

// Each year's revenue is restated in the next.
fn restating_report(year: Int) -> Text {
  "KRW billions\nQ1 {year} FY{year} FY{year - 1}\nRevenue 900,000 3,600,000 3,000,000\nEBIT 1 10 10"
}

test "six formulas are shown and exported for ten companies that restate every year"
    with test_tabs {
  set_time_limit(120s)
  reports = List.filled_by(30, at => restating_report(1997 + at))
  var work = work_of("Company 1", reports)
  for number in 2..=10 { add_company(edit work, "Company {number}", reports) }
  tab = showing(work)
  tab.click("Revenue growth")
  tab.click("Trailing 12 months")
  expect row(tab, 9).ends_with("—, 20.0% D")
  tab.click("Export")
  tab.click("Download every number as CSV")
  expect tab.downloads()[0].text().lines().size == 1 + 10 * 124 * (4 + 10)
}
