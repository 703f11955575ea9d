// What the page shows for formulas that have been saved.
import test_tabs { BrowserTab, css }

import ./helpers/companies { ash, birch, losing, restating, work_of }
import ./helpers/page { row, showing }
import ./helpers/workspaces { add_company }
import ./work/workspace { Workspace }

with test_tabs

fn showing_item(work: Workspace, name: Str) -> BrowserTab {
  tab = showing(work)
  tab.click(name)
  tab
}

test "a sum's working has each part's number, label and arithmetic" {
  tab = showing_item(work_of("Ash", [ash]), "Free cash flow")
  expect tab.texts(css("h2")) == ["Free cash flow in USD millions"]
  expect tab.is_visible("Operating cash flow − Capital expenditure")
  expect row(tab, 0) == "20.0 D, −25.0 D, 50.0 D, 95.0 D"
  tab.click("Ash, Apr–Jun 2025: −25.0, derived")
  expect tab.texts(css(".headline")) == ["−25 USD millions Derived"]
  expect tab.texts(css(".sum li")) == [
    "Operating cash flow Q2 FY25 −10 D",
    "− Capital expenditure Q2 FY25 15 D",
    "= Free cash flow −25 D",
    "H1 FY25 Jan–Jun 2025 20",
    "− Q1 FY25 Jan–Mar 2025 30",
    "= Q2 FY25 Apr–Jun 2025 −10",
    "H1 FY25 Jan–Jun 2025 25",
    "− Q1 FY25 Jan–Mar 2025 10",
    "= Q2 FY25 Apr–Jun 2025 15",
  ]
  expect tab.count(css(".sources li")) == 4
  tab.click("Trailing 12 months")
  expect row(tab, 0) == "—, —, —, 140.0 D"
}

test "a margin is drawn in percent whatever the scale, and follows an edit of its filing" {
  tab = showing_item(work_of("Ash", [ash]), "Operating margin")
  tab.type("Show in", each("In millions", "In thousands"))
  expect row(tab, 0) == "10.0% D, 20.0% D, 10.0% D, 25.0% D"
  expect tab.texts(css(".tick")) == ["0%", "5%", "10%", "15%", "20%", "25%"]
  tab.click("Trailing 12 months")
  expect row(tab, 0) == "—, —, —, 17.4% D" and tab.texts(css(".headline")) == ["17.3913% Derived"]

  tab.click("Filings")
  tab.click("Edit Results to Dec 2025")
  tab.type("Pasted tables", ash.replace("1,150", "1,250"))
  tab.click("Confirm and save")
  tab.click("Compare")
  expect row(tab, 0) == "—, —, —, 16.0% D"
  tab.click("Quarters")
  expect row(tab, 0) == "10.0% D, 20.0% D, 10.0% D, 20.0% D"
}

test "leverage uses the trailing year while quarters are chosen, on the page and in the copy" {
  tab = showing_item(work_of("Ash", [ash]), "Net debt")
  expect row(tab, 0) == "—, —, 240.0 D, 250.0 D"
  tab.click("Leverage")
  expect row(tab, 0) == "—, —, —, 1.3x D" and tab.count(css(".segmented")) == 0
  expect tab.texts(css(".sum li")) == [
    "Net debt End of Dec 2025 250 D",
    "÷ Operating income FY25 200 R",
    "= Leverage 1.25x D",
    "Total debt End of Dec 2025 300 R",
    "− Cash End of Dec 2025 50 R",
    "= Net debt 250 D",
  ]
  tab.click("Export")
  tab.click("Copy this table for a spreadsheet")
  expect (tab.copied() else "").replace("\t", "|").lines()[..2]
    == ["Leverage: Trailing 12 months|Unit|Q1 2025|Q2 2025|Q3 2025|Q4 2025", "Ash|x||||1.25"]

  tab.click("Estimate gaps")
  tab.click("Ash, Oct 2024–Sep 2025: empty")
  expect tab.texts(css(".missing li")) == ["Operating income, Oct 2024–Sep 2025"]
  expect not tab.is_visible("Switch on estimating")
}

test "only money warns of currencies, and an empty margin offers an estimate" {
  var work = work_of("Ash", [ash])
  add_company(edit work, "Birch", [birch])
  warning = "These companies report in different currencies, which aren't converted."
  tab = showing_item(work, each("Revenue", "Free cash flow"))
  expect tab.is_visible(warning)
  tab.click("Operating margin")
  expect not tab.is_visible(warning)
  tab.click("Birch, Jul–Sep 2025: empty")
  tab.click("Switch on estimating")
  expect row(tab, 1).ends_with("10.0% E, 10.0% E, 20.0% E, 20.0% E")
  expect tab.texts(css(".sum li"))[..3]
    == ["Operating income Q3 FY25 50 E", "÷ Revenue Q3 FY25 250 E", "≈ Operating margin 20% E"]
}

test "what isn't meaningful says why, and has no bar" {
  tab = showing_item(work_of("Cedar", [losing]), "Profit growth")
  if each(false, true) { tab.click("Estimate gaps") }
  expect row(tab, 0) == "—, —, —, —, −150.0% D, n.m."
  expect tab.count(css(".column")) == 1
  expect tab.texts(css(".sum li")) == [
    "Operating income Q2 FY25 −4 R",
    "÷ Operating income Q2 FY24 8 R",
    "− 1",
    "= Profit growth −150% D",
  ]
  tab.click("Cedar, Jul–Sep 2025: not meaningful")
  expect tab.texts(css(".headline")) == ["Not meaningful"]
  expect tab.has_text(css("aside"), "since the earlier number is negative")
  tab.click("Operating margin")
  expect tab.has_text(css("aside"), "since the divisor is zero")
}

test "growth across a restatement has its caution in the table and the working" {
  tab = showing_item(work_of("Dogwood", restating), "Revenue growth")
  tab.click("Trailing 12 months")
  expect tab.is_visible("Dogwood, Jan–Dec 2025: 6.0%, derived")
  tab.click("Dogwood, Jan–Dec 2024: −17.6%, derived, with a caution")
  expect (tab.count(css(".note")), tab.count(css(".caution"))) == (2, 1)
  tab.click("1 printed figure gave way to others")
  expect tab.texts(css(".changes small"))[0].starts_with("Revenue: FY24 was 900")
}
