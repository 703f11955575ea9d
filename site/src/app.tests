import test_tabs { css, open_tab }

import ./helpers/page { editor_with, paste, row }

with test_tabs

test "the worked example in README.md gives what it shows" {
  tab = open_tab("/")
  tab.click("Clear the example")
  paste(tab, "Acme", "$m 9M 2025 H1 2025\nRevenue 900 580")
  tab.click("Confirm and save")
  expect row(tab, 0) == "—, —, 320.0 D"
  tab.click("Acme, Jul–Sep 2025: 320.0, derived")
  expect tab.texts(css(".sum li"))
    == ["9M FY25 Jan–Sep 2025 900", "− H1 FY25 Jan–Jun 2025 580", "= Q3 FY25 Jul–Sep 2025 320"]

  tab.click("Export")
  tab.click("Download every number as CSV")
  lines = tab.downloads()[0].text().split_text("\r\n").map(line => "{line}")
  expect lines[0].ends_with(
    "Company,Line item,Measure,Calendar quarter,Unit,Value,Label,Dates,Arithmetic,Sources,Notes"
  )
  expect lines.has(
    "\"Acme\",\"Revenue\",\"Quarter\",\"Q3 2025\",\"USD millions\",\"320\",\"derived\",\"Jul–Sep 2025\",\"900 (9M FY25) − 580 (H1 FY25) = 320\",\"Results to Sep 2025, “Revenue”, column 2: 580 in millions; Results to Sep 2025, “Revenue”, column 1: 900 in millions\",\"\""
  )
}

test "the example's three kinds of reporting line up by quarter" {
  tab = open_tab("/")
  expect tab.texts(css(".quarters thead th")).join(",")
    == "Company,Q4 2024,Q1 2025,Q2 2025,Q3 2025,Q4 2025,Q1 2026,Q2 2026,Q3 2026,Total"
  expect row(tab, 0) == "489.3 D, 398.1 D, 431.6 R, 464.5 R, 536.8 D, 426.8 D, 468.2 R, 503.7 R"
  expect row(tab, 1) == "—, —, 286.2 R, 316.5 D, —, —, 309.8 R, 345.3 D"
  expect row(tab, 2) == "701.0 D, 538.0 R, 590.0 D, 577.0 D, 748.0 D, 561.0 R, 624.0 D, 603.0 D"
  expect tab.texts(css(".figure small"))[..2] == ["to Jan", "to Apr"]
}

test "gaps are filled only while estimating is on" {
  tab = open_tab("/")
  tab.click("Estimate gaps")
  expect row(tab, 1) == "309.4 E, 309.5 E, 286.2 R, 316.5 D, 335.6 E, 335.7 E, 309.8 R, 345.3 D"
  tab.click("Estimate gaps")
  expect row(tab, 1) == "—, —, 286.2 R, 316.5 D, —, —, 309.8 R, 345.3 D"
}

test "estimating is off again when the page is reopened" {
  tab = open_tab("/")
  tab.click("Estimate gaps")
  tab.reload()
  expect not tab.is_checked("Estimate gaps") and not row(tab, 1).contains("E")
}

test "revenue is totaled over twelve months, and cash never is" {
  tab = open_tab("/")
  tab.click("Trailing 12 months")
  expect row(tab, 1) == "—, 1,180.3 R, —, 1,221.6 D, —, 1,274.0 R, 1,297.6 D, 1,326.4 D"
  tab.click("Cash")
  expect row(tab, 2) == "158.0 R, 102.0 R, 97.0 R, 66.0 R, 181.0 R, 123.0 R, 118.0 R, 84.0 R"
}

test "earlier quarters, another scale and exact calendar months" {
  tab = open_tab("/")
  tab.click("Earlier")
  tab.type("Show in", "In thousands")
  expect row(tab, 0).starts_with("371,204.0 D, 402,877.0 R") and tab.is_disabled("Earlier")
  tab.click("Later")
  expect row(tab, 0).ends_with("503,662.0 R") and tab.is_disabled("Later")
  tab.type("Quarters that are off the calendar", "Exact calendar months")
  expect row(tab, 2) == "—, —, —, —, —, —, —, —"
}

test "a derived quarter shows its sum, its check, its sources and a caution" {
  tab = open_tab("/")
  tab.click("Alder Outdoor, Oct–Dec 2025: 536.8, derived, with a caution")
  expect tab.texts(css(".headline")) == ["536.806 USD millions Derived"]
  expect tab.texts(css(".sum li")) == [
    "FY25 Jan–Dec 2025 1,831.021",
    "− 9M FY25 Jan–Sep 2025 1,294.215",
    "= Q4 FY25 Oct–Dec 2025 536.806",
  ]
  expect tab.is_visible("Adds up to 1,831.021 for FY25")
  expect tab.texts(css(".parts li"))
    == ["Q1 FY25 398.112", "Q2 FY25 431.56", "Q3 FY25 464.543", "Q4 FY25 536.806"]
  expect tab.texts(css(".sources li")) == [
    "10-Q, September 2026 “Net sales”, table 1, column 4: 1,294,215 in thousands",
    "10-K, 2025 “Net sales”, column 1: 1,831,021 in thousands",
  ]
  expect tab.has_text(
    css(".caution"),
    "FY25 was printed before a restatement, and 9M FY25 after it.",
  )
  bar = tab.attribute(css(".result .bar"), "style") else ""
  expect bar.contains("margin-inline-start: 75%") and bar.contains("width: 25%")
}

test "an empty quarter says why, and offers an estimate" {
  tab = open_tab("/")
  tab.click("Brackenfell, Oct–Dec 2025: empty")
  expect tab.texts(css(".headline")) == ["Not determined"]
  tab.click("Switch on estimating")
  expect tab.is_checked("Estimate gaps")
  expect tab.texts(css(".sum li")) == [
    "FY26 Apr 2025–Mar 2026 1,274",
    "− H1 FY26 Apr–Sep 2025 602.7",
    "→ 3 of its 6 months 335.6",
    "≈ Q3 FY26 Oct–Dec 2025 335.6",
  ]
}

test "the chart has a bar for each number, and a loss goes below the line" {
  tab = open_tab("/")
  expect tab.texts(css(".tick")) == ["0", "200", "400", "600", "800"]
  expect (tab.count(css(".column.reported")), tab.count(css(".column.derived"))) == (8, 12)
  highest = css(`.column[aria-label="Bar for Cinder Trail, Q4 2025"]`)
  expect tab.attribute(highest, "style") == "bottom: 0%; height: 93.5%;"
  tab.click(highest)
  expect tab.texts(css(".headline")) == ["748 USD millions Derived"]

  tab.click("Operating income")
  tab.click("Earlier")

  // The loss is 6, on a scale from −20 to 100.
  loss = tab.attribute(css(`.column[aria-label="Bar for Cinder Trail, Q1 2024"]`), "style") else ""
  expect loss.starts_with("bottom: 11.66") and loss.contains("height: 5")
}

test "restated figures are listed" {
  tab = open_tab("/")
  tab.click("2 printed figures gave way to others")
  expect tab.texts(css(".changes small")) == [
    "Q3 FY25 was 472.943 in “10-Q, September 2025”, and is restated to 464.543 by “10-Q, September 2026”.",
    "9M FY25 was 1,302.615 in “10-Q, September 2025”, and is restated to 1,294.215 by “10-Q, September 2026”.",
  ]
}

test "every screen fits a phone" {
  tab = open_tab("/")
  tab.resize(390, 800)
  for button in ["Compare", "Filings", "Paste a filing", "Try a sample"] {
    tab.click(button)
    expect not tab.overflows_horizontally(css("html"))
  }
}

test "an estimated balance shows the two that it lies between" {
  tab = open_tab("/")
  tab.click("Cash")
  tab.click("Estimate gaps")
  tab.click("Brackenfell, End of Jun 2026: 145.4, estimated")
  expect tab.texts(css(".sum li"))
    == ["End of Mar 2026 149.6", "End of Sep 2026 141.2", "≈ 3 of 6 months along 145.4"]
}

test "an estimate that's carried into another shows its own working first" {
  tab = editor_with(
    "$m\tYear ended Dec 31, 2025\tTwelve months ended Sep 30, 2026\nSales\t400\t490"
  )
  tab.type("Year ends in", "December")
  tab.click("Confirm and save")
  tab.click("Estimate gaps")
  expect row(tab, 3) == "—, 100.0 E, 100.0 E, 100.0 E, 100.0 E, 130.0 E, 130.0 E, 130.0 E"
  tab.click("Acme, Jan–Mar 2026: 130.0, estimated")
  expect tab.texts(css(".sum li")) == [
    "FY25 Jan–Dec 2025 400",
    "→ 3 of its 12 months 100",
    "≈ Q4 FY25 Oct–Dec 2025 100",
    "Oct 2025–Sep 2026 490",
    "− Q4 FY25, estimated Oct–Dec 2025 100",
    "→ 3 of its 9 months 130",
    "≈ Q1 FY26 Jan–Mar 2026 130",
  ]
  expect tab.count(css(".sources li")) == 2
}

test "a reload that makes the page shorter doesn't hold it away from its top" {
  tab = open_tab("/")
  tab.click("Trailing 12 months")
  tab.hover(css(".sources li:last-child"))
  expect tab.bounding_box(css("h1")).y < 0.0
  tab.reload()
  tab.click("Export")
  expect tab.is_visible("Download every number as CSV")
}
