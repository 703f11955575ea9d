import test_tabs { css }

import ./helpers/exported { in_download }
import ./helpers/page { editor_with, paste, problems, row, saved_and_exported }

with test_tabs

test "the sample is mapped, saved, kept after a reload, and compared" {
  tab = editor_with("")
  tab.click("Try a sample")
  expect tab.texts(css(".head strong")) == ["Q1 FY26", "H1 FY26", "9M FY26", "FY26"]
  tab.type("Line item for Sales to customers", "Revenue")
  tab.click("Confirm and save")
  expect tab.screen().contains("Saved “Results to Jun 2026” for Acme.")
  tab.reload()
  expect row(tab, 3) == "—, —, —, 188.4 R, 233.6 D, 174.3 D, 207.2 D, —"
}

test "a table with no headings can't be saved until its scale and periods are given" {
  tab = editor_with("Revenue 10 25 99")
  expect tab.is_disabled("Confirm and save")
  tab.type("Scale", "In billions")
  tab.type("Column 1 ends", "soon")
  tab.press("enter")
  expect problems(tab)[0] == "Column 1 needs the month that it ends in."
  tab.type("Column 1 ends", "31/3/26")
  tab.type("Column 1 covers", "3 months to")
  tab.type("Column 2 ends", "june 2026")
  tab.type("Column 2 covers", "6 months to")
  expect tab.is_disabled("Confirm and save")
  tab.click("Use column 3")
  tab.click("Confirm and save")
  expect row(tab, 3) == "—, —, —, —, —, 10,000.0 R, 15,000.0 D, —"
}

test "a restated year is preferred, lifts the caution, and can be undone" {
  tab = editor_with("USD thousands\nYear ended December 31, 2025\nNet sales 1,819,621")
  tab.type("Company", "Alder Outdoor")
  tab.click("Confirm and save")
  expect tab.is_visible("Alder Outdoor, Oct–Dec 2025: 525.4, derived")
  tab.click("Undo")
  expect tab.is_visible("Alder Outdoor, Oct–Dec 2025: 536.8, derived, with a caution")
  tab.click("Redo")
  expect tab.is_visible("Alder Outdoor, Oct–Dec 2025: 525.4, derived")
}

test "a row becomes a balance of its own, with fiscal names, a dash and another currency" {
  tab = editor_with("£m\tQ1 FY26\tH1 FY26\t9M FY26\nOrder book\t40\t45\t—")
  tab.type("Year ends in", "March")
  tab.type("Line item for Order book", "Order book (new balance)")
  expect tab.texts(css(".entry")) == ["40", "45", "— (no figure)"]
  tab.click("A dash means zero")
  tab.click("Confirm and save")
  tab.click("Order book")
  expect row(tab, 3) == "—, —, 40.0 R, 45.0 R, 0.0 R, —, —, —"
  expect tab.is_visible("These companies report in different currencies, which aren't converted.")
}

test "a long table shows every row, and a smaller paste replaces it" {
  tab = editor_with("$m 2026 2025 2024\n{"Other 1 2 3\n".repeat(120)}")
  expect tab.count(css(".entry")) == 360
  tab.type("Pasted tables", "$m 2026\nRevenue 5")
  expect tab.texts(css(".entry")) == ["5"]
  tab.type("Pasted tables", "hello")
  expect problems(tab) == ["Paste a table that has row names and figures."]
}

test "canceling asks before it discards a paste" {
  tab = editor_with("$m 2026\nRevenue 5")
  tab.click("Cancel")
  tab.click("Keep editing")
  expect tab.value("Company name") == "Acme"
  tab.click("Cancel")
  tab.click("Discard")
  expect tab.count(css(".company")) == 3 and tab.is_disabled("Undo")
}

test "two tabs that save together keep each other's work" {
  (first, second) = (editor_with("$m Q3 2026\nRevenue 5"), editor_with("$m Q3 2026\nRevenue 7"))
  second.type("Company name", "Zenith")
  first.click("Confirm and save")
  second.click("Confirm and save")
  expect row(first, 3).ends_with("5.0 R") and row(first, 4).ends_with("7.0 R")
  expect first.is_disabled("Undo")
}

test "a CSV file is opened" {
  tab = editor_with("")
  tab.add_file("results.csv", "text/csv", "EUR m;Q3 2026\nRevenue;1.234,5".bytes)
  tab.type(css("input[type=file]"), "results.csv")
  tab.click("Confirm and save")
  expect row(tab, 3).ends_with("1,234.5 R")
}

test "an old filing is brought into view when it's saved" {
  tab = editor_with("$m Q1 2019 H1 2019\nGross profit 5 12")
  tab.click("Confirm and save")
  expect tab.texts(css(".headline")) == ["7 USD millions Derived"]
  expect row(tab, 3).starts_with("5.0 R, 7.0 D, —")
}

test "a save that doesn't fit is still compared, but isn't called saved" {
  tab = editor_with("$m Q3 2026\nRevenue 5")
  tab.set_storage_full(true)
  tab.click("Confirm and save")
  expect tab.count(css(".company")) == 4
  expect not tab.screen().contains("Saved “")
}

test "changing a company's year end warns about its other filings" {
  warning = "Its other filings keep the dates that you confirmed, so check those too."
  tab = editor_with("")
  tab.type("Company", "Brackenfell")
  expect not tab.is_visible(warning)
  tab.type("Year ends in", "June")
  expect tab.is_visible(warning)
}

test "a restated balance says what it was" {
  tab = editor_with("$m 30 September 2026\nCash 140.0")
  tab.type("Company", "Brackenfell")
  tab.click("Confirm and save")
  expect tab.texts(css(".headline")) == ["140 USD millions Reported"]
  expect tab.texts(css(".note")) == [
    "End of Sep 2026 was 141.2 in “Interim results, FY27”, and is restated to 140 by “Results to Sep 2026”.",
  ]
}

test "a total that doesn't add up puts a caution on its quarters, unless that's rounding" {
  (total, caution) = each((40, ", with a caution"), (31, ""))
  tab = editor_with("$m Q1 2026 Q2 2026 H1 2026\nRevenue 10 20 {total}")
  tab.click("Confirm and save")
  expect tab.is_visible("Acme, Jan–Mar 2026: 10.0, reported{caution}")
  expect tab.is_visible("Acme, Apr–Jun 2026: 20.0, reported{caution}")
}

test "retyping a figure in a saved filing keeps its scale and its periods" {
  set_time_limit(120s)
  tab = editor_with("$m Q3 2026 Q3 2025\nRevenue 1,234 1,100\nEBIT 20 10")
  tab.type("Scale", "In billions")
  tab.click("Use column 2")
  tab.click("Confirm and save")
  tab.click("Filings")
  tab.click("Edit Results to Sep 2026")
  for typed in ["1,", "1,2", "1,20", "1,200"] {
    tab.type("Pasted tables", "$m Q3 2026 Q3 2025\nRevenue 1,234 {typed}\nEBIT 20 10")
  }

  expect tab.value("Scale") == "billions" and not tab.is_checked("Use column 2")
}

test "a filing isn't saved into a company that another tab made after an undo" {
  set_time_limit(120s)
  first = editor_with("$m Q2 2026\nRevenue 5")
  first.click("Confirm and save")
  second = editor_with("$m Q3 2026\nRevenue 6")
  second.type("Company", "Acme")
  first.click("Undo")
  paste(first, "Zenith", "$m Q2 2026\nRevenue 70")
  first.click("Confirm and save")
  second.type("Title to cite", "Third quarter")
  second.click("Confirm and save")
  expect first.texts(css(".company strong"))[3..] == ["Zenith", "Acme"]
  expect row(first, 3).ends_with("70.0 R, —") and row(first, 4).ends_with("—, 6.0 R")
}

test "a chosen row that's missing is named, and the filing can still be saved" {
  set_time_limit(120s)
  warning = "Net income was last taken from “Attributable to owners”, and that row wasn't found here. Check which row it should be."
  tab = editor_with("$m\t9M 2025\nProfit for the period\t150\nAttributable to owners\t120")
  tab.type("Line item for Attributable to owners", "Net income")
  tab.click("Confirm and save")
  tab.click("Paste a filing")
  tab.paste(
    "Pasted tables",
    "$m\tFY2025\nRevenue\t900\nProfit for the year\t200\nOwners of the parent\t160",
  )
  tab.type("Company", "Acme")
  expect tab.is_visible(warning) and not tab.is_disabled("Confirm and save")
  expect tab.value("Line item for Profit for the year") == ""
  tab.type("Line item for Owners of the parent", "Net income")
  expect not tab.is_visible(warning)
  tab.click("Confirm and save")
  tab.click("Net income")
  expect tab.is_visible("Acme, Oct–Dec 2025: 40.0, derived")
}

test "a row that its brackets leave unmapped is offered as a line item of its own" {
  tab = editor_with("$m\tFY2025\nRevenue ($m)\t500\nEBIT (adjusted)\t90\nTotal debt ($bn)\t1.2")
  expect tab.texts(css("option")).filter(it => it.ends_with("(new flow)"))
    == ["EBIT (adjusted) (new flow)", "Total debt ($bn) (new flow)"]
  tab.type("Line item for EBIT (adjusted)", "EBIT (adjusted) (new flow)")
  tab.click("Confirm and save")
  tab.click("EBIT (adjusted)")
  tab.click("Trailing 12 months")
  expect tab.is_visible("Acme, Jan–Dec 2025: 90.0, reported")
}

test "a CSV file's cells may have line breaks" {
  tab = editor_with("")
  text = "$m,\"Q3\n2025\",\"Q3\n2024\"\r\nRevenue,500,400\r\n\"Net cash provided by\noperating activities\",70,60\r\n"
  tab.add_file("results.csv", "text/csv", text.bytes)
  tab.type(css("input[type=file]"), "results.csv")
  expect tab.texts(css(".head strong")) == ["Q3 FY25", "Q3 FY24"]
  tab.click("Confirm and save")
  tab.click("Operating cash flow")
  expect tab.is_visible("Acme, Jul–Sep 2025: 70.0, reported")
}

test "so may those of a file with semicolons and decimal commas" {
  tab = editor_with("")
  text = """
    € million;"9M
    2025";"H1
    2025"
    "Net
    sales";1.234,5;800,25
    "Profit after tax
    (Note 4)";(12,5);7,5
    """
  tab.add_file("results.csv", "text/csv", text.bytes)
  tab.type(css("input[type=file]"), "results.csv")
  expect saved_and_exported(tab)
    == ["Revenue, Jul–Sep 2025: 434.25 derived", "Net income, Jul–Sep 2025: -20 derived"]
  expect in_download(tab.downloads()[0].text())
    .all(it => it.company != "Acme" or it.unit == "EUR millions")
}
