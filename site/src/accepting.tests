// What reaches the export when the analyst accepts whatever the page fills in.
import csv
import test_tabs { BrowserTab, css, open_tab }

with test_tabs

fn pasted(text: Str) -> BrowserTab {
  tab = open_tab("/")
  tab.click("Paste a filing")
  tab.paste("Pasted tables", text)
  tab.type("Company name", "Acme")
  tab
}

// Saves the filing, and returns each number that's then exported for its company.
fn exported(tab: BrowserTab) -> List<Text> {
  tab.click("Confirm and save")
  tab.click("Export")
  tab.click("Download every number as CSV")
  csv.rows(tab.downloads()[0].text(), ',')
    .filter(row => row[0] == "Acme" and row[5] != "")
    .map(row => "{row[1]}, {row[7]}: {row[5]} {row[6]}")
}

fn asks_for_scale(tab: BrowserTab) -> Bool {
  tab.texts(css(".problems li")) == ["Choose the scale that the figures are in."]
    and tab.is_disabled("Confirm and save")
}

test "the money's scale is taken, whether the shares' comes first or last" {
  corner = each(
    "Statements of Operations - USD ($) shares in Thousands, $ in Millions",
    "(shares in thousands, dollars in millions)",
    "(In millions, except shares in thousands)",
  )
  expect exported(pasted("{corner}\t3 Months Ended\n\tJun. 30, 2025\nNet sales\t$ 85,777"))
    == ["Revenue, Apr–Jun 2025: 85777 reported"]
}

test "the scale is asked for if the money has none, or two" {
  corner = each(
    "Statements of Operations - USD ($) shares in Thousands",
    "($ in thousands) ($ in millions)",
  )
  tab = pasted("{corner}\t3 Months Ended\n\tJun. 30, 2025\nNet sales\t$ 6,344,120")
  expect asks_for_scale(tab)
  tab.type("Scale", "In units")
  expect exported(tab) == ["Revenue, Apr–Jun 2025: 6.34412 reported"]
}

test "an amount in a sentence isn't the table's scale" {
  sentence = "Revenue rose 8% to $1.2 billion."
  rest = "Three Months Ended September 30,\n2025 2024\nRevenue $ 1,204,511 $ 1,115,200"
  expect asks_for_scale(pasted("{sentence}\n{rest}"))
  expect exported(pasted("{sentence}\n(in thousands)\n{rest}"))
    == ["Revenue, Jul–Sep 2024: 1115.2 reported", "Revenue, Jul–Sep 2025: 1204.511 reported"]
}

test "dollars and shares may have one scale, and a third quarter is one quarter" {
  tab = pasted(
    "(Dollars and shares in millions)\tThird Quarter Ended\n\tJun 29, 2025\nRevenue\t9,456.0"
  )
  expect exported(tab) == ["Revenue, Apr–Jun 2025: 9456 reported"]
}

test "a range of quarters runs from its first to its last" {
  text = "€ million\tQ1-Q2 2025\tQ1-Q3 2025\tQ1-Q4 2025\nSales\t8,708\t13,220\t17,900"
  expect exported(pasted(text.replace("\t", each("\t", " ")))) == [
    "Revenue, Jul–Sep 2025: 4512 derived",
    "Revenue, Oct–Dec 2025: 4680 derived",
    "Revenue, Jan–Dec 2025: 17900 reported",
  ]
}

test "a range of quarters follows the year end" {
  tab = pasted("€ million\tH1 FY25\tQ1–3 FY25\nSales\t8,708\t13,220".replace("\t", each("\t", " ")))
  tab.type("Year ends in", "March")
  expect exported(tab) == ["Revenue, Oct–Dec 2024: 4512 derived"]
}

test "a count of quarters covers three months for each, and suggests the year end" {
  text = """
    ($ in millions)\tTwo Quarters Ended\tThree Quarters Ended
    \tMar 30, 2025\tJun 29, 2025
    Operating cash flow\t2,364.0\t3,365.7
    """
  tab = pasted(text.replace("\t", each("\t", " ")))
  expect tab.texts(css(".head strong")) == ["H1 FY25", "9M FY25"]
  expect exported(tab) == ["Operating cash flow, Apr–Jun 2025: 1001.7 derived"]
}

test "a cumulative column is the year to date, and its balances are as printed" {
  text = "$m\tQ2 2025 cumulative\tQ3 2025 cumulative\nRevenue\t20\t30\nCash\t5\t8"
  expect exported(pasted(text.replace("\t", each("\t", " ")))) == [
    "Revenue, Jul–Sep 2025: 10 derived",
    "Cash, End of Jun 2025: 5 reported",
    "Cash, End of Sep 2025: 8 reported",
  ]
}

test "the period is asked for if the page can't tell which quarters are meant" {
  tab = pasted("$m\tTwo quarters 2025\nRevenue\t20")
  expect tab.texts(css(".problems li")) == ["Column 1 needs the month that it ends in."]
  tab.type("Column 1 ends", "Jun 2025")
  tab.press("enter")
  expect tab.texts(css(".problems li")) == ["Column 1 needs the number of months that it covers."]
  expect tab.is_disabled("Confirm and save")
}
