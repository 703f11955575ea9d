import test_tabs { BrowserTab, css }

// One company's quarters in the comparison, each with its label's letter.
pub fn row(tab: BrowserTab, index: Int) -> Text {
  tab.texts(css(".quarters tbody tr:nth-child({index + 1}) .figure:not(.is-total) .amount"))
    .join(", ")
}

// Each company's total, with its label's letter.
pub fn totals(tab: BrowserTab) -> Text { tab.texts(css(".is-total .amount")).join(", ") }
