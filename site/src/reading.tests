import test_tabs { BrowserTab, css }

// One company's numbers in the comparison, each with its label's letter.
pub fn row(tab: BrowserTab, index: Int) -> Text {
  count = tab.count(css(".quarters thead th")) - 1
  tab.texts(css(".figure .amount"))[index * count..(index + 1) * count].join(", ")
}
