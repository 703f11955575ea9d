import test_tabs { css, open_tab }

import ./helpers/page { row }

with test_tabs

test "deleting the restating filing brings back the original figures" {
  tab = open_tab("/")
  tab.click("Filings")
  expect tab.texts(css(".lane span"))[..6].join(", ")
    == "9M FY26, 9M FY25, Q3 FY26, Q3 FY25, Sep 2026, Dec 2025"
  tab.click("Delete 10-Q, September 2026")
  tab.click("Compare")
  expect row(tab, 0) == "489.3 D, 398.1 D, 431.6 R, 472.9 R, 528.4 D, 426.8 D, 468.2 R, —"
}

test "the filing that's moved to the top wins" {
  tab = open_tab("/")
  tab.click("Filings")
  tab.drag(css("strong", text: "10-Q, September 2025"), css("strong", text: "10-Q, September 2026"))
  expect tab.texts(css(".filing strong"))[0] == "10-Q, September 2025"
  tab.click("Compare")
  expect tab.is_visible("Alder Outdoor, Jul–Sep 2025: 472.9, reported")
}

test "an edit replaces its filing, and clearing the example leaves that company" {
  tab = open_tab("/")
  tab.click("Filings")
  tab.click("Edit First-quarter update, FY27")
  tab.click("Use column 2")
  tab.type("Company name", "Bracken plc")
  tab.click("Confirm and save")
  tab.click("Clear the example")
  expect tab.texts(css("h2")) == ["Bracken plc"] and tab.count(css(".filing")) == 4
  tab.click("Compare")
  expect row(tab, 0) == "—, —, —, —, —, —, 309.8 R, 345.3 D"
}

test "with no companies, the page says how to begin, and the example stays away" {
  tab = open_tab("/")
  tab.click("Filings")
  tab.click("Remove Brackenfell")
  expect tab.texts(css("h2")) == ["Alder Outdoor", "Cinder Trail"]
  tab.click("Clear the example")
  tab.reload()
  expect tab.is_visible("Nothing to compare yet")
  tab.click("Show the example")
  expect tab.count(css(".company")) == 3
}

test "random use doesn't break the page" {
  set_time_limit(120s)
  tab = open_tab("/")
  if each(false, true) {
    tab.click("Paste a filing")
    tab.click("Try a sample")
  }

  tab.run_random_steps(80)
}
