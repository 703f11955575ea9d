// Which currency a paste is taken to be in, and when another passes for it.
import ../helpers/drafts { items_of, pasted }
import ../helpers/exported { download_of, numbers_of }
import ../helpers/workspaces { next_draft, saved }
import ./checks

test "the exported unit has the heading's currency, if the page knows its code" {
  (corner, currency, unit) = each(
    ("RMB million", "CNY", "CNY millions"),
    ("C$ million", "CAD", "CAD millions"),
    ("NIS in millions", "", "millions"),
  )
  work = saved(["{corner}\tQ3 2025\nRevenue\t500"])
  expect work.companies[0].profile.currency == currency
  expect numbers_of(work, "Revenue") == ["Jul–Sep 2025: 500 reported"]
  expect download_of(work).all(it => it.unit == unit)
}

test "in a row's brackets a bare $ may be any dollar, but US$ may not" {
  text = "CAD millions\tFY2025\nRevenue ($m)\t500\nNet income (US$m)\t40"
  expect items_of(pasted(text)) == ["Revenue", "-"] and checks.warnings(pasted(text)).is_empty()
  expect download_of(saved([text]))
      .filter(it => it.value != "")
      .map(it => "{it.summary()}, {it.unit}")
    == ["Jan–Dec 2025: 500 reported, CAD millions"]
}

test "a company that reports in any dollar is warned of no US one, however that's written" {
  (own, count) = each(("CAD", 0), ("GBP", 1))
  work = saved(["{own} millions\t9M 2025\nRevenue\t900"])
  draft = next_draft(work, "{each("$m", "US$m", "USD millions")}\tFY2025\nRevenue\t950")
  expect checks.warnings(draft).size == count
}
