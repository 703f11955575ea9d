test "a line item is known by its usual names" {
  expect guess(each("Total net sales", "TURNOVER", "Revenues (1)"))?.name == "Revenue"
  expect guess("Net cash provided by (used in) operating activities")?.name == "Operating cash flow"
  expect guess("Total stockholders’ equity")?.kind == :balance
  expect guess("Cash & cash equivalents")?.kind == :balance
}

test "a name that only looks like one is left for the analyst" {
  expect guess(
    each(
      "Cost of revenue",
      "Deferred revenue",
      "Net income per share",
      "Gross profit %",
      "Cash and cash equivalents at beginning of period",
      "",
    )
  ) is none
}
