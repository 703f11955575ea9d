test "a period is named within its company's year" {
  december = month_of(2025, 12)
  expect Period.ending(december, 3).name(12) == "Q4 FY25"
  expect Period.ending(december, 3).name(3) == "Q3 FY26"
  expect Period.ending(december, 9).name(3) == "9M FY26"
  expect Period.ending(december, 6).name(6) == "H1 FY26"
  expect Period.ending(december, 6).name(12) == "H2 FY25"
  expect Period.ending(december, 12).name(12) == "FY25"
}

test "a period that doesn't line up with the year is named by its months" {
  expect Period.ending(month_of(2025, 12), 12).name(6) == "Jan–Dec 2025"
  expect Period.ending(month_of(2026, 1), 3).name(12) == "Nov 2025–Jan 2026"
  expect Period.ending(month_of(2026, 1), 1).name(12) == "Jan 2026"
}

test "a quarter goes under the calendar quarter that has most of its months" {
  expect quarter_name(nearest_quarter(month_of(2026, 1))) == "Q4 2025"
  expect quarter_name(nearest_quarter(month_of(2026, 2))) == "Q1 2026"
  expect quarter_name(nearest_quarter(month_of(2026, 3))) == "Q1 2026"
}
