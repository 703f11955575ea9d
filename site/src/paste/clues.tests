test "lengths are read in words, in digits and in weeks" {
  expect find_all(each("9-month period", "Thirty-nine weeks")) == [Clue { months: 9 }]
  expect find_all("Nine Months Ended") == [Clue { months: 9, is_trailing: true }]
  expect find_all("53 weeks") == [Clue { months: 12, is_trailing: true }]
}

test "a part of a fiscal year is read either way round" {
  expect find_all(each("3Q26", "Q3'26", "Third quarter 26"))
    == [Clue { months: 3, months_in: 9, year: 2026 }]
  expect find_all(each("FY26", "Fiscal 2026", "2025/26", "FY 2025-2026"))
    == [Clue { year: 2026, is_fiscal: true, naming: :fy }]
}

test "a date in digits is read unless it could be two dates" {
  expect find_all(each("2026-03-31", "31.03.2026", "3/31/26", "31-Mar-26"))
    == [Clue { day: 31, month: 3, year: 2026 }]
  expect find_all("02/05/2026").map(clue => (clue.has_open_end, clue.is_other)) == [(true, false)]
}

test "a range of months gives a length" {
  expect find_all("Oct–Mar") == [Clue { months: 6, month: 3 }]
  expect find_all("1 April to 30 June") == [Clue { months: 3, day: 30, month: 6 }]
}
