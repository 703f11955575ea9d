import ../helpers/drafts { pasted }
import ../helpers/workspaces { save }

test "a scale and a period are asked for, and never assumed" {
  expect problems(pasted("Revenue 5"), Workspace {})
    == ["Choose the scale that the figures are in.", "Column 1 needs the month that it ends in."]
  expect problems(pasted("$m June 30, 2026\nRevenue 5"), Workspace {})
    == ["Column 1 needs the number of months that it covers."]
  expect problems(pasted("$m June 30, 2026\nCash 5"), Workspace {}).is_empty()
}

test "a filing has to give a figure" {
  expect problems(pasted("$m FY26\n{each("Widgets 5", "Revenue 5%")}"), Workspace {})
    == ["Choose a line item for at least one row that has figures."]
}

test "two columns may share a period only if one is the restatement" {
  expect problems(pasted("$m FY26\nRevenue 5 4"), Workspace {}).size == 2
  expect problems(
    pasted("$m FY26\nAs previously reported Adjustments As restated\nRevenue 5 (1) 4"),
    Workspace {},
  ).is_empty()
}

test "a company's name and a filing's title can't be used twice" {
  var work = Workspace {}, draft = pasted("$m FY26\nRevenue 5")
  save(edit work, draft)
  draft.profile.name = " ACME"
  expect problems(draft, work)[0].starts_with("Acme is already here.")
  draft.choose_company(work.companies[0])
  expect problems(draft, work)[0].starts_with("Another filing is called “Results to Dec 2026”.")
}

test "an odd quarter end, another currency and a short row are pointed out" {
  var draft = pasted("£m Three months ended 30 April 2026 2025\nRevenue 5 4\nCash 3")
  draft.profile.currency = "usd"
  expect warnings(draft).map(warning => warning.first_bytes(19))
    == ["Apr 2026 isn't a qu", "This looks like GBP", "Left out, for not h"]
}

test "another country's dollar isn't taken for the US one" {
  (heading, code) =
    each(("HK$ million", "HKD"), ("A$m", "AUD"), ("R$ million", "BRL"), ("SGD $m", "SGD"))
  expect pasted("{heading} FY25\nRevenue 5").profile.currency == code
}

test "a point that may stand between thousands is pointed out" {
  expect warnings(pasted("TEUR FY25 FY24\nSales 12.345 11.200\nEBIT 980 1.020")) == [
    "“12.345” is read with three decimal places. If it's a whole number, change “Decimal comma”.",
  ]
}

type Figures = List<u32> where 1 <= it.size <= 4

test "whole numbers are read rightly or with a warning, however their thousands are marked" (
  figures: Figures,
  is_small: Bool,
) {
  mark = each(",", ".")
  wholes = figures.map(figure => Int(figure) % if is_small { 1_000_000 } else { 1_000_000_000 })
  rows = wholes.map(whole => "Other\t{whole.with_commas().replace(",", mark)}")
  draft = pasted("€m\tFY25\n{rows.join("\n")}")
  amounts = draft.filing.rows()
    .map(row => numbers.read(row.cells[0], :thousands, draft.filing.notation)?.amount)
  is_right = amounts == wholes.map(whole => some(i128(whole) * 100_000))
  expect warnings(draft).is_empty() == is_right
}
