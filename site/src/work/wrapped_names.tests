// A row's name may wrap onto several lines, and only the last of them has the figures.
import ../helpers/drafts { columns_of, items_of, laid_out, pasted }
import ../helpers/exported { Exported, download_of, numbers_of }
import ../helpers/workspaces { saved }

fn names_in(text: Str) -> List<Text> { pasted(text).filing.rows().map(row => row.name) }

test "the end of a wrapped name isn't taken for the whole name" {
  text = """
    $m Q1 2025 Q1 2024
    Continuing operations
    Revenue 500 400
    Net cash provided by
    operating activities 90 70
    Effect of exchange rate changes on
    cash and cash equivalents (3) 2
    Net Increase in
    Cash and Cash Equivalents 80 10
    Cash and cash equivalents at end of period 470 390
    """
  expect names_in(text) == [
    "Revenue",
    "Net cash provided by operating activities",
    "Effect of exchange rate changes on cash and cash equivalents",
    "Net Increase in Cash and Cash Equivalents",
    "Cash and cash equivalents at end of period",
  ]
  expect items_of(pasted(text)) == ["Revenue", "Operating cash flow", "-", "-", "Cash"]
  work = saved([text])
  expect numbers_of(work, "Cash")
    == ["End of Mar 2024: 390 reported", "End of Mar 2025: 470 reported"]
  expect numbers_of(work, "Operating cash flow")
    == ["Jan–Mar 2024: 70 reported", "Jan–Mar 2025: 90 reported"]
  expect numbers_of(work, "Revenue") == ["Jan–Mar 2024: 400 reported", "Jan–Mar 2025: 500 reported"]
}

test "a wrapped name with a note is cited whole, under headings that share their columns" {
  text = """
    $m Three months ended September 30, Nine months ended September 30,
    2025 2024 % 2025 2024 %
    Net cash provided by (used in)
    operating activities (Note 7) 30 (10) n.m. 90 20 350%
    """
  work = saved([text])
  expect numbers_of(work, "Operating cash flow")
    == ["Jul–Sep 2024: -10 reported", "Jul–Sep 2025: 30 reported"]
  row = "Results to Sep 2025, “Net cash provided by (used in) operating activities (Note 7)”"
  expect download_of(work).flat_map(Exported.each_source)
    == ["{row}, column 2: (10) in millions", "{row}, column 1: 30 in millions"]
}

test "a name's first line may speak of a period, a change or a currency" {
  (start, end) = each(
    ("Profit for the year attributable", "to owners"),
    ("Increase (decrease) in", "Cash"),
    ("Increase", "in cash"),
    ("Changes from", "financing"),
    ("NET CHANGE IN", "CASH"),
    ("Net cash provided by (used in)", "Operating Activities"),
    ("Effect of changes in US dollar rates on", "cash"),
    ("Financial", "assets"),
    ("Écarts sur", "équivalents"),
  )
  above = each("", "Revenue\t5\t4\n")
  text = laid_out("$m\t2025\t2024\n{above}{start}\n{end}\t3\t2", each(true, false))
  expect names_in(text).last() == "{start} {end}"
  expect columns_of(text) == ["Jan–Dec 2025", "Jan–Dec 2024"]
}

test "column headings and a scale start no name" {
  lines = each(
    "$m\tH1 2025\tH1 2024",
    "H1 2025\tH1 2024\n(in millions)",
    "\tH1 2025\tH1 2024\n\t$m\t$m",
    "$m\n\t2025\t2024\nSix months ended June 30",
    "$m\tH1 2025\tH1 2024\n(Unaudited)",
    "$m\tH1 2025\tH1 2024\n\tGroup\tGroup",
    "$m\tH1 2025\tH1 2024\nAs restated",
    "$m\nConsolidated statement of cash flows and other data\tH1 2025\tH1 2024",
  )
  has_cells = each(true, false)
  small = pasted(laid_out("{lines}\nrevenue\t5\t4", has_cells)).filing.tables
  capital = pasted(laid_out("{lines}\nRevenue\t5\t4", has_cells)).filing.tables
  expect small.map(it => (it.scale, it.columns)) == capital.map(it => (it.scale, it.columns))
  expect small[0].rows[0].name == "revenue"
}

test "nor does a line that ends in a colon, is in another column, or isn't directly above" {
  between = each("Of which:", "Changes in:\t\t", "\tGroup", "Changes in\n", "-----", "($m)")
  expect names_in("$m\tH1 2025\tH1 2024\nRevenue\t5\t4\n{between}\nexports\t3\t2")
    == ["Revenue", "exports"]
}

const names: List<Text> = [
  "Revenue",
  "Cost of sales",
  "Deferred revenue",
  "Return on Equity",
  "Income from Operations",
  "Net cash provided by (used in) operating activities",
  "Purchases of property, plant and equipment",
  "Repayment of long-term debt",
  "Effect of exchange rate changes on cash and cash equivalents",
  "Net Increase in Cash and Cash Equivalents",
  "Cash and cash equivalents at end of period",
]

// A row wraps before each word that's in `breaks`, if the rule can tell. It may have a line above
// it that's no part of its name.
data Drawn { name: u8, breaks: [u8; 3], has_section: Bool }
type Rows = List<Drawn> where 1 <= it.size <= 5

fn Drawn.lines(self, is_wrapped: Bool) -> Text {
  words = names[@name % names.size].words().list()
  var text: Text = "{if @has_section { "Continuing operations\n" } else { "" }}{words[0]}"
  for at in 1..words.size {
    can_tell =
      words[at][0] is 'a'..='z' or words[at - 1] is "of" | "on" | "in" | "and" | "from" | "by"
    is_break = is_wrapped and can_tell and @breaks.any(it => it % words.size == at)
    text += "{if is_break { "\n" } else { " " }}{words[at]}"
  }

  "{text}\t1,{100 + Int(@name)}\t(250)"
}

test "a table is read the same wherever its names wrap" (rows: Rows, has_cells: Bool) {
  [wrapped, whole] = [true, false].map(is_wrapped => {
    lines = rows.map(row => row.lines(is_wrapped)).join("\n")
    pasted(laid_out("$m\tQ1 2025\tQ1 2024\n{lines}", has_cells)).filing.tables
  }) else panic("there are two")

  expect wrapped == whole
}
