// Words in brackets may make a row something other than the line item that it's named like.
import ../helpers/drafts { items_of, pasted }
import ../helpers/exported { numbers_of }
import ../helpers/workspaces { next_draft, saved }
import ../rules/metrics { Metric }
import ./guesses

test "a row isn't guessed as if its words in brackets weren't there" {
  text = """
    $m\tFY2025
    Revenue ($m)\t500
    Gross profit (%)\t30.0
    EBIT (adjusted)\t90
    Operating profit (EBIT)\t50
    Net income (loss) (1)\t(8)
    Total debt ($bn)\t1.2
    Cash and cash equivalents (beginning of year)\t50
    Cash and cash equivalents (end of year)\t70
    """
  expect items_of(pasted(text))
    == ["Revenue", "-", "-", "Operating income", "Net income", "-", "-", "Cash"]
  work = saved([text])
  expect ["Revenue", "Operating income", "Net income", "Cash"].flat_map(
    name => numbers_of(work, name)
  )
    == [
      "Jan–Dec 2025: 500 reported",
      "Jan–Dec 2025: 50 reported",
      "Jan–Dec 2025: -8 reported",
      "End of Dec 2025: 70 reported",
    ]
}

test "such a row can be mapped, or be a line item of its own" {
  name = each("EBIT (adjusted)", "Total debt ($bn)")
  own = metrics.Kind.all.map(kind => Metric { name, kind })
  filing = pasted("$m\tFY2025\n{name}\t5").filing
  is_guessed = guesses.for_rows(filing.tables, filing.pasted)[0][0] is not none
  expect metrics.offered(name, metrics.standard, none, not is_guessed) == metrics.standard + own
}

test "a row's scale has to agree with the table's, or with the other rows' if that has none" {
  expect items_of(pasted("$m\tFY2025\nRevenue (€m)\t5\nEBIT (US$ million)\t4"))
    == ["-", "Operating income"]
  expect items_of(pasted("CAD millions\tFY2025\nRevenue ($m)\t5")) == ["Revenue"]
  expect items_of(pasted("$m\tFY2025\nSales\t5\n\tFY2024\nSales ($bn)\t4\nEBIT ($m)\t3"))
    == ["Revenue", "-", "Operating income"]
  expect items_of(pasted("\tFY2025\nRevenue ($m)\t5\nStores (thousands)\t4")) == ["Revenue", "-"]
  expect items_of(pasted("\tFY2025\nRevenue ($m)\t5\nTotal debt ($bn)\t4")) == ["-", "-"]
}

test "a row that was guessed in a table of its own scale isn't remembered in another" {
  work = saved(["$bn\tFY2024\nTotal debt ($bn)\t1.1"])
  (scale, item) = each(("$bn", "Total debt"), ("$m", "-"))
  expect items_of(next_draft(work, "{scale}\tFY2025\nTotal debt ($bn)\t1.2")) == [item]
}

// Each has a row's name, its line item, and the remarks that leave just that item alone.
const rows: List<(Text, Text, List<Text>)> = [
  ("Net sales", "Revenue", ["turnover", "total revenue"]),
  ("Operating profit", "Operating income", ["EBIT", "“EBIT”", "loss"]),
  ("Net income", "Net income", ["Loss", "net earnings"]),
  ("Net cash from operating activities", "Operating cash flow", ["used in", "used for"]),
  ("Cash", "Cash", ["end of year", "at the end of the period", "period-end", "closing balance"]),
  ("Total equity", "Equity", ["deficit", "end of quarter", "shareholders’ equity"]),
]

const harmless: List<Text> = [
  "1", "12", "a", "ii", "*", "1,2", "¹", "Note 4", "notes 3 and 12", "see note 5.1", "Note 2(b)",
  "unaudited", "GAAP", "U.S. GAAP", "IFRS", "$m", "in millions", "USD million", "m",
]

const harmful: List<Text> = [
  "adjusted",
  "non-GAAP",
  "%",
  "% of sales",
  "beginning of year",
  "opening",
  "per share",
  "x",
  "2024",
  "excl. leases",
  "note 4 excl. leases",
  "unaudited pro forma",
  "gross profit",
  "net of debt",
  "continuing operations",
  "$bn",
  "$000",
  "000",
  "in thousands",
  "k",
  "€m",
  "$m per store",
  "shares in millions",
  "調整後",
  "ajusté",
]

data Remark { at: u8, is_harmless: Bool, shares_brackets: Bool }
type Remarks = List<Remark> where 1 <= it.size <= 3

test "a row is guessed just when all that's in its brackets leaves its meaning alone" (
  row: u8,
  remarks: Remarks,
  place: u8,
) {
  (name, item, own) = rows[row % rows.size]
  var asides = List<Text>()
  for remark in remarks {
    choices = if remark.is_harmless { harmless + own } else { harmful }
    words = choices[remark.at % choices.size]
    if remark.shares_brackets and edit asides.last() is some(last) {
      last += ", {words}"
    } else {
      asides.push(words)
    }
  }

  var words = name.words().list().map(word => "{word}")
  words.insert(1 + place % words.size, asides.map(it => "({it})").join(" "))
  expect items_of(pasted("$m\tFY2025\n{words.join(" ")}\t500"))
    == [if remarks.all(it => it.is_harmless) { item } else { "-" }]
}

test "what leaves a flow alone may not leave a balance, and the other way round" {
  name =
    each("Revenue (end of year)", "Cash (used in)", "Equity (loss)", "Revenue (EBIT)", "Debt (net)")
  expect items_of(pasted("$m\tFY2025\n{name}\t500")) == ["-"]
}

test "a currency is passed over only as part of a scale" {
  (aside, item) = each(("$", "-"), ("in dollars", "-"), ("USD, in millions", "Revenue"))
  expect items_of(pasted("$m\tFY2025\nRevenue ({aside})\t500")) == [item]
}
