// Words in brackets may make a row something other than the line item that it's named like.
import ../rules/metrics { Metric }
import ./guessed_titles { pasted }
import ./saving { items_of, numbers, saved }

test "a row isn't guessed as if its words in brackets weren't there" {
  text = """
    $m\tFY2025
    Revenue ($m)\t500
    Gross profit (%)\t30.0
    EBIT (adjusted)\t90
    Operating profit (EBIT)\t50
    Net income (loss) (1)\t(8)
    Total debt ($bn)\t1.2
    Cash and cash equivalents (beginning of year)\t50
    Cash and cash equivalents (end of year)\t70
    """
  expect items_of(pasted(text))
    == ["Revenue", "-", "-", "Operating income", "Net income", "-", "-", "Cash"]
  work = saved([text])
  expect ["Revenue", "Operating income", "Net income", "Cash"].flat_map(name => numbers(work, name))
    == [
      "Jan–Dec 2025: 500 reported",
      "Jan–Dec 2025: 50 reported",
      "Jan–Dec 2025: -8 reported",
      "End of Dec 2025: 70 reported",
    ]
}

test "such a row can be mapped, or be a line item of its own" {
  name = each("EBIT (adjusted)", "Total debt ($bn)")
  own = metrics.Kind.all.map(kind => Metric { name, kind })
  expect metrics.offered(name, metrics.standard, none, false) == metrics.standard + own
}

test "a row's scale has to agree with the table's, or with the other rows' if that has none" {
  expect items_of(pasted("$m\tFY2025\nRevenue (€m)\t5\nEBIT (US$ million)\t4"))
    == ["-", "Operating income"]
  expect items_of(pasted("CAD millions\tFY2025\nRevenue ($m)\t5")) == ["Revenue"]
  expect items_of(pasted("$m\tFY2025\nSales\t5\n\tFY2024\nSales ($bn)\t4\nEBIT ($m)\t3"))
    == ["Revenue", "-", "Operating income"]
  expect items_of(pasted("\tFY2025\nRevenue ($m)\t5\nStores (thousands)\t4")) == ["Revenue", "-"]
  expect items_of(pasted("\tFY2025\nRevenue ($m)\t5\nTotal debt ($bn)\t4")) == ["-", "-"]
}
