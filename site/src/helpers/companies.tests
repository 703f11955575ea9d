// Small companies whose numbers are worked out by hand, and six common formulas.
import time

import ../work/workspace { Workspace }
import ./builders { item, sum_of }
import ./workspaces { add_company, define }

pub const ash: Text = """
  $m\tQ1 2025\tH1 2025\t9M 2025\tFY2025
  Revenue\t200\t450\t750\t1,150
  Operating income\t20\t70\t100\t200
  Operating cash flow\t30\t20\t90\t210
  Capital expenditure\t(10)\t(25)\t(45)\t(70)

  $m\tDec 31, 2025\tSep 30, 2025
  Cash\t50\t80
  Total debt\t300\t320
  """

pub const birch: Text =
  "€m\tH1 2025\tFY2025\tFY2024\nRevenue\t400\t900\t800\nOperating income\t40\t140\t80"

pub const losing: Text = "$m\tQ3 2025\tQ3 2024\tQ2 2025\tQ2 2024\nRevenue\t0\t50\t80\t40\nOperating income\t5\t(10)\t(4)\t8"

pub const restating: List<Text> = [
  "$m\tFY2024\tFY2023\nRevenue\t900\t850",
  "$m\t9M 2025\nRevenue\t600\nOperating income\t78",
  "$m\tFY2025\tFY2024\nRevenue\t742\t700\nOperating income\t100\t90",
]

pub const ten_quarters: Text = """
  $m\tQ3 2023\tQ4 2023\tQ1 2024\tQ2 2024\tQ3 2024\tQ4 2024\tQ1 2025\tQ2 2025\tQ3 2025\tQ4 2025
  Revenue\t10\t20\t30\t40\t50\t60\t70\t80\t90\t100
  """

pub const years_and_a_quarter: Text = "$m\tQ1 2026\tFY2025\tFY2024\nRevenue\t260\t900\t800"

pub const small_quarters: Text =
  "$m\tQ1 2025\tQ2 2025\tQ3 2025\tQ4 2025\nRevenue\t10.04\t10.04\t10.04\t10.04"

pub const to_january: Text = "$m\n\tQuarter ended\n\tJan 31, 2026\tOct 31, 2025\nRevenue\t330\t310"

pub const restated_year: List<Text> = [
  "$m\tFY2024\nRevenue\t900",
  "$m\tFY2025\tFY2024\nRevenue\t742\t700",
]

// One company, and the six formulas.
pub fn work_of(name: Str, pastes: [Text], year_end: time.Month = 12) -> Workspace {
  var work = Workspace {}
  add_company(edit work, name, pastes, year_end: year_end)
  _ = define(
    edit work,
    "Free cash flow",
    sum_of(0, [item("Operating cash flow"), item("Capex")]).form,
  )
  net_debt = define(edit work, "Net debt", sum_of(0, [item("Debt"), item("Cash")]).form)
  _ = define(edit work, "Operating margin", :ratio(item("EBIT"), item("Revenue"), :percentage))
  _ = define(edit work, "Leverage", :ratio(:sum(net_debt), item("EBIT"), :multiple))
  _ = define(edit work, "Revenue growth", :growth(item("Revenue")))
  _ = define(edit work, "Profit growth", :growth(item("EBIT")))
  work
}
