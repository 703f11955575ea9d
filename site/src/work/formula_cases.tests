// What six common formulas give for small companies, whose numbers are worked out by hand.
import ../helpers/builders { item, sum_of }
import ../helpers/companies { ash, birch, losing, restating, work_of }
import ../helpers/exported { Exported, download_of }
import ../helpers/workspaces { add_company, define }
import ../rules/formulas { Formulas }
import ./comparison { Options }
import ./exports
import ./workspace { Workspace }

// The last company's exported rows for a formula, but for those that aren't determined.
fn rows_of(work: Workspace, name: Str, options: Options = Options {}) -> List<Exported> {
  company = work.companies.last()?.profile.name
  download_of(work, options: options)
    .filter(row => row.company == company and row.item == name and row.label != "not determined")
}

fn numbers(work: Workspace, name: Str, options: Options = Options {}) -> List<Text> {
  rows_of(work, name, options: options)
    .map(row => "{row.measure} {row.column}: {row.value} {row.unit}, {row.label}")
}

test "free cash flow is derived for each quarter and the trailing year, with its parts' working" {
  work = work_of("Ash", [ash])
  expect numbers(work, "Free cash flow") == [
    "Quarter Q1 2025: 20 USD millions, derived",
    "Quarter Q2 2025: -25 USD millions, derived",
    "Quarter Q3 2025: 50 USD millions, derived",
    "Quarter Q4 2025: 95 USD millions, derived",
    "Trailing 12 months Q4 2025: 140 USD millions, derived",
  ]
  second = rows_of(work, "Free cash flow")[1]
  expect second.arithmetic
    == "−10 (Operating cash flow, Q2 FY25, derived) − 15 (Capital expenditure, Q2 FY25, derived) = −25. "
      + "Operating cash flow, Q2 FY25: 20 (H1 FY25) − 30 (Q1 FY25) = −10. "
      + "Capital expenditure, Q2 FY25: 25 (H1 FY25) − 10 (Q1 FY25) = 15."
  expect second.each_source().size == 4
  expect numbers(work, "Free cash flow", options: Options { scale: :thousands })[1]
    == "Quarter Q2 2025: -25000 USD thousands, derived"
}

test "a margin is the same in any scale, and its trailing year isn't made from its quarters" {
  expect numbers(work_of("Ash", [ash]), "Operating margin", options: Options {
    scale: each(:millions, :thousands),
  })
    == [
      "Quarter Q1 2025: 10 %, derived",
      "Quarter Q2 2025: 20 %, derived",
      "Quarter Q3 2025: 10 %, derived",
      "Quarter Q4 2025: 25 %, derived",
      "Trailing 12 months Q4 2025: 17.3913 %, derived",
    ]
}

test "net debt is a balance, and leverage sets it against the trailing year" {
  work = work_of("Ash", [ash])
  options = Options { may_estimate: each(false, true), span: each(:quarter, :trailing_year) }
  expect numbers(work, "Net debt", options: options)
    == ["Balance Q3 2025: 240 USD millions, derived", "Balance Q4 2025: 250 USD millions, derived"]
  expect numbers(work, "Leverage", options: options)
    == ["Trailing 12 months Q4 2025: 1.25 x, derived"]
  expect rows_of(work, "Net debt")[0].dates == "End of Sep 2025"
  leverage = rows_of(work, "Leverage")[0]
  expect leverage.dates == "Jan–Dec 2025"
  expect leverage.arithmetic
    == "250 (Net debt, End of Dec 2025, derived) ÷ 200 (Operating income, FY25, reported) = 1.25x. "
      + "Net debt, End of Dec 2025: 300 (Total debt, End of Dec 2025, reported) − 50 (Cash, End of Dec 2025, reported) = 250. "
      + "Operating income, FY25: As printed. Total debt, End of Dec 2025: As printed. "
      + "Cash, End of Dec 2025: As printed. Amounts are in USD millions."
}

test "half years give trailing numbers, and quarters only as estimates" {
  var work = work_of("Ash", [ash])
  add_company(edit work, "Birch", [birch])
  margins = numbers(work, "Operating margin")
  expect margins == [
    "Trailing 12 months Q4 2024: 10 %, derived",
    "Trailing 12 months Q4 2025: 15.5556 %, derived",
  ]
  growth = numbers(work, "Revenue growth")
  expect growth == ["Trailing 12 months Q4 2025: 12.5 %, derived"]

  estimating = Options { may_estimate: true }
  expect numbers(work, "Free cash flow", options: each(Options {}, estimating)).is_empty()
  more = numbers(work, "Operating margin", options: estimating)
  expect more.has("Quarter Q1 2025: 10 %, estimated")
    and more.has("Quarter Q3 2025: 20 %, estimated")
  expect more.filter(it => it.ends_with("derived")) == margins
  more_growth = numbers(work, "Revenue growth", options: estimating)
  expect more_growth.has("Quarter Q3 2025: 25 %, estimated")
  expect more_growth.filter(it => it.ends_with("derived")) == growth
}

test "a divisor of zero, or growth from a loss, isn't meaningful, even with estimating on" {
  work = work_of("Cedar", [losing])
  options = Options { may_estimate: each(false, true) }
  expect numbers(work, "Operating margin", options: options) == [
    "Quarter Q2 2024: 20 %, derived",
    "Quarter Q3 2024: -20 %, derived",
    "Quarter Q2 2025: -5 %, derived",
    "Quarter Q3 2025:  %, not meaningful",
  ]
  expect numbers(work, "Revenue growth", options: options)
    == ["Quarter Q2 2025: 100 %, derived", "Quarter Q3 2025: -100 %, derived"]
  expect numbers(work, "Profit growth", options: options)
    == ["Quarter Q2 2025: -150 %, derived", "Quarter Q3 2025:  %, not meaningful"]
  expect rows_of(work, "Operating margin")[3].arithmetic
    .contains("is not meaningful, since the divisor is zero.")
  loss = rows_of(work, "Profit growth")[1]
  expect loss.arithmetic.starts_with(
    "5 (Operating income, Q3 FY25, reported) ÷ −10 (Operating income, Q3 FY24, reported) − 1 is not meaningful, since the earlier number is negative."
  )
  expect loss.each_source().size == 2
}

const restated_note: Text =
  "FY24 was 900 in “Results to Dec 2024”, and is restated to 700 by “Results to Dec 2025”."

test "a margin has its parts' notes and cautions" {
  work = work_of("Dogwood", restating)
  expect numbers(work, "Operating margin") == [
    "Quarter Q4 2025: 15.493 %, derived",
    "Trailing 12 months Q4 2024: 12.8571 %, derived",
    "Trailing 12 months Q4 2025: 13.4771 %, derived",
  ]
  revenue = rows_of(work, "Revenue")[0].notes
  expect revenue.starts_with("Caution: 9M FY25 was printed before a restatement")
  expect rows_of(work, "Operating margin").map(row => row.notes) == [revenue, restated_note, ""]
}

test "a part that's used twice has its sources and its notes once" {
  var work = work_of("Dogwood", restating)
  costs = define(edit work, "Costs", sum_of(0, [item("Revenue"), item("EBIT")]).form)
  _ = define(edit work, "Cost ratio", :ratio(:sum(costs), item("Revenue"), :percentage))
  expect rows_of(work, "Cost ratio").map(row => (row.sources, row.notes))
    == rows_of(work, "Costs").map(row => (row.sources, row.notes))
}

test "growth follows the company's own quarters, unless calendar months are asked for" {
  pasted: Text =
    "$m\n\tQuarter ended\n\tJan 31, 2026\tOct 31, 2025\tJan 31, 2025\nRevenue\t330\t310\t300"
  work = work_of("Elm", [pasted], year_end: 1)
  expect numbers(work, "Revenue growth") == ["Quarter Q4 2025: 10 %, derived"]
  expect rows_of(work, "Revenue growth")[0].dates == "Nov 2025–Jan 2026"
  expect numbers(work, "Revenue growth", options: Options { alignment: :calendar }).is_empty()
}

test "formulas leave the line items' rows as they were" {
  work = work_of("Ash", [ash])
  before = exports.everything(Workspace { ..work, formulas: Formulas() }, Options {})
  after = exports.everything(work, Options {})

  // Four of the formulas have two measures, and the other two have one.
  expect after[..before.size] == before and after.size == before.size + 4 * 10
}

test "growth has a caution if its periods are on either side of a restatement" {
  work = work_of("Dogwood", restating)
  expect numbers(work, "Revenue growth") == [
    "Trailing 12 months Q4 2024: -17.6471 %, derived",
    "Trailing 12 months Q4 2025: 6 %, derived",
  ]
  caution = "Caution: Revenue (FY23) uses a figure that was printed before a restatement, and Revenue (FY24) one that was printed after it. The growth may compare different bases."
  expect rows_of(work, "Revenue growth").map(row => row.notes)
    == ["{restated_note} {caution}", restated_note]
}

// The quarters with a caution, for the growth of one line item or of the difference of several.
fn cautioned(pastes: [Text], names: [Str]) -> List<Text> {
  var work = work_of("Fir", pastes), grown = item(names[0])
  if names.size > 1 {
    grown = :sum(define(edit work, "Grown", sum_of(0, names.map(item)).form))
  }

  _ = define(edit work, "Change", :growth(grown))
  rows_of(work, "Change").filter(row => row.notes.contains("Caution")).map(row => row.column)
}

test "a balance is restated by the first filing that changes it by more than rounding" {
  (reprinted, expected): (Text, List<Text>) = each(("90", ["Q1 2025"]), ("100", []), ("100.2", []))
  pastes: List<Text> = [
    "$m\tDec 31, 2024\tMar 31, 2024\nCash\t100\t70",
    "$m\tMar 31, 2025\tDec 31, 2024\nCash\t75\t{reprinted}",
    "$m\tMar 31, 2026\tDec 31, 2024\nCash\t80\t{reprinted}",
  ]
  expect cautioned(pastes, ["Cash"]) == expected
}

test "the earlier period may be the one that's from the newer filing" {
  pastes: List<Text> = [
    "$m\tFY2024\tFY2023\nRevenue\t900\t850",
    "$m\tQ1 2025\tFY2023\nRevenue\t200\t800",
  ]
  expect cautioned(pastes, ["Revenue"]) == ["Q4 2024"]
}

test "a restatement counts for its own line item, also inside a sum" {
  pastes: List<Text> = [
    "$m\tFY2024\tFY2023\nRevenue\t900\t850\nEBIT\t90\t80\nGross profit\t300\t280",
    "$m\tFY2025\tFY2024\nRevenue\t742\t700\nEBIT\t100\t90\nGross profit\t310\t300",
  ]
  expect cautioned(pastes, ["Gross profit", "EBIT"]).is_empty()
  expect cautioned(pastes, ["EBIT", "Revenue"]) == ["Q4 2024"]
}

test "a restatement that's only implied still counts once a later filing has printed it" {
  pastes: List<Text> = [
    "$m\tQ1 2024\tQ2 2023\nRevenue\t10\t20",
    "$m\tQ2 2024\tH1 2024\nRevenue\t25\t30",
    "$m\tQ4 2024\tQ1 2024\nRevenue\t40\t5",
  ]
  expect cautioned(pastes[..each(2, 3)], ["Revenue"]) == ["Q2 2024"]
}
