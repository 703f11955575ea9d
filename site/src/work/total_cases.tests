// Small companies whose totals are worked out by hand, and read back from the copied table.
import ../helpers/companies { ash, birch, restated_year, to_january, work_of, years_and_a_quarter }
import ../helpers/exported { Exported, in_copy }
import ../helpers/workspaces { add_company }
import ./comparison { Options }
import ./exports
import ./workspace { Workspace }

// The copy of a table that has the last eight quarters.
fn copied(work: Workspace, name: Str, options: Options) -> List<List<Text>> {
  subject = comparison.subjects(work).first_where(it => it.name() == name) else panic("it's there")
  columns = subject.columns(comparison.quarters_of(work).last_items(8), options.span)
  lines = work.companies.map(company => subject.line(company, columns, options))
  exports.side_by_side(lines, columns, subject, options)
}

// The last company's total.
fn total(work: Workspace, name: Str = "Revenue", options: Options = Options {}) -> Exported {
  rows = copied(work, name, options)
  expect rows.count(row => row.last() == "Total") == 6
  in_copy(rows, work.companies.last()?.profile.name else "").last() else panic("it has a total")
}

fn details(cell: Exported) -> List<Text> {
  [cell.value, cell.label, cell.dates, cell.arithmetic, cell.sources, cell.notes]
}

test "a total is reported if the company printed just those months, and a formula's is derived" {
  work = work_of("Ash", [ash])
  expect details(total(work)) == [
    "1150",
    "reported",
    "Jan–Dec 2025",
    "As printed",
    "Results to Dec 2025, “Revenue”, table 1, column 4: 1,150 in millions",
    "",
  ]
  expect total(work, options: Options { scale: :thousands }).value == "1150000"
  expect total(work, name: "Free cash flow").summary() == "Jan–Dec 2025: 140 derived"
}

test "trailing years have no total, and nor has a ratio that always uses them" {
  (name, span) = each(
    ("Revenue", comparison.Span.trailing_year),
    ("Free cash flow", :trailing_year),
    ("Cash", :trailing_year),
    ("Leverage", :quarter),
  )
  expect copied(work_of("Ash", [ash]), name, Options { span })[0].last() == "Q4 2025"
}

test "a balance, a sum of balances, a ratio and growth are never added up, even in a full row" {
  pasted: Text = """
    $m\tQ1 2024\tQ2 2024\tQ3 2024\tQ4 2024\tQ1 2025\tQ2 2025\tQ3 2025\tQ4 2025
    Revenue\t10\t20\t30\t40\t50\t60\t70\t80
    Operating income\t1\t2\t3\t4\t5\t6\t7\t8
    Cash\t9\t9\t9\t9\t9\t9\t9\t9
    Total debt\t12\t12\t12\t12\t12\t12\t12\t12
    """
  work = work_of("Fir", [pasted, "$m\tFY2023\nRevenue\t90"])
  name = each("Cash", "Net debt", "Operating margin", "Revenue growth")
  expect details(total(work, name: name, options: Options { may_estimate: each(false, true) }))
    == ["", "no total", "Jan 2024–Dec 2025", "", "", ""]
}

test "months that are determined as a whole have their total, though no quarter is" {
  var work = work_of("Ash", [ash])
  add_company(edit work, "Birch", [birch])
  options = Options { may_estimate: each(false, true) }
  found = total(work, options: options)
  expect found.summary() == "Jan 2024–Dec 2025: 1700 derived"
  expect found.arithmetic == "800 (FY24) + 900 (FY25) = 1,700"

  // Ash has nothing for 2024, which isn't taken for zero.
  expect in_copy(copied(work, "Revenue", options), "Ash").map(it => it.value)
    == ["", "", "", "", "200", "250", "300", "400", ""]
}

test "a total that starts within a known year is only estimated" {
  work = work_of("Cedar", [years_and_a_quarter])
  expect details(total(work)) == ["", "not determined", "Apr 2024–Mar 2026", "", "", ""]
  estimated = total(work, options: Options { may_estimate: true })
  expect (estimated.value, estimated.label) == ("1760", "estimated")
    and estimated.each_source().size == 3
  expect estimated.arithmetic
    == "9/12 × [800 (FY24)] + 12/12 × [900 (FY25)] + 3/3 × [260 (Q1 FY26)] ≈ 1,760"
}

test "a total follows the company's own quarters, unless calendar months are asked for" {
  work = work_of("Elm", [to_january], year_end: 1)
  expect total(work).summary() == "Aug 2025–Jan 2026: 640 derived"
  options = Options { alignment: :calendar, may_estimate: each(false, true) }
  found = total(work, options: options)
  expect (found.value, found.label, found.dates) == ("", "not determined", "Jul–Dec 2025")
}

test "a total has a restatement's note, and a caution only if it subtracts across one" {
  note = "FY24 was 900 in “Results to Dec 2024”, and is restated to 700 by “Results to Dec 2025”."
  found = total(work_of("Dogwood", restated_year))
  expect (found.value, found.label) == ("1442", "derived") and found.notes == note

  // The table starts with Q4 2024, which is the restated year less an older nine months.
  pastes: List<Text> = [
    "$m\t9M 2024\nRevenue\t600",
    "$m\tFY2024\nRevenue\t900",
    "$m\t9M 2026\tFY2025\tFY2024\nRevenue\t500\t742\t700",
  ]
  across = total(work_of("Dogwood", pastes))
  expect across.summary() == "Oct 2024–Sep 2026: 1342 derived"
  expect across.notes.starts_with("Caution: 9M FY24 was printed before a restatement")
}

test "a printed year that's off by rounding gives way to the sum of its row" {
  pasted: Text = "$m\tQ1 2025\tQ2 2025\tQ3 2025\tQ4 2025\tFY2025\nRevenue\t10\t10\t10\t10\t41"
  found = total(work_of("Fir", [pasted]))
  expect (found.value, found.label) == ("40", "derived")
    and found.notes.ends_with("That's within rounding.")
}

test "one quarter is its own total, and a table with none has no columns" {
  expect total(work_of("Fir", ["$m\tQ2 2025\nRevenue\t7"])).summary() == "Apr–Jun 2025: 7 reported"
  expect comparison.subjects(work_of("Ash", [ash]))[0].columns([], :quarter).is_empty()
}
