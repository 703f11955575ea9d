// The page never puts its own guess in place of a row that the analyst chose for a company.
import ../helpers/drafts { items_of, pasted, with_row }
import ../helpers/exported { numbers_of }
import ../helpers/workspaces { next_draft, save, saved }
import ./checks
import ./draft { Draft }
import ./filings { Row }
import ./workspace { Workspace }

fn choosing(text: Str, at: Int, item: Str, earlier: [Text] = []) -> Workspace {
  var work = saved(earlier)
  save(edit work, with_row(next_draft(work, text), at, item))
  work
}

const nine_months: Text = "£m\t9M 2025\nProfit for the period\t150\nAttributable to owners\t120"

fn annual_report(owners: Str) -> Text {
  """
    £m\tFY2025
    Profit for the year\t200
    {owners}\t160

    Cash flow statement
    £m\tFY2025
    Profit for the year\t200
    Operating cash flow\t250
    """
}

test "a chosen row beats a guess in its own table, and none is guessed in another" {
  var work = choosing(nine_months, 1, "Net income")
  draft = next_draft(work, annual_report("Attributable to owners"))
  expect items_of(draft) == ["-", "Net income", "-", "Operating cash flow"]
  expect checks.warnings(draft).is_empty()
  save(edit work, draft)
  expect numbers_of(work, "Net income")
    == ["Oct–Dec 2025: 40 derived", "Jan–Dec 2025: 160 reported"]
}

test "a chosen row that's missing is named, until another is chosen, and stops no save" {
  work = choosing(nine_months, 1, "Net income")
  draft = next_draft(work, annual_report("Owners of the parent"))
  expect items_of(draft) == ["-", "-", "-", "Operating cash flow"]
  expect checks.warnings(draft) == [
    "Net income was last taken from “Attributable to owners”, and that row wasn't found here. Check which row it should be.",
  ]
  expect checks.problems(draft, work).is_empty()
  expect checks.warnings(with_row(draft, 1, "Net income")).is_empty()
}

test "of rows that are only guessed, the first total wins" {
  text = "$m\tQ3 2025\nNet sales\t400\nTotal net sales\t450\nTotal revenues\t500"
  expect items_of(pasted(text)) == ["-", "Revenue", "-"]
  expect numbers_of(saved([text]), "Revenue") == ["Jul–Sep 2025: 450 reported"]
}

test "a remembered row beats a total, and a guess still follows a guess" {
  var work = saved(["$m\t9M 2025\nNet sales\t300\nProfit for the period\t150"])
  draft =
    next_draft(work, "$m\tFY2025\nNet sales\t420\nTotal revenues\t460\nProfit for the year\t200")
  expect checks.warnings(draft).is_empty()
  save(edit work, draft)
  expect numbers_of(work, "Revenue")[0] == "Oct–Dec 2025: 120 derived"
  expect numbers_of(work, "Net income")[0] == "Oct–Dec 2025: 50 derived"
}

test "a row with a usual name is a choice too, if the page would have taken another" {
  work = choosing("$m\t9M 2025\nNet sales\t300\nTotal revenues\t330", 0, "Revenue")
  draft = next_draft(work, "$m\tFY2025\nTotal revenue\t460")
  expect items_of(draft) == ["-"] and checks.warnings(draft).size == 1
}

test "a guess that was accepted before the choice doesn't come back" {
  half = "£m\tH1 2024\nProfit for the period\t90"
  work = choosing(annual_report("Attributable to owners"), 1, "Net income", earlier: [half])
  expect items_of(next_draft(work, "£m\tH1 2026\nProfit for the period\t95")) == ["-"]
}

test "an earlier choice is still remembered, but gives way to the latest" {
  var work = choosing(nine_months, 1, "Net income")
  save(edit work, with_row(next_draft(work, "£m\tFY2025\nOwners\t160"), 0, "Net income"))
  earlier_only: Text = "£m\tQ1 2026\nAttributable to owners\t50"
  expect items_of(next_draft(work, "{earlier_only}\nOwners\t45")) == ["-", "Net income"]
  draft = next_draft(work, earlier_only)
  expect items_of(draft) == ["Net income"] and checks.warnings(draft)[0].contains("“Owners”")
}

test "a choice beats a guess that was accepted in a newer filing, which lacked the chosen row" {
  work = choosing(nine_months, 1, "Net income", earlier: ["£m\tFY2025\nProfit for the year\t200"])
  expect items_of(next_draft(work, annual_report("Attributable to owners")))[..2]
    == ["-", "Net income"]
}

test "a choice outlasts a filing without its line item, and ends when a usual row is chosen" {
  var work = choosing(nine_months, 1, "Net income")
  save(edit work, next_draft(work, "£m\tFY2025\nRevenue\t900"))
  draft = next_draft(work, "£m\tQ1 2026\nNet profit\t50")
  expect items_of(draft) == ["-"]
  save(edit work, with_row(draft, 0, "Net income"))
  expect items_of(next_draft(work, "£m\tH1 2026\nNet earnings\t95")) == ["Net income"]
}

// The page knows the first four for Revenue.
const names: List<Text> = [
  "Net sales", "Turnover", "Total revenues", "Total sales", "Takings", "Fees",
]

type Names = List<u8> where 1 <= it.size <= 4
type Tables = List<Names> where 1 <= it.size <= 2

// The analyst may give Revenue to a row of the first table.
data Drawn { tables: Tables, choice: u8? }
type Filings = List<Drawn> where 2 <= it.size <= 4

fn Drawn.text(self, year: Int) -> Text {
  @tables
    .map(rows => "$m\tFY{year}\n{rows.map(at => "{names[at % names.size]}\t500").join("\n")}")
    .join("\n")
}

fn mapped_names(rows: [Row]) -> List<Text> {
  rows.filter(row => row.metric is not none).map(row => row.name)
}

// The mapped rows that the page would have left, had it known nothing of the company.
fn unguessed(draft: Draft) -> List<Text> {
  (rows, guessed) =
    (draft.filing.rows(), next_draft(Workspace {}, draft.filing.pasted).filing.rows())
  List
    .filled_by(rows.size, at => at)
    .filter(at => rows[at].metric is not none and guessed[at].metric is none)
    .map(at => rows[at].name)
}

test "whatever a company prints next, no guess takes the place of its last rows" (
  filings: Filings,
) {
  var work = Workspace {}, last = List<Row>(), chosen = List<Text>(), ever_chosen = List<Text>()
  for index, drawn in filings {
    var draft = next_draft(work, drawn.text(2020 + index))
    (rows, held, warnings) = (draft.filing.rows(), mapped_names(last), checks.warnings(draft))

    // A name that's printed once in each filing can only be the same row.
    same = held.filter(name => [rows, last].all(it => it.count(row => row.name == name) == 1))
    for table in draft.filing.tables {
      if table.rows.any(row => same.has(row.name)) {
        expect mapped_names(table.rows) is [only] and (held + ever_chosen).has(only)
      }
    }

    if chosen.is_empty() {
      expect warnings.is_empty()
    } else {
      expect mapped_names(rows).all(name => held.has(name) or ever_chosen.has(name))
    }

    for missing in chosen.filter(name => rows.all(row => row.name != name)) {
      expect warnings.any(it => it.contains("“{missing}”") and it.contains("Revenue"))
    }

    if drawn.choice is some(at) {
      draft = with_row(draft, at % draft.filing.tables[0].rows.size, "Revenue")
    }

    if mapped_names(draft.filing.rows()).is_empty() { continue }
    expect checks.problems(draft, work).is_empty()
    last = draft.filing.rows()
    chosen = unguessed(draft)
    ever_chosen += chosen
    save(edit work, draft)
  }
}
