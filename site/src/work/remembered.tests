// A company prints the same rows each time, so its last filing shows how the next is to be mapped.
import ../helpers/drafts { pasted }
import ../helpers/drawn_pastes { Sheet, Sheets, choose, lines_of }
import ../helpers/page { row }
import ../rules/metrics { Metric }
import ./draft { Draft }
import ./workspace { Company, Profile }

fn filing_for(sheets: Sheets, year: Int) -> Draft {
  pasted(lines_of(sheets, year).flatten().join("\n"))
}

fn mapped(draft: Draft) -> List<Metric?> { draft.filing.rows().map(row => row.metric) }

test "a filing with the same rows as the last is mapped just as that was" (sheets: Sheets) {
  var last = filing_for(sheets, 2025), next = filing_for(sheets, 2026)
  choose(edit last, sheets.map(it => Sheet {
    ..it,
    choices: it.choices.filter(choice => choice is :row(_, _)),
  }))

  next.choose_company(Company { id: 1, profile: Profile {}, filings: [last.filing] })
  expect mapped(next) == mapped(last)
}

test "a row of a balance sheet gives no balance to a statement for a period" (
  sheets: Sheets,
  others: Sheets,
) {
  var last = filing_for(sheets, 2025), next = filing_for(others, 2026)
  for edit table in last.filing.tables {
    if table.columns[0].months is none {
      table.map_row(0, Metric { name: table.rows[0].name, kind: :balance })
    }
  }

  next.choose_company(Company { id: 1, profile: Profile {}, filings: [last.filing] })
  for index, table in next.filing.tables {
    expect others[index].is_dated or table.rows.all(row => row.metric?.kind != :balance)
  }
}
