// A company prints the same rows each time, so its last filing shows how the next is to be mapped.
import ../rules/metrics { Metric }
import ./draft { Draft }
import ./drawn_pastes { Sheet, Sheets, choose, lines_of }
import ./workspace { Company, Profile }

fn pasted(sheets: Sheets, year: Int) -> Draft {
  var draft = Draft(none)
  draft.paste(lines_of(sheets, year).flatten().join("\n"))
  draft
}

fn mapped(draft: Draft) -> List<Metric?> { draft.filing.rows().map(row => row.metric) }

test "a filing with the same rows as the last is mapped just as that was" (sheets: Sheets) {
  var last = pasted(sheets, 2025), next = pasted(sheets, 2026)
  choose(edit last, sheets.map(it => Sheet {
    ..it,
    choices: it.choices.filter(choice => choice is :row(_, _)),
  }))

  next.choose_company(Company { id: 1, profile: Profile {}, filings: [last.filing] })
  expect mapped(next) == mapped(last)
}

test "a row of a balance sheet gives no balance to a statement for a period" (
  sheets: Sheets,
  others: Sheets,
) {
  var last = pasted(sheets, 2025), next = pasted(others, 2026)
  for edit table in last.filing.tables {
    if table.columns[0].months is none {
      table.map_row(0, Metric { name: table.rows[0].name, kind: :balance })
    }
  }

  next.choose_company(Company { id: 1, profile: Profile {}, filings: [last.filing] })
  for index, table in next.filing.tables {
    expect others[index].is_dated or table.rows.all(row => row.metric?.kind != :balance)
  }
}
