// Whatever the analyst has set has to outlast any editing of the text around it.
import ../helpers/drafts { pasted }
import ../helpers/drawn_pastes { Sheets, choose, lines_of }
import ../helpers/workspaces { save }
import ./draft { Draft }
import ./workspace { Workspace }

fn corrected(text: Str, sheets: Sheets, is_saved: Bool) -> Draft {
  var draft = pasted(text), work = Workspace {}
  choose(edit draft, sheets)
  if not is_saved { return draft }
  save(edit work, draft)
  Draft.of(work.companies[0], work.companies[0].filings[0])
}

// It takes the place of `size` bytes of the text.
data Slip { at: u16, size: u8, typed: u8 }
type Slips = List<Slip> where it.size <= 4

test "once the text is as it was, so are its tables, whatever was typed in between" (
  sheets: Sheets,
  slips: Slips,
  has_cells: Bool,
  is_saved: Bool,
) {
  text =
    lines_of(sheets, 2025).flatten().join("\n").replace("\t", if has_cells { "\t" } else { " " })
  var draft = corrected(text, sheets, is_saved)
  before = copy draft.filing.tables
  for slip in slips {
    at = slip.at % text.size
    typed = ["", ",", " ", "\n", "7", "x"][slip.typed % 6]
    draft.paste("{text[..at]}{typed}{text[min(text.size, at + slip.size)..]}")
  }

  draft.paste(text)
  expect draft.filing.tables == before
}

test "a new table changes no other" (sheets: Sheets, place: u8, is_saved: Bool) {
  var lines = lines_of(sheets, 2025)
  var draft = corrected(lines.flatten().join("\n"), sheets, is_saved)
  (before, at) = (copy draft.filing.tables, place % (sheets.size + 1))
  lines.insert(at, ["$m\tQ1 2025\tQ1 2024", "Capex\t5\t4"])
  draft.paste(lines.flatten().join("\n"))
  expect draft.filing.tables[..at] + draft.filing.tables[at + 1..] == before
}

test "a new row changes no other" (sheets: Sheets, place: u8, is_saved: Bool) {
  var lines = lines_of(sheets, 2025)
  var draft = corrected(lines.flatten().join("\n"), sheets, is_saved)
  (before, at) = (copy draft.filing.rows(), place % lines[0].size)
  lines[0].insert(at + 1, "Other\t5\t4")
  draft.paste(lines.flatten().join("\n"))
  expect draft.filing.rows().filter(row => row.name != "Other") == before
}

test "a saved filing's rows keep their line items beside new rows of the same names" (
  sheets: Sheets,
  added: Sheets,
) {
  lines = lines_of(sheets, 2025).flatten()
  var draft = corrected(lines.join("\n"), sheets, true)
  before = copy draft.filing.tables
  draft.paste((lines_of(added, 2015).flatten() + lines).join("\n"))
  expect draft.filing.tables[added.size..] == before
}
