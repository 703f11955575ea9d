// Pastes and saves one company's filings as the editor does, and reads the export back.
import ../helpers/drafts { pasted }
import ../rules/metrics
import ./comparison { Options }
import ./draft { Draft }
import ./exports
import ./workspace { Workspace }

// What the page fills in for the company's next filing.
pub fn next_draft(work: Workspace, text: Str) -> Draft {
  pasted(text, company: work.companies.first())
}

pub fn save(edit work: Workspace, draft: Draft) {
  (profile, filing) = draft.finished()
  _ = work.save(draft.company_id, profile, filing)
}

// Accepts whatever is filled in.
pub fn saved(pastes: [Text]) -> Workspace {
  var work = Workspace {}
  for text in pastes { save(edit work, next_draft(work, text)) }
  work
}

// Each number that's exported for a line item or a formula.
pub fn numbers(work: Workspace, name: Str) -> List<Text> {
  exports.everything(work, Options {})
    .filter(row => row[1] == name and row[5] != "")
    .map(
      row => "{row[7]}: {row[5]} {row[6]}{if row[10].contains("Caution") { ", caution" } else { "" }}"
    )
}
