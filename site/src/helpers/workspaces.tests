// Saves filings and formulas as the page does.
import time

import ../rules/formulas { Form, Formula }
import ../work/draft { Draft }
import ../work/workspace { Workspace }
import ./drafts { pasted }

// What the page fills in for the next filing of the only company, or for Acme's first.
pub fn next_draft(work: Workspace, text: Str) -> Draft {
  pasted(text, company: work.companies.first())
}

pub fn save(edit work: Workspace, draft: Draft) {
  (profile, filing) = draft.finished()
  _ = work.save(draft.company_id, profile, filing)
}

// Accepts whatever is filled in for each paste, but for a `year_end` that's given.
pub fn add_company(edit work: Workspace, name: Str, pastes: [Text], year_end: time.Month? = none) {
  place = work.companies.size
  for text in pastes {
    var draft = pasted(text, company: work.companies.get(place))
    if year_end is some(month) { draft.set_year_end(month) }
    draft.profile.name = name
    save(edit work, draft)
  }
}

// Acme alone, with these filings.
pub fn saved(pastes: [Text]) -> Workspace {
  var work = Workspace {}
  add_company(edit work, "Acme", pastes)
  work
}

// Returns the formula's id.
pub fn define(edit work: Workspace, name: Str, form: Form) -> Int {
  work.save_formula(Formula { id: workspace.unsaved, name, form })
  work.next_id - 1
}
