// The small marks that the table, the chart and the working share.
import ../rules/values { Status }
import ../saved

pub view Letter(status: Status) {
  <abbr class="letter {status.name}" title={status.label}>{status.letter}</abbr>
}

pub view Label(status: Status) { <span class="label {status.name}">{status.label}</span> }

pub view Swatch(company_id: Int) { <span class="swatch series-{color_of(company_id)}"></span> }

// Which of the style sheet's eight colors a company has.
pub fn color_of(company_id: Int) -> Int {
  (saved.work.companies.find_where(company => company.id == company_id) else 0) % 8
}
