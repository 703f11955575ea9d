// Each company's filings, newest first, with the months that they cover.
import icons { Icon }
import time
import extra/sortable { Sortable }
import widgets/toasts

import ../rules/periods { Period }
import ../saved
import ../work/comparison
import ../work/draft { Draft }
import ../work/filings { Filing }
import ../work/workspace { Company }
import ./labels { Swatch }

pub view Library(on.open: Draft) {
  quarters = comparison.quarters_of(saved.work)

  // A fiscal quarter may reach a month past its column, at either end.
  extent = Period {
    from: (quarters.first() else return) - 4,
    to: (quarters.last() else return) + 1,
  }

  <div class="stack">
    <p class="muted">
      "Where two filings disagree, the higher one wins. Drag a filing to change the order. "
      "Bars are the periods that it reports, and diamonds the dates of its balance sheets."
    </p>
    for company in saved.work.companies {
      <CompanyFilings company={company} extent={extent} on.open={on.open(value)}/>
    }
  </div>
}

view CompanyFilings(company: Company, extent: Period, on.open: Draft) {
  profile = company.profile

  <article class="card stack series-{labels.color_of(company.id)}">
    <header class="row">
      <div>
        <h2><Swatch company_id={company.id}/>{profile.name}</h2>
        <small>"Its year ends in {time.month_names[profile.year_end - 1]}"</small>
      </div>
      <button
        class="small end"
        aria-label="Add a filing for {profile.name}"
        on.click={on.open(Draft(company))}
      >
        "Add a filing"
      </button>
      <button
        class="small ghost"
        aria-label="Remove {profile.name}"
        on.click={remove_company(company)}
      >
        "Remove"
      </button>
    </header>
    <Sortable
      items={company.filings}
      id={filing => filing.id}
      name={filing => filing.title}
      label="Filings of {profile.name}"
      on.move={reorder(company.id, value)}
    >
      view row(filing) {
        <div class="filing">
          <div>
            <strong>{filing.title}</strong>
            <small>
              {Set.of(filing.rows().filter_map(it => it.metric?.name)).keys().join(", ")}
            </small>
          </div>
          <Coverage filing={filing} extent={extent} year_end={profile.year_end}/>
          <button
            class="ghost icon"
            aria-label="Edit {filing.title}"
            data-tip="Edit"
            on.click={on.open(Draft.of(company, filing))}
          >
            <Icon name={icons.pencil}/>
          </button>
          <button
            class="ghost icon"
            aria-label="Delete {filing.title}"
            data-tip="Delete"
            on.click={remove_filing(filing)}
          >
            <Icon name={icons.trash_2}/>
          </button>
        </div>
      }
    </Sortable>
  </article>
}

// Each length of period has a lane of its own, and the dates of balances share the last one.
view Coverage(filing: Filing, extent: Period, year_end: time.Month) {
  columns = filing.used_columns()
  month_width = 100.0 / F64(extent.months())

  <div class="coverage">
    for months in Set.of(columns.map(column => column.months else 0)).keys().sorted().reversed() {
      <div class="lane">
        for end in Set.of(
          columns
            .filter(column => (column.months else 0) == months)
            .filter_map(column => column.end)
        ).keys() {
          name = if months == 0 {
            periods.month_text(end)
          } else {
            Period.ending(end, months).name(year_end)
          }
          <span
            class.date={months == 0}
            data-tip={name}
            style.inset-inline-start="{F64(end - months - extent.from) * month_width}%"
            style.width="{F64(months) * month_width}%"
          >
            {name}
          </span>
        }
      </div>
    }
  </div>
}

fn reorder(company_id: Int, move: sortable.Move<Int>) {
  saved.change(work => {
    for edit company in work.companies {
      if company.id == company_id { move.apply(edit company.filings, filing => filing.id) }
    }
  })
}

fn remove_filing(filing: Filing) {
  toasts.show("Deleted “{filing.title}”. Undo brings it back.")
  saved.change(work => work.remove_filing(filing.id))
}

fn remove_company(company: Company) {
  toasts.show("Removed {company.profile.name}. Undo brings it back.")
  saved.change(work => work.companies.retain(other => other.id != company.id))
}
