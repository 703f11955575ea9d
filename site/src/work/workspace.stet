// All of the analyst's work, which is saved and undone as one value.
import json { Json }
import time

import ../rules/figures { Balance, Figure }
import ../rules/metrics { Metric }
import ../rules/periods { Period }
import ../rules/reconcile { Flows }
import ../rules/values { Series }
import ./filings { Filing }

pub data Profile { name: Text = "", year_end: time.Month = 12, currency: Text = "" }

// The newest filing is first, and it wins where two disagree.
pub data Company {
  key id: Int,
  profile: Profile,
  filings: List<Filing> = [],
  is_example: Bool = false,
}

pub data Workspace { companies: List<Company> = [], next_id: Int = 1 }
pub Workspace is Json

pub fn Company.series(self, metric: Metric) -> Series {
  // A balance never reaches the code that adds periods, whatever column it was printed in.
  claim (result is :balances(_)) == (metric.kind == :balance)

  var readings = List<filings.Reading>()
  for rank, filing in @filings.reversed() { readings += filing.readings(metric, rank) }

  match metric.kind {
    :balance =>
      :balances(readings.map(it => Balance { at: it.end, amount: it.amount, source: it.source }))
    :flow => :flows(Flows(readings.filter_map(it => Figure {
      period: Period.ending(it.end, try it.months),
      amount: it.amount,
      source: it.source,
    })))
  }
}

// A new filing goes above all those that end no later, so they can be pasted in any order. One
// that's edited keeps its place, unless its dates have changed.
fn Company.put(edit self, filing: Filing) {
  if @filings.find_where(other => other.id == filing.id) is some(at) {
    if @filings[at].latest_end() == filing.latest_end() {
      @filings[at] = filing
      return
    }

    _ = @filings.remove(at)
  }

  place = @filings.find_where(other => (other.latest_end() else 0) <= (filing.latest_end() else 0))
  @filings.insert(place else @filings.size, filing)
}

pub fn Workspace.company(self, id: Int?) -> read Company? {
  @companies.first_where(company => company.id == id)
}

// The id of a filing that hasn't been saved yet.
pub const unsaved = 0

// Adds the company if it's new, or if another tab has deleted it meanwhile. Returns its id.
pub fn Workspace.save(edit self, company_id: Int?, profile: Profile, take filing: Filing) -> Int {
  if filing.id == unsaved { filing.id = @take_id() }
  at = @companies.find_where(company => company.id == company_id) else @companies.size
  if at == @companies.size {
    id = @take_id()
    @companies.push(Company { id, profile })
  }

  edit company = @companies[at]
  company.profile = profile

  // It now has the analyst's work in it, which clearing the example mustn't take.
  company.is_example = false
  company.put(filing)
  company.id
}

fn Workspace.take_id(edit self) -> Int {
  @next_id += 1
  @next_id - 1
}

// A company goes with its last filing.
pub fn Workspace.remove_filing(edit self, id: Int) {
  for edit company in @companies { company.filings.retain(filing => filing.id != id) }
  @companies.retain(company => not company.filings.is_empty())
}

// The line items that some row is mapped to, with the standard ones first.
pub fn Workspace.metrics(self) -> List<Metric> {
  rows = @companies.flat_map(company => company.filings.flat_map(Filing.rows))
  used = Set.of(rows.filter_map(row => row.metric)).keys()
  used.sorted_by(metric => metrics.standard.find(metric) else metrics.standard.size)
}
