// All of the analyst's work, which is saved and undone as one value.
import json { Json }
import time
import unicode

import ../rules/figures { Balance, Figure }
import ../rules/formulas { Formula, Formulas, Refusal }
import ../rules/metrics { Metric }
import ../rules/periods { Period }
import ../rules/reconcile { Flows }
import ../rules/values { Series }
import ./filings { Filing, Reading }

pub data Profile { name: Text = "", year_end: time.Month = 12, currency: Text = "" }

// The newest filing is first, and it wins where two disagree.
pub data Company {
  key id: Int,
  profile: Profile,
  filings: List<Filing> = [],
  is_example: Bool = false,
}

pub data Workspace {
  companies: List<Company> = [],
  formulas: Formulas = Formulas(),
  next_id: Int = 1,
}

pub Workspace is Json

pub fn Company.series(self, metric: Metric) -> Series {
  // A balance never reaches the code that adds periods, whatever column it was printed in.
  claim (result is :balances(_)) == (metric.kind == :balance)

  // The series has each reading, and nothing else. Only a balance can do without a length.
  claim match result {
    :balances(balances) => (every it in @readings(metric) {
      any balance in balances { is_balance_of(balance, it) }
    })
      and (every balance in balances {
        any it in @readings(metric) { is_balance_of(balance, it) }
      })
    :flows(flows) => (every it in @readings(metric) {
      it.months is none or any figure in flows.reported { is_figure_of(figure, it) }
    })
      and (every figure in flows.reported {
        any it in @readings(metric) { is_figure_of(figure, it) }
      })
  }

  // No number's period is left empty, or takes what a filing lower in the list prints for it.
  claim every it in @readings(metric) { is_answered(it, result) }

  readings = @readings(metric)
  match metric.kind {
    :balance =>
      :balances(readings.map(it => Balance { at: it.end, amount: it.amount, source: it.source }))
    :flow => :flows(Flows(readings.filter_map(it => Figure {
      period: Period.ending(it.end, try it.months),
      amount: it.amount,
      source: it.source,
    })))
  }
}

pub spec fn is_answered(reading: Reading, series: Series) -> Bool {
  match series {
    :balances(balances) => every balance in balances {
      if values.is_latest(balance, balances, reading.end) {
        balance.source.recency >= reading.source.recency
      }
    }
    :flows(flows) => every period: Period {
      if period.to == reading.end and period.to - period.from == reading.months {
        flows.ledger.implies(period) is not none and every used in flows.ledger.figures {
          if used.period == period { used.source.recency >= reading.source.recency }
        }
      }
    }
  }
}

pub spec fn is_balance_of(balance: Balance, reading: Reading) -> Bool {
  balance.at == reading.end
    and balance.amount == reading.amount
    and balance.source == reading.source
}

pub spec fn is_figure_of(figure: Figure, reading: Reading) -> Bool {
  figure.period.to == reading.end
    and figure.period.to - figure.period.from == reading.months
    and figure.amount == reading.amount
    and figure.source == reading.source
}

// The numbers that all the filings print for a line item. The last filing in the list has rank 0.
pub fn Company.readings(self, metric: Metric) -> List<Reading> {
  claim every reading in result {
    any place, filing in @filings { filing.prints(reading, metric, @filings.size - 1 - place) }
  }

  claim every place, filing in @filings {
    filing.is_read_into(result, metric, @filings.size - 1 - place)
  }

  var found = List<Reading>()
  for place, filing in reverse @filings {
    found += filing.readings(metric, @filings.size - 1 - place)
  }

  found
}

// A new filing goes above all those that end no later, so they can be pasted in any order. One
// that's edited keeps its place, unless its dates have changed.
fn Company.put(edit self, filing: Filing) {
  claim identical(self, Company { ..old self, filings: @filings })
  claim is_put(@filings, old @filings, filing)

  if @filings.find_where(other => other.id == filing.id) is some(at) {
    if @filings[at].latest_end() == filing.latest_end() {
      @filings[at] = filing
      return
    }

    _ = @filings.remove(at)
  }

  place = @filings.find_where(other => (other.latest_end() else 0) <= (filing.latest_end() else 0))
  @filings.insert(place else @filings.size, filing)
}

pub spec fn is_put(after: [Filing], before: [Filing], filing: Filing) -> Bool {
  match before.find_where(other => other.id == filing.id) {
    some(at) if before[at].latest_end() == filing.latest_end() =>
      after == before.with_item_at(at, filing)
    some(at) => is_placed_by_date(after, before.without(at), filing)
    none => is_placed_by_date(after, before, filing)
  }
}

// The others keep their order. All those above the filing end later, and the next one down doesn't.
pub spec fn is_placed_by_date(after: [Filing], others: [Filing], filing: Filing) -> Bool {
  any at, placed in after {
    placed == filing
      and after.without(at) == others
      and (every above in after[..at] { ends_later(above, filing) })
      and (at == others.size or not ends_later(others[at], filing))
  }
}

pub spec fn ends_later(a: Filing, b: Filing) -> Bool {
  (a.latest_end() else 0) > (b.latest_end() else 0)
}

pub fn Workspace.company(self, id: Int?) -> read Company? {
  @companies.first_where(company => company.id == id)
}

// The id of a filing or a formula that hasn't been saved yet.
pub const unsaved = 0

// Adds the company if it's new, or if another tab has deleted it meanwhile. Returns its id.
pub fn Workspace.save(edit self, company_id: Int?, profile: Profile, take filing: Filing) -> Int {
  // The filing goes to this company alone.
  spec before = (old self).company(company_id)?.filings else []
  spec id = if (old filing).id == unsaved { old @next_id } else { (old filing).id }
  claim any company in @companies {
    company.id == result
      and company.profile == profile
      and is_put(company.filings, before, Filing { ..old filing, id })
  }

  claim every at, other in old @companies { other.id == company_id or @companies.get(at) == other }

  if filing.id == unsaved { filing.id = @take_id() }
  at = @companies.find_where(company => company.id == company_id) else @companies.size
  if at == @companies.size {
    new_id = @take_id()
    @companies.push(Company { id: new_id, profile })
  }

  edit company = @companies[at]
  company.profile = profile

  // It now has the analyst's work in it, which clearing the example mustn't take.
  company.is_example = false
  company.put(filing)
  company.id
}

fn Workspace.take_id(edit self) -> Int {
  @next_id += 1
  @next_id - 1
}

// Puts other work in the place of this, as an undo does.
pub fn Workspace.restore(edit self, other: Workspace) {
  claim @companies == other.companies and @formulas == other.formulas

  // No id is given out twice, since an editor in another tab may still hold it.
  claim @next_id >= old @next_id and @next_id >= other.next_id

  @companies = other.companies
  @formulas = other.formulas
  @next_id = max(@next_id, other.next_id)
}

// A company goes with its last filing.
pub fn Workspace.remove_filing(edit self, id: Int) {
  for edit company in @companies { company.filings.retain(filing => filing.id != id) }
  @companies.retain(company => not company.filings.is_empty())
}

// The line items that some row is mapped to, with the standard ones first.
pub fn Workspace.metrics(self) -> List<Metric> {
  rows = @companies.flat_map(company => company.filings.flat_map(Filing.rows))
  used = Set.of(rows.filter_map(row => row.metric)).keys()
  used.sorted_by(metric => metrics.standard.find(metric) else metrics.standard.size)
}

// The standard line items, and those that a row or a formula has.
pub fn Workspace.known_metrics(self) -> List<Metric> {
  Set.of(metrics.standard + @metrics() + @formulas.list.flat_map(Formula.items)).keys()
}

pub fn is_same_name(a: Str, b: Str) -> Bool { unicode.name_key(a) == unicode.name_key(b) }

// No line item can have such a name.
pub fn Workspace.is_formula_name(self, name: Str) -> Bool {
  @formulas.list.any(formula => is_same_name(formula.name, name))
}

// Adds the formula if it's new, or if another tab has deleted it meanwhile.
pub fn Workspace.save_formula(edit self, formula: Formula) {
  claim if fails { identical(self, old self) } else { @companies == old @companies }

  // It's saved as it was given, under a name that nothing else has.
  spec saved_id = if formula.id == unsaved { old @next_id } else { formula.id }
  claim if succeeds {
    any it in @formulas.list {
      it.id == saved_id and it.form == formula.form and @has_own_name(it)
    }
  }

  var after = self
  id = if formula.id == unsaved { after.take_id() } else { formula.id }
  named = Formula { ..formula, id, name: unicode.trim(formula.name) }
  if named.name.is_empty() { fail Refusal.blank_name }
  after.formulas.put(named)
  if after.namesake(named) is some(taken) { fail Refusal.taken_name(taken) }
  self = after
}

spec fn Workspace.has_own_name(self, formula: Formula) -> Bool {
  opaque

  formula.name != ""
    and (every other in @formulas.list {
      other.id == formula.id or not is_same_name(other.name, formula.name)
    })
    and (every metric in @known_metrics() { not is_same_name(metric.name, formula.name) })
}

fn Workspace.namesake(self, formula: Formula) -> Text? {
  claim if formula.name != "" { (result is none) == @has_own_name(formula) }

  if @formulas.list.first_where(it => it.id != formula.id and is_same_name(it.name, formula.name))
      is some(other) {
    return other.name
  }

  (try @known_metrics().first_where(it => is_same_name(it.name, formula.name))).name
}
