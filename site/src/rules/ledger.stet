// Works out which periods a set of figures determines, and the arithmetic that gives each one.
//
// Think of a running total of, say, revenue. A figure says how far that total rose between two
// month ends, and so it links them. A period is determined just when a chain of figures links its
// two ends, and its amount is then the difference between their totals.
import ./amounts { Amount }
import ./figures { Figure, Term }
import ./periods { Month, Period }

// The running total at a month end, counted from the month `origin`. Linked months share an origin.
data Mark { origin: Month, total: Amount }

// Figures for one line item, none of which contradicts the others.
pub type Ledger { pub readonly figures: List<Figure> = [], marks: Map<Month, Mark> = Map() }
  claim every figure in @figures { difference(@marks, figure.period) == figure.amount }
  claim every _, mark in @marks { @marks.has(mark.origin) }
  claim every history: History {
    if explains(history, @figures) {
      every month, mark in @marks { mark.total == earned(history, mark.origin, month) }
    }
  }

// What may really have happened, as the true running total at each month end.
pub type History = Map<Month, Amount>

pub spec fn earned(history: History, from: Month, to: Month) -> Int {
  (history.get(to) else 0) - (history.get(from) else 0)
}

pub spec fn explains(history: History, reported: [Figure]) -> Bool {
  every figure in reported {
    earned(history, figure.period.from, figure.period.to) == figure.amount
  }
}

spec fn difference(marks: Map<Month, Mark>, period: Period) -> Int? {
  (start, end) = (try marks.get(period.from), try marks.get(period.to))
  if start.origin == end.origin { end.total - start.total } else { none }
}

pub fn Ledger.new() -> Ledger { Ledger {} }

// Returns none if the figures don't determine the period.
pub fn Ledger.amount(self, period: Period) -> Amount? {
  // Nothing is made up. Whatever really happened, if it gave these figures, it gave this amount.
  claim if result is some(amount) {
    every history: History {
      if explains(history, @figures) { earned(history, period.from, period.to) == amount }
    }
  }

  claim result == @implies(period)

  (start, end) = (try @marks.get(period.from), try @marks.get(period.to))
  if start.origin == end.origin { end.total - start.total } else { none }
}

// The same as `amount`, for claims, where it can't overflow.
pub spec fn Ledger.implies(self, period: Period) -> Int? { difference(@marks, period) }

// Takes in the figure, unless the ledger already implies another amount, which it then returns.
pub fn Ledger.add(edit self, figure: Figure) -> Amount? {
  claim result
    == if old @amount(figure.period) == figure.amount { none } else { old @amount(figure.period) }
  claim if result is none { @figures == old @figures + [figure] } else { identical(self, old self) }
  claim every period: Period {
    if (old self).implies(period) is some(amount) { @implies(period) == amount }
  }

  if @amount(figure.period) is some(implied) {
    if implied != figure.amount { return implied }
  } else {
    link(edit @marks, figure)
  }

  @figures.push(figure)
  none
}

// Moves all that's linked to the figure's end over to the origin of its start.
fn link(edit marks: Map<Month, Mark>, figure: Figure) {
  Period { from, to } = figure.period
  start = copy marks.get_or_insert(from, Mark { origin: from, total: 0 })
  end = copy marks.get_or_insert(to, Mark { origin: to, total: 0 })
  shift = start.total + figure.amount - end.total
  for _, edit mark in marks {
    if mark.origin == end.origin {
      mark = Mark { origin: start.origin, total: mark.total + shift }
    }
  }
}

// The month ends at which a figure starts or stops, in order.
pub fn Ledger.boundaries(self) -> List<Month> { @marks.keys().sorted() }

// The determined periods that don't come apart into shorter ones, in the order of their ends.
pub fn Ledger.stretches(self) -> List<Period> {
  var found = List<Period>(), previous = Map<Month, Month>()
  for to in @boundaries() {
    origin = @marks[to].origin
    if previous.get(origin) is some(from) { found.push(Period { from, to }) }
    previous[origin] = to
  }

  found
}

// The fewest figures that add up to the period, or none if it isn't determined. Between sums of the
// same length, the figures that were added first win.
pub fn Ledger.terms(self, period: Period) -> List<Term>? {
  claim (result is none) == (@amount(period) is none)
  claim if result is some(terms) and @amount(period) is some(amount) {
    figures.total_of(terms) == amount and every term in terms { @figures.has(term.figure) }
  }

  claim if result is some(terms) { figures.makes_up(terms, period) }

  if @amount(period) is none { return none }
  var routes: List<Route> = [Route { end: period.from, terms: [] }]
  var reached = Set.of([period.from]), next = 0
  loop {
    invariant every route in routes { leads_from(self, period.from, route) }

    route = copy (routes.get(next) else panic("linked months have a chain of figures between them"))
    if route.end == period.to { return route.terms }
    for figure in @figures {
      longer = route.through(figure) else continue
      if reached.add(longer.end) { routes.push(longer) }
    }

    next += 1
  }
}

// A chain of figures, from the start of the period that's wanted to the month `end`.
data Route { end: Month, terms: List<Term> }

spec fn leads_from(ledger: Ledger, start: Month, route: Route) -> Bool {
  first = ledger.marks.get(start) else return false
  last = ledger.marks.get(route.end) else return false
  figures.total_of(route.terms) == last.total - first.total
    and figures.chain_end(start, route.terms) == route.end
    and every term in route.terms { ledger.figures.has(term.figure) }
}

// Going forward in time through a figure adds it, and going back subtracts it.
fn Route.through(self, figure: Figure) -> Route? {
  Period { from, to } = figure.period
  if @end != from and @end != to { return none }
  is_subtracted = @end == to
  Route {
    end: if is_subtracted { from } else { to },
    terms: @terms + [Term { figure, is_subtracted }],
  }
}

// The total of the quarters that make up the period, or none if one of them isn't determined.
pub spec fn sum_of_quarters(ledger: Ledger, period: Period) -> Int? {
  decreases period.to - period.from

  cut = period.to - 3
  if cut < period.from { return none }
  last = try ledger.implies(Period { ..period, from: cut })
  if cut == period.from { return last }
  (try sum_of_quarters(ledger, Period { ..period, to: cut })) + last
}

// Quarters add up exactly to any period that they make up, such as a trailing year, and so to each
// figure in the ledger.
pub proof fn quarters_add_up(ledger: Ledger, period: Period) {
  decreases period.to - period.from
  claim if sum_of_quarters(ledger, period) is some(total) {
    ledger.implies(period) == total and every figure in ledger.figures {
      if figure.period == period { figure.amount == total }
    }
  }

  if period.to - period.from > 3 {
    quarters_add_up(ledger, Period { ..period, to: period.to - 3 })
  }
}

// A period that can be put together from determined ones is determined too.
pub proof fn chains_are_found(ledger: Ledger, terms: [Term], period: Period) {
  about figures.makes_up(terms, period), ledger.implies(period)

  require figures.makes_up(terms, period)
  require every term in terms { ledger.implies(term.figure.period) is not none }

  claim ledger.implies(period) is not none

  chain_keeps_origin(ledger, period.from, terms)
}

proof fn chain_keeps_origin(ledger: Ledger, start: Month, terms: [Term]) {
  require every term in terms { ledger.implies(term.figure.period) is not none }
  claim if figures.chain_end(start, terms) is some(end) and not terms.is_empty() {
    ledger.marks.get(start) is some(first)
      and ledger.marks.get(end) is some(last)
      and first.origin == last.origin
  }

  if not terms.is_empty() { chain_keeps_origin(ledger, start, terms[..terms.size - 1]) }
}

// Whatever really happened, if it gave these terms, their total is what it earned along them.
pub proof fn chains_add_up(history: History, start: Month, terms: [Term]) {
  require every term in terms { explains(history, [term.figure]) }
  claim if figures.chain_end(start, terms) is some(end) {
    figures.total_of(terms) == earned(history, start, end)
  }

  if not terms.is_empty() { chains_add_up(history, start, terms[..terms.size - 1]) }
}
