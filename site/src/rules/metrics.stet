// The line items that companies are compared on, and the row names that they go by.
import ./asides

// A flow is earned or spent over a period, and a balance stands at a date.
pub type Kind = flow | balance

// Companies print spending with either sign, so a metric that `is_spending` is always positive.
pub data Metric { name: Text, kind: Kind, is_spending: Bool = false }

// Whole names are matched, so "Cost of revenue" and "Cash at beginning of period" match nothing.
const known: List<(Metric, List<Text>)> = [
  (
    Metric { name: "Revenue", kind: :flow },
    [
      "revenue", "revenues", "net revenue", "net revenues", "sales", "net sales", "turnover",
      "operating revenues", "group revenue",
    ],
  ),
  (Metric { name: "Gross profit", kind: :flow }, ["gross profit"]),
  (
    Metric { name: "Operating income", kind: :flow },
    [
      "operating income",
      "operating profit",
      "income from operations",
      "profit from operations",
      "operating result",
      "ebit",
    ],
  ),
  (
    Metric { name: "Net income", kind: :flow },
    [
      "net income",
      "net earnings",
      "net profit",
      "profit for the period",
      "profit for the year",
      "profit after tax",
    ],
  ),
  (
    Metric { name: "Operating cash flow", kind: :flow },
    [
      "operating cash flow",
      "net cash provided by operating activities",
      "net cash from operating activities",
      "net cash generated from operating activities",
      "cash generated by operating activities",
      "cash flow from operating activities",
    ],
  ),
  (
    Metric { name: "Capital expenditure", kind: :flow, is_spending: true },
    [
      "capital expenditure",
      "capital expenditures",
      "capex",
      "purchases of property and equipment",
      "purchases of property plant and equipment",
      "purchase of property plant and equipment",
    ],
  ),
  (
    Metric { name: "Cash", kind: :balance },
    [
      "cash",
      "cash and cash equivalents",
      "cash and equivalents",
      "cash at bank and in hand",
      "cash and cash equivalents at end of period",
      "cash and cash equivalents end of period",
      "cash and cash equivalents at end of year",
    ],
  ),
  (Metric { name: "Total debt", kind: :balance }, ["debt"]),
  (Metric { name: "Total assets", kind: :balance }, ["assets"]),
  (
    Metric { name: "Equity", kind: :balance },
    ["equity", "stockholders equity", "shareholders equity"],
  ),
]

pub const standard: List<Metric> = known.map(((metric, _)) => metric)

// `scale_notes` are texts such as "$m", which may stand in brackets since the row's table has that
// scale.
pub fn guess(row_name: Str, scale_notes: [Text] = []) -> Metric? {
  parted = asides.part(row_name)
  metric = try named(plain_name(parted.rest))
  others = parted.asides
    .filter(aside => not scale_notes.has(aside))
    .flat_map(aside => asides.remarks_in(aside))
  if others.all(it => scale_notes.has(it) or asides.leaves_alone(it, metric)) {
    metric
  } else {
    none
  }
}

// Whatever is in its brackets, such a name is a row's, and not a heading or a sentence.
pub fn looks_like_one(row_name: Str) -> Bool { named(plain_name(row_name)) is not none }

// `plain` is in lower case, and has no punctuation.
pub fn named(plain: Str) -> Metric? {
  (metric, _) = try known.first_where(((_, names)) => names.has(plain.trim_prefix("total ")))
  metric
}

// Leaves out case, punctuation and asides, so that "Net income (loss):" is "net income".
pub fn plain_name(row_name: Str) -> Text {
  var letters = "", is_aside = false
  for byte in row_name.replace("&", "and").lower_ascii().bytes {
    match byte {
      '(' => is_aside = true
      ')' => is_aside = false
      'a'..='z' | '%' if not is_aside => letters.push(byte)
      else => letters.push(' ')
    }
  }

  letters.words().list().join(" ")
}

// What a row may be mapped to. If it `may_be_new`, it can become a line item of its own, of either
// kind, unless one already has its name.
pub fn offered(
  row_name: Str,
  existing: [Metric],
  chosen: Metric?,
  may_be_new: Bool,
) -> List<Metric> {
  var choices: List<Metric> = existing
  if may_be_new and existing.all(metric => metric.name != row_name) {
    choices += Kind.all.map(kind => Metric { name: row_name, kind })
  }

  if chosen is some(metric) and not choices.has(metric) { choices.push(metric) }
  choices
}
