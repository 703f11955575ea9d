// Headings are put together from parts whose meaning is known, so the right scale is known too.
import ../helpers/drafts { pasted }
import ../rules/amounts { Scale }

table Named | scale: Scale | singular: Str {
  thousands | :thousands   | "thousand"
  millions  | :millions    | "million"
  billions  | :billions    | "billion"
}

// In each wording, "#" stands for a word such as "million".
const for_money: List<Text> = [
  "in #s", "$ in #s", "dollars in #s", "€ #", "EUR #", "# EUR", "amounts in #s of euros",
  "in #s of U.S. dollars", "dollars and shares in #s", "shares and dollars in #s",
  "dollar and share amounts in #s", "expressed in #s of tenge",
  "PLN #", "A$ #",
]

const for_shares: List<Text> = [
  "shares in #s",
  "share data in #s",
  "share and per share amounts in #s",
  "in #s of shares",
  "#s of common shares",
  "# shares",
  "number of shares, which are reflected in #s",
  "shares outstanding (in #s)",
  "shares: #s",
  "in #s for share counts",
  "$ / shares in #s",
]

const sentences: List<Text> = [
  "Revenue rose 8% to $1.2 #.", "Acme Reports Sales of EUR 950 #", "We spent a # dollars.",
  "Orders passed two # euros", "Debt fell to $2000 #.", "We bought back 3 # shares.",
  "Acme to buy back 3 # shares", "We serve #s of customers", "It is sold in #s of stores.",
  "That saved hundreds of #s of dollars", "#s of dollars were saved.", "Sales were 12.5 USD #.",
  "Revenue rose 8% to $1.2\n#.", "Revenue rose to 1.2\n# euros", "We hired 12,000 people.",
  "Each got a $1,000 bonus.", "Sales rose to MSEK 950 (900).", "Profit was 12 MEUR.",
  "Sales were £5 m, or $6.1 bn in all.", "Our call is at 5 p.m. today.",
]

data Part { named: Named, wording: u8 }

fn Part.text(self, wordings: [Text]) -> Text {
  wordings[@wording % wordings.size].replace("#", @named.singular)
}

type Clause = money(Part) | shares(Part)
type Clauses = List<Clause> where it.size <= 3

table Layout | start: Str                            | between: Str | end: Str {
  commas     | "("                                   | ", "         | ")"
  joined     | "("                                   | " and "      | ", except per share data)"
  wrapped    | "("                                   | ";\n"        | ")"
  brackets   | "("                                   | ") ("        | ")"
  lines      | ""                                    | "\n"         | ""
  viewer     | "Statements of Operations - USD ($) " | ", "         | ""
}

data Heading { sentence: Part?, clauses: Clauses, layout: Layout, has_cells: Bool }

fn Heading.table(self) -> Text {
  clauses = @clauses.map(clause => match clause {
    :money(part) => part.text(for_money)
    :shares(part) => part.text(for_shares)
  })

  gap = if @has_cells { "\t" } else { " " }
  """
    {@sentence.map(part => part.text(sentences)) else ""}
    {@layout.start}{clauses.join(@layout.between)}{@layout.end}
    {gap}Q3 2025{gap}Q3 2024
    Revenue{gap}500{gap}400
    """
}

// `otherwise` is what a table gets if it names no scale.
fn Heading.right_scale(self, otherwise: Scale?) -> Scale? {
  given =
    @clauses.filter_map(clause => if clause is :money(part) { part.named.scale } else { none })
  first = given.first() else return otherwise
  if given.all(scale => scale == first) { first } else { none }
}

// The scale that's filled in for each table that has a line item.
fn scales_in(text: Str) -> List<Scale?> {
  pasted(text).filing.tables
    .filter(table => table.rows.any(row => row.metric is not none))
    .map(table => table.scale)
}

test "a table's scale is the one that its heading gives for its money" (heading: Heading) {
  expect scales_in(heading.table()) == [heading.right_scale(none)]
}

test "a table keeps the scale of the one above only if it names none" (
  headings: (Heading, Heading, Heading),
) {
  var text = "", expected = List<Scale?>(), scale: Scale? = none
  for heading in [headings.0, headings.1, headings.2] {
    text += "{heading.table()}\n"
    scale = heading.right_scale(scale)
    expected.push(scale)
  }

  expect scales_in(text) == expected
}

test "no wording for shares and no sentence gives a scale, or hides the money's" {
  rest = "Q3 2025\nRevenue 5"
  for wording in for_shares + sentences {
    other = wording.replace("#", "billion")
    expect scales_in("{other}\n{rest}") == [none]
    for money in for_money.map(it => it.replace("#", "thousand")) {
      expect scales_in("{other}\n{money}\n{rest}") == [:thousands]
      expect scales_in("{other} ({money})\n{rest}") == [:thousands]
    }
  }
}

const unknown: List<Text> = [
  "(in dollars)",
  "In US$",
  "(in U.S. dollars, except shares in thousands)",
  "Amounts in EUR",
  "in €",
  "(expressed in Hong Kong dollars)",
  "(in whole dollars)",
  "(In Rs.)",
  "₹ crore",
  "Rs. in Crores",
  "INR lakh",
  "(₹ in lakhs)",
  "All amounts are in dollars.",
  "Cash flows (in dollars)",
  "Cash flows ₹ crore",
]

test "a scale that the page doesn't know is asked for, and so is that of a bare table below it" (
  above: Heading,
  wording: u8,
  place: u8,
  has_cells: Bool,
) {
  (unit, gap) = (unknown[wording % unknown.size], if has_cells { "\t" } else { " " })
  columns = "{gap}Q2 2025{gap}Q2 2024\n"
  heading = ["{unit}{columns}", "{unit}\n{columns}", "{columns}{unit}\n", "{unit}\n"][place % 4]
  row = "Capex{gap}5{gap}4\n"
  text = "{Heading { ..above, has_cells }.table()}\n{heading}{row}{columns}{row}"

  // A table that has no scale of its own isn't split by one among its rows.
  is_split = place % 4 < 3 or above.clauses.any(clause => clause is :money(_))
  expect scales_in(text)
    == if is_split { [above.right_scale(none), none, none] } else { [none, none] }
}

test "a known scale counts beside a currency, and an amount or a price per share asks for none" {
  first = "$m Q3 2025\nRevenue 5"
  expect scales_in("{first}\n(in dollars, in thousands) Q2 2025\nCapex 4")
    == [:millions, :thousands]
  expect scales_in("{first}\nThat resulted in $5 of savings.\nQ2 2025\nCapex 4")
    == [:millions, :millions]
  line = each(
    "Earnings per share (in dollars)",
    "Most of our sales are in euros.",
    "Borrowings in euros:",
  )
  expect scales_in("{first}\n{line}\nBasic 2\nCapex 4") == [:millions]
}
