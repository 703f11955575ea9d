// Periods are drawn first and then written as headings, so the right reading is known.
import time

import ../helpers/drafts { Filled, filled_in, laid_out }
import ../rules/periods { month_of }

type Quarter = Int where 1 <= it <= 4
type Year = Int where 2020 <= it <= 2029

// A column for the fiscal quarters from `first` to `last`.
data Span { first: Quarter, last: Quarter, year: Year } where first <= last
type Spans = List<Span> where 1 <= it.size <= 4

fn Span.count(self) -> Int { @last - @first + 1 }
fn Span.end(self, year_end: time.Month) -> Int { month_of(@year, year_end) - 12 + @last * 3 }

// In a wording, "<" and ">" are the first and last quarters, "#" is the year and "@" its last
// digits.
fn Span.text(self, wording: Str) -> Text {
  ordinals = ["1st", "2nd", "3rd", "4th"]
  wording
    .replace("<th", ordinals[@first - 1])
    .replace(">th", ordinals[@last - 1])
    .replace("<", "{@first}")
    .replace(">", "{@last}")
    .replace("#", "{@year}")
    .replace("@", "{@year % 100}")
}

// Each line has a heading for each column.
fn filled_under(lines: [List<Text>], has_cells: Bool, year_end: time.Month) -> Filled {
  heading = lines.map(line => "\t{line.join("\t")}").join("\n")
  text = "€ million{heading}\nSales{"\t500".repeat(lines[0].size)}"
  filled_in(laid_out(text, has_cells), year_end)
}

fn right(spans: [Span], year_end: time.Month) -> Filled {
  spans.map(span => (some(span.end(year_end)), some(span.count() * 3)))
}

// How a report writes one quarter, and how it writes several.
const ranges: List<(Text, Text)> = [
  ("Q> #", "Q<-Q> #"),
  ("Q> #", "Q<-> #"),
  ("Q> #", "Q< - Q> #"),
  ("Q> #", "Q< - > #"),
  ("Q> FY@", "Q<-> FY@"),
  ("Q>/#", "Q<->/#"),
  ("Q>'@", "Q<-Q>'@"),
  ("Q>-@", "Q<-Q>-@"),
  ("# Q>", "# Q<-Q>"),
  ("#-Q>", "#-Q<-Q>"),
  (">Q@", "<Q->Q@"),
  (">Q #", "<->Q #"),
  (">Q@", "<Q@->Q@"),
  ("Q> #", "Q< # - Q> #"),
  ("Q> #", "Q< to Q> #"),
  (">th quarter #", "<th->th quarter #"),
  (">th Quarter #", "<th Quarter through >th Quarter #"),
]

test "a range runs from the start of its first quarter to the end of its last" (
  spans: Spans,
  style: u8,
  is_long_dash: Bool,
  has_cells: Bool,
  year_end: time.Month,
) {
  (one, several) = ranges[style % ranges.size]
  dash = if is_long_dash { "–" } else { "-" }
  line =
    spans.map(span => span.text(if span.count() == 1 { one } else { several }).replace("-", dash))
  expect filled_under([line], has_cells, year_end) == right(spans, year_end)
}

const counts: List<List<Text>> = [
  ["Quarter Ended", "Two Quarters Ended", "Three Quarters Ended", "Four Quarters Ended"],
  ["1 quarter to", "2 quarters to", "3 quarters to", "4 quarters to"],
  ["Quarters Ended", "Two Quarters", "Three Quarters", "Last Four Quarters Ended"],
  [
    ">th Quarters Ended",
    "Two Fiscal Quarters Ended",
    "Three Fiscal Quarters Ended",
    "Four Consecutive Quarters Ended",
  ],
  [
    ">th Quarter Ended",
    "Two-quarter period ended",
    "Three-quarter period ended",
    "Four-quarter period ended",
  ],
]

test "a count covers three months for each quarter, up to its date" (
  spans: Spans,
  style: u8,
  is_stacked: Bool,
  has_cells: Bool,
  year_end: time.Month,
) {
  lengths = spans.map(span => span.text(counts[style % counts.size][span.count() - 1]))
  dates = spans.map(span => periods.month_text(span.end(year_end)).replace(" ", " 28, "))
  lines: List<List<Text>> = if is_stacked {
    [lengths, dates]
  } else {
    [List.filled_by(spans.size, at => "{lengths[at]} {dates[at]}")]
  }

  expect filled_under(lines, has_cells, year_end) == right(spans, year_end)
}

const cumulatives: List<List<Text>> = [
  ["Q> # cumulative"],
  ["Q> # (Cumulative)"],
  ["Q> # Cumulative"],
  ["Cumulative Q> #"],
  ["Q> cumulative #"],
  ["Cumulative", "Q> #"],
  ["Q> #", "cumulative"],
  ["Cumulative Q>", "FY#"],
  ["Q> Cumulative", "FY@"],
]

test "a cumulative column starts with the fiscal year" (
  drawn: Spans,
  style: u8,
  has_cells: Bool,
  year_end: time.Month,
) {
  spans = drawn.map(span => Span { ..span, first: 1 })
  lines =
    cumulatives[style % cumulatives.size].map(wording => spans.map(span => span.text(wording)))
  expect filled_under(lines, has_cells, year_end) == right(spans, year_end)
}

test "a cumulative column leaves the quarters beside it alone" (drawn: Spans, has_cells: Bool) {
  spans = drawn.map(span => if span.count() == 1 { span } else { Span { ..span, first: 1 } })
  line = spans.map(span => span.text(if span.count() == 1 { "Q> #" } else { "Q> # cumulative" }))
  expect filled_under([line], has_cells, 12) == right(spans, 12)
}

const unclear: List<List<Text>> = [
  ["Q<+Q> #"], ["Q< & Q> #"], ["Q< and Q> #"], ["Q</Q> #"], ["Q</> #"], ["Q<, Q> #"], ["Q< Q> #"],
  ["Q>-Q< #"], ["<th and >th quarters #"], ["Q< # + Q> #"], ["# Q< - # Q>"], ["Three quarters #"],
  ["Several quarters ended", "Sep 30, #"], ["Eight quarters ended Sep 30, #"],
  ["Last two quarters", "Sep 30, #"], ["Q<-", "Q> #"], ["Three", "Quarters Ended", "Sep 30, #"],
  ["Three Quarters Ended", "Q> #"],
]

test "several quarters that can't be told get no length, whatever the title says" (
  span: Span,
  style: u8,
  title: u8,
  has_cells: Bool,
) {
  if span.count() == 1 { return }
  above: Text = ["", "Third quarter report", "Quarter ended September 30, 2025"][title % 3]
  lines = unclear[style % unclear.size].map(wording => [span.text(wording)].list())
  expect filled_under([[above].list()] + lines, has_cells, 12).map(it => it.1) == [none]
}

test "bare years date the columns above them if they're a run, and otherwise the page asks" {
  upper: List<Text> = ["Cumulative Q3", "Q1-Q3"]
  has_cells = each(false, true)
  expect filled_under([upper, ["2025", "2024"]], has_cells, 12)
    == right([Span { first: 1, last: 3, year: 2025 }, Span { first: 1, last: 3, year: 2024 }], 12)
  expect filled_under([upper, ["2022", "2020"]], has_cells, 12).map(it => it.0) == [none, none]
}
