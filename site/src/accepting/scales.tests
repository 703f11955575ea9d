// Scales, from the paste to the export.
import test_tabs { BrowserTab, css }

import ../helpers/page { editor_with, editor_with_gap, problems, saved_and_exported }

with test_tabs

fn asks_for_scale(tab: BrowserTab) -> Bool {
  problems(tab) == ["Choose the scale that the figures are in."]
    and tab.is_disabled("Confirm and save")
}

test "the money's scale is taken, whether the shares' comes first or last" {
  corner = each(
    "Statements of Operations - USD ($) shares in Thousands, $ in Millions",
    "(shares in thousands, dollars in millions)",
    "(In millions, except shares in thousands)",
  )
  expect saved_and_exported(
    editor_with("{corner}\t3 Months Ended\n\tJun. 30, 2025\nNet sales\t$ 85,777")
  ) == ["Revenue, Apr–Jun 2025: 85777 reported"]
}

test "the scale is asked for if the money has none, or two" {
  corner = each(
    "Statements of Operations - USD ($) shares in Thousands",
    "($ in thousands) ($ in millions)",
  )
  tab = editor_with("{corner}\t3 Months Ended\n\tJun. 30, 2025\nNet sales\t$ 6,344,120")
  expect asks_for_scale(tab)
  tab.type("Scale", "In units")
  expect saved_and_exported(tab) == ["Revenue, Apr–Jun 2025: 6.34412 reported"]
}

test "an amount in a sentence isn't the table's scale" {
  sentence = "Revenue rose 8% to $1.2 billion."
  rest = "Three Months Ended September 30,\n2025 2024\nRevenue $ 1,204,511 $ 1,115,200"
  expect asks_for_scale(editor_with("{sentence}\n{rest}"))
  expect saved_and_exported(editor_with("{sentence}\n(in thousands)\n{rest}"))
    == ["Revenue, Jul–Sep 2024: 1115.2 reported", "Revenue, Jul–Sep 2025: 1204.511 reported"]
}

test "dollars and shares may have one scale, and a third quarter is one quarter" {
  tab = editor_with(
    "(Dollars and shares in millions)\tThird Quarter Ended\n\tJun 29, 2025\nRevenue\t9,456.0"
  )
  expect saved_and_exported(tab) == ["Revenue, Apr–Jun 2025: 9456 reported"]
}

fn with_second_table(corner: Str, figure: Str) -> BrowserTab {
  editor_with_gap(
    each("\t", " "),
    "$ in millions\tQ3 2025\nRevenue\t290\n\n{corner}\tQ3 2025\nNet income\t{figure}",
  )
}

test "a later table in dollars or crore doesn't take the scale above it" {
  set_time_limit(120s)
  tab = with_second_table(each("(in dollars)", "₹ crore"), "30,000,000")
  expect problems(tab) == ["Table 2: Choose the scale that the figures are in."]
  tab.type(css("[aria-label='Table 2'] [aria-label='Scale']"), "In units")
  expect saved_and_exported(tab)
    == ["Revenue, Jul–Sep 2025: 290 reported", "Net income, Jul–Sep 2025: 30 reported"]
}

test "a later table that says nothing of its scale takes the scale above it" {
  expect saved_and_exported(with_second_table("", "30"))
    == ["Revenue, Jul–Sep 2025: 290 reported", "Net income, Jul–Sep 2025: 30 reported"]
}
