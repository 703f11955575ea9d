// Changes and pro forma columns, from the paste to the export.
import test_tabs

import ../helpers/page {
  asks_for_each_end, editor_with, editor_with_gap, lengths, saved_and_exported, ticks,
}

with test_tabs

test "a comparison, an increase and a pro forma quarter aren't exported as results" {
  text = """
    $m\tQ3 2025\tvs Q2 2025\tIncrease over Q3 2024\tPro forma Q1 2025
    Revenue\t290\t30\t20\t330
    """
  expect asks_for_each_end(editor_with_gap(" ", text), 4)
  tab = editor_with(text)
  expect ticks(tab, 4) == [true, false, false, false]
  expect saved_and_exported(tab) == ["Revenue, Jul–Sep 2025: 290 reported"]
}

test "a title that compares two quarters unticks neither" {
  tab = editor_with_gap(
    each("\t", " "),
    "Q3 2025 vs Q3 2024\n$m\tQ3 2025\tQ3 2024\nRevenue\t290\t270",
  )
  expect saved_and_exported(tab)
    == ["Revenue, Jul–Sep 2024: 270 reported", "Revenue, Jul–Sep 2025: 290 reported"]
}

test "each Change gets its columns of $ and %, and the periods share the rest" {
  set_time_limit(120s)
  gap = each("\t", " ")
  quarters: List<Text> = [
    "Revenue, Jul–Sep 2024: 270 reported",
    "Revenue, Jul–Sep 2025: 290 reported",
  ]
  if each(false, true) {
    text = "$m\n\tThree months ended September 30,\tChange\n\t2025\t2024\t$\t%\nRevenue\t290\t270\t20\t7%"
    expect saved_and_exported(editor_with_gap(gap, text)) == quarters
    return
  }

  tab = editor_with_gap(gap, """
    $m
    \tThree months ended September 30,\tChange\tNine months ended September 30,\tChange
    \t2025\t2024\t$\t%\t2025\t2024\t$\t%
    Revenue\t290\t270\t20\t7%\t800\t720\t80\t11%
    """)
  expect ticks(tab, 8) == [true, true, false, false, true, true, false, false]
  expect lengths(tab, 8)[4..6] == ["9", "9"]
  expect saved_and_exported(tab) == quarters
}
