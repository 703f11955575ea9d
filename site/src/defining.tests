// Adding, editing and deleting formulas.
import test_tabs { BrowserTab, css, open_tab }

import ./helpers/companies { ash, birch, work_of }
import ./helpers/page { paste, problems, row, showing }

with test_tabs

fn with_six_formulas() -> BrowserTab { showing(work_of("Ash", [ash])) }

fn begin(tab: BrowserTab, name: Str, shape: Str, choices: [(Str, Str)]) {
  tab.click("Add a formula")
  tab.type("Name", name)
  tab.click(shape)
  for (label, choice) in choices { tab.type(label, choice) }
}

fn refusal(tab: BrowserTab) -> Text {
  expect tab.is_disabled("Save the formula")
  tab.texts(css(".refusal")).join("")
}

fn formula_names(tab: BrowserTab) -> List<Text> {
  tab.texts(css(".metrics [aria-pressed]")).last_items(6)
}

const six: List<Text> = [
  "Free cash flow", "Net debt", "Operating margin", "Leverage", "Revenue growth", "Profit growth",
]

test "each form is added, and is shown once it's saved" {
  set_time_limit(120s)
  tab = open_tab("/")
  tab.click("Clear the example")
  paste(tab, "Ash", ash)
  tab.click("Confirm and save")
  begin(tab, "Net debt", "Sum", [("Part 1", "Total debt"), ("Sign of part 2", "Subtract")])
  expect refusal(tab) == "Choose each part."
  tab.type("Part 2", "Cash")
  tab.click("Save the formula")
  expect row(tab, 0) == "—, —, 240.0 D, 250.0 D"

  begin(tab, "Leverage", "Ratio", [
    ("Divide", "Net debt"), ("By", "Operating income"), ("Show as", "A multiple"),
  ])
  tab.click("Save the formula")
  expect row(tab, 0) == "—, —, —, 1.3x D"

  begin(tab, "Debt growth", "Growth", [("Growth of", "Net debt")])
  tab.click("Save the formula")
  expect tab.is_visible("Growth of Net debt from a year earlier")
  expect tab.texts(css(".missing li")) == ["Total debt, End of Dec 2024", "Cash, End of Dec 2024"]
}

test "a sum gains and loses parts, and that can be undone" {
  tab = with_six_formulas()
  tab.click("Free cash flow")
  tab.click("Edit Free cash flow")
  expect tab.is_disabled("Remove part 1")
  tab.click("Add a part")
  tab.type("Part 3", "Revenue")
  tab.click("Remove part 1")
  tab.click("Save the formula")
  expect tab.is_visible("− Capital expenditure + Revenue")
  expect row(tab, 0) == "190.0 D, 235.0 D, 280.0 D, 375.0 D" and formula_names(tab) == six
  tab.click("Undo")
  expect row(tab, 0) == "20.0 D, −25.0 D, 50.0 D, 95.0 D"
}

test "a formula that's opened and saved again stays as it was" {
  tab = with_six_formulas()
  for name in six {
    tab.click(name)
    tab.click("Edit {name}")
    tab.click("Save the formula")
  }

  expect tab.is_disabled("Undo") and tab.count(css("dialog")) == 0
}

test "what's refused says why, and changes nothing" {
  set_time_limit(120s)
  tab = with_six_formulas()
  begin(tab, "Mix", "Sum", [("Part 1", "Revenue"), ("Part 2", "Cash")])
  expect refusal(tab) == "“Mix” would mix flows and balances, which can't be added or subtracted."
  offered = tab.texts(css(`select[aria-label="Part 1"] option`))
  expect offered.filter(name => six.has(name)) == ["Free cash flow", "Net debt"]
  tab.type("Part 2", "Operating income")
  for (name, taken) in [(" revenue ", "Revenue"), ("net debt", "Net debt")] {
    tab.type("Name", name)
    expect refusal(tab) == "There's already a line item or a formula called “{taken}”."
  }

  tab.type("Name", " ")
  tab.press_in("Name", "enter")
  expect refusal(tab) == "Name the formula."
  tab.click("Cancel")

  in_use = "“Net debt” is used by “Leverage”, so it can't be deleted, or made a ratio or growth."
  tab.click("Net debt")
  tab.click("Edit Net debt")
  tab.click("Growth")
  expect refusal(tab) == in_use
  tab.click("Sum")
  tab.type("Part 1", "Net debt")
  expect refusal(tab) == "A formula can't use itself, even through another sum."
  tab.click("Cancel")
  tab.click("Delete Net debt")
  expect tab.screen().contains(in_use)
  expect formula_names(tab) == six and tab.is_disabled("Undo")
}

test "formulas outlast a renamed part, a reload and their filings, and a deletion is undone" {
  set_time_limit(120s)
  tab = with_six_formulas()
  tab.click("Net debt")
  tab.click("Edit Net debt")
  tab.type("Name", "Net borrowings")
  tab.click("Save the formula")
  tab.reload()
  tab.click("Leverage")
  expect tab.is_visible("Net borrowings ÷ Operating income, as a multiple")
  expect tab.texts(css(".headline")) == ["1.25x Derived"]

  tab.click("Filings")
  tab.click("Delete Results to Dec 2025")
  paste(tab, "Birch", birch)
  tab.click("Confirm and save")
  tab.click("Compare")
  renamed = six.map(name => name.replace("Net debt", "Net borrowings"))
  expect formula_names(tab) == renamed
  tab.click("Leverage")
  expect row(tab, 0) == "—, —, —, —, —, —, —, —"
  tab.click("Delete Leverage")
  expect not formula_names(tab).has("Leverage")
  tab.click("Undo")
  expect formula_names(tab) == renamed
}

test "showing the example and clearing it leave the formulas" {
  tab = with_six_formulas()
  tab.click("Filings")
  tab.click("Remove Ash")
  tab.click("Show the example")
  tab.click("Clear the example")
  tab.click("Show the example")
  tab.click("Compare")
  expect formula_names(tab) == six
}

test "two tabs keep each other's formulas, and neither takes a name or a part from the other" {
  set_time_limit(120s)
  (first, second) = (with_six_formulas(), open_tab("/"))
  begin(first, "Trend", "Growth", [("Growth of", "Cash")])
  begin(second, "trend", "Growth", [("Growth of", "Free cash flow")])
  first.click("Save the formula")
  expect refusal(second) == "There's already a line item or a formula called “Trend”."
  second.type("Name", "Other trend")
  first.click("Free cash flow")
  first.click("Delete Free cash flow")
  expect refusal(second) == "Each part has to be a line item or a sum that's still here."
  second.type("Growth of", "Net debt")
  second.click("Save the formula")
  expect formula_names(first)[4..] == ["Trend", "Other trend"]
}

test "a row can't be mapped to a formula, or become a line item with its name" {
  tab = with_six_formulas()
  paste(tab, "Birch", "€m\tFY2025\nFREE CASH FLOW\t5\nBacklog\t7")
  offered = tab.texts(css("select.metric option")).map(name => name.lower_ascii())
  expect offered.has("backlog (new flow)")
  expect not offered.any(name => six.any(formula => name.starts_with(formula.lower_ascii())))
  expect tab.texts(css(".taken")) == ["A formula has this name, so a new line item can't."]
}

test "a filing isn't saved with a line item whose name another tab has just given to a formula" {
  set_time_limit(120s)
  (first, second) = (with_six_formulas(), open_tab("/"))
  paste(first, "Birch", "€m\tFY2025\nBacklog\t7")
  first.type("Line item for Backlog", "Backlog (new balance)")
  expect not first.is_disabled("Confirm and save")
  begin(second, "backlog", "Growth", [("Growth of", "Cash")])
  second.click("Save the formula")
  expect first.is_disabled("Confirm and save")
  expect problems(first) == ["“Backlog” is a formula's name, so it can't be a line item's too."]
}

test "a formula finds its own line item again once a new filing has it" {
  set_time_limit(120s)
  tab = with_six_formulas()
  paste(tab, "Birch", "€m\tFY2023\nBacklog\t7")
  tab.type("Line item for Backlog", "Backlog (new balance)")
  tab.click("Confirm and save")
  begin(tab, "Cover", "Ratio", [("Divide", "Backlog"), ("By", "Cash")])
  tab.click("Save the formula")
  tab.click("Filings")
  tab.click("Remove Birch")
  paste(tab, "Cedar", "$m\tDec 31, 2025\nOrders in hand\t9\nCash\t12")
  tab.type("Line item for Orders in hand", "Backlog")
  tab.click("Confirm and save")
  tab.click("Compare")
  expect row(tab, 0) == "—, —, —, —" and row(tab, 1) == "—, —, —, 75.0% D"
}

test "a formula with a long name fits a phone" {
  set_time_limit(120s)
  tab = with_six_formulas()
  tab.resize(390, 800)
  name = "Net debt as a multiple of trailing operating income, before lease liabilities"
  begin(tab, name, "Ratio", [("Divide", "Net debt"), ("By", "Operating income")])
  expect not tab.overflows_horizontally(css("dialog"))
  tab.click("Save the formula")
  expect not tab.overflows_horizontally(css("html"))
}

test "random use of formulas doesn't break the page" {
  set_time_limit(120s)
  tab = with_six_formulas()
  tab.click("Net debt")
  if each(false, true) { tab.click("Edit Net debt") }
  tab.run_random_steps(60)
}
