// A number that subtracts across a restatement takes all of it, and so it needs a caution.
import ../rules/helpers { item }
import ./formula_cases { define }
import ./saving { numbers, saved }

fn revenue(pastes: [Text]) -> List<Text> { numbers(saved(pastes), "Revenue") }

test "a quarter keeps its caution though the older filing restated something too" {
  pastes: List<Text> = [
    "$m\t9M 2024\nRevenue\t300",
    "$m\tQ3 2025\t9M 2025\t9M 2024\nRevenue\t100\t300\t280",
    "$m\tFY2025\tQ3 2025\nRevenue\t320\t80",
  ]
  expect revenue(pastes[each(0, 1)..]).has("Oct–Dec 2025: 20 derived, caution")
}

const reprinting: List<Text> = [
  "$m\tQ1 2024\tQ2 2024\nRevenue\t100\t100",
  "$m\t9M 2024\nRevenue\t300",
  "$m\tFY2024\tH1 2024\nRevenue\t320\t160",
  "$m\tH1 2025\tH1 2024\nRevenue\t170\t160",
]

test "printing a restated figure again takes no caution away, and brings none" {
  expect revenue(reprinting[..each(3, 4)])[1..4] == [
    "Apr–Jun 2024: 60 derived, caution",
    "Jul–Sep 2024: 140 derived, caution",
    "Oct–Dec 2024: 20 derived, caution",
  ]
  expect revenue(reprinting).last() == "Jul 2024–Jun 2025: 330 derived"
}

test "nor does it bring growth a caution" {
  pastes = reprinting[..2] + [
    "$m\tFY2024\tH1 2024\tQ1 2025\nRevenue\t320\t160\t50",
    "$m\tQ1 2026\tH1 2024\nRevenue\t60\t160",
  ]
  var work = saved(pastes)
  _ = define(edit work, "Growth", :growth(item("Revenue")))
  expect numbers(work, "Growth")
    == ["Jan–Mar 2025: -50 derived, caution", "Jan–Mar 2026: 20 derived"]
}

test "a restatement that rolls through a year's filings brings no caution" {
  (first, half) = each(
    ("Q1 2024\nRevenue\t90\t80", "H1 2024\nRevenue\t185\t160"),
    (
      "Q1 2024 as reported\tQ1 2024 restated\nRevenue\t90\t100\t80",
      "H1 2024 as reported\tH1 2024 restated\nRevenue\t185\t200\t160",
    ),
  )
  found = revenue([
    "$m\tQ1 2024\tH1 2024\nRevenue\t100\t200",
    "$m\tQ1 2025\t{first}",
    "$m\tH1 2025\t{half}",
  ])
  expect found.has("Apr–Jun 2024: 80 derived") and found.has("Apr–Jun 2025: 95 derived")
}

test "it hasn't rolled if the older filing still printed the figure as it was" {
  expect revenue([
    "$m\tQ1 2024\tH1 2024\nRevenue\t100\t200",
    "$m\tQ1 2025\tQ1 2024\tH1 2024\nRevenue\t90\t80\t200",
    "$m\tH1 2025\tH1 2024\nRevenue\t185\t160",
  ]).has("Apr–Jun 2025: 95 derived, caution")
}

test "a restatement that's printed again beside its original isn't another" {
  both = "FY2023 as reported\tFY2023 restated"
  name = each("Revenue", "Cash")
  var work = saved([
    "$m\tFY2023\tFY2022\n{name}\t400\t390",
    "$m\tFY2024\t{both}\n{name}\t500\t400\t380",
    "$m\tFY2025\t{both}\n{name}\t550\t400\t380",
  ])
  _ = define(edit work, "Growth", :growth(item(name)))
  expect numbers(work, "Growth").last()?.ends_with("Dec 2025: 10 derived") == true
}

test "nor does that make its filing one that a restatement rolls through" {
  both = "Q1 2024 as reported\tQ1 2024 restated"
  expect revenue([
    "$m\tQ1 2024\tFY2023\nRevenue\t100\t400",
    "$m\tQ1 2025\tQ1 2024\nRevenue\t90\t80",
    "$m\t9M 2025\t{both}\nRevenue\t300\t100\t80",
    "$m\tFY2025\tFY2023\nRevenue\t320\t350",
  ]).has("Oct–Dec 2025: 20 derived, caution")
}
