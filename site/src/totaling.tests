// What the page shows, copies and downloads now that the table has a Total column.
import csv
import test_tabs { BrowserTab, css, open_tab }

import ./helpers/companies {
  ash, birch, restated_year, small_quarters, ten_quarters, to_january, work_of, years_and_a_quarter,
}
import ./helpers/exported { Exported, in_copy }
import ./helpers/page { row, showing, totals }
import ./helpers/workspaces { add_company }
import ./work/workspace { Workspace }

with test_tabs

fn headings(tab: BrowserTab) -> List<Text> { tab.texts(css(".quarters thead th"))[1..] }

// One company's cells in the copied table.
fn copied(tab: BrowserTab, company: Str) -> List<Exported> {
  tab.click("Export")
  tab.click("Copy this table for a spreadsheet")
  in_copy(csv.rows(tab.copied() else "", '\t'), company)
}

fn copied_total(tab: BrowserTab, company: Str) -> Exported {
  copied(tab, company).first_where(it => it.column == "Total") else panic("it has a total")
}

test "a total follows the scale and the line item, and goes under trailing twelve months" {
  tab = showing(work_of("Ash", [ash]))
  expect headings(tab) == ["Q1 2025", "Q2 2025", "Q3 2025", "Q4 2025", "Total"]
  tab.click("Ash, total for Jan–Dec 2025: 1,150.0, reported")
  expect tab.is_visible("Revenue · Total · Jan–Dec 2025") and totals(tab) == "1,150.0 R"
  tab.type("Show in", "In thousands")
  expect totals(tab) == "1,150,000.0 R"
  tab.type("Show in", "In millions")
  tab.click("Free cash flow")
  expect row(tab, 0) == "20.0 D, −25.0 D, 50.0 D, 95.0 D" and totals(tab) == "140.0 D"
  expect tab.texts(css(".sum li")) == [
    "Operating cash flow FY25 210 R",
    "− Capital expenditure FY25 70 R",
    "= Free cash flow 140 D",
  ]
  expect copied_total(tab, "Ash").summary() == "Jan–Dec 2025: 140 derived"

  tab.click("Trailing 12 months")
  expect headings(tab).last() == "Q4 2025" and copied(tab, "Ash").all(it => it.column != "Total")
  expect not (tab.copied() else "").contains("Total")
  expect tab.is_visible("Free cash flow · Jan–Dec 2025")
}

test "a total is of the quarters on screen, stays picked as they change, and isn't charted" {
  tab = showing(work_of("Beech", [ten_quarters]))

  // It's the only derived number, and yet the working starts with a quarter.
  expect tab.texts(css(".headline")) == ["100 USD millions Reported"]
  tab.click("Beech, total for Jan 2024–Dec 2025: 520.0, derived")
  expect tab.count(css(".sources li")) == 8
  expect tab.count(css(".column")) == 8 and tab.texts(css(".tick")).last() == "100"
  expect tab.count(css(".column.selected")) == 0
  tab.click("Earlier")
  expect (headings(tab)[0], headings(tab)[7], totals(tab)) == ("Q3 2023", "Q2 2025", "360.0 D")
  expect tab.texts(css(".headline")) == ["360 USD millions Derived"]
  expect tab.count(css(".column")) == 8 and copied_total(tab, "Beech").value == "360"
}

test "empty quarters have a total only if their months are determined as a whole" {
  var work = work_of("Ash", [ash])
  add_company(edit work, "Birch", [birch])
  tab = showing(work)
  expect row(tab, 1) == "—, —, —, —, —, —, —, —" and totals(tab) == "—, 1,700.0 D"
  tab.click("Ash, total for Jan 2024–Dec 2025: empty")
  expect tab.is_visible(
    "An empty quarter is never taken for zero, and this row has no number for Q1 2024, Q2 2024, Q3 2024, Q4 2024."
  )
  expect tab.has_text(css("aside"), "don't reach far enough for an estimate")
  tab.click("Estimate gaps")
  expect row(tab, 1) == "200.0 E, 200.0 E, 200.0 E, 200.0 E, 200.0 E, 200.0 E, 250.0 E, 250.0 E"
  expect totals(tab) == "—, 1,700.0 D"

  // The last quarter has a number, but no estimate could give the whole row one.
  tab.click("Estimate gaps")
  tab.click("Free cash flow")
  expect tab.texts(css(".missing li"))
    == ["Operating cash flow, Jan 2024–Dec 2025", "Capital expenditure, Jan 2024–Dec 2025"]
  expect not tab.is_visible("Switch on estimating")
}

test "a total that needs an estimate offers one" {
  tab = showing(work_of("Cedar", [years_and_a_quarter]))
  expect (headings(tab)[0], headings(tab)[7], totals(tab)) == ("Q2 2024", "Q1 2026", "—")
  tab.click("Cedar, total for Apr 2024–Mar 2026: empty")
  tab.click("Switch on estimating")
  expect totals(tab) == "1,760.0 E" and tab.count(css(".sources li")) == 3
  expect tab.texts(css(".sum li")).last() == "≈ Apr 2024–Mar 2026 1,760"
  tab.click("Earlier")
  expect totals(tab) == "1,700.0 D"
  tab.click("Estimate gaps")
  expect totals(tab) == "1,700.0 D"
}

test "a total is rounded once, is copied in full, and isn't in the download" {
  var work = Workspace {}
  add_company(edit work, "Fir", [small_quarters])
  tab = showing(work)
  expect row(tab, 0) == "10.0 R, 10.0 R, 10.0 R, 10.0 R" and totals(tab) == "40.2 D"
  tab.click("Fir, total for Jan–Dec 2025: 40.2, derived")
  expect tab.texts(css(".headline")) == ["40.16 USD millions Derived"]

  sum = "10.04 (Q1 FY25) + 10.04 (Q2 FY25) + 10.04 (Q3 FY25) + 10.04 (Q4 FY25) = 40.16"
  sources = [1, 2, 3, 4].map(at => "Results to Dec 2025, “Revenue”, column {at}: 10.04 in millions")
  total = copied_total(tab, "Fir")
  expect total.summary() == "Jan–Dec 2025: 40.16 derived"
  expect (total.arithmetic, total.each_source(), total.notes) == (sum, sources, "")

  tab.click("Export")
  tab.click("Download every number as CSV")
  expect csv.rows(tab.downloads()[0].text(), ',')[1..]
      .map(cells => cells.join("|").replace("Fir|Revenue|", ""))
    == [
      "Quarter|Q1 2025|USD millions|10.04|reported|Jan–Mar 2025|As printed|{sources[0]}|",
      "Quarter|Q2 2025|USD millions|10.04|reported|Apr–Jun 2025|As printed|{sources[1]}|",
      "Quarter|Q3 2025|USD millions|10.04|reported|Jul–Sep 2025|As printed|{sources[2]}|",
      "Quarter|Q4 2025|USD millions|10.04|reported|Oct–Dec 2025|As printed|{sources[3]}|",
      "Trailing 12 months|Q1 2025|USD millions||not determined|Apr 2024–Mar 2025|||",
      "Trailing 12 months|Q2 2025|USD millions||not determined|Jul 2024–Jun 2025|||",
      "Trailing 12 months|Q3 2025|USD millions||not determined|Oct 2024–Sep 2025|||",
      "Trailing 12 months|Q4 2025|USD millions|40.16|derived|Jan–Dec 2025|{sum}|{sources.join("; ")}|",
    ]
}

test "a total of quarters that are off the calendar follows the alignment" {
  tab = showing(work_of("Elm", [to_january], year_end: 1))
  expect headings(tab) == ["Q3 2025", "Q4 2025", "Total"]
  tab.click("Elm, total for Aug 2025–Jan 2026: 640.0, derived")
  tab.type("Quarters that are off the calendar", "Exact calendar months")
  expect totals(tab) == "—"
    and tab.is_visible("This company's quarters don't end with the calendar's.")
  tab.click("Estimate gaps")
  expect totals(tab) == "—" and tab.has_text(css("aside"), "has no number for Q3 2025.")
}

test "a total of a restated year has its note, and no caution" {
  tab = showing(work_of("Dogwood", restated_year))
  tab.click("Dogwood, total for Jan 2024–Dec 2025: 1,442.0, derived")
  expect tab.count(css(".caution")) == 0
    and tab.texts(css(".note"))
      == ["FY24 was 900 in “Results to Dec 2024”, and is restated to 700 by “Results to Dec 2025”."]
}

test "what's never added up has a dash that says why, and offers no estimate" {
  tab = showing(work_of("Ash", [ash]))
  for (name, reason) in [
    ("Cash", "A balance stands at a date"),
    ("Net debt", "A balance stands at a date"),
    ("Operating margin", "A ratio is never added up"),
    ("Revenue growth", "Growth is never added up"),
  ] {
    tab.click(name)
    tab.click("Ash, total for Jan–Dec 2025: no total")
    expect totals(tab) == "—" and tab.texts(css(".headline")) == ["No total"]
    expect tab.has_text(css("aside"), reason) and not tab.is_visible("Switch on estimating")
  }

  tab.click("Leverage")
  expect headings(tab).last() == "Q4 2025"
}

test "the only quarter and its total are picked apart" {
  tab = showing(work_of("Fir", ["$m\tQ2 2025\nRevenue\t7"]))
  for name in ["Fir, total for Apr–Jun 2025: 7.0, reported", "Fir, Apr–Jun 2025: 7.0, reported"] {
    tab.click(name)
    expect tab.attribute(css(`.figure[aria-pressed="true"]`), "aria-label") == name
  }
}

test "on a phone the total scrolls with the quarters, and the page gets no wider" {
  set_time_limit(120s)
  tab = open_tab("/")
  tab.resize(390, 800)
  tab.type("Show in", "In units")
  total = css("tr:first-child .is-total")
  expect tab.bounding_box(total).x > 390.0 and not tab.overflows_horizontally(css("html"))
  tab.click(total)
  expect tab.bounding_box(total).x < 390.0 and not tab.overflows_horizontally(css("html"))
  expect tab.is_visible("Revenue · Total · Oct 2024–Sep 2026")
}
