// Two groups of rows are drawn, each with its own scale and length, and only what differs is said
// between them.
import ../helpers/drafts { laid_out, pasted }
import ../rules/amounts { Scale }

const lengths: List<(Text, Int)> = [
  ("Three months", 3), ("Third quarter", 3), ("Quarter", 3), ("Nine months", 9), ("9M", 9),
  ("Year to date", 9), ("YTD", 9), ("39 weeks", 9), ("Last twelve months", 12),
]

test "a row never takes a scale or a length that a line between them has replaced" (
  scales: (Scale, Scale),
  length: u8,
  says_length: Bool,
  has_cells: Bool,
) {
  if scales.0 == :units or scales.1 == :units { return }
  (name, months) = if says_length { lengths[length % lengths.size] } else { ("", 3) }
  unit = if scales.1 == scales.0 { "" } else { "(in {scales.1.name})" }
  text = "(in {scales.0.name})\tQ3 2025\tQ3 2024\nSales\t5\t4\n{name} {unit}\nCapex\t7\t6"
  table = pasted(laid_out(text, has_cells)).filing.tables.last() else panic("it has rows")
  expect table.scale == scales.1 or (table.scale is none and scales.1 != scales.0)
  expect table.columns.all(column => column.end is none or column.months == months)
}

test "a scale among the rows isn't passed on to the next table as its money's" {
  text = "$m Q3 2025\nSales 5\nVolumes (thousands)\nCars 9\n30 Sep 2025\nCash 7"
  expect pasted(text).filing.tables.map(table => table.scale) == [:millions, none, none]
}

type Figure = Int where 1950 <= it <= 2120

test "figures that are over ten years away from every heading leave a table whole" (
  first: Figure,
  step: Bool,
  has_cells: Bool,
) {
  if 2013 <= first <= 2035 { return }
  second = if step { first + 1 } else { first }
  row = each("Cost of sales\t{first}\t{second}", "Impairment\t{second}\t{first}")
  text = "$m\tFY25\tFY24\nSales\t5\t4\n{row}\nCapex\t7\t6"
  expect pasted(laid_out(text, has_cells)).filing.tables.map(it => it.rows.size) == [3]
}

const ended_lengths: List<(Text, Int)> = [
  ("nine months", 9), ("nine-month period", 9), ("39 weeks", 9), ("year", 12), ("half year", 6),
  ("three quarters", 9), ("twelve months", 12), ("quarter", 3),
]

type Words = Int where 0 <= it <= 12

test "however long a line with an ended length is, the rows under it get that length or none" (
  length: u8,
  words: Words,
  date: u8,
  has_headings: Bool,
  has_cells: Bool,
) {
  (name, months) = ended_lengths[length % ended_lengths.size]
  ending = [
    "September 30, 2025 and 2024",
    "September 30 2025",
    "30 September 2025.",
    "September 30",
  ][date % 4]
  line = "Cash flows{" and more".repeat(words)} for the {name} ended {ending}"
  below = if has_headings { "\t2025\t2024\n" } else { "" }
  text = "$m\tQ2 2025\tQ2 2024\nSales\t5\t4\n{line}\n{below}Capex\t7\t6"
  tables = pasted(laid_out(text, has_cells)).filing.tables
  expect tables.map(table => (table.scale, table.rows.size)) == [(:millions, 1), (:millions, 1)]

  // The quarters that a sentence speaks of may not be the table's.
  is_read = has_headings and not (name == "three quarters" and line.ends_with("."))
  for column in tables[1].columns {
    expect if is_read { column.months == months } else { column.end is none }
  }
}

test "an end that isn't a period's starts no table" {
  line = each("The strike ended in the third quarter", "In the third quarter we ended the lease")
  expect pasted("Q3 2025\nSales 5\n{line}\nCapex 7").filing.tables.size == 1
}

test "a table is read the same whichever character is its minus" (
  amounts: List<i16>,
  style: u8,
  gap: u8,
) {
  if amounts.is_empty() { return }
  wording = ["-#", "$-#", "-$#", "-1,234.#", "-#%", "-#*"][style % 6]
  figures = amounts.first_items(3).map(amount => if amount < 0 {
    wording.replace("#", "{-Int(amount)}")
  } else if amount == 0 {
    "-"
  } else {
    "5"
  })

  heading = List.filled_by(figures.size, at => "Q{at + 1} 2025").join("\t")
  text = "$m\t{heading}\nNet income\t{figures.join("\t")}\nEBIT\t{figures.join("\t")}".replace(
    "\t",
    ["\t", " ", ";"][gap % 3],
  )
  expect pasted(text.replace("-", each("\u{2010}", "\u{2011}"))).filing.tables
    == pasted(text).filing.tables
}

// A company's row names are remembered as they're spelled.
test "a hyphen in a row's name stays as it is" {
  name = each("Non\u{2011}current debt", "Sales \u{2010} net", "Covid\u{2011}19 grants")
  expect pasted("Q3 2025\n{name}{each("\t", " ")}5").filing.rows().map(row => row.name) == [name]
}

type Small = Int where 1 <= it <= 99
type Count = Int where 1 <= it <= 3

const change_columns: List<(Text, List<Text>)> = [
  ("", []),
  ("\tChange", ["7%"]),
  ("\tChange %", ["7%"]),
  ("\t$ Change\t% Change", ["2", "7%"]),
  ("\t$\t%", ["2", "7%"]),
]

test "a table that speaks of notes keeps each of its figures, and none of its references" (
  first: Small,
  count: Count,
  styles: (u8, u8),
  has_references: Bool,
  source: u8,
) {
  quarters = List.filled_by(count, at => "Q3 {2025 - at}")
  (changes, cells) = change_columns[styles.0 % change_columns.size]
  figures = List.filled_by(count, at => "{first + at * 100}") + cells
  above = if has_references {
    "\tNote"
  } else {
    [
      "See Notes\n",
      "See Note 4 below\n",
      "The accompanying Notes are part of these statements.\n",
    ][styles.1 % 3]
  }

  (gap, sign) = [("\t", ""), (" ", ""), ("\t", "$\t")][source % 3]
  row = "Sales{if has_references { "\t3" } else { "" }}\t{sign}{figures.join("\t")}"
  text = "{above}\t{quarters.join("\t")}{changes}\n{row}".replace("\t", gap)
  expect pasted(text).filing.rows().map(it => it.cells) == [figures]
}
