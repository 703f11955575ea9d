// A paste and the analyst's choices in it, for tests of what the page has to remember.
import ../rules/amounts { Scale }
import ../rules/metrics { Metric }
import ../work/draft { Draft }
import ../work/filings { Column }

// Two are known to the page, and a table may have any of them more than once.
const names: List<Text> = ["Revenue", "Net income", "Total", "Inventories"]

const choices: List<Metric> = [
  Metric { name: "Revenue", kind: :flow },
  Metric { name: "Net income", kind: :flow },
  Metric { name: "Inventories", kind: :balance },
]

pub type Name = Int where 0 <= it < 4
pub type Names = List<Name> where 1 <= it.size <= 4
pub type Item = Int where 0 <= it < 3

pub type Choice = scale(Scale?) | column(is_first: Bool, column: Column) | row(at: u8, item: Item?)
pub type Choices = List<Choice> where it.size <= 5

pub data Sheet { rows: Names, is_dated: Bool, choices: Choices }
pub type Sheets = List<Sheet> where 1 <= it.size <= 3

// A list of lines for each table. Their headings differ, and go back from this year.
pub fn lines_of(sheets: [Sheet], year: Int) -> List<List<Text>> {
  List.filled_by(sheets.size, index => {
    Sheet { rows, is_dated, .. } = sheets[index]
    part = if is_dated { "30 June" } else { "H1" }
    heading: Text = "$m\t{part} {year - index}\t{part} {year - index - 1}"
    [heading] + List.filled_by(rows.size, at => "{names[rows[at]]}\t1,{100 + at}\t{year % 100},250")
  })
}

pub fn choose(edit draft: Draft, sheets: [Sheet]) {
  for index, sheet in sheets {
    edit table = draft.filing.tables[index]
    for choice in sheet.choices {
      match choice {
        :scale(scale) => table.scale = scale
        :column(is_first, column) => table.columns[if is_first { 0 } else { 1 }] = column
        :row(at, item) => table.map_row(at % table.rows.size, item.map(it => choices[it]))
      }
    }
  }
}
