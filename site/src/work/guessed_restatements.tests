// The same columns are printed twice, as they were and as they're restated.
import ../helpers/drafts { pasted }
import ../rules/metrics

type Count = Int where 1 <= it <= 3
type Kind = quarters | years | dates
type Place = above | corner | below | beside

data Drawn { count: Count, kind: Kind, place: Place, has_cells: Bool }

fn Drawn.table(self, word: Str, figure: Int) -> Text {
  names = List.filled_by(@count, at => match @kind {
    :quarters => "Q{at + 1} 2025"
    :years => "FY{25 - at}"
    :dates => "30 June {2025 - at}"
  })

  heading = "$m\t{names.join("\t")}"
  lines: Text = match @place {
    :above => "{word}\n{heading}"
    :corner => "{word} {heading}"
    :below => "{heading}\n{"\t{word}".repeat(@count)}"
    :beside => "$m\t{names.map(name => "{name} {word}").join("\t")}"
  }

  "{lines}\nCash{"\t{figure}".repeat(@count)}\n".replace("\t", if @has_cells { "\t" } else { " " })
}

test "each restated figure outranks its original, wherever the table says so" (
  drawn: Drawn,
  is_first: Bool,
  marks_original: Bool,
) {
  // Without cells, a word in the corner may be the first column's alone.
  if drawn.place == :corner and not drawn.has_cells and drawn.count > 1 { return }
  restated = drawn.table(each("As restated", "(Restated)", "Recast"), 700)
  original = drawn.table(if marks_original { "As reported" } else { "" }, 500)
  filing = pasted(if is_first { restated + original } else { original + restated }).filing
  readings = filing.readings(metrics.guess("Cash") else panic("it's a standard name"), 0)
  expect readings.size == drawn.count * 2
  expect readings.all(it => it.source.recency == if it.source.printed == "700" { 1 } else { 0 })
}

test "a sentence about a restatement marks no column" (drawn: Drawn) {
  sentence =
    each("Some figures have been restated.", "Both are shown, as reported and as restated.")
  filing = pasted("{sentence}\n{drawn.table("", 500)}").filing
  expect filing.tables.all(table => table.columns.all(column => not column.is_restated))
}
