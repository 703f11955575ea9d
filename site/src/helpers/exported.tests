// Reads the exports back.
import ../work/comparison { Options }
import ../work/exports
import ../work/workspace { Workspace }

// Each number that's exported for a line item or a formula.
pub fn numbers_of(work: Workspace, name: Str) -> List<Text> {
  exports.everything(work, Options {})
    .filter(row => row[1] == name and row[5] != "")
    .map(
      row => "{row[7]}: {row[5]} {row[6]}{if row[10].contains("Caution") { ", caution" } else { "" }}"
    )
}
