// Finds the lengths that are given with "ended", as in "Nine months ended", and the headings that
// give them on more than one line.
import ./clues { Clue }
import ./phrases
import ./prose

// "The strike ended in the third quarter" gives none.
pub fn lengths_in(text: Str) -> List<Int?> {
  pieces = text.lower_ascii().replace("ending", "ended").split_text(" ended")
  found = pieces[..pieces.size - 1].filter_map(piece => length_at_end(piece))
  Set.of(found.map(clue => clue.months)).keys().sorted_by(months => months else 0)
}

fn length_at_end(text: Str) -> Clue? {
  last = try clues.words_in(text).last_where(word => word is not "period" | "periods")
  is_unit_of_time = clues.find_all("12 {last}").any(Clue.speaks_of_months)
  if not is_unit_of_time and last.parse_digits(10) is none { return none }
  clue = try clues.find_all(text).last()
  if clue.speaks_of_months() { clue } else { none }
}

// What can't be told of the columns under some lines of headings.
pub type Doubt = lengths | lengths_and_ends

// A PDF may put headings that were side by side on lines of their own. The lowest would then head
// every column.
pub fn doubt_in(lines: [List<Text>]) -> Doubt? {
  if lines.count(cells => cells.any(cell => cell.lower_ascii().contains("end"))) < 2 { return none }
  texts = rejoined(lines)
  var places = List
    .filled_by(texts.size, at => at)
    .filter(at => not lengths_in(texts[at]).is_empty() and phrases.years_in([texts[at]]).is_empty())
  last = try places.last()

  // "Year ended" has its year on the next line, if it's over a "Quarter ended" that has no date.
  if not has_date_below(texts, last) { places.retain(at => not has_date_below(texts, at)) }
  if places.all(at => lengths_in(texts[at]) == lengths_in(texts[last])) { return none }
  upper = dates_in(texts[places[0]..last])
  are_alike = upper.is_empty() or Set.of(upper + dates_in(texts[last..])).size == 1
  if are_alike { :lengths } else { :lengths_and_ends }
}

// Leaves out titles, and joins "Ended" to the length on the line above it. "Particulars Quarter
// ended" is a corner and a heading, unless its date follows.
fn rejoined(lines: [List<Text>]) -> List<Text> {
  var texts = List<Text>()
  whole = lines.map(cells => cells.join(" "))
  for at, cells in lines {
    is_heading = clues.words_in(whole[at]).last() == "ended" and not has_date_below(whole, at)
    text = cells.filter(cell => is_heading or not prose.is_worded(cell)).join(" ")
    if clues.words_in(text).first() is some("ended" | "ending") and not texts.is_empty() {
      texts[texts.size - 1] += " {text}"
    } else {
      texts.push(text)
    }
  }

  texts
}

fn has_date_below(texts: [Text], at: Int) -> Bool { phrases.is_one_date(texts.get(at + 1) else "") }

fn dates_in(texts: [Text]) -> List<Clue> {
  texts
    .flat_map(text => phrases.find_all(text))
    .filter(clue => clue.month is not none)
    .map(clue => Clue { month: clue.month, year: clue.year })
}

pub fn in_doubt(clue: Clue, doubt: Doubt) -> Clue {
  Clue {
    ..clue,
    months: none,
    spans_quarters: false,
    has_open_length: true,
    has_open_end: clue.has_open_end or doubt == :lengths_and_ends,
  }
}
