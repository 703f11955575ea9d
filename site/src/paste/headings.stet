// Guesses what a table's headings say about each column, in four steps:
//
// 1. titles.stet sets the titles and datelines aside.
// 2. matching.stet gives each column a clue from every line that's left.
// 3. stacking.stet puts each column's clues together, from the top line down.
// 4. under_titles.stet lets the titles add to those, or cast doubt on them.
//
// resolving.stet turns the result into months, once the company's year end is known.
import time

import ./clues { Clue }
import ./ended
import ./marks
import ./matching
import ./phrases
import ./resolving
import ./shares
import ./stacking
import ./titles { Parted }
import ./under_titles

// What the lines above a table say about each column. `positions` are the columns' places among a
// line's cells.
pub fn for_columns(lines: [List<Text>], positions: [Int]) -> List<Clue> {
  claim result.size == positions.size

  // Every column knows when its titles say that the period ended.
  claim if titles.part(unstacked(lines, positions.size), positions) returns split
      and titles.reported_to(split.titles) returns last {
    every clue in result { last is none or clue.reported_to == last }
  }

  // However the titles and the lower lines read, a trailing year never comes out as a quarter.
  claim if titles.part(unstacked(lines, positions.size), positions) returns split
      and matching.read_across(split.headings, positions, split) returns headed {
    every at, clue in result {
      if stacking.trailing_stage(headed, at) == :quarter {
        every year_end: time.Month {
          if resolving.resolve(clue, year_end) returns period { period.1 is none or period.1 == 12 }
        }
      }
    }
  }

  // No title or other line gives a column the end that one line leaves open.
  claim if titles.part(unstacked(lines, positions.size), positions) returns split
      and matching.read_across(split.headings, positions, split) returns headed {
    every at, clue in result {
      if stacking.is_left_open(headed, at) {
        every year_end: time.Month {
          if resolving.resolve(clue, year_end) returns period { period.0 is none }
        }
      }
    }
  }

  // No title or other line makes a result of a column that one line marks as something else.
  claim if titles.part(unstacked(lines, positions.size), positions) returns split
      and matching.read_across(split.headings, positions, split) returns headed {
    every at, clue in result {
      if stacking.is_no_result(headed, at) { clue.is_other }
    }
  }

  // No column gets a length under two lines that give different ones.
  claim if ended.doubt_in(lines) returns doubt and doubt is not none {
    every clue in result {
      every year_end: time.Month {
        if resolving.resolve(clue, year_end) returns period { period.1 is none }
      }
    }
  }

  parted = titles.part(unstacked(lines, positions.size), positions)
  alone = stacking.stacked(matching.read_across(parted.headings, positions, parted), positions.size)
  columns = with_titles(parted, alone, positions)
  doubt = ended.doubt_in(lines) else return columns
  columns.map(clue => ended.in_doubt(clue, doubt))
}

fn with_titles(parted: Parted, alone: [Clue], positions: [Int]) -> List<Clue> {
  if parted.titles.is_empty() { return alone }
  mixed = stacking.stacked(matching.read_across(parted.mixed, positions, parted), positions.size)
  reported_to = titles.reported_to(parted.titles)
  titled = under_titles.apply(parted, alone, mixed)
  List.filled_by(alone.size, at => Clue {
    ..titled[at],
    is_other: titled[at].is_other or alone[at].is_other,
    reported_to: reported_to else titled[at].reported_to,
    has_open_end: titled[at].has_open_end
      or under_titles.lend_a_year(parted.titles, alone[at], titled[at]),
  })
}

// A PDF may give each column's date a line to itself. This puts those back on one line. Dates that
// have another year below them aren't the columns'.
fn unstacked(lines: [List<Text>], count: Int) -> List<List<Text>> {
  end = 1
    + (lines.find_last_where(cells => not phrases.years_in(cells).is_empty()) else return lines)
  if end < count { return lines }
  run = lines[end - count..end]
  if not run.all(cells => cells is [text] and phrases.is_one_date(text)) { return lines }
  var joined: List<List<Text>> = lines[..end - count]
  joined.push([run.map(cells => cells[0]).join(" ")])
  joined + lines[end..]
}

// Whether a line has a heading for each of `count` columns. "Change %" may be one or two, and is
// one if the table `may_have_more` columns than its headings name.
pub fn name_as_many(lines: [List<Text>], count: Size, may_have_more: Bool) -> Bool {
  parted = titles.part(unstacked(lines, count), List.filled_by(count, at => at + 1))
  texts = parted.headings.map(cells => cells.join(" "))
  for at, text in texts {
    found = phrases.find_all(phrases.with_amounts_as_percent(text))
    periods = found.count(Clue.names_a_time)
    changes = if not may_have_more {
      found.size - periods
    } else if marks.go_with_a_period(text) {
      0
    } else {
      found.chunks_by(clue => clue.is_other).count(run => run[0].is_other)
    }

    has_labels = periods > 1 and shares.are_equal(periods, count, [], texts[at + 1..])
    if has_labels or 0 < periods <= count <= periods + changes { return true }
  }

  false
}
