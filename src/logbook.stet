// Reads a log from CSV, with the columns date, circuit, event and grams. Other columns are skipped.
pub module

import csv
import ./events { Event }
import ./fleet { Entry, Name }
import ./units { Date, Grams }

// `lines` has the line that each entry came from, for messages.
pub data Logbook { entries: List<Entry>, lines: List<Size> }

pub type BadRow =
  | needs_grams(line: Size)
  | takes_no_grams(line: Size)
  | missing_column(Text)
  | hides_entry(line: Size)

BadRow is Shown {
  fn text(self) -> Text {
    match self {
      :needs_grams(line) =>
        "line {line}: gas that's added, recovered or written off needs its grams"
      :takes_no_grams(line) =>
        "line {line}: only gas that's added, recovered or written off has grams"
      :missing_column(name) => "the header has no column called {name}"
      :hides_entry(line) => "line {line}: a quote runs on past this line, and hides another entry"
    }
  }
}

type Word =
  | added
  | recovered
  | written_off
  | repaired
  | initial_passed
  | initial_failed
  | follow_up_passed
  | follow_up_failed
  | inspection_passed
  | inspection_failed
  | shut_down
  | retired

data Row { date: Date, circuit: Name, event: Word, grams: Grams? }

Row is csv.Csv

pub fn parse(text: Str) -> Logbook fails BadRow | csv.ParseError | csv.RecordError {
  claim never panics
  claim if succeeds { result.lines.size == result.entries.size }

  cleared = clear_empty_rows(text)
  var reader = csv.named_reader(cleared, ',')

  // Without this, an empty file or a lone entry with no header would pass for a clean log.
  for name in ["date", "circuit", "event", "grams"] {
    if not reader.names.any(found => found.trim() == name) { fail BadRow.missing_column(name) }
  }

  if reader.names.any(hides_entry) { fail BadRow.hides_entry(reader.line) }

  var logbook = Logbook { entries: [], lines: [] }
  while reader.next() {
    if reader.row.any(hides_entry) { fail BadRow.hides_entry(reader.line) }
    row = reader.decode<Row>(csv.RecordOptions { trim_cells: true })
    event = event_of(row, reader.line)
    logbook.entries.push(Entry { date: row.date, circuit: row.circuit, event })
    logbook.lines.push(reader.line)
  }

  logbook
}

// A named reader can't go on after a row of the wrong width. So a spreadsheet's empty rows are
// first made into blank lines, which it skips but still counts.
fn clear_empty_rows(text: Str) -> Text {
  empty_lines = lines_of_empty_rows(text)
  var cleared = ""
  for index, line in text.split('\n') {
    if index > 0 { cleared += "\n" }
    if not empty_lines.has(index + 1) { cleared += line }
  }

  cleared
}

const spaces = ascii_set(" \t")

// A line break isn't a space, so each of these rows is one whole line.
fn lines_of_empty_rows(text: Str) -> Set<Int> {
  var reader = csv.reader(text, ','), lines = Set<Int>(), is_header = true

  // This stops at a row that isn't valid CSV. `parse` reports that, unless there's an earlier
  // mistake.
  while (reader.next() catch _ { false }) {
    if not is_header and reader.row.all(cell => cell.trim_chars(spaces).is_empty()) {
      lines.add(reader.line)
    }

    is_header = false
  }

  lines
}

const line_breaks = ascii_set("\r\n")

// Two stray quotes, such as ditto marks, make one valid cell of all that's between them, and the
// entries there would go uncounted. A log with a column to spare has at least five, so that cell
// has four commas however the entries are spelled, or three if a row leaves off its empty grams.
fn hides_entry(cell: Str) -> Bool {
  if cell.find_in(line_breaks) is none { return false }

  commas = cell.count(",")
  commas >= 4 or (commas == 3 and is_between_ditto_marks(cell))
}

const separators = ascii_set(",\r\n")

// Whether the quotes around this cell could be two ditto marks in one column.
fn is_between_ditto_marks(cell: Str) -> Bool {
  inside = cell.trim_chars(spaces).bytes
  after_first_mark = inside.first() else return false
  before_second_mark = inside.last() else return false

  // A ditto mark is a whole cell, so a comma or a line break is next to it.
  are_whole_cells = separators.has(after_first_mark) and separators.has(before_second_mark)

  // With no comma at either end, the first would be in the last column and the second in the first.
  are_whole_cells and (after_first_mark == ',' or before_second_mark == ',')
}

fn event_of(row: Row, line: Size) -> Event {
  // Grams on a repair are probably a top-up, which would otherwise go uncounted.
  if row.grams is not none and row.event is not :added | :recovered | :written_off {
    fail BadRow.takes_no_grams(line)
  }

  match row.event {
    :added => :added(row.grams else fail BadRow.needs_grams(line))
    :recovered => :recovered(row.grams else fail BadRow.needs_grams(line))
    :written_off => :written_off(row.grams else fail BadRow.needs_grams(line))
    :repaired => :repaired
    :initial_passed => :tested(:initial, :passed)
    :initial_failed => :tested(:initial, :failed)
    :follow_up_passed => :tested(:follow_up, :passed)
    :follow_up_failed => :tested(:follow_up, :failed)
    :inspection_passed => :tested(:inspection, :passed)
    :inspection_failed => :tested(:inspection, :failed)
    :shut_down => :shut_down
    :retired => :retired
  }
}
