import tasks
import ./events { Outcome, Test }
import ./helpers { day }

fn parse_row(row: Str) -> Entry { parse("date,circuit,event,grams\n{row}\n").entries[0] }

test "each word is read as its event" {
  expect parse_row("2026-01-03,north,added,250")
    == Entry { date: day(2), circuit: "north", event: :added(250) }
  expect parse_row("2026-01-03,north,recovered,9").event == :recovered(9)
  expect parse_row("2026-01-03,north,written_off,9").event == :written_off(9)
  expect parse_row("2026-01-03,north,repaired,").event == :repaired
  expect parse_row("2026-01-03,north,shut_down,").event == :shut_down
  expect parse_row("2026-01-03,north,retired,").event == :retired

  kind = each(Test.all)
  outcome = each(Outcome.all)
  expect parse_row("2026-01-03,north,{kind.name}_{outcome.name},").event == :tested(kind, outcome)
}

test "other columns, spaces and blank lines are skipped, and lines keep their numbers" {
  logbook = parse(
    "note, grams, event, circuit, date\r\n\r\n\"a\nb\", 5, added, north, 2026-01-01\r\n, , repaired, north, 2026-01-01\r\n"
  )
  expect logbook.entries.map(entry => entry.event) == [:added(5), :repaired]
  expect logbook.lines == [3, 5]
}

test "every row is read in its place, even one that repeats the row above" (
  rows: List<(Date, u8, Event)>,
) {
  var text = "date,circuit,event,grams\n", entries = List<Entry>()
  for (date, number, event) in rows {
    cells: Text = match event {
      :added(grams) => "added,{grams}"
      :recovered(grams) => "recovered,{grams}"
      :written_off(grams) => "written_off,{grams}"
      :repaired => "repaired,"
      :tested(kind, outcome) => "{kind.name}_{outcome.name},"
      :shut_down => "shut_down,"
      :retired => "retired,"
    }

    for _ in 0..=number % 2 {
      text += "{date},\"Roof, unit {number}\",{cells}\n"
      entries.push(Entry { date, circuit: "Roof, unit {number}", event })
    }
  }

  logbook = parse(text)
  expect logbook.entries == entries and logbook.lines.size == entries.size
  for index, line in logbook.lines { expect line == index + 2 }
}

test "a circuit's name is read from a log as it is, unless it could hide an entry" (text: Text) {
  edge = each("", " ", "\t", "\n", "\u{a0}", "\"", ",", ",,\n,,")
  name = Name.of(each("{edge}{text}", "{text}{edge}")) else return

  var log = csv.Writer.for_programs(',')
  log.write_row(["date", "circuit", "event", "grams"])
  log.write_row(["2026-01-03", name, "repaired", ""])
  most_commas = if name.starts_with(",") and name.ends_with(",") { 2 } else { 3 }
  if (name.has('\n') or name.has('\r')) and name.count(",") > most_commas {
    expect parse(log.take_text()) fails :hides_entry(2)
  } else {
    expect parse(log.take_text()).entries.map(entry => entry.circuit) == [name]
  }
}

test "grams are whole and positive" {
  grams = each("0", "-5", "1.5", "1.500", "2kg", "1000000001", "99999999999999999999")
  word = each("added", "recovered", "written_off")
  expect parse_row("2026-01-03,north,{word},{grams}") fails csv.RecordError {
    column: "grams",
    line: 2,
    ..,
  }

  expect parse_row("2026-01-03,north,added,1,500") fails csv.ParseError { line: 2, .. }
}

test "a row that could be misread is rejected" {
  expect parse_row("2026-01-03,north,added,") fails :needs_grams(2)
  expect parse_row("2026-01-03,north,recovered,") fails :needs_grams(2)
  expect parse_row("2026-01-03,north,written_off,") fails :needs_grams(2)
  for word in Word.all.filter(word => word is not :added | :recovered | :written_off) {
    expect parse_row("2026-01-03,north,{word.name},500") fails :takes_no_grams(2)
  }

  expect parse_row("2026-01-03,north,tested,") fails csv.RecordError { column: "event", .. }
  expect parse_row("{each("2026-02-30", "9001-01-01", "")},north,repaired,") fails csv.RecordError {
    column: "date",
    ..,
  }
}

// These tests are of entries that stray quotes could hide, in a log with a spare column for notes.

// What people type in the spare column. Those that aren't sound have a quote with no partner.
table Note      | typed: Str                              | is_sound: Bool {
  empty         | ""                                      | true
  plain         | "Ana"                                   | true
  doubled_quote | `"valve, 3"" pipe"`                     | true
  comma         | `"repaired, 2026-01-03"`                | true
  two_lines     | "\"see the visit of\n2026-01-03\""      | true
  crlf_commas   | "\"at the flare, brazed,\r\nrepaired\"" | true
  ditto         | `"`                                     | false
  unclosed      | `"as before`                            | false
  inches        | `pipe of 3"`                            | false
}

// How the other four cells may be typed, rightly or wrongly.
table Spelling | typed: Str {
  plain        | "2026-03-02,north,added,100"
  with_time    | "2026-03-02 00:00:00,north,added,100"
  padded       | " 2026-03-02 , north , added , +100 "
  no_grams     | "2026-03-02,north,retired,"
  capital      | "2026-03-02,north,Added,100"
  local_date   | "02/03/2026,north,added,100"
  in_one_cell  | "2026-03-02 north added 100,,,"
}

// A row may end in a lone CR too, though the reader only takes one inside quotes.
table Ending | typed: Str {
  lf         | "\n"
  crlf       | "\r\n"
  cr         | "\r"
}

data NotedRow { cells: Text = "2026-03-01,north,added,100", note: Text, ending: Ending = :lf }

const header = NotedRow { cells: "date,circuit,event,grams", note: "note" }

// Puts each row's note in this column, or at the end of a row that's too short for that.
fn log_of(rows: [NotedRow], column: Size = 4) -> Text {
  var text = ""
  for row in rows {
    var cells = row.cells.split(',').map(cell => "{cell}")
    cells.insert(min(column, cells.size), row.note)
    text += cells.join(",") + row.ending.typed
  }

  text
}

fn with_ditto(cells: Str) -> NotedRow { NotedRow { cells, note: Note.ditto.typed } }

test "two ditto marks reject the log, by the line of the first" {
  text = log_of([
    header,
    NotedRow { note: "Ana" },
    with_ditto("2026-06-02,north,added,100"),
    with_ditto("2026-06-03,north,added,5000"),
  ])
  expect parse(text) fails :hides_entry(3)
}

test "a quote that opens in the header and hides an entry rejects the log" {
  text = log_of([with_ditto(header.cells), with_ditto("2026-06-01, north, added, 5")])
  expect parse("\n{text}") fails :hides_entry(2)
}

test "ditto marks reject the log if the first is in a row that leaves off its empty grams" {
  short = NotedRow {
    cells: "2026-03-02,north,{each("retired", "Retired")}",
    note: each(`"`, `" `),
    ending: each(Ending.all),
  }

  text = log_of([header, short, with_ditto("2026-03-03,south,repaired,")], column: each(0..=3))
  expect parse(text) fails :hides_entry(2)
}

test "ditto marks reject the log if the second is in a row that leaves off its empty grams" {
  text =
    log_of([header, with_ditto("2026-03-02,south,added,5"), with_ditto("2026-03-03,north,retired")])
  expect parse(text) fails :hides_entry(2)
}

test "ditto marks in one column never lose an entry, however it's spelled" (
  drawn: [(Spelling, Bool, Ending); 3],
) {
  rows = drawn.map(((spelling, is_ditto, ending)) => NotedRow {
    cells: spelling.typed,
    note: if is_ditto { Note.ditto.typed } else { Note.plain.typed },
    ending,
  })

  logbook = parse(log_of([header] + rows, column: each(0..=4))) catch _ { return }
  expect logbook.entries.size == rows.size
}

test "no note loses an entry, and only one with a stray quote rejects the log" (notes: [Note; 4]) {
  ending = each(Ending.lf, Ending.crlf)
  rows = List.filled_by(notes.size, number => NotedRow {
    cells: if number == 0 { header.cells } else { "{day(number)},north,added,{number}" },
    note: notes[number].typed,
    ending,
  })

  logbook = parse(log_of(rows, column: each(0..=4))) catch _ {
    expect notes.any(note => not note.is_sound)
    return
  }

  expect logbook.entries.map(entry => entry.event) == [:added(1), :added(2), :added(3)]
}

fn log_with_quoted(note: Str) -> Text { log_of([header, NotedRow { note: "\"{note}\"" }]) }

test "a quoted note rejects the log just if it has a line break and four commas" {
  // A date and an event, in either order, don't make a note into an entry.
  words = each("Valve,2026-02-20,repaired,see sheet,,more", "Valve,repaired,2026-02-20,,more,")
  commas = each(0..=5)
  note = words.split(',').list()[..commas + 1].join(",")
  expect parse(log_with_quoted(note)).entries.map(entry => entry.event) == [:added(100)]

  breaks = each(Ending.all).typed.repeat(each(1, 2))
  for at in 1..=note.size {
    text = log_with_quoted("{note[..at]}{breaks}{note[at..]}")
    if commas >= 4 {
      expect parse(text) fails :hides_entry(2)
    } else {
      expect parse(text).entries.map(entry => entry.event) == [:added(100)]
    }
  }
}

test "a real note with three commas may begin or end with a comma or a line break" {
  note = each("\nvalve, flare, drier, hose\n", "valve, flare,\ndrier,", ", valve, flare,\ndrier")
  expect parse(log_with_quoted(note)).lines == [2]
}

// The remaining tests are of empty rows, the header and damaged logs.

table Blank     | typed: Str {
  nothing       | ""
  spaces        | "  "
  tab           | "\t"
  quoted        | `""`
  quoted_spaces | `" "`
}

// The second kind has what looks like an empty row inside its circuit's name.
type SheetRow = entry | entry_of_three_lines | empty(List<Blank>)

test "empty rows change nothing but the line numbers" (rows: List<SheetRow>) {
  ending = each("\n", "\r\n")
  var text = each("", "\u{feff}", "\n") + "date,circuit,event,grams"
  var expected = Logbook { entries: [], lines: [] }
  for number, row in rows {
    text += ending
    if row is :empty(cells) {
      text += cells.map(cell => cell.typed).join(",")
      continue
    }

    name: Text = if row is :entry { "north" } else { "north{ending},,,{ending}wing" }
    expected.entries.push(Entry { date: day(number), circuit: name, event: :repaired })
    expected.lines.push(text.count("\n") + 1)
    text += "{day(number)},\"{name}\",repaired,"
  }

  expect parse(text) == expected
}

type Width = Int where 1 <= it <= 7

test "a row with anything in any one cell is rejected by its line" (width: Width, blank: Blank) {
  var cells = List.filled(width, "{blank.typed}")
  cells[each(0..width)] = each("x", "0", `","`, `""""`)
  text = "date,circuit,event,grams,note\n,,\n{cells.join(",")}\n,,,,\n"
  if width == 5 {
    expect parse(text) fails csv.RecordError { line: 3, .. }
  } else {
    expect parse(text) fails csv.ParseError { line: 3, kind: :wrong_cell_count }
  }
}

test "empty rows don't hide a mistake in the CSV, or put it ahead of an earlier one" {
  expect parse_row(",,\n,\",\n,,,") fails csv.ParseError { line: 3, kind: :unclosed_quote }
  expect parse_row(",,\n2026-01-03,north,added,\n,\",") fails :needs_grams(3)
  expect parse_row(",,\n,\"\n\",,") fails csv.RecordError { line: 3, .. }
}

test "an empty row isn't skipped above the header" {
  expect parse(",,,\ndate,circuit,event,grams\n") fails :missing_column("date")
}

test "a log needs its header" {
  missing = each("date", "circuit", "event", "grams")
  expect parse("date,circuit,event,grams\n".replace(missing, "note")) fails :missing_column(name)
    and name == missing
  expect parse(each("", "2026-01-03,north,added,250\n")) fails :missing_column("date")
  expect parse("date,circuit,event,grams\n").entries.is_empty()
}

// Changes one byte of a valid log, or cuts it there.
test "a damaged log doesn't crash or hang the reader" (position: u16, new_byte: u8?) {
  var input =
    copy "date,circuit,event,grams\n2026-01-03,\"a b\",added,25\n2026-01-04,c,repaired,\n".bytes
  index = Int(position) % input.size
  if new_byte is some(byte) { input[index] = byte } else { input.truncate(index) }
  _ = tasks.isolated(
    limits: tasks.Limits { cpu: :total(1s), memory: 1 << 28 },
    () => parse(input.utf8_lossy()).entries.size catch _ { 0 },
  )
}
