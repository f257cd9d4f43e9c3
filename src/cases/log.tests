// Logs as spreadsheets and people write them, with empty rows, notes and mistakes.
import server/scenarios
import ./command { circuit, rejection_of, report_of, saved }

test "a spreadsheet's empty rows are skipped, however wide they are" with scenarios {
  rows = """
    2026-03-01,server-room,recovered,3000
    ,,,
    2026-03-02,server-room,written_off,3000
     , ,
    2026-09-01,server-room,recovered,12000
    2026-09-02,server-room,added,12000
    2030-03-01,server-room,added,3000
    ,,,,,
    """
  report = report_of("--on 2030-03-01 --circuit server-room", rows)
  expect report.line("server-room", "Leak rate").contains("25.00% a year (3,000 g)")
  expect report == saved("overcharge_written_off")
}

test "a message's line number counts the empty rows" with scenarios {
  rows = """
    2026-03-01,server-room,recovered,3000
    2026-03-01,server-room,added,1000
    ,,,
    2026-03-02,server-room,written_off,2001
    """
  expect rejection_of("--on 2026-03-01", rows)
    == "line 5: server-room: more gas was written off than the 2000 g that was waiting to go back"
}

const with_notes = "date,circuit,event,grams,note"

test "a note of two lines is read, even if it has a date and an event" with scenarios {
  rows = """
    2026-03-01,roof-chiller,added,100,"Valve, repaired, 2026-02-20
    see sheet, page 2"
    2026-03-02,roof-chiller,added,200,"valve, flare, drier, gauge, hose"
    """
  report = report_of("--on 2026-06-01", rows, header: with_notes)
  expect report.line("roof-chiller", "Leak rate").contains("(300 g)")
  expect report == saved("note_of_two_lines")
}

test "ditto marks reject the log, however the entry that they hide is spelled" with scenarios {
  rows = each(
    """
      2026-03-01 00:00:00,roof-chiller,added,100,Ana
      2026-03-02 00:00:00,roof-chiller,added,100,"
      2026-03-03 00:00:00,roof-chiller,added,5000,"
      """,
    """
      2026-03-01,roof-chiller,added,100,Ana
      2026-03-02,roof-chiller,added,100,"
      03/03/2026,roof-chiller,Added,5000,"
      """,
  )
  expect rejection_of("--on 2026-06-01", rows, header: with_notes)
    == "line 3: a quote runs on past this line, and hides another entry"
}

test "ditto marks reject the log if the second is in place of a row's empty grams" with scenarios {
  rows = """
    2026-03-02,server-room,added,5,"
    2026-03-03,roof-chiller,retired,"
    """
  expect rejection_of("--on 2026-06-01", rows, header: with_notes)
    == "line 2: a quote runs on past this line, and hides another entry"
}

test "a log may have a byte-order mark, CR LF, padded cells and columns in any order"
    with scenarios {
  header = "\u{feff}grams,event,by,circuit,date\r"
  rows = " 2500 , added ,Ana,\"Roof, north\", 2026-03-05 \r\n2000,recovered,Ben,\"Roof, north\",2026-03-04\r"
  report = report_of("--on 2026-03-05", rows, [circuit("Roof, north", 40_000)], header)
  expect report.line("Roof, north", "Leak rate").contains("(500 g)")
  expect report == saved("spreadsheet_export")
}

test "of two impossible entries, the earlier by date is named" with scenarios {
  rows = """
    2026-03-05,attic,added,500
    2026-03-01,roof-chiller,retired,
    2026-03-02,roof-chiller,added,5
    """
  expect rejection_of("--on 2026-06-01", rows)
    == "line 4: roof-chiller: the circuit is retired, so gas can only be recovered from it or written off"
}
