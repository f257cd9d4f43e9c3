// Runs the real command for the cases in this folder. A case names the lines that it's about, and
// then compares its whole report with the one that's saved in reports/.
import json
import time
import server/scenarios { CommandResult, run_command, write_file }
import ../fleet { Equipment, Firm }
import ../main { example_firm, with_tool }
import ../policy { Limit }
import ../units { Grams }

pub fn circuit(name: Str, capacity_grams: Grams, limit: Limit? = none) -> Equipment {
  since = time.Date { year: 2026, month: 2, day: 1 }
  Equipment { name, capacity_grams, since, leak_limit_percent: limit }
}

// A case has these circuits unless it gives others. It always has the example's policy, with a
// limit of 10%, 30 days for a repair and 10 for its follow-up test.
pub const roof_chiller = circuit("roof-chiller", 40_000)
pub const server_room = circuit("server-room", 12_000)
const usual_circuits = [roof_chiller, server_room, circuit("cold-store", 25_000, limit: 20)]

const usual_header = "date,circuit,event,grams"

pub fn run_on(
  options: Str,
  rows: Str,
  circuits: [Equipment] = usual_circuits,
  header: Str = usual_header,
) -> CommandResult {
  var result = CommandResult {}
  with_tool(() => {
    write_file("firm", json.encode(Firm { ..json.decode<Firm>(example_firm), circuits }))
    write_file("log", "{header}\n{rows}\n")
    result = run_command("firm log {options}")
  })

  result
}

pub data Report { text: Text }

// Expects the command to accept the log, and returns all that it printed.
pub fn report_of(
  options: Str,
  rows: Str,
  circuits: [Equipment] = usual_circuits,
  header: Str = usual_header,
) -> Report {
  result = run_on(options, rows, circuits, header)
  expect result.exit_code == 0 and result.stderr == ""
  Report { text: result.stdout }
}

// Expects the command to reject the log and print no report, and returns what it said of the log.
pub fn rejection_of(
  options: Str,
  rows: Str,
  circuits: [Equipment] = usual_circuits,
  header: Str = usual_header,
) -> Text {
  result = run_on(options, rows, circuits, header)
  expect result.exit_code == 1 and result.stdout == ""
  result.stderr.strip_prefix("leak-standing: log: ")?.strip_suffix("\n")
    else panic("that's no message about the log: {result.stderr}")
}

// The text after this label, on each of the circuit's lines that has it.
pub fn Report.lines(self, name: Str, label: Str) -> List<Text> {
  section = @text.split_text("\n\n").first_where(text => text.starts_with("{name}\n"))
    else panic("the report leaves out {name}")
  section.lines().filter_map(line => "{(try line.strip_prefix("  {label} ")).trim()}")
}

pub fn Report.line(self, name: Str, label: Str) -> Text {
  found = @lines(name, label)
  expect found.size == 1
  found[0]
}

const saved_reports = embed "reports/"

pub fn saved(name: Str) -> Report {
  (_, bytes) = saved_reports.first_where(((file, _)) => file == "{name}.txt")
    else panic("reports/ has no {name}.txt")
  Report { text: bytes.utf8_lossy() }
}
