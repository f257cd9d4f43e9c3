// leak-standing FIRM LOG [--on DATE] [--circuit NAME]
//
// Reads the two files, and prints what the library makes of them.
import cli
import io
import json
import system
import zone
import ./fleet { Firm, Survey }
import ./logbook
import ./report
import ./units { Date }

// Prints each cooling circuit's leak rate, whether it may be refilled, and what's owed on it.
data Options {
  firm: cli.File,  // the thresholds and circuits, as JSON
  log: cli.File,   // the technicians' log, as CSV
  on: Date?,       // the day to report on, if not today
  circuit: Text?,  // report on this circuit alone
}

Options is cli.Cli {
  firm as "FIRM", log as "LOG", on as "--on DATE", circuit as "--circuit NAME"
}

// Each case holds the message for the user.
type Failure = bad_input(Text) | cannot_start(Text) | write_failed(Text)

fn read(file: cli.File) -> Text {
  io.read_text(file.path()) catch e { fail Failure.cannot_start("{e}") }
}

fn local_today() -> Date {
  here = zone.local(system.time_zone()) catch e { fail Failure.cannot_start("{e}") }
  Date.of(here.to_local(Clock.now()).date)
    else fail Failure.cannot_start("the clock is past the year 9000")
}

fn survey_files(options: Options, today: Date) -> Survey {
  // The survey is of the firm and all of the entries that were read.
  claim before fleet.survey(surveyed, entries, _) {
    last json.decode_strict<Firm> returned decoded
      and surveyed == decoded
      and last logbook.parse returned parsed
      and entries == parsed.entries
  }

  firm_text = read(options.firm)
  log_text = read(options.log)
  firm = json.decode_strict<Firm>(firm_text) catch e {
    fail Failure.bad_input("{options.firm}: {e}")
  }

  log = logbook.parse(log_text) catch e { fail Failure.bad_input("{options.log}: {e}") }

  fleet.survey(firm, log.entries, today) catch e {
    fail Failure.bad_input(match e {
      fleet.DuplicateCircuit(twice) => "{options.firm}: two circuits are called {twice.name}"
      fleet.BadEntry(bad) =>
        "{options.log}: line {log.lines[bad.index]}: {log.entries[bad.index].circuit}: {bad.reason}"
    })
  }
}

fn run(options: Options) {
  // What's printed is the report of that survey, for the day and any circuit that were asked for.
  claim before report.describe_all(shown, day) {
    last fleet.survey(_, _, surveyed_on) returned found
      and surveyed_on == day
      and (options.on is none or options.on == surveyed_on)
      and shown.later_entries == found.later_entries
      and every name: Text {
        if options.circuit is none or options.circuit == name {
          shown.standings.get(name) == found.standings.get(name)
        } else {
          not shown.standings.has(name)
        }
      }
  }

  claim before io.write_stdout(output) {
    last report.describe_all returned text and output == text.bytes
  }

  claim if succeeds { io.write_stdout returned _ }

  today = options.on else local_today()
  var survey = survey_files(options, today)
  if options.circuit is some(wanted) {
    survey.standings.retain((name, _) => name == wanted)
    if survey.standings.is_empty() {
      fail Failure.bad_input("there's no circuit called {wanted} on {today}")
    }
  }

  io.write_stdout(report.describe_all(survey, today)) catch e {
    fail Failure.write_failed("the output is incomplete: {e}")
  }
}

// Prints the message on standard error, with any control characters escaped, and returns the code.
fn report_error(exit_code: u8, message: Str) -> u8 {
  io.report(exit_code, "leak-standing: {system.unquoted_line(message)}")
}

fn main() -> u8 {
  claim never panics

  options = cli.read<Options>("leak-standing") catch e { return cli.report(e) }
  run(options) catch failure {
    return match failure {
      :bad_input(message) => report_error(1, message)
      :cannot_start(message) => report_error(2, message)
      :write_failed(message) => report_error(3, message)
    }
  }

  0
}
