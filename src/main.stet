// The command line. Only this module touches files, and the others work on plain values.
import cli
import io
import system
import ./peaks
import ./report
import ./spectrum { Table }
import ./tracker { Reading, Tracker }

// Follows ocean swells from one buoy reading to the next.
data Options { tables: List<cli.File> }

Options is cli.Cli { tables as "TABLE" }

// The ways that a run can fail. Each one holds the message for the user.
type Failure = bad_input(Text) | output_lost(Text)

fn read_table(file: cli.File) -> Table {
  text = io.read_text(file.path()) catch e { fail Failure.bad_input(e.unquoted()) }
  spectrum.parse(text) catch e {
    place = if e.line is some(line) { "{file.text()}: line {line}" } else { "{file.text()}" }
    fail Failure.bad_input("{place}: {e.problem}")
  }
}

// Takes the tables in order of time, and returns a report for each.
fn follow(edit memory: Tracker, tables: [Table]) -> List<Text> {
  var reports = List<Text>()
  for table in tables.sorted_by(table => table.time) {
    reading = Reading { time: table.time, survey: table.spectrum.map(sea => peaks.survey(sea)) }
    outcome = memory.observe(reading)
    reports.push(report.outcome(memory, reading.time, outcome))
  }

  reports
}

fn run(options: Options) {
  var memory = Tracker.new()
  reports = follow(edit memory, options.tables.map(file => read_table(file)))
  io.write_stdout(reports.join("\n")) catch e {
    fail Failure.output_lost("the report is incomplete: {e.unquoted()}")
  }
}

fn report_error(exit_code: u8, message: Str) -> u8 {
  io.report(exit_code, "swells: {system.unquoted_line(message)}")
}

fn main() -> u8 {
  options = cli.read<Options>("swells") catch e { return cli.report(e) }
  run(options) catch failure {
    return match failure {
      :bad_input(message) => report_error(2, message)
      :output_lost(message) => report_error(3, message)
    }
  }

  0
}
