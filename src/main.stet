// The command line. Only this module touches files, and the others work on plain values.
import cli
import io
import json
import system
import ./beaches { Beach }
import ./bulletin
import ./forecast { Days }
import ./report
import ./spectrum
import ./surveys
import ./tracker { Reading, Tracker }
import ./wording

// One mistyped year would make every later table too old. This allows for a wrong time zone.
const furthest_ahead = 24h

// All that's printed is a report or a forecast from the state file, or else the reports on the
// readings that were just saved.
claim before io.write_stdout(bytes) {
  (last follow returned text and bytes == text.bytes)
    or (last report.latest_reading(memory, _) returned text
      and bytes == text.bytes
      and last load_state returned memory)
    or (last bulletin.write(memory, _, _) returned text
      and bytes == text.bytes
      and last load_state returned memory)
}

claim never uses Stdout except [io.write_stdout, cli.read, cli.report]

// Only `follow` changes a file, and never once a table or the list of beaches has been refused.
claim never uses files except [files.read, follow]
claim before follow(_, _, _) { load_reading never failed and load_beaches never failed }

// Follows ocean swells from one buoy reading to the next.
data Options {
  state: cli.File?,    // where the swells are remembered (default: swells.json)
  beaches: cli.File?,  // the list of beaches (default: beaches.csv, if it exists)
  command: Command,
}

type Command =
  | read(tables: Tables)       // take in new buoy tables, and report on each
  | show                       // report on the latest reading again
  | forecast(ForecastOptions)  // forecast each beach for the next few days

type Tables = List<cli.File> where it.size > 0

data ForecastOptions {
  days: Days = 3,     // how many days to forecast
  names: List<Text>,  // the beaches to forecast (default: all of them)
}

Options is cli.Cli {
  state as "--state FILE", beaches as "--beaches FILE", command as "COMMAND"
}

ForecastOptions is cli.Cli { days as "--days N", names as "BEACH" }

// The ways that a run can fail. Each one holds the message for the user.
type Failure = bad_state(Text) | bad_input(Text) | output_lost(Text)

fn load_reading(file: cli.File) -> Reading {
  text = io.read_text(file.path()) catch e { fail Failure.bad_input(e.unquoted()) }
  table = spectrum.parse(text) catch e {
    place = if e.line is some(line) { "{file.text()}: line {line}" } else { "{file.text()}" }
    fail Failure.bad_input("{place}: {e.problem}")
  }

  if table.time > Clock.now() + furthest_ahead {
    fail Failure.bad_input("{file.text()}: {wording.moment(table.time)} is in the future")
  }

  Reading { time: table.time, survey: table.spectrum.map(sea => surveys.of(sea)) }
}

fn load_beaches(file: cli.File?) -> List<Beach> {
  text = io.read_text(file?.path() else "beaches.csv") catch e {
    if file is none and e.reason is :missing { return [] }
    fail Failure.bad_input(e.unquoted())
  }

  beaches.parse(text) catch e {
    fail Failure.bad_input("{file?.text() else "beaches.csv"}: {e}")
  }
}

fn choose_beaches(coast: [Beach], names: [Text]) -> List<Beach> {
  beaches.choose(coast, names) catch e {
    quoted = e.names.map(name => "\"{name}\"")
    fail Failure.bad_input("not in the list of beaches: {quoted.join(", ")}")
  }
}

// Starting afresh from a damaged file would reuse names, so that's a failure.
fn decode_state(saved: [u8]) -> Tracker {
  json.decode_saved<Tracker>(saved) catch e {
    fail Failure.bad_state("the state file is damaged: {e}")
  }
}

fn encode_state(memory: Tracker) -> List<u8> { "{json.encode(memory)}\n".into_bytes() }

// Whatever is saved passes the next run's checks, and is read as it was.
pub proof fn state_reads_back(memory: Tracker) {
  claim decode_state(encode_state(memory)) == memory
  prove json.is_lossless<Tracker>()
}

fn load_state(state: Path) -> Tracker {
  saved = io.read(state) catch e {
    if e.reason is :missing { return Tracker.new() }
    fail Failure.bad_state(e.unquoted())
  }

  decode_state(saved)
}

// Adds the readings to the state file, and returns their reports.
fn follow(state: Path, readings: [Reading], coast: [Beach]) -> Text {
  claim never uses files except [io.update]
  claim if succeeds {
    io.update returned _ and last catch_up returned text and result == text
  }

  var reports = ""
  io.update(state, contents => {
    var memory = if contents is some(saved) { decode_state(saved) } else { Tracker.new() }
    reports = catch_up(edit memory, readings, coast)
    encode_state(memory)
  }) catch io.Error(e) {
    fail Failure.bad_state(e.unquoted())
  }

  reports
}

// Takes the readings in order of time, and returns a report for each.
fn catch_up(edit memory: Tracker, readings: [Reading], coast: [Beach]) -> Text {
  claim Tracker.observe.calls.size == readings.size
  claim report.outcome.calls.size == readings.size
  claim result == report.outcome.calls.map(call => call.result else "").join("\n")
  claim before report.outcome(_, _, status, _) { last Tracker.observe returned status }

  var reports = List<Text>()
  for reading in readings.sorted_by(reading => reading.time) {
    invariant reports == report.outcome.calls.map(call => call.result else "")

    outcome = memory.observe(reading)
    reports.push(report.outcome(memory, reading.time, outcome, coast))
  }

  reports.join("\n")
}

fn run(options: Options) {
  // Only `read` can change a file or create one.
  claim if options.command is not :read(_) { follow never called }

  state: Path = options.state?.path() else "swells.json"
  coast = load_beaches(options.beaches)
  output = match options.command {
    :read(tables) => follow(state, tables.map(file => load_reading(file)), coast)
    :show => report.latest_reading(load_state(state), coast)
    :forecast(wanted) => {
      chosen = choose_beaches(coast, wanted.names)
      bulletin.write(load_state(state), chosen, wanted.days)
    }
  }

  io.write_stdout(output) catch e {
    fail Failure.output_lost("the report is incomplete: {e.unquoted()}")
  }
}

fn report_error(exit_code: u8, message: Str) -> u8 {
  io.report(exit_code, "swells: {system.unquoted_line(message)}")
}

fn main() -> u8 {
  options = cli.read<Options>("swells") catch e { return cli.report(e) }
  run(options) catch failure {
    return match failure {
      :bad_state(message) => report_error(1, message)
      :bad_input(message) => report_error(2, message)
      :output_lost(message) => report_error(3, message)
    }
  }

  0
}
