// The gridlock command. This is the only module that reads or prints.
import cli
import io
import system
import ./causes_report
import ./events { Evidence }
import ./faults { list_faults }
import ./floor { has_every_double_hold }
import ./floor_map
import ./history
import ./intersections { Traffic }
import ./reading
import ./replay { Findings, replay_all }
import ./report
import ./snapshot
import ./stations { Station }
import ./wording { Wording }

// Rebuilds warehouse robot traffic jams from a log of floor square requests.
data Options { command: Command }

Options is cli.Cli { command as "COMMAND" }

type Command =
  // list the worst jams and intersections, and the lines at each --station
  | report(log: cli.FileOrDash, ReportOptions)
  // say what caused the waiting, and whether rescues helped
  | causes(log: cli.FileOrDash, CausesOptions)
  // tell the history of these jams, or of all of them
  | history(log: cli.FileOrDash, jams: List<Int>, HistoryOptions)
  // draw every jam as it stood at one time
  | map(log: cli.FileOrDash, time: Text)

type RowCount = Int where it >= 1

data ReportOptions {
  top: RowCount = 10,       // how many rows each table may have
  stations: List<Station>,  // a square where robots queue by design
}

ReportOptions is cli.Cli { top as "--top N", stations as "--station X,Y" }

data CausesOptions {
  top: RowCount = 10,  // how many rows each table may have
}

CausesOptions is cli.Cli { top as "--top N" }

data HistoryOptions {
  min_waiting: Duration = 0s,  // leave out jams with less waiting than this, such as 90s
}

HistoryOptions is cli.Cli

table Exit    | code: u8 {
  clean       | 0
  has_faults  | 1
  bad_input   | 2
  output_lost | 3
}

data BadInput { message: Text }

fn read_evidence(log: cli.FileOrDash) -> Evidence {
  // The run never carries on past a line that the reader refused.
  claim if succeeds {
    reading.Reader.add_line never failed and last reading.Reader.finish returned result
  }

  var reader = reading.Reader.new()
  {
    io.reader_or_stdin(log.path()).each_line(line => reader.add_line(line))
    reader.finish()
  } catch e {
    message = match e {
      reading.InvalidLine(invalid) => "line {invalid.line}: {invalid.problem.message()}"
      io.Error(error) => "{error}"
    }

    fail BadInput { message }
  }
}

fn print_report(
  evidence: Evidence,
  options: ReportOptions,
  words: Wording,
  write: fn([u8]) fails io.Error,
) -> Findings {
  claim if succeeds { has_every_double_hold(result.faults, evidence.events) }

  stations = Set.of(options.stations.map(station => station.square))
  var traffic = Traffic.new()
  findings = replay_all(evidence.events, (_, step) => traffic.observe(step))
  write(report.summary(evidence, findings, stations, options.top, words))
  write(traffic.worst_squares(findings.ledger, stations, options.top))
  findings
}

fn print_causes(
  evidence: Evidence,
  options: CausesOptions,
  words: Wording,
  write: fn([u8]) fails io.Error,
) -> Findings {
  claim if succeeds { has_every_double_hold(result.faults, evidence.events) }

  findings = replay_all(evidence.events)
  write(causes_report.summary(findings, options.top, words))
  findings
}

fn print_history(
  evidence: Evidence,
  numbers: [Int],
  options: HistoryOptions,
  words: Wording,
  write: fn([u8]) fails io.Error,
) -> Findings {
  claim if succeeds { has_every_double_hold(result.faults, evidence.events) }

  findings = replay_all(evidence.events)
  chosen = history.choose(findings, numbers, options.min_waiting) catch e {
    message = "there's no jam {e.number}: the log has {findings.jams.size.with_noun("jam")}"
    fail BadInput { message }
  }

  history.tell(evidence.events, findings, chosen, words, text => write(text))
  write(if chosen.is_empty() { "No jams to show.\n" } else { "\n{floor_map.legend}" })
  findings
}

fn print_maps(
  evidence: Evidence,
  time: Str,
  words: Wording,
  write: fn([u8]) fails io.Error,
) -> Findings {
  claim if succeeds { has_every_double_hold(result.faults, evidence.events) }

  moment = snapshot.parse_time(time, evidence.events, words) catch problem {
    fail BadInput { message: problem.message }
  }

  write(snapshot.draw_all(evidence.events, moment, words))
  replay_all(evidence.events)
}

fn Command.log(self) -> read cli.FileOrDash {
  match self {
    :report(log, _) | :causes(log, _) | :history(log, _, _) | :map(log, _) => log
  }
}

// Every command's output ends with all the faults, so that none can hide a double hold.
fn run(command: Command, write: fn([u8]) fails io.Error) -> Exit {
  claim before list_faults(findings, _) {
    last read_evidence returned evidence and has_every_double_hold(findings.faults, evidence.events)
  }

  evidence = read_evidence(command.log())
  words = Wording(evidence)
  findings = match command {
    :report(_, options) => print_report(evidence, options, words, write)
    :causes(_, options) => print_causes(evidence, options, words, write)
    :history(_, numbers, options) => print_history(evidence, numbers, options, words, write)
    :map(_, time) => print_maps(evidence, time, words, write)
  }

  write(list_faults(findings, words))
  if findings.faults.is_empty() { :clean } else { :has_faults }
}

fn report_failure(exit: Exit, message: Str) -> u8 {
  io.report(exit.code, "gridlock: {system.unquoted_line(message)}")
}

fn main() -> u8 {
  // Unless it reports an error or shows its usage, the output ends with the list of faults, and the
  // exit code says whether there are any.
  claim result > 1
    or cli.report called
    or (last list_faults returned listing
      and io.printed() is some(output)
      and output.ends_with(listing)
      and result == if listing.is_empty() { 0 } else { 1 })

  options = cli.read<Options>("gridlock") catch e { return cli.report(e) }
  var exit = Exit.clean
  io.with_stdout(write => exit = run(options.command, write)) catch e {
    return match e {
      BadInput(bad) => report_failure(:bad_input, bad.message)
      io.Error(error) => report_failure(:output_lost, "the output is incomplete: {error}")
    }
  }

  exit.code
}
