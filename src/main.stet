// The gridlock command. This is the only module that reads or prints.
import cli
import io
import system
import ./events { Evidence }
import ./faults { list_faults }
import ./intersections { Traffic }
import ./reading
import ./replay { replay_all }
import ./report
import ./wording { Wording }

// Rebuilds warehouse robot traffic jams from a log of floor square requests.
data Options { command: Command }

Options is cli.Cli { command as "COMMAND" }

type Command =
  | report(log: cli.FileOrDash, ReportOptions)  // list the worst jams and intersections

type RowCount = Int where it >= 1

data ReportOptions {
  top: RowCount = 10,  // how many rows each table may have
}

ReportOptions is cli.Cli { top as "--top N" }

table Exit    | code: u8 {
  clean       | 0
  has_faults  | 1
  bad_input   | 2
  output_lost | 3
}

data Failure { exit: Exit, message: Text }

fn read_evidence(log: cli.FileOrDash) -> Evidence {
  var reader = reading.Reader.new()
  {
    io.reader_or_stdin(log.path()).each_line(line => reader.add_line(line))
    reader.finish()
  } catch e {
    message = match e {
      reading.InvalidLine(invalid) => "line {invalid.line}: {invalid.problem.message()}"
      io.Error(error) => "{error}"
    }

    fail Failure { exit: :bad_input, message }
  }
}

fn print(text: Str) {
  io.with_stdout(add => add(text)) catch e {
    fail Failure { exit: :output_lost, message: "the output is incomplete: {e}" }
  }
}

fn run(command: Command) -> Exit {
  :report(log, options) = command
  evidence = read_evidence(log)
  var traffic = Traffic.new()
  findings = replay_all(evidence.events, (_, events, changes) => traffic.observe(events, changes))
  words = Wording(evidence)
  print(report.summary(evidence, findings, options.top, words))
  print(traffic.worst_squares(findings.ledger, options.top))
  print(list_faults(findings, words))
  if findings.faults.is_empty() { :clean } else { :has_faults }
}

fn main() -> u8 {
  options = cli.read<Options>("gridlock") catch e { return cli.report(e) }
  exit = run(options.command) catch failure {
    return io.report(failure.exit.code, "gridlock: {system.unquoted_line(failure.message)}")
  }

  exit.code
}
