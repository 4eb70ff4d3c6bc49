// Runs the real main on a simulated machine. This file tests what all the commands share: input,
// errors, faults and exit codes. Each command's own output is tested in a main_*.tests file.
import server/scenarios { CommandResult, run_command, start_command }
import ./samples { example }

const one_grant = "time,event,robot,x,y\r\n2027-01-05T08:00:00Z,grant,R1,0,0\r\n"

pub fn with_tool(scene: fn()) {
  scenarios.run(main, autostart: false, files: [("log.csv", one_grant)], scene)
}

// This is written out, and not taken from the program, so that a change to its words is noticed.
pub const legend = """
  Maps: a letter marks each square that a robot holds, and an arrow points to the
  square that it waits for. [A] is in the circle, (A) is stalled, ? is wanted but
  free, o is held by a robot outside the jam, and ! is held twice.
  """

pub fn refused(message: Str) -> CommandResult {
  CommandResult { exit_code: 2, stderr: "gridlock: {message}\n" }
}

test "the log comes from a file or from standard input" with scenarios {
  with_tool(() => {
    expect run_command("report log.csv") == CommandResult {
      stdout: """
        Log       1 event from 1 robot
        Period    2027-01-05T08:00:00Z to 2027-01-05T08:00:00Z
        Waiting   0s in 0 jams
        Evidence  no faults

        """,
    }

    expect run_command("report -", input: one_grant) == run_command("report log.csv")
  })
}

test "a bad log or argument gives a reason and no report" with scenarios {
  with_tool(() => {
    expect run_command("report log.csv --top 0").exit_code == 2
    expect run_command("causes log.csv --top 0").exit_code == 2
    expect run_command("map log.csv 09:00:00") == refused("the log doesn't cover that time")
    expect run_command("report x") == refused("\"x\": no such file or folder")
    expect run_command("report -", input: "{one_grant}2027-01-05T08:00:01Z,hop,R1,0,0")
      == refused("line 3: the event must be request, grant, release or rescue")
  })
}

test "a reader that goes away ends the tool with 141" with scenarios {
  with_tool(() => {
    process = start_command("report log.csv")
    process.close_output()
    expect process.wait_for_exit(1m) == 141
  })
}

test "every command reports two robots on one square, with exit code 1" with scenarios {
  with_tool(() => {
    arguments =
      each("report - --top 1", "causes - --top 1", "history - --min-waiting 1h", "map - 08:00:00")
    run = run_command(arguments, input: "{one_grant}2027-01-05T08:00:01Z,grant,R2,0,0")
    expect run.exit_code == 1 and run.stdout.contains("R2 got it while R1 held it")
  })
}

test "every command ends with the whole list of faults" with scenarios {
  with_tool(() => {
    var log = copy one_grant, listing = "two robots held one square (300 times)\n"
    for n in 2..=301 {
      log.add("2027-01-05T08:00:01Z,grant,R{n},0,0\n")
      listing.add("  line {n + 1}, 08:00:01, square (0,0): ")
      listing.add("R{n} got it while R{n - 1} held it (since line {n})\n")
    }

    arguments =
      each("report - --top 1", "causes - --top 1", "history - --min-waiting 1h", "map - 08:00:00")
    run = run_command(arguments, input: log)
    expect run.exit_code == 1 and run.stdout.ends_with(listing)
  })
}

test "a stray release is enough for exit code 1" with scenarios {
  with_tool(() => {
    run = run_command("report -", input: "{one_grant}2027-01-05T08:00:01Z,release,R2,0,0")
    expect run.exit_code == 1 and run.stdout.contains("Evidence  1 fault, listed below\n")
  })
}

test "a double hold is reported, however close together its times are" with scenarios {
  with_tool(() => {
    lines = each(
      "2027-06-30T23:59:60.5Z,grant,R2,0,0\n2027-07-01T00:00:00.2Z,release,R1,0,0",
      "2027-01-05T08:00:01.0000009Z,release,R1,0,0\n2027-01-05T08:00:01.0000001Z,grant,R2,0,0",
    )
    run = run_command("report -", input: "{one_grant}{lines}")
    expect run.exit_code == 1 and run.stdout.contains("R2 got it while R1 held it")
  })
}

const readme: [u8] = embed "../README.md"

test "the report and the history in README.md are what the example gives" with scenarios {
  with_tool(() => {
    run = run_command(each("report -", "history - 1"), input: example)
    indented = run.stdout.lines().map(line => if line.is_empty() { "\n" } else { "    {line}\n" })
    expect run.exit_code == 0 and readme.contains(":\n\n{indented.join("")}\n")
  })
}
