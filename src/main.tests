// These tests run the real main on a simulated machine.
import server/scenarios { CommandResult, run_command, start_command }
import ./samples { csv_of, timeouts }

const one_grant = "time,event,robot,x,y\r\n2027-01-05T08:00:00Z,grant,R1,0,0\r\n"

pub fn with_tool(scene: fn()) {
  scenarios.run(main, autostart: false, files: [("log.csv", one_grant)], scene)
}

// This is written out, and not taken from the program, so that a change to its words is noticed.
pub const legend = """
  Maps: a letter marks each square that a robot holds, and an arrow points to the
  square that it waits for. [A] is in the circle, (A) is stalled, ? is wanted but
  free, o is held by a robot outside the jam, and ! is held twice.
  """

pub fn refused(message: Str) -> CommandResult {
  CommandResult { exit_code: 2, stderr: "gridlock: {message}\n" }
}

test "the log comes from a file or from standard input" with scenarios {
  with_tool(() => {
    expect run_command("report log.csv") == CommandResult {
      stdout: """
        Log       1 event from 1 robot
        Period    2027-01-05T08:00:00Z to 2027-01-05T08:00:00Z
        Waiting   0s in 0 jams
        Evidence  no faults

        """,
    }

    expect run_command("report -", input: one_grant) == run_command("report log.csv")
  })
}

test "a bad log or argument gives a reason and no report" with scenarios {
  with_tool(() => {
    expect run_command("report log.csv --top 0").exit_code == 2
    expect run_command("causes log.csv --top 0").exit_code == 2
    expect run_command("map log.csv 09:00:00") == refused("the log doesn't cover that time")
    expect run_command("report x") == refused("\"x\": no such file or folder")
    expect run_command("report -", input: "{one_grant}2027-01-05T08:00:01Z,hop,R1,0,0")
      == refused("line 3: the event must be request, grant, release or rescue")
  })
}

test "every command reports two robots on one square, with exit code 1" with scenarios {
  with_tool(() => {
    arguments =
      each("report - --top 1", "causes - --top 1", "history - --min-waiting 1h", "map - 08:00:00")
    run = run_command(arguments, input: "{one_grant}2027-01-05T08:00:01Z,grant,R2,0,0")
    expect run.exit_code == 1 and run.stdout.contains("R2 got it while R1 held it")
  })
}

test "every command ends with the whole list of faults" with scenarios {
  with_tool(() => {
    var log = copy one_grant, listing = "two robots held one square (300 times)\n"
    for n in 2..=301 {
      log.add("2027-01-05T08:00:01Z,grant,R{n},0,0\n")
      listing.add("  line {n + 1}, 08:00:01, square (0,0): ")
      listing.add("R{n} got it while R{n - 1} held it (since line {n})\n")
    }

    arguments =
      each("report - --top 1", "causes - --top 1", "history - --min-waiting 1h", "map - 08:00:00")
    run = run_command(arguments, input: log)
    expect run.exit_code == 1 and run.stdout.ends_with(listing)
  })
}

test "a stray release is enough for exit code 1" with scenarios {
  with_tool(() => {
    run = run_command("report -", input: "{one_grant}2027-01-05T08:00:01Z,release,R2,0,0")
    expect run.exit_code == 1 and run.stdout.contains("Evidence  1 fault, listed below\n")
  })
}

test "a reader that goes away ends the tool with 141" with scenarios {
  with_tool(() => {
    process = start_command("report log.csv")
    process.close_output()
    expect process.wait_for_exit(1m) == 141
  })
}

test "a double hold is reported, however close together its times are" with scenarios {
  with_tool(() => {
    lines = each(
      "2027-06-30T23:59:60.5Z,grant,R2,0,0\n2027-07-01T00:00:00.2Z,release,R1,0,0",
      "2027-01-05T08:00:01.0000009Z,release,R1,0,0\n2027-01-05T08:00:01.0000001Z,grant,R2,0,0",
    )
    run = run_command("report -", input: "{one_grant}{lines}")
    expect run.exit_code == 1 and run.stdout.contains("R2 got it while R1 held it")
  })
}

test "a leap second doesn't make a standoff of waits that never overlapped" with scenarios {
  with_tool(() => {
    run = run_command("report -", input: """
      time,event,robot,x,y
      2027-06-30T23:59:50Z,grant,R1,0,0
      2027-06-30T23:59:50Z,grant,R2,1,0
      2027-06-30T23:59:55Z,request,R1,1,0
      2027-06-30T23:59:60.9Z,release,R1,1,0
      2027-07-01T00:00:00.1Z,request,R2,0,0
      """)
    expect run.exit_code == 0 and not run.stdout.contains("Standoffs:")
  })
}

// R1's release of (1,1) is lost, and it comes back while R2 is there.
const hidden_standoff = """
  0 R1 grant 1,1
  1 R1 grant 2,1
  10 R2 grant 1,1
  20 R2 request 2,1
  20 R1 request 1,1
  320 R2 rescue
  321 R1 grant 1,1
  """

test "a lost release doesn't hide a standoff" with scenarios {
  with_tool(() => {
    expect run_command("report -", input: csv_of(hidden_standoff)) == CommandResult {
      exit_code: 1,
      stdout: """
        Log       7 events from 2 robots
        Period    2027-01-05T08:00:00Z to 2027-01-05T08:05:21Z
        Waiting   10m01s in 1 jam
        Evidence  1 fault, listed below

        Standoffs: 1 jam, 10m01s of waiting
        Jam  Began     Lasted  Peak  Waiting  At     Circle  Outcome
          1  08:00:20   5m01s     2   10m01s  (2,1)  R1 R2   released after 1 rescue

        Worst squares elsewhere
        Square  Sides  Waiting  Share  Standoffs
        (1,1)       1    5m01s    50%          1
        (2,1)       1    5m00s    50%          1

        Fault in the evidence: two robots held one square (1 time)
          line 4, 08:00:10, square (1,1): R2 got it while R1 held it (since line 2)

        """,
    }
  })
}

test "a standoff on a square that's held twice is drawn in doubt" with scenarios {
  with_tool(() => {
    expect run_command("map - 08:01:00", input: csv_of(hidden_standoff)) == CommandResult {
      exit_code: 1,
      stdout: """
        Jam 1 at 08:01:00
        Standoff: R1 -> R2 -> R1 (in doubt: two robots hold (1,1))

             0     1     2     3
          0  .     .     .     .
          1  .    [B>]! [A<]   .
          2  .     .     .     .

          A  R1 waits for (1,1), held by R2 (fault: held twice)
          B  R2 waits for (2,1), held by R1

        {legend}

        Fault in the evidence: two robots held one square (1 time)
          line 4, 08:00:10, square (1,1): R2 got it while R1 held it (since line 2)

        """,
    }
  })
}

// R1's release of (1,1) is lost, and R2 has come and gone by the time that R3 wants it.
const false_circle = """
  0 R1 grant 1,1
  0 R3 grant 1,2
  1 R1 grant 2,1
  2 R1 grant 2,2
  3 R1 release 2,1
  10 R2 grant 1,1
  11 R2 grant 0,1
  12 R2 release 1,1
  20 R3 request 1,1
  20 R1 request 1,2
  22 R3 grant 1,1
  23 R3 release 1,2
  23 R1 grant 1,2
  """

test "a robot that's long gone closes no circle" with scenarios {
  with_tool(() => {
    expect run_command("report -", input: csv_of(false_circle)) == CommandResult {
      exit_code: 1,
      stdout: """
        Log       13 events from 3 robots
        Period    2027-01-05T08:00:00Z to 2027-01-05T08:00:23Z
        Waiting   5s in 1 jam
        Evidence  2 faults, listed below

        Waits for a free square: 1 jam, 5s of waiting
        Jam  Began     Lasted  Peak  Waiting  At     For      Outcome
          1  08:00:20      3s     2       5s  (1,1)  a grant  released

        Worst intersections
        Square  Sides  Waiting  Share  Standoffs
        (1,1)       3       4s    80%          0

        Worst squares elsewhere
        Square  Sides  Waiting  Share  Standoffs
        (1,2)       2       1s    20%          0

        Fault in the evidence: two robots held one square (2 times)
          line 7, 08:00:10, square (1,1): R2 got it while R1 held it (since line 2)
          line 12, 08:00:22, square (1,1): R3 got it while R1 held it (since line 2)

        """,
    }
  })
}

test "a square with only an overtaken hold is drawn as free" with scenarios {
  with_tool(() => {
    expect run_command("map - 08:00:21", input: csv_of(false_circle)) == CommandResult {
      exit_code: 1,
      stdout: """
        Jam 1 at 08:00:21
        Waiting for (1,1), which nobody holds

             0   1   2   3
          0  .   .   .   .
          1  o   ?   .   .
          2  .   A^  B<  .
          3  .   .   .   .

          A  R3 waits for (1,1), which nobody holds
          B  R1 waits for (1,2), held by R3

        {legend}

        Fault in the evidence: two robots held one square (2 times)
          line 7, 08:00:10, square (1,1): R2 got it while R1 held it (since line 2)
          line 12, 08:00:22, square (1,1): R3 got it while R1 held it (since line 2)

        """,
    }
  })
}

test "an older holder that gets its square again blocks it, and that's a fault" with scenarios {
  with_tool(() => {
    script = """
      0 R1 grant 1,1
      0 R3 grant 2,1
      10 R2 grant 1,1
      20 R1 grant 1,1
      30 R3 request 1,1
      35 R2 release 1,1
      40 R1 release 1,1
      40 R3 grant 1,1
      """
    expect run_command("report -", input: csv_of(script)) == CommandResult {
      exit_code: 1,
      stdout: """
        Log       8 events from 3 robots
        Period    2027-01-05T08:00:00Z to 2027-01-05T08:00:40Z
        Waiting   10s in 1 jam
        Evidence  2 faults, listed below

        Lines behind a stalled robot: 1 jam, 10s of waiting
        Jam  Began     Lasted  Peak  Waiting  At     Behind  Outcome
          1  08:00:30     10s     1      10s  (1,1)  R1      released

        Worst squares elsewhere
        Square  Sides  Waiting  Share  Standoffs
        (1,1)       1      10s   100%          0

        Fault in the evidence: two robots held one square (2 times)
          line 4, 08:00:10, square (1,1): R2 got it while R1 held it (since line 2)
          line 5, 08:00:20, square (1,1): R1 got it while R2 held it (since line 4)

        """,
    }
  })
}

test "a line is listed at its worst square, in a log with no final line break" with scenarios {
  with_tool(() => {
    script = """
      0 R8 grant 5,5
      0 R8 grant 6,5
      0 R1 grant 7,5
      0 R2 grant 4,5
      10 R2 request 5,5
      59 R1 request 6,5
      60 R8 rescue
      60 R1 grant 6,5
      60 R2 grant 5,5
      """
    expect run_command("report -", input: csv_of(script).trim_end()) == CommandResult {
      stdout: """
        Log       9 events from 3 robots
        Period    2027-01-05T08:00:00Z to 2027-01-05T08:01:00Z
        Waiting   51s in 1 jam
        Evidence  no faults

        Lines behind a stalled robot: 1 jam, 51s of waiting
        Jam  Began     Lasted  Peak  Waiting  At     Behind  Outcome
          1  08:00:10     50s     2      51s  (5,5)  R8      released after 1 rescue

        Worst squares elsewhere
        Square  Sides  Waiting  Share  Standoffs
        (5,5)       2      50s    98%          0
        (6,5)       2       1s     2%          0

        """,
    }
  })
}

test "a line's worst square counts everyone in line, and the lower x wins a tie" with scenarios {
  with_tool(() => {
    script = """
      0 R8 grant 5,5
      0 R8 grant 6,5
      0 R1 grant 4,5
      0 R2 grant 7,5
      0 R3 grant 8,5
      0 R9 grant 5,9
      0 R9 grant 6,9
      0 R4 grant 7,9
      0 R5 grant 4,9
      10 R1 request 5,5
      15 R2 request 6,5
      15 R3 request 7,5
      20 R4 request 6,9
      20 R5 request 5,9
      30 R6 grant 0,0
      """
    expect run_command("report -", input: csv_of(script)) == CommandResult {
      stdout: """
        Log       15 events from 8 robots
        Period    2027-01-05T08:00:00Z to 2027-01-05T08:00:30Z
        Waiting   1m10s in 2 jams
        Evidence  no faults

        Lines behind a stalled robot: 2 jams, 1m10s of waiting
        Jam  Began     Lasted  Peak  Waiting  At     Behind  Outcome
          1  08:00:10     20s     3      50s  (6,5)  R8      unreleased
          2  08:00:20     10s     2      20s  (5,9)  R9      unreleased

        Worst squares elsewhere
        Square  Sides  Waiting  Share  Standoffs
        (6,5)       2      30s    43%          0
        (5,5)       2      20s    29%          0
        (5,9)       2      10s    14%          0
        (6,9)       2      10s    14%          0

        """,
    }
  })
}

test "a standoff whose robots withdraw and ask again at once is one standoff" with scenarios {
  with_tool(() => {
    expect run_command("report -", input: csv_of(timeouts)) == CommandResult {
      stdout: """
        Log       10 events from 2 robots
        Period    2027-01-05T08:00:00Z to 2027-01-05T08:10:00Z
        Waiting   19m58s in 1 jam
        Evidence  no faults

        Standoffs: 1 jam, 19m58s of waiting
        Jam  Began     Lasted  Peak  Waiting  At     Circle  Outcome
          1  08:00:01   9m59s     2   19m58s  (1,0)  R1 R2   released after 1 rescue

        Worst squares elsewhere
        Square  Sides  Waiting  Share  Standoffs
        (1,0)       1    9m59s    50%          1
        (2,0)       1    9m59s    50%          1

        """,
    }
  })
}

test "a wait outlasts a withdrawal, but not a grant or a pause" with scenarios {
  with_tool(() => {
    script = """
      0 R1 grant 1,0
      0 R2 grant 2,0
      0 R7 grant 1,1
      0 R3 grant 1,5
      0 R4 grant 2,5
      0 R5 grant 1,9
      0 R6 grant 2,9
      0 R8 grant 3,9
      1 R1 request 2,0
      2 R3 request 2,5
      3 R5 request 2,9
      20 R1 release 2,0
      20 R1 request 1,1
      30 R3 release 2,5
      31 R3 request 2,5
      40 R6 release 2,9
      40 R5 grant 2,9
      40 R5 request 3,9
      60 R7 release 1,1
      60 R1 grant 1,1
      70 R4 release 2,5
      70 R3 grant 2,5
      90 R8 release 3,9
      90 R5 grant 3,9
      """
    expect run_command("report -", input: csv_of(script)) == CommandResult {
      stdout: """
        Log       24 events from 8 robots
        Period    2027-01-05T08:00:00Z to 2027-01-05T08:01:30Z
        Waiting   3m33s in 5 jams
        Evidence  no faults

        Lines behind a stalled robot: 5 jams, 3m33s of waiting
        Jam  Began     Lasted  Peak  Waiting  At     Behind  Outcome
          1  08:00:01     59s     1      59s  (1,1)  R7      released
          5  08:00:40     50s     1      50s  (3,9)  R8      released
          4  08:00:31     39s     1      39s  (2,5)  R4      released
          3  08:00:03     37s     1      37s  (2,9)  R6      released
          2  08:00:02     28s     1      28s  (2,5)  R4      released

        Worst squares elsewhere
        Square  Sides  Waiting  Share  Standoffs
        (2,5)       1    1m07s    31%          0
        (3,9)       1      50s    23%          0
        (1,1)       1      40s    19%          0
        (2,9)       2      37s    17%          0
        (2,0)       1      19s     9%          0

        """,
    }
  })
}

test "a second grant doesn't take an intersection off the list" with scenarios {
  with_tool(() => {
    script = """
      0 R3 grant 1,0
      0 R1 grant 3,1
      0 R2 grant 0,1
      1 R3 grant 1,1
      1 R1 grant 2,1
      2 R1 grant 3,1
      3 R1 request 1,1
      3 R2 request 1,1
      600 R3 rescue
      600 R1 grant 1,1
      605 R1 release 1,1
      605 R2 grant 1,1
      """
    expect run_command("report -", input: csv_of(script)) == CommandResult {
      stdout: """
        Log       12 events from 3 robots
        Period    2027-01-05T08:00:00Z to 2027-01-05T08:10:05Z
        Waiting   19m59s in 1 jam
        Evidence  no faults

        Lines behind a stalled robot: 1 jam, 19m59s of waiting
        Jam  Began     Lasted  Peak  Waiting  At     Behind  Outcome
          1  08:00:03  10m02s     2   19m59s  (1,1)  R3      released after 1 rescue

        Worst intersections
        Square  Sides  Waiting  Share  Standoffs
        (1,1)       3   19m59s   100%          0

        """,
    }
  })
}
