// Runs `gridlock report --station` from its command line to its output.
import server/scenarios { CommandResult, run_command }
import ./main { with_tool }
import ./samples { csv_of }

test "a bad station is refused before the log is read" with scenarios {
  with_tool(() => {
    run = run_command("report {each("log.csv", "missing")} --station {each("1", "1,1,1")}")
    expect run.exit_code == 2 and run.stdout.is_empty() and run.stderr.contains("--station")
  })
}

test "only the report takes stations, and its usage says so" with scenarios {
  with_tool(() => {
    expect run_command("report --help").stdout.contains("--station X,Y")
    expect run_command("report log.csv --station 0,0 --station -1,9").exit_code == 0
    other = each("causes log.csv", "history log.csv", "map log.csv 08:00:00")
    expect run_command("{other} --station 0,0").exit_code == 2
  })
}

// A line at (1,1), another at (5,5), and a standoff.
const three_jams = """
  0 R1 grant 1,1
  0 R2 grant 2,1
  0 R3 grant 3,1
  0 R4 grant 5,5
  0 R5 grant 6,5
  0 R6 grant 8,8
  0 R7 grant 9,8
  2 R2 request 1,1
  4 R3 request 2,1
  10 R5 request 5,5
  12 R6 request 9,8
  12 R7 request 8,8
  22 R7 rescue
  22 R6 grant 9,8
  25 R4 release 5,5
  25 R5 grant 5,5
  30 R1 release 1,1
  30 R2 grant 1,1
  30 R2 release 2,1
  30 R3 grant 2,1
  """

test "a line at a station leaves its table, and the station leaves the worst squares"
    with scenarios {
  with_tool(() => {
    run = run_command("report - --station 1,1", input: csv_of(three_jams))
    expect run == CommandResult {
      stdout: """
        Log       20 events from 7 robots
        Period    2027-01-05T08:00:00Z to 2027-01-05T08:00:30Z
        Waiting   1m29s in 3 jams
        Evidence  no faults

        Standoffs: 1 jam, 20s of waiting
        Jam  Began     Lasted  Peak  Waiting  At     Circle  Outcome
          3  08:00:12     10s     2      20s  (8,8)  R6 R7   released after 1 rescue

        Lines behind a stalled robot: 1 jam, 15s of waiting
        Jam  Began     Lasted  Peak  Waiting  At     Behind  Outcome
          2  08:00:10     15s     1      15s  (5,5)  R4      released

        Lines at stations: 1 jam, 54s of waiting
        Station  Jams  Waiting  Longest  Jam
        (1,1)       1      54s      28s    1

        Worst squares elsewhere
        Square  Sides  Waiting  Share  Standoffs
        (5,5)       1      15s    17%          0
        (8,8)       1      10s    11%          1
        (9,8)       1      10s    11%          1

        """,
    }
  })
}

test "a station that no jam is at has no row, and needn't be in the log" with scenarios {
  with_tool(() => {
    run = run_command("report - --station 2,1 --station 40,40", input: csv_of(three_jams))
    expect run == CommandResult {
      stdout: """
        Log       20 events from 7 robots
        Period    2027-01-05T08:00:00Z to 2027-01-05T08:00:30Z
        Waiting   1m29s in 3 jams
        Evidence  no faults

        Standoffs: 1 jam, 20s of waiting
        Jam  Began     Lasted  Peak  Waiting  At     Circle  Outcome
          3  08:00:12     10s     2      20s  (8,8)  R6 R7   released after 1 rescue

        Lines behind a stalled robot: 2 jams, 1m09s of waiting
        Jam  Began     Lasted  Peak  Waiting  At     Behind  Outcome
          1  08:00:02     28s     2      54s  (1,1)  R1      released
          2  08:00:10     15s     1      15s  (5,5)  R4      released

        Worst squares elsewhere
        Square  Sides  Waiting  Share  Standoffs
        (1,1)       1      54s    61%          0
        (5,5)       1      15s    17%          0
        (8,8)       1      10s    11%          1
        (9,8)       1      10s    11%          1

        """,
    }
  })
}

test "a standoff at a station stays under Standoffs" with scenarios {
  with_tool(() => {
    script = """
      0 R1 grant 1,0
      0 R2 grant 2,0
      1 R1 request 2,0
      1 R2 request 1,0
      5 R3 grant 7,7
      6 R4 request 7,7
      36 R3 release 7,7
      36 R4 grant 7,7
      600 R2 rescue
      600 R1 grant 2,0
      """
    expect run_command("report - --station 1,0 --station 7,7", input: csv_of(script))
      == CommandResult {
        stdout: """
          Log       10 events from 4 robots
          Period    2027-01-05T08:00:00Z to 2027-01-05T08:10:00Z
          Waiting   20m28s in 2 jams
          Evidence  no faults

          Standoffs: 1 jam, 19m58s of waiting
          Jam  Began     Lasted  Peak  Waiting  At     Circle  Outcome
            1  08:00:01   9m59s     2   19m58s  (1,0)  R1 R2   released after 1 rescue

          Lines at stations: 1 jam, 30s of waiting
          Station  Jams  Waiting  Longest  Jam
          (7,7)       1      30s      30s    2

          Worst squares elsewhere
          Square  Sides  Waiting  Share  Standoffs
          (2,0)       1    9m59s    49%          1

          """,
      }
  })
}

test "a jam that only passes through a station isn't a line there" with scenarios {
  with_tool(() => {
    script = """
      0 R1 grant 1,1
      0 R2 grant 2,1
      0 R3 grant 0,1
      1 R2 request 1,1
      5 R1 request 0,1
      25 R3 release 0,1
      25 R1 grant 0,1
      25 R1 release 1,1
      25 R2 grant 1,1
      25 R2 release 2,1
      26 R3 grant 2,1
      30 R3 request 1,1
      50 R2 request 0,1
      53 R1 release 0,1
      53 R2 grant 0,1
      53 R2 release 1,1
      53 R3 grant 1,1
      """
    run = run_command("report - --station 1,1", input: csv_of(script))
    expect run == CommandResult {
      stdout: """
        Log       17 events from 3 robots
        Period    2027-01-05T08:00:00Z to 2027-01-05T08:00:53Z
        Waiting   1m10s in 2 jams
        Evidence  no faults

        Lines behind a stalled robot: 1 jam, 44s of waiting
        Jam  Began     Lasted  Peak  Waiting  At     Behind  Outcome
          1  08:00:01     24s     2      44s  (0,1)  R3      released

        Lines at stations: 1 jam, 26s of waiting
        Station  Jams  Waiting  Longest  Jam
        (1,1)       1      26s      23s    2

        Worst squares elsewhere
        Square  Sides  Waiting  Share  Standoffs
        (0,1)       1      46s    66%          0

        """,
    }
  })
}

test "a station that's named twice has one row, and the lower jam wins a tie for the longest"
    with scenarios {
  with_tool(() => {
    script = """
      0 R1 grant 1,1
      0 R2 grant 2,1
      0 R3 grant 1,2
      0 R4 grant 0,1
      1 R2 request 1,1
      1 R3 request 1,1
      9 R3 release 1,1
      9 R1 release 1,1
      9 R2 grant 1,1
      20 R3 request 1,1
      30 R2 release 1,1
      30 R3 grant 1,1
      40 R4 request 1,1
      50 R3 release 1,1
      50 R4 grant 1,1
      55 R4 release 1,1
      60 R1 request 1,1
      """
    log = csv_of(script) + "2027-01-05T08:01:00.500Z,grant,R1,1,1\n"
    run = run_command("report - --station 1,1 --station 1,1", input: log)
    expect run == CommandResult {
      stdout: """
        Log       18 events from 4 robots
        Period    2027-01-05T08:00:00Z to 2027-01-05T08:01:00.500Z
        Waiting   36.500s in 4 jams
        Evidence  no faults

        Lines at stations: 4 jams, 36.500s of waiting
        Station  Jams  Waiting  Longest  Jam
        (1,1)       4  36.500s      10s    2

        """,
    }
  })
}

test "stations are ranked by their waiting, and then by x and y, as far as the limit"
    with scenarios {
  with_tool(() => {
    script = """
      0 R1 grant 3,7
      0 R2 grant 3,2
      0 R3 grant -1,9
      0 R4 grant 6,6
      0 R9 grant 8,1
      1 R5 request 3,7
      2 R6 request 3,2
      3 R7 request -1,9
      4 R8 request 6,6
      5 R10 request 8,1
      6 R1 release 3,7
      6 R5 grant 3,7
      7 R2 release 3,2
      7 R6 grant 3,2
      8 R3 release -1,9
      8 R7 grant -1,9
      9 R1 request 3,7
      9 R1 release 3,7
      12 R9 release 8,1
      12 R10 grant 8,1
      24 R10 release 8,1
      """
    run = run_command(
      "report - --station 3,7 --station 6,6 --station 3,2 --station -1,9 --top 3",
      input: csv_of(script),
    )
    expect run == CommandResult {
      stdout: """
        Log       21 events from 10 robots
        Period    2027-01-05T08:00:00Z to 2027-01-05T08:00:24Z
        Waiting   42s in 5 jams
        Evidence  no faults

        Lines behind a stalled robot: 1 jam, 7s of waiting
        Jam  Began     Lasted  Peak  Waiting  At     Behind  Outcome
          5  08:00:05      7s     1       7s  (8,1)  R9      released

        Lines at stations: 4 jams, 35s of waiting
        Station  Jams  Waiting  Longest  Jam
        (6,6)       1      20s      20s    4
        (-1,9)      1       5s       5s    3
        (3,2)       1       5s       5s    2
        Not shown: 1 jam, 5s of waiting

        Worst squares elsewhere
        Square  Sides  Waiting  Share  Standoffs
        (8,1)       0       7s    17%          0

        """,
    }
  })
}

test "a fault at a station is still listed" with scenarios {
  with_tool(() => {
    script = """
      0 R1 grant 1,1
      1 R2 request 1,1
      7 R2 grant 1,1
      8 R3 release 1,1
      """
    run = run_command("report - --station 1,1", input: csv_of(script))
    expect run == CommandResult {
      exit_code: 1,
      stdout: """
        Log       4 events from 3 robots
        Period    2027-01-05T08:00:00Z to 2027-01-05T08:00:08Z
        Waiting   6s in 1 jam
        Evidence  2 faults, listed below

        Lines at stations: 1 jam, 6s of waiting
        Station  Jams  Waiting  Longest  Jam
        (1,1)       1       6s       6s    1

        Fault in the evidence: two robots held one square (1 time)
          line 4, 08:00:07, square (1,1): R2 got it while R1 held it (since line 2)

        Fault in the evidence: a robot released a square that it didn't hold (1 time)
          line 5, 08:00:08, square (1,1): R3 released it

        """,
    }
  })
}
