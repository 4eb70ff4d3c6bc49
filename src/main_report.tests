// Runs `gridlock report` from its command line to its output. Stations are in main_stations.tests.
import server/scenarios { CommandResult, run_command }
import ./main { with_tool }
import ./samples { csv_of, false_circle, hidden_standoff, timeouts }

test "a line is listed at its worst square, in a log with no final line break" with scenarios {
  with_tool(() => {
    script = """
      0 R8 grant 5,5
      0 R8 grant 6,5
      0 R1 grant 7,5
      0 R2 grant 4,5
      10 R2 request 5,5
      59 R1 request 6,5
      60 R8 rescue
      60 R1 grant 6,5
      60 R2 grant 5,5
      """
    expect run_command("report -", input: csv_of(script).trim_end()) == CommandResult {
      stdout: """
        Log       9 events from 3 robots
        Period    2027-01-05T08:00:00Z to 2027-01-05T08:01:00Z
        Waiting   51s in 1 jam
        Evidence  no faults

        Lines behind a stalled robot: 1 jam, 51s of waiting
        Jam  Began     Lasted  Peak  Waiting  At     Behind  Outcome
          1  08:00:10     50s     2      51s  (5,5)  R8      released after 1 rescue

        Worst squares elsewhere
        Square  Sides  Waiting  Share  Standoffs
        (5,5)       2      50s    98%          0
        (6,5)       2       1s     2%          0

        """,
    }
  })
}

test "a line's worst square counts everyone in line, and the lower x wins a tie" with scenarios {
  with_tool(() => {
    script = """
      0 R8 grant 5,5
      0 R8 grant 6,5
      0 R1 grant 4,5
      0 R2 grant 7,5
      0 R3 grant 8,5
      0 R9 grant 5,9
      0 R9 grant 6,9
      0 R4 grant 7,9
      0 R5 grant 4,9
      10 R1 request 5,5
      15 R2 request 6,5
      15 R3 request 7,5
      20 R4 request 6,9
      20 R5 request 5,9
      30 R6 grant 0,0
      """
    expect run_command("report -", input: csv_of(script)) == CommandResult {
      stdout: """
        Log       15 events from 8 robots
        Period    2027-01-05T08:00:00Z to 2027-01-05T08:00:30Z
        Waiting   1m10s in 2 jams
        Evidence  no faults

        Lines behind a stalled robot: 2 jams, 1m10s of waiting
        Jam  Began     Lasted  Peak  Waiting  At     Behind  Outcome
          1  08:00:10     20s     3      50s  (6,5)  R8      unreleased
          2  08:00:20     10s     2      20s  (5,9)  R9      unreleased

        Worst squares elsewhere
        Square  Sides  Waiting  Share  Standoffs
        (6,5)       2      30s    43%          0
        (5,5)       2      20s    29%          0
        (5,9)       2      10s    14%          0
        (6,9)       2      10s    14%          0

        """,
    }
  })
}

test "a lost release doesn't hide a standoff" with scenarios {
  with_tool(() => {
    expect run_command("report -", input: csv_of(hidden_standoff)) == CommandResult {
      exit_code: 1,
      stdout: """
        Log       7 events from 2 robots
        Period    2027-01-05T08:00:00Z to 2027-01-05T08:05:21Z
        Waiting   10m01s in 1 jam
        Evidence  1 fault, listed below

        Standoffs: 1 jam, 10m01s of waiting
        Jam  Began     Lasted  Peak  Waiting  At     Circle  Outcome
          1  08:00:20   5m01s     2   10m01s  (2,1)  R1 R2   released after 1 rescue

        Worst squares elsewhere
        Square  Sides  Waiting  Share  Standoffs
        (1,1)       1    5m01s    50%          1
        (2,1)       1    5m00s    50%          1

        Fault in the evidence: two robots held one square (1 time)
          line 4, 08:00:10, square (1,1): R2 got it while R1 held it (since line 2)

        """,
    }
  })
}

test "a robot that's long gone closes no circle" with scenarios {
  with_tool(() => {
    expect run_command("report -", input: csv_of(false_circle)) == CommandResult {
      exit_code: 1,
      stdout: """
        Log       13 events from 3 robots
        Period    2027-01-05T08:00:00Z to 2027-01-05T08:00:23Z
        Waiting   5s in 1 jam
        Evidence  2 faults, listed below

        Waits for a free square: 1 jam, 5s of waiting
        Jam  Began     Lasted  Peak  Waiting  At     For      Outcome
          1  08:00:20      3s     2       5s  (1,1)  a grant  released

        Worst intersections
        Square  Sides  Waiting  Share  Standoffs
        (1,1)       3       4s    80%          0

        Worst squares elsewhere
        Square  Sides  Waiting  Share  Standoffs
        (1,2)       2       1s    20%          0

        Fault in the evidence: two robots held one square (2 times)
          line 7, 08:00:10, square (1,1): R2 got it while R1 held it (since line 2)
          line 12, 08:00:22, square (1,1): R3 got it while R1 held it (since line 2)

        """,
    }
  })
}

test "an older holder that gets its square again blocks it, and that's a fault" with scenarios {
  with_tool(() => {
    script = """
      0 R1 grant 1,1
      0 R3 grant 2,1
      10 R2 grant 1,1
      20 R1 grant 1,1
      30 R3 request 1,1
      35 R2 release 1,1
      40 R1 release 1,1
      40 R3 grant 1,1
      """
    expect run_command("report -", input: csv_of(script)) == CommandResult {
      exit_code: 1,
      stdout: """
        Log       8 events from 3 robots
        Period    2027-01-05T08:00:00Z to 2027-01-05T08:00:40Z
        Waiting   10s in 1 jam
        Evidence  2 faults, listed below

        Lines behind a stalled robot: 1 jam, 10s of waiting
        Jam  Began     Lasted  Peak  Waiting  At     Behind  Outcome
          1  08:00:30     10s     1      10s  (1,1)  R1      released

        Worst squares elsewhere
        Square  Sides  Waiting  Share  Standoffs
        (1,1)       1      10s   100%          0

        Fault in the evidence: two robots held one square (2 times)
          line 4, 08:00:10, square (1,1): R2 got it while R1 held it (since line 2)
          line 5, 08:00:20, square (1,1): R1 got it while R2 held it (since line 4)

        """,
    }
  })
}

test "a standoff whose robots withdraw and ask again at once is one standoff" with scenarios {
  with_tool(() => {
    expect run_command("report -", input: csv_of(timeouts)) == CommandResult {
      stdout: """
        Log       10 events from 2 robots
        Period    2027-01-05T08:00:00Z to 2027-01-05T08:10:00Z
        Waiting   19m58s in 1 jam
        Evidence  no faults

        Standoffs: 1 jam, 19m58s of waiting
        Jam  Began     Lasted  Peak  Waiting  At     Circle  Outcome
          1  08:00:01   9m59s     2   19m58s  (1,0)  R1 R2   released after 1 rescue

        Worst squares elsewhere
        Square  Sides  Waiting  Share  Standoffs
        (1,0)       1    9m59s    50%          1
        (2,0)       1    9m59s    50%          1

        """,
    }
  })
}

test "a wait outlasts a withdrawal, but not a grant or a pause" with scenarios {
  with_tool(() => {
    script = """
      0 R1 grant 1,0
      0 R2 grant 2,0
      0 R7 grant 1,1
      0 R3 grant 1,5
      0 R4 grant 2,5
      0 R5 grant 1,9
      0 R6 grant 2,9
      0 R8 grant 3,9
      1 R1 request 2,0
      2 R3 request 2,5
      3 R5 request 2,9
      20 R1 release 2,0
      20 R1 request 1,1
      30 R3 release 2,5
      31 R3 request 2,5
      40 R6 release 2,9
      40 R5 grant 2,9
      40 R5 request 3,9
      60 R7 release 1,1
      60 R1 grant 1,1
      70 R4 release 2,5
      70 R3 grant 2,5
      90 R8 release 3,9
      90 R5 grant 3,9
      """
    expect run_command("report -", input: csv_of(script)) == CommandResult {
      stdout: """
        Log       24 events from 8 robots
        Period    2027-01-05T08:00:00Z to 2027-01-05T08:01:30Z
        Waiting   3m33s in 5 jams
        Evidence  no faults

        Lines behind a stalled robot: 5 jams, 3m33s of waiting
        Jam  Began     Lasted  Peak  Waiting  At     Behind  Outcome
          1  08:00:01     59s     1      59s  (1,1)  R7      released
          5  08:00:40     50s     1      50s  (3,9)  R8      released
          4  08:00:31     39s     1      39s  (2,5)  R4      released
          3  08:00:03     37s     1      37s  (2,9)  R6      released
          2  08:00:02     28s     1      28s  (2,5)  R4      released

        Worst squares elsewhere
        Square  Sides  Waiting  Share  Standoffs
        (2,5)       1    1m07s    31%          0
        (3,9)       1      50s    23%          0
        (1,1)       1      40s    19%          0
        (2,9)       2      37s    17%          0
        (2,0)       1      19s     9%          0

        """,
    }
  })
}

test "a second grant doesn't take an intersection off the list" with scenarios {
  with_tool(() => {
    script = """
      0 R3 grant 1,0
      0 R1 grant 3,1
      0 R2 grant 0,1
      1 R3 grant 1,1
      1 R1 grant 2,1
      2 R1 grant 3,1
      3 R1 request 1,1
      3 R2 request 1,1
      600 R3 rescue
      600 R1 grant 1,1
      605 R1 release 1,1
      605 R2 grant 1,1
      """
    expect run_command("report -", input: csv_of(script)) == CommandResult {
      stdout: """
        Log       12 events from 3 robots
        Period    2027-01-05T08:00:00Z to 2027-01-05T08:10:05Z
        Waiting   19m59s in 1 jam
        Evidence  no faults

        Lines behind a stalled robot: 1 jam, 19m59s of waiting
        Jam  Began     Lasted  Peak  Waiting  At     Behind  Outcome
          1  08:00:03  10m02s     2   19m59s  (1,1)  R3      released after 1 rescue

        Worst intersections
        Square  Sides  Waiting  Share  Standoffs
        (1,1)       3   19m59s   100%          0

        """,
    }
  })
}

test "a leap second doesn't make a standoff of waits that never overlapped" with scenarios {
  with_tool(() => {
    run = run_command("report -", input: """
      time,event,robot,x,y
      2027-06-30T23:59:50Z,grant,R1,0,0
      2027-06-30T23:59:50Z,grant,R2,1,0
      2027-06-30T23:59:55Z,request,R1,1,0
      2027-06-30T23:59:60.9Z,release,R1,1,0
      2027-07-01T00:00:00.1Z,request,R2,0,0
      """)
    expect run.exit_code == 0 and not run.stdout.contains("Standoffs:")
  })
}

test "a request that's repeated from another side is traffic on that side" with scenarios {
  with_tool(() => {
    script = """
      0 R3 grant 1,1
      0 R1 grant 0,1
      0 R2 grant 2,1
      0 R4 grant 7,7
      1 R1 request 1,1
      1 R2 request 1,1
      2 R1 grant 0,0
      3 R1 grant 1,0
      4 R1 request 1,1
      5 R5 request 7,7
      9 R5 release 7,7
      10 R5 request 7,7
      11 R5 release 7,7
      21 R3 rescue
      """
    expect run_command("report - --top 1", input: csv_of(script)) == CommandResult {
      stdout: """
        Log       14 events from 5 robots
        Period    2027-01-05T08:00:00Z to 2027-01-05T08:00:21Z
        Waiting   45s in 3 jams
        Evidence  no faults

        Lines behind a stalled robot: 3 jams, 45s of waiting
        Jam  Began     Lasted  Peak  Waiting  At     Behind  Outcome
          1  08:00:01     20s     2      40s  (1,1)  R3      unreleased after 1 rescue
        Not shown: 2 jams, 5s of waiting

        Worst intersections
        Square  Sides  Waiting  Share  Standoffs
        (1,1)       3      40s    89%          0

        Worst squares elsewhere
        Square  Sides  Waiting  Share  Standoffs
        (7,7)       0       5s    11%          0

        """,
    }
  })
}

test "a log that runs past midnight is reported with dates, in UTC" with scenarios {
  with_tool(() => {
    log = """
      robot,X,Y,note,event,time
      R2,1,1,,request,2027-01-05T23:59:50Z
      R1,1,1,"parked, charging",grant,2027-01-05T23:59:00Z
      R2,2,1,,grant,2027-01-05T23:59:00Z
      R1,1,1,,release,2027-01-06T01:00:20+01:00
      R2,1,1,,grant,2027-01-06T00:00:20.500Z

      """
    expect run_command("report -", input: log.replace("\n", "\r\n")) == CommandResult {
      stdout: """
        Log       5 events from 2 robots
        Period    2027-01-05T23:59:00Z to 2027-01-06T00:00:20.500Z
        Waiting   30.500s in 1 jam
        Evidence  no faults

        Lines behind a stalled robot: 1 jam, 30.500s of waiting
        Jam  Began                  Lasted  Peak  Waiting  At     Behind  Outcome
          1  2027-01-05T23:59:50Z  30.500s     1  30.500s  (1,1)  R1      released

        Worst squares elsewhere
        Square  Sides  Waiting  Share  Standoffs
        (1,1)       1  30.500s   100%          0

        """,
    }
  })
}
