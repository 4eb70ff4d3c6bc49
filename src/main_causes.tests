// Runs `gridlock causes` from its command line to its output.
import server/scenarios { CommandResult, run_command }
import ./main { refused, with_tool }
import ./samples { csv_of }

test "a log with no waiting has no tables of causes" with scenarios {
  with_tool(() => {
    script = """
      0 R1 grant 1,1
      1 R1 request 1,2
      1 R1 grant 1,2
      2 R1 release 1,1
      """
    expect run_command("causes -", input: csv_of(script)) == CommandResult {
      stdout: """
        Behind circles         0s
        Behind stalled robots  0s
        For free squares       0s
        All waiting            0s

        """,
    }
  })
}

test "a line that can't be understood gives no causes" with scenarios {
  with_tool(() => {
    expect run_command("causes -", input: csv_of("0 R1 grant 1,1\n5 R1 lifted"))
      == refused("line 3: the event must be request, grant, release or rescue")
  })
}

test "the causes end with the faults in the evidence" with scenarios {
  with_tool(() => {
    script = """
      0 R1 grant 1,1
      1 R1 grant 1,2
      2 R2 grant 1,1
      4 R2 request 1,2
      5 R1 request 1,1
      305 R2 rescue
      305 R1 grant 1,1
      """
    expect run_command("causes -", input: csv_of(script)) == CommandResult {
      exit_code: 1,
      stdout: """
        Behind circles         10m00s
        Behind stalled robots      1s
        For free squares           0s
        All waiting            10m01s

        Standoffs: 1 circle, 10m00s of waiting
        Jam  Closed    Stood  Waiting  At     Circle  Ended         Again
          1  08:00:05  5m00s   10m00s  (1,2)  R1 R2   rescue of R2      -

        Stalled robots: 1 robot, 1s of waiting
        Robot  Stalls  Waiting  Longest  Jam  Began     At
        R1          1       1s       1s    1  08:00:04  (1,2)

        Rescues: 1 rescue
        Line  Time      Robot  Jam  After  Was
           7  08:05:05  R2       1  5m00s  in the circle

        Fault in the evidence: two robots held one square (1 time)
          line 4, 08:00:02, square (1,1): R2 got it while R1 held it (since line 2)

        """,
    }
  })
}

test "each table of causes adds up the rows that it doesn't show" with scenarios {
  with_tool(() => {
    script = """
      0 R1 grant 1,1
      0 R2 grant 2,1
      0 R3 grant 3,1
      0 R4 grant 3,2
      0 R5 grant 2,2
      0 R6 grant 1,2
      0 R7 grant 8,1
      0 R8 grant 9,1
      1 R1 request 2,1
      1 R2 request 3,1
      1 R3 request 3,2
      1 R4 request 2,2
      1 R5 request 1,2
      2 R7 request 9,1
      3 R8 request 8,1
      10 R6 request 1,1
      50 R5 rescue
      50 R2 rescue
      50 R1 release 2,1
      50 R3 release 3,2
      50 R4 release 2,2
      50 R6 release 1,1
      63 R8 rescue
      63 R7 grant 9,1
      """
    expect run_command("causes - --top 1", input: csv_of(script)) == CommandResult {
      stdout: """
        Behind circles         6m00s
        Behind stalled robots    46s
        For free squares          0s
        All waiting            6m46s

        Standoffs: 2 circles, 6m00s of waiting
        Jam  Closed    Stood  Waiting  At     Circle          Ended         Again
          1  08:00:10    40s    4m00s  (1,1)  R1 R2 R3 R4 +2  rescue of R5      -
        Not shown: 1 circle, 2m00s of waiting

        Stalled robots: 2 robots, 46s of waiting
        Robot  Stalls  Waiting  Longest  Jam  Began     At
        R6          1      45s       9s    1  08:00:01  (1,2)
        Not shown: 1 robot, 1s of waiting

        Rescues: 3 rescues
        Line  Time      Robot  Jam  After  Was
          24  08:01:03  R8       2  1m00s  in the circle
        Not shown: 2 rescues

        """,
    }
  })
}

test "one jam's two circles and three stalled robots each get their own waiting" with scenarios {
  with_tool(() => {
    script = """
      0 R1 grant 1,1
      0 R2 grant 2,1
      0 R3 grant 3,1
      0 R4 grant 2,2
      10 R2 request 1,1
      20 R3 request 2,1
      20 R4 request 2,1
      200 R1 request 2,1
      260 R1 rescue
      262 R2 grant 1,1
      263 R2 release 2,1
      263 R3 grant 2,1
      264 R3 release 3,1
      265 R2 request 2,1
      268 R3 request 1,1
      298 R3 rescue 5,5
      298 R2 grant 2,1
      300 R2 release 2,1
      300 R4 grant 2,1
      """
    expect run_command("causes -", input: csv_of(script)) == CommandResult {
      stdout: """
        Behind circles          5m30s
        Behind stalled robots   9m22s
        For free squares           6s
        All waiting            14m58s

        Standoffs: 2 circles, 5m30s of waiting
        Jam  Closed    Stood  Waiting  At     Circle  Ended         Again
          1  08:03:20  1m00s    4m00s  (1,1)  R1 R2   rescue of R1     8s
          1  08:04:28    30s    1m30s  (1,1)  R2 R3   rescue of R3      -

        Stalled robots: 3 robots, 9m22s of waiting
        Robot  Stalls  Waiting  Longest  Jam  Began     At
        R1          1    9m10s    3m10s    1  08:00:10  (1,1)
        R3          1       8s       5s    1  08:04:23  (2,1)
        R2          2       4s       2s    1  08:04:58  (2,1)

        Rescues: 2 rescues
        Line  Time      Robot  Jam  After  Was
          10  08:04:20  R1       1  1m00s  in the circle
          17  08:04:58  R3       1    30s  in the circle

        """,
    }
  })
}

test "stalled robots are ranked by their waiting, and then by the first robot" with scenarios {
  with_tool(() => {
    log = """
      time,event,robot,x,y
      2027-01-05T08:00:00Z,grant,R7,1,1
      2027-01-05T08:00:00Z,grant,R2,2,1
      2027-01-05T08:00:00Z,grant,R3,5,5
      2027-01-05T08:00:00Z,grant,R4,5,6
      2027-01-05T08:00:00Z,grant,R5,7,7
      2027-01-05T08:00:00Z,grant,R6,7,8
      2027-01-05T08:00:00Z,grant,R8,7,9
      2027-01-05T08:00:05Z,request,R4,5,5
      2027-01-05T08:00:10Z,request,R2,1,1
      2027-01-05T08:00:20Z,request,R6,7,7
      2027-01-05T08:00:20Z,request,R8,7,8
      2027-01-05T08:00:40Z,release,R2,1,1
      2027-01-05T08:00:50Z,request,R2,1,1
      2027-01-05T08:00:55Z,release,R8,7,8
      2027-01-05T08:00:55Z,release,R6,7,7
      2027-01-05T08:01:05Z,rescue,R3,,
      2027-01-05T08:01:05.250Z,grant,R4,5,5
      2027-01-05T08:01:20Z,release,R2,1,1
      """
    expect run_command("causes -", input: log) == CommandResult {
      stdout: """
        Behind circles                0s
        Behind stalled robots      3m10s
        For free squares          0.250s
        All waiting            3m10.250s

        Stalled robots: 3 robots, 3m10s of waiting
        Robot  Stalls  Waiting  Longest  Jam  Began     At
        R5          1    1m10s      35s    3  08:00:20  (7,7)
        R7          2    1m00s      30s    2  08:00:10  (1,1)
        R3          1    1m00s    1m00s    1  08:00:05  (5,5)

        Rescues: 1 rescue
        Line  Time      Robot  Jam  After  Was
          17  08:01:05  R3       1  1m00s  stalled

        """,
    }
  })
}

test "a circle that turns into another comes again at once" with scenarios {
  with_tool(() => {
    script = """
      0 R1 grant 1,1
      0 R2 grant 2,1
      0 R3 grant 2,2
      0 R4 grant 1,2
      10 R1 request 2,1
      20 R2 request 1,1
      20 R2 release 1,1
      30 R2 request 1,1
      35 R3 request 2,1
      50 R2 request 2,2
      90 R4 grant 1,3
      """
    expect run_command("causes -", input: csv_of(script)) == CommandResult {
      stdout: """
        Behind circles         2m55s
        Behind stalled robots    20s
        For free squares          0s
        All waiting            3m15s

        Standoffs: 2 circles, 2m55s of waiting
        Jam  Closed    Stood  Waiting  At     Circle  Ended      Again
          1  08:00:50    40s    2m00s  (2,1)  R2 R3   not yet        -
          1  08:00:30    20s      55s  (1,1)  R1 R2   otherwise     0s

        Stalled robots: 1 robot, 20s of waiting
        Robot  Stalls  Waiting  Longest  Jam  Began     At
        R2          1      20s      20s    1  08:00:10  (2,1)

        """,
    }
  })
}

test "rescues that miss the circle don't end it" with scenarios {
  with_tool(() => {
    script = """
      0 R1 grant 1,1
      0 R2 grant 2,1
      0 R3 grant 3,1
      0 R4 grant 9,9
      5 R1 request 2,1
      10 R2 request 1,1
      10 R3 request 2,1
      70 R3 rescue
      80 R4 rescue 8,8
      100 R2 request 2,2
      100 R2 grant 2,2
      102 R2 release 2,1
      102 R1 grant 2,1
      """
    expect run_command("causes -", input: csv_of(script)) == CommandResult {
      stdout: """
        Behind circles         4m00s
        Behind stalled robots     7s
        For free squares          0s
        All waiting            4m07s

        Standoffs: 1 circle, 4m00s of waiting
        Jam  Closed    Stood  Waiting  At     Circle  Ended      Again
          1  08:00:10  1m30s    4m00s  (1,1)  R1 R2   otherwise      -

        Stalled robots: 1 robot, 7s of waiting
        Robot  Stalls  Waiting  Longest  Jam  Began     At
        R2          2       7s       5s    1  08:00:05  (2,1)

        Rescues: 2 rescues
        Line  Time      Robot  Jam  After  Was
           9  08:01:10  R3       1  1m00s  in line
          10  08:01:20  R4       -      -  in no jam

        """,
    }
  })
}

test "the first robot rescued goes by the nanosecond, and the rescues by line" with scenarios {
  with_tool(() => {
    circle = csv_of("0 R1 grant 0,0\n0 R2 grant 1,0\n1 R1 request 1,0\n1 R2 request 0,0")
    run = run_command(
      "causes -",
      input: circle + """
        2027-01-05T08:00:05.0000009Z,rescue,R1,,
        2027-01-05T08:00:05.0000001Z,rescue,R2,,
        """,
    )
    expect run.stdout.contains("R1 R2   rescue of R2") and run.stdout.ends_with("""
         6  08:00:05  R1       1     4s  in the circle
         7  08:00:05  R2       1     4s  in the circle

      """)
  })
}
