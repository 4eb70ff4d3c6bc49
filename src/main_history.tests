// Runs `gridlock history` from its command line to its output.
import server/scenarios { CommandResult, run_command }
import ./main { legend, refused, with_tool }
import ./samples { csv_of, example, timeouts }

test "history says when there's nothing to tell" with scenarios {
  with_tool(() => {
    expect run_command("history log.csv") == CommandResult { stdout: "No jams to show.\n" }
    expect run_command("history log.csv 1") == refused("there's no jam 1: the log has 0 jams")
  })
}

test "the example's standoff grows, is joined, is rescued and breaks apart" with scenarios {
  with_tool(() => {
    run = run_command("history - 1", input: example)
    expect run.exit_code == 0 and run.stdout.starts_with("""
      Jam 1: a standoff of R1, R2, R3 and R4 at (3,4)
      08:00:04 to 08:01:42 (1m38s), up to 9 robots, 11m42s of waiting, released after 1 rescue
      """)
    step = each("Joined by jam 2: R8 and R9", "R3 is rescued", "Jam 4 breaks away: R4 and R5")
    expect run.stdout.contains(step)
  })
}

test "a history leaves out repeated requests, and tells a reroute" with scenarios {
  with_tool(() => {
    script = """
      0 R8 grant 5,5
      0 R8 grant 4,4
      0 R2 grant 4,5
      10 R2 request 5,5
      11 R2 request 5,5
      12 R2 request 4,4
      13 R2 request 4,4
      14 R8 release 4,4
      14 R2 request 4,4
      15 R2 grant 4,4
      """
    expect run_command("history -", input: csv_of(script)) == CommandResult {
      stdout: """
        Jam 1: a line behind R8 at (4,4)
        08:00:10 to 08:00:15 (5s), up to 1 robot, 5s of waiting, released

        Time      Robots  Behind  What happened
        08:00:10       1  R8      R2 waits for (5,5), held by R8 [line 5]
        08:00:12       1  R8      R2 waits for (4,4), held by R8 [line 7]
        08:00:14       1  (4,4)   R8 releases (4,4) [line 9]
        08:00:15       0          R2 gets (4,4) [line 11]
                                  The jam is released

        08:00:10, as it formed and at its largest
        Line behind R8, which isn't waiting for a square

             3   4   5   6
          3  .   .   .   .
          4  .  (A)  .   .
          5  .   B> (A)  .
          6  .   .   .   .

          A  R8 is stalled
          B  R2 waits for (5,5), held by R8

        {legend}

        """,
    }
  })
}

test "a history leaves out second grants" with scenarios {
  with_tool(() => {
    script = """
      0 R1 grant 1,0
      0 R2 grant 2,0
      1 R1 request 2,0
      10 R2 grant 2,0
      20 R2 grant 2,0
      30 R1 grant 1,0
      30 R1 release 2,0
      """
    expect run_command("history -", input: csv_of(script)) == CommandResult {
      stdout: """
        Jam 1: a line behind R2 at (2,0)
        08:00:01 to 08:00:30 (29s), up to 1 robot, 29s of waiting, released

        Time      Robots  Behind  What happened
        08:00:01       1  R2      R1 waits for (2,0), held by R2 [line 4]
        08:00:30       0          R1 releases (2,0) [line 8]
                                  R1 stops waiting
                                  The jam is released

        08:00:01, as it formed and at its largest
        Line behind R2, which isn't waiting for a square

              0   1   2   3
          -1  .   .   .   .
           0  .   B> (A)  .
           1  .   .   .   .

          A  R2 is stalled
          B  R1 waits for (2,0), held by R2

        {legend}

        """,
    }
  })
}

test "a history tells the timeouts in a standoff, and goes on" with scenarios {
  with_tool(() => {
    expect run_command("history -", input: csv_of(timeouts)) == CommandResult {
      stdout: """
        Jam 1: a standoff of R1 and R2 at (1,0)
        08:00:01 to 08:10:00 (9m59s), up to 2 robots, 19m58s of waiting, released after 1 rescue

        Time      Robots  Behind  What happened
        08:00:01       2  circle  R1 waits for (2,0), held by R2 [line 4]
                                  R2 waits for (1,0), held by R1 [line 5]
                                  Standoff: R1 -> R2 -> R1
        08:05:00       2  circle  R1 releases (2,0) [line 6]
                                  R1 waits for (2,0), held by R2 [line 7]
                                  R2 releases (1,0) [line 8]
                                  R2 waits for (1,0), held by R1 [line 9]
        08:10:00       0          R2 is rescued [line 10]
                                  R1 gets (2,0) [line 11]
                                  The jam is released

        08:00:01, as it formed and at its largest
        Standoff: R1 -> R2 -> R1

              0    1    2    3
          -1  .    .    .    .
           0  .   [A>] [B<]  .
           1  .    .    .    .

          A  R1 waits for (2,0), held by R2
          B  R2 waits for (1,0), held by R1

        {legend}

        """,
    }
  })
}

test "a robot that withdraws and asks again at once doesn't stop waiting" with scenarios {
  with_tool(() => {
    script = """
      0 R1 grant 1,0
      0 R2 grant 2,0
      1 R1 request 2,0
      1 R2 request 1,0
      30 R1 release 2,0
      30 R1 request 2,0
      600 R2 rescue
      600 R1 grant 2,0
      """
    expect run_command("history -", input: csv_of(script)) == CommandResult {
      stdout: """
        Jam 1: a standoff of R1 and R2 at (1,0)
        08:00:01 to 08:10:00 (9m59s), up to 2 robots, 19m58s of waiting, released after 1 rescue

        Time      Robots  Behind  What happened
        08:00:01       2  circle  R1 waits for (2,0), held by R2 [line 4]
                                  R2 waits for (1,0), held by R1 [line 5]
                                  Standoff: R1 -> R2 -> R1
        08:00:30       2  circle  R1 releases (2,0) [line 6]
                                  R1 waits for (2,0), held by R2 [line 7]
        08:10:00       0          R2 is rescued [line 8]
                                  R1 gets (2,0) [line 9]
                                  The jam is released

        08:00:01, as it formed and at its largest
        Standoff: R1 -> R2 -> R1

              0    1    2    3
          -1  .    .    .    .
           0  .   [A>] [B<]  .
           1  .    .    .    .

          A  R1 waits for (2,0), held by R2
          B  R2 waits for (1,0), held by R1

        {legend}

        """,
    }
  })
}

test "a chosen jam's retries are told while another jam changes" with scenarios {
  with_tool(() => {
    script = """
      0 R1 grant 1,1
      0 R2 grant 2,1
      0 R3 grant 6,6
      0 R4 grant 7,6
      0 R5 grant 8,6
      5 R2 request 1,1
      25 R4 request 6,6
      30 R2 request 1,1
      30 R1 grant 1,1
      30 R2 release 1,1
      30 R5 request 7,6
      30 R2 request 1,1
      35 R5 release 7,6
      35 R4 release 6,6
      50 R2 request 1,1
      65 R6 grant 0,9
      """
    expect run_command("history - --min-waiting 1m", input: csv_of(script)) == CommandResult {
      stdout: """
        Jam 1: a line behind R1 at (1,1)
        08:00:05 to 08:01:05 (1m00s), up to 1 robot, 1m00s of waiting, unreleased

        Time      Robots  Behind  What happened
        08:00:05       1  R1      R2 waits for (1,1), held by R1 [line 7]
        08:00:30       1  R1      R2 releases (1,1) [line 11]
                                  R2 waits for (1,1), held by R1 [line 13]
        The log ends with this jam still there.

        08:00:05, as it formed and at its largest
        Line behind R1, which isn't waiting for a square

             0   1   2   3
          0  .   .   .   .
          1  .  (A)  B<  .
          2  .   .   .   .

          A  R1 is stalled
          B  R2 waits for (1,1), held by R1

        {legend}

        """,
    }
  })
}

// Two lines join, and then break apart.
const join_and_split = """
  0 R1 grant 1,1
  0 R2 grant 2,1
  0 R3 grant 3,1
  0 R4 grant 4,1
  10 R2 request 1,1
  12 R4 request 3,1
  20 R3 request 2,1
  30 R3 release 2,1
  40 R1 rescue 8,8
  40 R2 grant 1,1
  """

test "jams that join and break apart each get a whole history" with scenarios {
  with_tool(() => {
    expect run_command("history -", input: csv_of(join_and_split)) == CommandResult {
      stdout: """
        Jam 1: a line behind R1 at (1,1)
        08:00:10 to 08:00:40 (30s), up to 3 robots, 50s of waiting, released after 1 rescue

        Time      Robots  Behind  What happened
        08:00:10       1  R1      R2 waits for (1,1), held by R1 [line 6]
        08:00:20       3  R1      R3 waits for (2,1), held by R2 [line 8]
                                  Joined by jam 2: R4
        08:00:30       1  R1      R3 releases (2,1) [line 9]
                                  R3 stops waiting
                                  Jam 3 breaks away: R4
        08:00:40       0          R1 is rescued, and set down on (8,8) [line 10]
                                  R2 gets (1,1) [line 11]
                                  The jam is released

        08:00:10, as it formed
        Line behind R1, which isn't waiting for a square

             0   1   2   3
          0  .   .   .   .
          1  .  (A)  B<  o
          2  .   .   .   .

          A  R1 is stalled
          B  R2 waits for (1,1), held by R1

        08:00:20, at its largest
        Line behind R1, which isn't waiting for a square

             0   1   2   3   4   5
          0  .   .   .   .   .   .
          1  .  (A)  B<  C<  D<  .
          2  .   .   .   .   .   .

          A  R1 is stalled
          B  R2 waits for (1,1), held by R1
          C  R3 waits for (2,1), held by R2
          D  R4 waits for (3,1), held by R3


        Jam 2: a line behind R3 at (3,1)
        08:00:12 to 08:00:20 (8s), up to 1 robot, 8s of waiting, joined jam 1

        Time      Robots  Behind  What happened
        08:00:12       1  R3      R4 waits for (3,1), held by R3 [line 7]
        08:00:20       0          R3 waits for (2,1), held by R2 [line 8]
                                  Joins jam 1: R4

        08:00:12, as it formed and at its largest
        Line behind R3, which isn't waiting for a square

             2   3   4   5
          0  .   .   .   .
          1  o  (A)  B<  .
          2  .   .   .   .

          A  R3 is stalled
          B  R4 waits for (3,1), held by R3


        Jam 3: a line behind R3 at (3,1)
        08:00:30 to 08:00:40 (10s), up to 1 robot, 10s of waiting, unreleased

        Time      Robots  Behind  What happened
        08:00:30       1  R3      Breaks away from jam 1: R4
        The log ends with this jam still there.

        08:00:30, as it formed and at its largest
        Line behind R3, which isn't waiting for a square

             2   3   4   5
          0  .   .   .   .
          1  o  (A)  B<  .
          2  .   .   .   .

          A  R3 is stalled
          B  R4 waits for (3,1), held by R3

        {legend}

        """,
    }
  })
}

test "one number that no jam has is enough for no history to be told" with scenarios {
  with_tool(() => {
    expect run_command("history - 1 4", input: csv_of(join_and_split))
      == refused("there's no jam 4: the log has 3 jams")
  })
}
