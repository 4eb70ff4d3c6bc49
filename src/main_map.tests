// Runs `gridlock map` from its command line to its output.
import server/scenarios { CommandResult, run_command }
import ./main { legend, with_tool }
import ./samples { csv_of, false_circle, hidden_standoff }

test "a standoff on a square that's held twice is drawn in doubt" with scenarios {
  with_tool(() => {
    expect run_command("map - 08:01:00", input: csv_of(hidden_standoff)) == CommandResult {
      exit_code: 1,
      stdout: """
        Jam 1 at 08:01:00
        Standoff: R1 -> R2 -> R1 (in doubt: two robots hold (1,1))

             0     1     2     3
          0  .     .     .     .
          1  .    [B>]! [A<]   .
          2  .     .     .     .

          A  R1 waits for (1,1), held by R2 (fault: held twice)
          B  R2 waits for (2,1), held by R1

        {legend}

        Fault in the evidence: two robots held one square (1 time)
          line 4, 08:00:10, square (1,1): R2 got it while R1 held it (since line 2)

        """,
    }
  })
}

test "a square with only an overtaken hold is drawn as free" with scenarios {
  with_tool(() => {
    expect run_command("map - 08:00:21", input: csv_of(false_circle)) == CommandResult {
      exit_code: 1,
      stdout: """
        Jam 1 at 08:00:21
        Waiting for (1,1), which nobody holds

             0   1   2   3
          0  .   .   .   .
          1  o   ?   .   .
          2  .   A^  B<  .
          3  .   .   .   .

          A  R3 waits for (1,1), which nobody holds
          B  R1 waits for (1,2), held by R3

        {legend}

        Fault in the evidence: two robots held one square (2 times)
          line 7, 08:00:10, square (1,1): R2 got it while R1 held it (since line 2)
          line 12, 08:00:22, square (1,1): R3 got it while R1 held it (since line 2)

        """,
    }
  })
}

test "a long line is cropped, and its key has every robot" with scenarios {
  with_tool(() => {
    var script = ""
    for n in 1..=16 { script.add("0 R{n} grant {n},1\n") }
    for n in 2..=16 { script.add("1 R{n} request {n - 1},1\n") }
    expect run_command("map - 08:00:01", input: csv_of(script)) == CommandResult {
      stdout: """
        Jam 1 at 08:00:01
        Line behind R1, which isn't waiting for a square

             0   1   2   3   4   5   6   7   8   9   10  11  12  13
          0  .   .   .   .   .   .   .   .   .   .   .   .   .   .
          1  .  (A)  B<  C<  D<  E<  F<  G<  H<  I<  J<  K<  L<  M<
          2  .   .   .   .   .   .   .   .   .   .   .   .   .   .
          The jam has 3 more squares off the map.

          A  R1 is stalled
          B  R2 waits for (1,1), held by R1
          C  R3 waits for (2,1), held by R2
          D  R4 waits for (3,1), held by R3
          E  R5 waits for (4,1), held by R4
          F  R6 waits for (5,1), held by R5
          G  R7 waits for (6,1), held by R6
          H  R8 waits for (7,1), held by R7
          I  R9 waits for (8,1), held by R8
          J  R10 waits for (9,1), held by R9
          K  R11 waits for (10,1), held by R10
          L  R12 waits for (11,1), held by R11
          M  R13 waits for (12,1), held by R12
          N  R14 waits for (13,1), held by R13
          O  R15 waits for (14,1), held by R14
          P  R16 waits for (15,1), held by R15

        {legend}

        """,
    }
  })
}

test "a time with no jam has no map, but still has the faults" with scenarios {
  with_tool(() => {
    script = """
      0 R1 grant 1,1
      1 R2 request 1,1
      5 R2 grant 1,1
      5 R1 release 1,1
      9 R2 release 1,1
      """
    expect run_command("map - 08:00:05", input: csv_of(script)) == CommandResult {
      exit_code: 1,
      stdout: """
        No robot is waiting at 08:00:05.

        Fault in the evidence: two robots held one square (1 time)
          line 4, 08:00:05, square (1,1): R2 got it while R1 held it (since line 2), though R1 let go at the same time

        """,
    }
  })
}
