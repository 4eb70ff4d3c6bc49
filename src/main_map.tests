// Runs `gridlock map` from its command line to its output.
import server/scenarios { CommandResult, run_command }
import ./main { legend, with_tool }
import ./samples { csv_of, false_circle, hidden_standoff }

test "a standoff on a square that's held twice is drawn in doubt" with scenarios {
  with_tool(() => {
    expect run_command("map - 08:01:00", input: csv_of(hidden_standoff)) == CommandResult {
      exit_code: 1,
      stdout: """
        Jam 1 at 08:01:00
        Standoff: R1 -> R2 -> R1 (in doubt: two robots hold (1,1))

             0     1     2     3
          0  .     .     .     .
          1  .    [B>]! [A<]   .
          2  .     .     .     .

          A  R1 waits for (1,1), held by R2 (fault: held twice)
          B  R2 waits for (2,1), held by R1

        {legend}

        Fault in the evidence: two robots held one square (1 time)
          line 4, 08:00:10, square (1,1): R2 got it while R1 held it (since line 2)

        """,
    }
  })
}

test "a square with only an overtaken hold is drawn as free" with scenarios {
  with_tool(() => {
    expect run_command("map - 08:00:21", input: csv_of(false_circle)) == CommandResult {
      exit_code: 1,
      stdout: """
        Jam 1 at 08:00:21
        Waiting for (1,1), which nobody holds

             0   1   2   3
          0  .   .   .   .
          1  o   ?   .   .
          2  .   A^  B<  .
          3  .   .   .   .

          A  R3 waits for (1,1), which nobody holds
          B  R1 waits for (1,2), held by R3

        {legend}

        Fault in the evidence: two robots held one square (2 times)
          line 7, 08:00:10, square (1,1): R2 got it while R1 held it (since line 2)
          line 12, 08:00:22, square (1,1): R3 got it while R1 held it (since line 2)

        """,
    }
  })
}
