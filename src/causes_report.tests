import ./replay { replay_all }
import ./samples { evidence_of }

fn summary_of(script: Str) -> Text {
  evidence = evidence_of("0 A grant 0,0\n0 B grant 1,0\n0 C grant 2,0\n0 D grant 3,0\n{script}")
  summary(replay_all(evidence.events, (_, _, _) => {}), 10, Wording(evidence))
}

test "one jam's waiting is divided among the heads that it had" {
  expect summary_of("1 B request 0,0\n61 A request 1,0\n71 A rescue\n74 B grant 0,0")
    .starts_with("""
      Behind circles           20s
      Behind stalled robots  1m00s
      For free squares          3s
      All waiting            1m23s

      """)
}

test "a robot's longest stall is the earliest of those that tie, and needn't have the most waiting" {
  expect summary_of("""
    10 B request 0,0
    15 B release 0,0
    20 B request 0,0
    20 C request 0,0
    25 A release 0,0
    """)
    .ends_with("""
      Robot  Stalls  Waiting  Longest  Jam  Began     At
      A           2      15s       5s    1  08:00:10  (0,0)

      """)
}

test "a robot that's first waited for as the log ends has a row" {
  expect summary_of("9 B request 0,0").contains("A           1       0s       0s    1  08:00:09")
}

test "a rescue is judged by the jams as they stood before its time" {
  expect summary_of("""
    1 B request 0,0
    2 C request 1,0
    5 D request 2,0
    5 D rescue
    5 C release 1,0
    5 C rescue
    5 A request 1,0
    5 A rescue
    """)
    .ends_with("""
      Rescues: 3 rescues
      Line  Time      Robot  Jam  After  Was
        11  08:00:05  C        1     4s  in line
        13  08:00:05  A        1     4s  stalled
         9  08:00:05  D        -      -  in no jam

      """)
}

test "rescues that tie go by their lines, even if the log is out of order" {
  expect summary_of("9 A rescue\n5 B rescue").ends_with("""
       6  08:00:09  A        -      -  in no jam
       7  08:00:05  B        -      -  in no jam

    """)
}
