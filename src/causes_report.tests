import ./replay { replay_all }
import ./samples { evidence_of, parked }

fn summary_of(script: Str) -> Text {
  evidence = evidence_of("{parked}{script}")
  summary(replay_all(evidence.events), 10, Wording(evidence))
}

test "one jam's waiting is divided among the heads that it had" {
  expect summary_of("1 B request 0,0\n61 A request 1,0\n71 A rescue\n74 B grant 0,0")
    .starts_with("""
      Behind circles           20s
      Behind stalled robots  1m00s
      For free squares          3s
      All waiting            1m23s

      """)
}

test "a robot's longest stall is the earliest of those that tie, and needn't have the most waiting" {
  expect summary_of("""
    10 B request 0,0
    15 B release 0,0
    20 B request 0,0
    20 C request 0,0
    25 A release 0,0
    """)
    .ends_with("""
      Robot  Stalls  Waiting  Longest  Jam  Began     At
      A           2      15s       5s    1  08:00:10  (0,0)

      """)
}

test "a robot that's first waited for as the log ends has a row" {
  expect summary_of("9 B request 0,0").contains("A           1       0s       0s    1  08:00:09")
}

test "a rescue is judged by the jams as they stood before its time" {
  expect summary_of("""
    1 B request 0,0
    2 C request 1,0
    5 D request 2,0
    5 D rescue
    5 C release 1,0
    5 C rescue
    5 A request 1,0
    5 A rescue
    """)
    .ends_with("""
      Rescues: 3 rescues
      Line  Time      Robot  Jam  After  Was
        11  08:00:05  C        1     4s  in line
        13  08:00:05  A        1     4s  stalled
         9  08:00:05  D        -      -  in no jam

      """)
}

test "rescues that tie go by their lines, even if the log is out of order" {
  expect summary_of("9 A rescue\n5 B rescue").ends_with("""
       6  08:00:09  A        -      -  in no jam
       7  08:00:05  B        -      -  in no jam

    """)
}

const circle = "1 A request 1,0\n1 B request 0,0\n"

test "a circle that opens and closes again is two standoffs" {
  expect summary_of("{circle}3 B release 0,0\n7 B request 0,0\n9 D release 3,0").contains("""
      1  08:00:01     2s       4s  (0,0)  A B     otherwise     4s
      1  08:00:07     2s       4s  (0,0)  A B     not yet        -

    """)
}

test "a rescue that leaves the circle standing doesn't end its standoff" {
  expect summary_of("{circle}5 B rescue 1,0\n5 B request 0,0").contains("""
    Standoffs: 1 circle, 8s of waiting
    Jam  Closed    Stood  Waiting  At     Circle  Ended    Again
      1  08:00:01     4s       8s  (0,0)  A B     not yet      -
    """)
}

test "a circle that closes as the log ends isn't ended by that time's rescue" {
  expect summary_of("{circle}1 C request 1,0\n5 A rescue\n5 B request 2,0").contains("""
      1  08:00:01     4s      12s  (0,0)  A B     rescue of A     0s
      1  08:00:05     0s       0s  (1,0)  B C     not yet          -

    """)
}

test "a robot that was only in line doesn't make a standoff come again" {
  text = summary_of("{circle}1 C request 1,0\n5 A release 1,0\n6 C request 3,0\n6 D request 2,0")
  expect text.contains("A B     otherwise      -\n") and text.contains("C D     not yet")
}
