import ./replay { replay_all }
import ./samples { evidence_of, square }

fn summary_of(script: Str, top: Int = 10, stations: [Square] = []) -> Text {
  evidence = evidence_of(script)
  findings = replay_all(evidence.events)
  summary(evidence, findings, Set.of(stations), top, Wording(evidence))
}

const every_kind = """
  0 A grant 0,0
  0 B grant 1,0
  0 C grant 5,0
  1 A request 1,0
  2 B request 0,0
  3 D request 5,0
  5 D release 5,0
  6 D request 5,0
  7 E request 9,9
  10 A rescue
  10 B grant 0,0
  15 D release 5,0
  """

test "jams are listed by kind, with the most waiting first" {
  expect summary_of(every_kind).starts_with("""
    Log       12 events from 5 robots
    Period    2027-01-05T08:00:00Z to 2027-01-05T08:00:15Z
    Waiting   36s in 4 jams
    Evidence  no faults

    Standoffs: 1 jam, 17s of waiting
    Jam  Began     Lasted  Peak  Waiting  At     Circle  Outcome
      1  08:00:01      9s     2      17s  (0,0)  A B     released after 1 rescue

    Lines behind a stalled robot: 2 jams, 11s of waiting
    Jam  Began     Lasted  Peak  Waiting  At     Behind  Outcome
      3  08:00:06      9s     1       9s  (5,0)  C       released
      2  08:00:03      2s     1       2s  (5,0)  C       released

    Waits for a free square: 1 jam, 8s of waiting
    Jam  Began     Lasted  Peak  Waiting  At     For      Outcome
      4  08:00:07      8s     1       8s  (9,9)  a grant  unreleased

    """)
}

test "the waiting in jams that aren't shown is still counted" {
  expect summary_of(every_kind, top: 1).contains("released\nNot shown: 1 jam, 2s of waiting\n")
}

test "lines and waits at stations are summed up after the other jams" {
  expect summary_of(every_kind, stations: [square(9, 9), square(5)]).ends_with("""
    Evidence  no faults

    Standoffs: 1 jam, 17s of waiting
    Jam  Began     Lasted  Peak  Waiting  At     Circle  Outcome
      1  08:00:01      9s     2      17s  (0,0)  A B     released after 1 rescue

    Lines at stations: 3 jams, 19s of waiting
    Station  Jams  Waiting  Longest  Jam
    (5,0)       2      11s       9s    3
    (9,9)       1       8s       8s    4

    """)
}

test "a standoff at a station isn't passed off as a line" {
  expect summary_of(every_kind, stations: [square(0), square(1)]) == summary_of(every_kind)
}

test "the stations that aren't shown are counted by their jams" {
  expect summary_of(every_kind + "\n30 E grant 9,9", top: 1, stations: [square(5), square(9, 9)])
    .ends_with("(9,9)       1      23s      23s    4\nNot shown: 2 jams, 11s of waiting\n")
}

test "a station has a row even if its only jam had no waiting" {
  expect summary_of("0 A request 1,0", stations: [square(1)]).ends_with("""
    Lines at stations: 1 jam, 0s of waiting
    Station  Jams  Waiting  Longest  Jam
    (1,0)       1       0s       0s    1

    """)
}

test "a long circle is cut short" {
  var script = ""
  for n in 0..6 {
    script.add("0 R{n} grant {n},0\n1 R{n} request {(n + 1) % 6},0\n")
  }

  expect summary_of(script).contains("R0 R1 R2 R3 +2")
}

test "a log with no events has a report" {
  expect summary_of("").starts_with("Log       0 events from 0 robots\nPeriod    none\n")
}
