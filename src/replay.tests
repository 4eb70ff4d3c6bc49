import ./samples { a, at, c, evidence_of, parked, square }

fn findings_of(script: Str) -> Findings { replay_all(evidence_of("{parked}{script}").events) }

fn Findings.seconds_by_jam(self) -> List<i128> {
  @jams.map(jam => @ledger.charged_to(jam.id) / 1_000_000)
}

test "a line forms, grows and drains as one jam" {
  findings = findings_of("""
    10 B request 0,0
    12 C request 1,0
    20 A release 0,0
    21 B grant 0,0
    22 B release 1,0
    22 C grant 1,0
    """)
  [jam] = findings.jams else panic("expected one jam")
  expect (jam.start, jam.end, jam.peak, jam.peak_time) == (at(10), at(22), 2, at(12))
  expect jam.ending == :released and jam.rescues == 0
  expect (jam.listed_under.head, jam.listed_under.square, jam.listed_under.lasted)
    == (:stalled(a), square(0), 10s)
  expect findings.seconds_by_jam() == [21]
}

test "a request that's granted at once is no jam" {
  expect findings_of("1 A request 9,0\n1 A grant 9,0").jams.is_empty()
}

test "a brief standoff outweighs a long line" {
  [jam] = findings_of("1 B request 0,0\n90 A request 1,0\n91 A rescue\n92 B grant 0,0").jams
    else panic("expected one jam")
  expect jam.listed_under.head is :standoff(_)
    and jam.listed_under.start == at(90)
    and jam.rescues == 1
}

test "a circle that closes at the moment that one of its waits ends is no standoff" {
  findings = findings_of("1 B request 0,0\n5 A request 1,0\n5 B release 0,0\n9 D release 3,0")
  expect findings.jams.all(jam => jam.listed_under.head is :stalled(_))
}

test "waiting is divided between jams that join and break apart" {
  findings = findings_of("""
    10 B request 0,0
    10 D request 2,0
    20 C request 1,0
    30 C release 1,0
    35 D release 2,0
    50 A grant 9,0
    """)
  expect findings.seconds_by_jam() == [60, 10, 5]
  expect findings.jams.map(jam => jam.ending) == [:unfinished, :joined(JamId(0)), :released]
  expect findings.jams[2].listed_under.head == :stalled(c)
  expect findings.jams[0].end == at(50)
}

test "a standoff on the log's last line is still a standoff" {
  findings = findings_of("1 B request 0,0\n2 A request 1,0")
  expect findings.jams[0].listed_under.head is :standoff(_)
}

test "an empty log has no jams" { expect replay_all([]).jams.is_empty() }

test "of two heads that a jam had for equally long, it's listed under the earlier" {
  [jam] = findings_of("1 B request 0,0\n5 B request 2,0\n9 B release 2,0").jams
    else panic("expected one jam")
  expect (jam.listed_under.head, jam.listed_under.start) == (:stalled(a), at(1))
}

test "a line is at the square with the most waiting, even if nobody wants that by the end" {
  both = "0 A grant 0,1\n1 C request 0,0\n1 D request 0,0\n8 B request 0,1\n"
  ending = each("9 A rescue", "9 B release 0,1\n10 A rescue", "9 A release 0,0\n10 A rescue")
  expect findings_of("{both}{ending}").jams[0].listed_under.square == square(0)
}

test "waiting outside the stretch that a line is listed under doesn't choose its square" {
  [jam] = findings_of("""
    0 A grant 0,1
    1 B request 0,0
    5 B request 9,9
    6 B request 0,0
    8 B request 0,1
    11 B release 0,1
    """).jams
    else panic("expected one jam")
  expect (jam.listed_under.start, jam.listed_under.square) == (at(6), square(0, 1))
}

test "a line that forms as the log ends is at its square with the lowest x, and then y" {
  wanted = "0 A grant 5,1\n0 A grant 4,3\n0 A grant 4,2\n1 B request 5,1\n1 C request 4,3\n"
  expect findings_of("{wanted}1 D request 4,2").jams[0].listed_under.square == square(4, 2)
}

test "a standoff is at the square of its first robot that its circle wants" {
  circle = "0 B grant 1,1\n1 C request 1,0\n1 B request 2,0\n"
  expect findings_of("{circle}2 D request 1,1\n3 B rescue").jams[0].listed_under.square == square(1)
  expect findings_of("{circle}2 A request 1,1\n3 B rescue").jams[0].listed_under.square == square(1)
}

test "a standoff that outlasts the log is at the square that its circle wants by then" {
  findings = findings_of("0 B grant 1,1\n1 C request 1,0\n1 B request 2,0\n2 C request 1,1")
  expect findings.jams[0].listed_under.square == square(1, 1)
}

test "a jam whose robots scatter joins the jam that got the most of them" {
  findings = findings_of("""
    1 E request 1,0
    1 F request 2,0
    2 G request 0,0
    2 H request 0,0
    2 I request 0,0
    3 G request 1,0
    3 H request 2,0
    3 I request 2,0
    """)
  expect findings.jams.map(jam => jam.ending) == [:unfinished, :unfinished, :joined(JamId(1))]
}
