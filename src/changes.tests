import ./floor { Wait }
import ./groups { Member }
import ./samples { square }

// A line behind a stalled robot. Each robot's wait began on the line with its own number.
fn line_of(head: Int, robots: [Int]) -> Group {
  members = robots.map(n => Member {
    robot: Robot(n),
    wait: Wait { square: square(0), line: n },
    bottleneck: square(0),
  })

  Group { head: :stalled(Robot(head)), members }
}

fn changes_between(before: [Group], after: [Group]) -> List<Change> {
  var jams = Map<JamId, Group>()
  for position, group in before { jams[JamId(position)] = group }
  compare(jams, copy after, before.size)
}

// How many robots each jam has afterward.
fn sizes(changes: [Change]) -> List<Int> {
  changes.map(change => change.after.map(group => group.members.size) else 0)
}

test "a jam that grows and shrinks keeps its number" {
  [change] = changes_between([line_of(90, [1, 2])], [line_of(1, [2, 3])]) else panic("one jam")
  expect change.arrivals == [Move { robot: Robot(3), other: none }]
  expect change.departures == [Move { robot: Robot(1), other: none }]
}

test "a jam with none of the same waits is a new one" {
  expect sizes(changes_between([line_of(90, [1])], [line_of(90, [2])])) == [0, 1]
}

test "when jams join, the one whose head is left goes on, even if it's smaller and younger" {
  changes = changes_between([line_of(90, [1, 2]), line_of(91, [3])], [line_of(91, [3, 90, 1, 2])])
  expect sizes(changes) == [0, 4]
  expect main_partner(changes[0].departures) == JamId(1)
}

test "when jams join under a new head, the larger goes on, or else the older" {
  joined = [line_of(92, [1, 2, 3])]
  expect sizes(changes_between([line_of(90, [1]), line_of(91, [2, 3])], joined)) == [0, 3]
  expect sizes(changes_between([line_of(90, [1]), line_of(91, [2])], joined)) == [3, 0]
}

test "when a jam breaks apart, the piece with its head goes on, or else the largest" {
  whole = [line_of(90, [1, 2, 3, 4])]
  changes = changes_between(whole, [line_of(2, [3, 4]), line_of(90, [1])])
  expect sizes(changes) == [1, 2]
  expect main_partner(changes[1].arrivals) == JamId(0)
  expect sizes(changes_between(whole, [line_of(91, [1]), line_of(2, [3, 4])])) == [2, 1]
}

test "a robot can move between two jams that both go on" {
  changes = changes_between(
    [line_of(90, [1, 2]), line_of(91, [3])],
    [line_of(90, [1]), line_of(91, [3, 2])],
  )
  expect changes[0].departures == [Move { robot: Robot(2), other: JamId(1) }]
  expect changes[1].arrivals == [Move { robot: Robot(2), other: JamId(0) }]
}

test "of two equal pieces under new heads, the first goes on" {
  changes = changes_between([line_of(90, [1, 2])], [line_of(91, [1]), line_of(92, [2])])
  expect changes.map(change => change.after?.head) == [:stalled(Robot(91)), :stalled(Robot(92))]
}

test "a jam joins the one that got most of its robots, or else the oldest" {
  (older, younger) = (some(JamId(1)), some(JamId(2)))
  expect partner_among([older, younger, younger, none, none, none]) == younger
  expect partner_among([younger, older]) == older
  expect partner_among([none]) is none
}

fn partner_among(others: [JamId?]) -> JamId? {
  main_partner(others.map(other => Move { robot: Robot(0), other }))
}
