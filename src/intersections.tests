import random
import ./groups { Head }
import ./model { world_at }
import ./random_logs { random_log }
import ./replay { Replay, moments, replay_all }
import ./samples { evidence_of, square }

fn observe_all(script: Str) -> (Traffic, Ledger) {
  var traffic = Traffic.new()
  findings = replay_all(evidence_of(script).events, (_, step) => traffic.observe(step))
  (traffic, findings.ledger)
}

const two_lines = """
  0 A grant 1,0
  0 A grant 1,1
  0 B grant 0,1
  0 C grant 2,1
  0 D grant 3,1
  0 E grant 7,7
  10 B request 1,1
  10 C request 1,1
  10 D request 2,1
  10 F request 7,7
  20 A release 1,0
  """

test "a whole line's waiting is put down to the square at its front" {
  (traffic, ledger) = observe_all(two_lines)
  expect traffic.worst_squares(ledger, Set(), 10) == """

    Worst intersections
    Square  Sides  Waiting  Share  Standoffs
    (1,1)       3      30s    75%          0

    Worst squares elsewhere
    Square  Sides  Waiting  Share  Standoffs
    (7,7)       0      10s    25%          0

    """
}

test "a station leaves either table, and the other squares keep their shares" {
  (traffic, ledger) = observe_all(two_lines)
  expect traffic.worst_squares(ledger, Set.of([square(1, 1)]), 10) == """

    Worst squares elsewhere
    Square  Sides  Waiting  Share  Standoffs
    (7,7)       0      10s    25%          0

    """
  expect traffic.worst_squares(ledger, Set.of([square(7, 7)]), 10) == """

    Worst intersections
    Square  Sides  Waiting  Share  Standoffs
    (1,1)       3      30s    75%          0

    """
}

test "a station doesn't use up a row" {
  (traffic, ledger) = observe_all("0 A request 9,0\n1 B request 5,1\n2 C request 0,0")
  expect traffic.worst_squares(ledger, Set.of([square(9)]), 1).contains("\n(5,1) ")
}

test "a standoff counts once for each square of its circle, however its lines change" {
  (traffic, _) = observe_all("""
    0 A grant 0,0
    0 B grant 1,0
    0 B grant 2,0
    1 A request 1,0
    1 B request 0,0
    2 C request 2,0
    3 A release 1,0
    4 A request 1,0
    """)
  expect traffic.standoffs == Map.of_pairs([(square(0), 2), (square(1), 2)])
}

test "a jump or a rescue isn't traffic" {
  (traffic, _) = observe_all("""
    0 A grant 0,0
    1 A rescue 1,0
    2 A grant 2,1
    3 A rescue
    4 A grant 2,2
    5 A grant -2147483648,2147483647
    """)
  expect traffic.neighbors.is_empty()
}

test "squares are ranked by their waiting, and then by x and y, as far as the limit" {
  (traffic, ledger) = observe_all("""
    0 A request 9,0
    1 B request 5,1
    1 C request 5,0
    1 D request 4,2
    2 E request 0,0
    3 F request 1,1
    """)
  top = each(2, 10)
  rows = traffic.worst_squares(ledger, Set(), top).lines()
  expect rows[3..].map(row => row.cut(' ').0).join(" ")
    == ["(9,0)", "(4,2)", "(5,0)", "(5,1)", "(0,0)"].first_items(top).join(" ")
}

test "a square that a robot of the circle is rerouted to has been in that standoff, once" {
  (traffic, _) = observe_all("""
    0 A grant 0,0
    0 B grant 1,0
    0 B grant 0,1
    1 A request 1,0
    1 B request 0,0
    2 A request 0,1
    3 A request 1,0
    4 A request 0,1
    """)
  expect traffic.standoffs == Map.of_pairs([(square(0), 1), (square(1), 1), (square(0, 1), 1)])
}

test "each square counts every standoff whose circle wanted it" (seed: u32, is_faulty: Bool) {
  events = random_log(seed, is_faulty)
  var traffic = Traffic.new(), replay = Replay.new(events[0].time)

  // A standoff goes by its jam and the time that the jam got that head.
  var heads = Map<JamId, (Head, Moment)>(), wanted = Set<(JamId, Moment, Square)>()
  for run in moments(events) {
    traffic.observe(replay.step(run))
    world = world_at(events, replay.now)
    for jam, group in replay.current {
      if heads.get(jam)?.0 != group.head { heads[jam] = (group.head, replay.now) }
      for member in group.members.filter(member => world.is_in_circle(member.robot)) {
        wanted.add((jam, heads[jam].1, member.wait.square))
      }
    }
  }

  var expected = Map<Square, Int>()
  for (_, _, place) in wanted { expected.increment(place) }
  expect traffic.standoffs == expected
}

test "a robot that gives a square back still comes from the one that it holds" {
  (traffic, _) = observe_all("""
    0 A grant 0,1
    0 B grant 2,1
    0 C grant 1,0
    1 C grant 2,0
    2 C release 2,0
    3 A request 1,1
    3 B request 1,1
    3 C request 1,1
    """)
  expect traffic.sides(square(1, 1)) == 3
}

// The robot reserves squares ahead, moves along them and gives some back. A controller may log the
// release of its last square before the grant of its next.
test "the sides with traffic are those that a wandering robot crossed or asked to" (seed: u32) {
  var rng = random.new(seed), path: List<Square> = [square(0)], script = "0 A grant 0,0\n"
  var crossed = Set<(Square, Square)>()
  for second in 1..60 {
    front = path[path.size - 1]
    (dx, dy) = [(1, 0), (-1, 0), (0, 1), (0, -1)][rng.below(4)]
    next = square(i32(front.x + dx), i32(front.y + dy))
    var steps = List<(Text, Square)>()
    match rng.below(5) {
      0 if path.size > 1 => steps = [("release", path.remove(0))]
      1 if path.size > 1 => steps = [("release", path.remove(path.size - 1))]
      _ if path.has(next) => continue
      2 => steps = [("request", next)]
      3 if path.size == 1 => (steps, path) = ([("release", front), ("grant", next)], [next])
      else => (steps, path) = ([("request", next), ("grant", next)], path + [next])
    }

    for (event, place) in steps {
      script.add("{second} A {event} {place.x},{place.y}\n")
      if event != "release" { crossed.extend([(front, next), (next, front)]) }
    }
  }

  (traffic, _) = observe_all(script)
  var found = Set<(Square, Square)>()
  for place, others in traffic.neighbors { found.extend(others.map(other => (place, other))) }
  expect found == crossed
}

test "an older holder that gets its square again makes traffic, and that square is its newest" {
  (traffic, _) = observe_all("""
    0 A grant 0,0
    1 B grant 0,0
    2 A grant 0,1
    3 A grant 0,0
    4 A request 1,0
    """)
  expect traffic.sides(square(0)) == 2
}
