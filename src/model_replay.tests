// Compares the replay of random logs with the slow model of the floor, second by second.
import ./events { Event, Robot, Square }
import ./groups { Group, Head }
import ./ledger { JamId }
import ./model { World, world_at }
import ./random_logs { random_log }
import ./replay { Replay, moments, replay_all }
import ./samples { at }

fn check_head(world: World, group: Group) {
  members = group.members.map(member => member.robot)
  match group.head {
    :standoff(circle) => {
      expect Set.of(circle.robots) == Set.of(members.filter(robot => world.is_in_circle(robot)))
      for i, robot in circle.robots {
        expect world.ahead_of(robot)[0] == circle.robots[(i + 1) % circle.robots.size]
      }
    }
    :stalled(head) => {
      expect world.wanted(head) is none
      expect members.all(robot => world.ahead_of(robot).last() == head)
    }
    :free(place) => {
      expect world.holder(place) is none
      expect members.all(robot => world.bottleneck(robot) == place)
    }
  }
}

// Checks the jams of one moment, and returns each waiting robot's.
fn check_jams(world: World, current: Map<JamId, Group>) -> Map<Robot, JamId> {
  var jam_of = Map<Robot, JamId>()
  for jam, group in current {
    check_head(world, group)
    for member in group.members { expect jam_of.put(member.robot, jam) is none }
  }

  expect Set.of(jam_of.keys()) == Set.of(world.wants.map(want => want.0))
  for one, jam in jam_of {
    for other, other_jam in jam_of { expect (jam == other_jam) == world.are_linked(one, other) }
  }

  jam_of
}

test "every second's jams, and their waiting, are the model's" (seed: u32, is_faulty: Bool) {
  events = random_log(seed, is_faulty)
  runs = moments(events)
  var replay = Replay.new(at(0)), next = 0, standoffs = Set<JamId>()
  var by_jam = Map<JamId, i128>(), by_square = Map<Square, i128>(), peaks = Map<JamId, Int>()
  for second in 0..1000 {
    if runs[next][0].time == at(second) {
      _ = replay.step(runs[next])
      next += 1
    }

    world = world_at(events, at(second))
    jam_of = check_jams(world, replay.current)
    micros = if next == runs.size { 0 } else { 1_000_000 }
    for robot, jam in jam_of {
      by_jam.get_or_insert(jam, 0) += micros
      by_square.get_or_insert(world.bottleneck(robot), 0) += micros
      peaks[jam] = max(peaks.get(jam) else 0, jam_of.count((_, other) => other == jam))
      if world.is_in_circle(robot) { standoffs.add(jam) }
    }

    if next == runs.size { break }
  }

  findings = replay.finish()
  expect findings.ledger.by_jam == by_jam and findings.ledger.by_square == by_square
  expect findings.jams.size == by_jam.size
  for jam in findings.jams {
    expect jam.peak == peaks[jam.id]
    expect (jam.listed_under.head is :standoff(_)) == standoffs.has(jam.id)
  }
}

test "a standoff is listed at a square that its circle wanted" (seed: u32, is_faulty: Bool) {
  events = random_log(seed, is_faulty)
  var last_heads = Map<JamId, Head>()
  findings = replay_all(events, (_, step) => {
    for change in step.changes {
      if change.after is some(group) { last_heads[change.jam] = group.head }
    }
  })

  for jam in findings.jams {
    :standoff(circle) = jam.listed_under.head else continue
    end = jam.listed_under.end()
    outlasts_log =
      jam.ending is :unfinished and end == jam.end and last_heads[jam.id] == jam.listed_under.head
    world = world_at(events, if outlasts_log { end } else { end - 1us })
    expect circle.robots.any(robot => world.wanted(robot) == jam.listed_under.square)
  }
}

// If two robots get one square, the order of their lines says whose hold is overtaken.
fn is_contested(run: [Event]) -> Bool {
  grants = run.filter(event => event.action is :grant(_))
  grants.any(one => grants.any(other => one.action == other.action and one.robot != other.robot))
}

test "in a sound log, the order of different robots' lines at one time changes no jam" (seed: u32) {
  events = random_log(seed, false)
  reordered = moments(events).flat_map(run => {
    if is_contested(run) { copy run } else { run.sorted_by(event => -Int(event.robot)) }
  })

  one = replay_all(events)
  other = replay_all(reordered)
  expect one.jams == other.jams and one.ledger.by_jam == other.ledger.by_jam
}
