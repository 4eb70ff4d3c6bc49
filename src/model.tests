// Compares the replay with a slow model, which works out every second from the start of the log.
// The model is written from README.md's words, and World calls none of the program's logic.
import time
import ./events { Event, Robot, Square }
import ./faults { fault_line, list_faults }
import ./groups { Group, Head }
import ./history { pieces_told }
import ./ledger { JamId }
import ./narration { Scene }
import ./random_logs { random_log, wording_for }
import ./replay { Replay, moments, replay_all }
import ./samples { at }

pub const robot_count = 6

pub data World {
  holds: List<(Robot, Square)> = [],
  overtaken: List<(Robot, Square)> = [],  // some of `holds`
  wants: List<(Robot, Square)> = [],
}

pub fn World.apply(edit self, event: Event) {
  robot = event.robot
  match event.action {
    :request(place) => {
      @wants.retain(want => want.0 != robot)
      if @holder(place) != robot { @wants.push((robot, place)) }
    }
    :grant(place) => {
      @wants.retain(want => want != (robot, place))
      @give(robot, place)
    }
    :release(place) => {
      @wants.retain(want => want != (robot, place))
      @holds.retain(hold => hold != (robot, place))
    }
    :rescue(set_down) => {
      @wants.retain(want => want.0 != robot)
      @holds.retain(hold => hold.0 != robot)
      if set_down is some(place) { @give(robot, place) }
    }
  }

  @overtaken = @overtaken.filter(hold => @holds.has(hold))
}

fn World.give(edit self, robot: Robot, place: Square) {
  @holds.push_unique((robot, place))
  @overtaken.extend(@holds.filter(hold => hold.1 == place and not @overtaken.has(hold)))
  @overtaken.retain(hold => hold != (robot, place))
}

pub fn World.wanted(self, robot: Robot) -> Square? {
  @wants.first_where(want => want.0 == robot)?.1
}

pub fn World.holder(self, place: Square) -> Robot? {
  @holds.first_where(hold => hold.1 == place and not @overtaken.has(hold))?.0
}

pub fn World.is_held_twice(self, place: Square) -> Bool {
  @holds.count(hold => hold.1 == place) > 1
}

// The robots that this one waits for, directly or not, nearest first.
pub fn World.ahead_of(self, start: Robot) -> List<Robot> {
  var ahead = List<Robot>(), robot = start
  for _ in 0..robot_count {
    robot = @holder(@wanted(robot) else break) else break
    ahead.push(robot)
  }

  ahead
}

pub fn World.is_in_circle(self, robot: Robot) -> Bool { @ahead_of(robot).has(robot) }

pub fn World.are_linked(self, one: Robot, other: Robot) -> Bool {
  ([one] + @ahead_of(one)).any(left => {
    ([other] + @ahead_of(other)).any(right => {
      left == right or (@wanted(left) is not none and @wanted(left) == @wanted(right))
    })
  })
}

pub fn World.bottleneck(self, robot: Robot) -> Square {
  place = @wanted(robot) else panic("it's waiting")
  holder = @holder(place) else return place
  if @wanted(holder) is none or @is_in_circle(holder) { place } else { @bottleneck(holder) }
}

pub fn world_at(events: [Event], time: Moment) -> World {
  var world = World {}
  for event in events {
    if event.time <= time { world.apply(event) }
  }

  world
}

fn check_head(world: World, group: Group) {
  members = group.members.map(member => member.robot)
  match group.head {
    :standoff(circle) => {
      expect Set.of(circle.robots) == Set.of(members.filter(robot => world.is_in_circle(robot)))
      for i, robot in circle.robots {
        expect world.ahead_of(robot)[0] == circle.robots[(i + 1) % circle.robots.size]
      }
    }
    :stalled(head) => {
      expect world.wanted(head) is none
      expect members.all(robot => world.ahead_of(robot).last() == head)
    }
    :free(place) => {
      expect world.holder(place) is none
      expect members.all(robot => world.bottleneck(robot) == place)
    }
  }
}

// Checks the jams of one moment, and returns each waiting robot's.
fn check_jams(world: World, current: Map<JamId, Group>) -> Map<Robot, JamId> {
  var jam_of = Map<Robot, JamId>()
  for jam, group in current {
    check_head(world, group)
    for member in group.members { expect jam_of.put(member.robot, jam) is none }
  }

  expect Set.of(jam_of.keys()) == Set.of(world.wants.map(want => want.0))
  for one, jam in jam_of {
    for other, other_jam in jam_of { expect (jam == other_jam) == world.are_linked(one, other) }
  }

  jam_of
}

test "every second's jams, and their waiting, are the model's" (seed: u32, is_faulty: Bool) {
  events = random_log(seed, is_faulty)
  runs = moments(events)
  var replay = Replay.new(at(0)), next = 0, standoffs = Set<JamId>()
  var by_jam = Map<JamId, i128>(), by_square = Map<Square, i128>(), peaks = Map<JamId, Int>()
  for second in 0..1000 {
    if runs[next][0].time == at(second) {
      _ = replay.step(runs[next])
      next += 1
    }

    world = world_at(events, at(second))
    jam_of = check_jams(world, replay.current)
    micros = if next == runs.size { 0 } else { 1_000_000 }
    for robot, jam in jam_of {
      by_jam.get_or_insert(jam, 0) += micros
      by_square.get_or_insert(world.bottleneck(robot), 0) += micros
      peaks[jam] = max(peaks.get(jam) else 0, jam_of.count((_, other) => other == jam))
      if world.is_in_circle(robot) { standoffs.add(jam) }
    }

    if next == runs.size { break }
  }

  findings = replay.finish()
  expect findings.ledger.by_jam == by_jam and findings.ledger.by_square == by_square
  expect findings.jams.size == by_jam.size
  for jam in findings.jams {
    expect jam.peak == peaks[jam.id]
    expect (jam.cause.head is :standoff(_)) == standoffs.has(jam.id)
  }
}

test "a standoff is listed at a square that its circle wanted" (seed: u32, is_faulty: Bool) {
  events = random_log(seed, is_faulty)
  var last_heads = Map<JamId, Head>()
  findings = replay_all(events, (_, _, changes) => {
    for change in changes {
      if change.after is some(group) { last_heads[change.jam] = group.head }
    }
  })

  for jam in findings.jams {
    :standoff(circle) = jam.cause.head else continue
    end = jam.cause.start + jam.cause.lasted
    outlasts_log =
      jam.ending is :unfinished and end == jam.end and last_heads[jam.id] == jam.cause.head
    world = world_at(events, if outlasts_log { end } else { end - 1us })
    expect circle.robots.any(robot => world.wanted(robot) == jam.cause.square)
  }
}

test "the double holds are exactly the model's" (seed: u32, is_faulty: Bool) {
  events = random_log(seed, is_faulty)
  var world = World {}, lines = List<Int>()
  for event in events {
    had = world.holds.filter(hold => hold.0 != event.robot or event.action is not :rescue(_))
    is_back = event.action is :grant(place) and world.overtaken.has((event.robot, place))
    world.apply(event)
    is_shared =
      world.holds.any(hold => { not had.has(hold) and had.any(other => other.1 == hold.1) })
    is_shared_again =
      is_back and had.any(hold => hold.0 != event.robot and hold.1 == event.action.square())
    if is_shared or is_shared_again { lines.push(event.line) }
  }

  findings = replay_all(events)
  faults = findings.faults
  expect faults.filter(fault => fault.flaw is :held_twice(_)).map(fault => fault.event.line)
    == lines
  expect is_faulty or faults.is_empty()

  listing = list_faults(findings, wording_for(events))
  printed = listing.lines().filter(line => line.contains(" got it while "))
  expect printed.map(line => line.cut(',').0.trim_prefix("  line ").to_int() else -1) == lines
}

// This takes no account of overtaking, which mustn't change which releases are faults.
test "a release is a fault just if its robot had nothing to give up" (seed: u32) {
  events = random_log(seed, true).flat_map(event => {
    again = Event { ..event, line: event.line + 1000 }
    if event.action is :release(_) and event.line % 2 == 0 { [event, again] } else { [event] }
  })

  var got = Set<(Robot, Square)>(), asked = Map<Robot, Square>(), lines = List<Int>()
  for event in events {
    robot = event.robot
    match event.action {
      :request(place) => asked[robot] = place
      :grant(place) => got.add((robot, place))
      :release(place) => {
        if not got.has((robot, place)) and asked.get(robot) != place { lines.push(event.line) }
        got.swap_remove((robot, place))
        if asked.get(robot) == place { asked.swap_remove(robot) }
      }
      :rescue(set_down) => {
        got.retain(hold => hold.0 != robot)
        asked.swap_remove(robot)
        if set_down is some(place) { got.add((robot, place)) }
      }
    }
  }

  faults = replay_all(events).faults
  expect faults.filter(fault => fault.flaw is :not_held).map(fault => fault.event.line) == lines
}

test "a double hold is called a handover just if it's over at once" (seed: u32) {
  events = random_log(seed, true, 4s)
  findings = replay_all(events)
  for fault in findings.faults.filter(fault => fault.flaw is :held_twice(_)) {
    holds = world_at(events, fault.event.time).holds
    is_over = holds.all(((robot, place)) => place != fault.square or robot == fault.event.robot)
    line = fault_line(fault, findings.handovers, wording_for(events))
    expect line.contains("let go at the same time") == is_over
  }
}

// If two robots get one square, the order of their lines says whose hold is overtaken.
fn is_contested(run: [Event]) -> Bool {
  grants = run.filter(event => event.action is :grant(_))
  grants.any(one => grants.any(other => one.action == other.action and one.robot != other.robot))
}

test "in a sound log, the order of different robots' lines at one time changes no jam" (seed: u32) {
  events = random_log(seed, false)
  reordered = moments(events).flat_map(run => {
    if is_contested(run) { copy run } else { run.sorted_by(event => -Int(event.robot)) }
  })

  one = replay_all(events)
  other = replay_all(reordered)
  expect one.jams == other.jams and one.ledger.by_jam == other.ledger.by_jam
}

test "every circle that a history prints stood at the time beside it" (seed: u32, is_faulty: Bool) {
  events = random_log(seed, is_faulty)
  findings = replay_all(events)
  text = pieces_told(events, wording_for(events)).join("")

  var now = at(0), circles = 0
  for line in text.lines() {
    now = time.parse("2027-01-05T{line.first_bytes(8)}Z") else now
    circle = line.cut_text("Standoff: ").1 else continue
    robots = circle.words().filter_map(word => word.to_int()).map(number => Robot(number))
    world = world_at(events, now)
    expect robots.size > 2 and robots.first() == robots.last()
    for i in 1..robots.size { expect world.ahead_of(robots[i - 1]).first() == robots[i] }
    circles += 1
  }

  expect circles >= findings.jams.count(jam => jam.cause.head is :standoff(_))
}

test "no change to a jam's head or members goes untold" (seed: u32, is_faulty: Bool) {
  events = random_log(seed, is_faulty)
  words = wording_for(events)
  _ = replay_all(events, (replay, moment, changes) => {
    scene = Scene(replay, moment, changes, words)
    for change in changes {
      is_same = change.before?.head == change.after?.head
        and change.arrivals.is_empty()
        and change.departures.is_empty()
      expect is_same or not scene.narrate(change).is_empty()
    }
  })
}

test "a request that's still waiting is told just if it's no repeat" (seed: u32, is_faulty: Bool) {
  events = random_log(seed, is_faulty, each(1s, 8s))
  words = wording_for(events)
  var world = World {}
  _ = replay_all(events, (replay, moment, changes) => {
    var repeats = Set<Int>()
    for event in moment {
      if event.action is :request(place) and world.wanted(event.robot) == place {
        repeats.add(event.line)
      }

      world.apply(event)
    }

    scene = Scene(replay, moment, changes, words)
    of_unchanged = scene.unchanged.keys().flat_map(jam => scene.narrate_unchanged(jam))
    told = (changes.flat_map(change => scene.narrate(change)) + of_unchanged).join("\n")
    for event in moment {
      :request(place) = event.action else continue
      is_news = world.wanted(event.robot) == place and not repeats.has(event.line)
      expect told.contains("[line {event.line}]") == is_news
    }
  })
}
