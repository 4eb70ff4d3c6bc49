// Adds retries to random logs, and compares what comes of each log with and without them.
import time
import ./events { Event, Robot }
import ./floor { Fault }
import ./history { pieces_told }
import ./intersections { Traffic }
import ./ledger { JamId }
import ./model { World }
import ./random_logs { Retry, roomy_log, square_count, with_retries, wording_for }
import ./replay { moments, replay_all }
import ./samples { at }

test "retries change no jam, cause or waiting" (seed: u32, is_faulty: Bool) {
  events = roomy_log(seed, is_faulty, each(1s, 8s))
  plain = replay_all(events)
  retried = replay_all(with_retries(events, each(Retry.all), seed))
  expect retried.jams == plain.jams and retried.causes == plain.causes
  expect retried.ledger == plain.ledger
}

// Each jam that's grouped again, and when. That takes time in proportion to the jam's size.
fn regroupings(events: [Event]) -> List<(Moment, JamId)> {
  var all = List<(Moment, JamId)>()
  _ = replay_all(events, (replay, _, changes) => {
    all.extend(changes.map(change => (replay.now, change.jam)))
  })

  all
}

test "in a sound log, no jam is grouped again for a retry, whatever else happens then" (seed: u32) {
  events = roomy_log(seed, false, each(1s, 8s))
  expect regroupings(with_retries(events, each(Retry.all), seed)) == regroupings(events)
}

fn histories(events: [Event]) -> Text { pieces_told(events, wording_for(events)).join("") }

test "a history says that a robot stops waiting just when it gives up" (
  seed: u32,
  is_faulty: Bool,
) {
  events = with_retries(roomy_log(seed, is_faulty, each(1s, 8s)), :withdraw_and_ask, seed)
  var told = Set<(Moment, Robot)>(), now = at(0)
  for line in histories(events).lines() {
    now = time.parse("2027-01-05T{line.cut(' ').0}Z") else now
    name = line.strip_suffix(" stops waiting")?.words().last() else continue
    told.add((now, Robot(name.to_int() else panic("a robot's name is its number"))))
  }

  // If the robot also gets a square or is rescued, the history tells that instead.
  var world = World {}, gave_up = Set<(Moment, Robot)>()
  for run in moments(events) {
    var waiting = Set.of(world.wants.map(want => want.0))
    for event in run {
      gets_a_square = event.action is :grant(place) and world.holder(place) != event.robot
      if gets_a_square or event.action is :rescue(_) { waiting.swap_remove(event.robot) }
      world.apply(event)
    }

    for robot in waiting {
      if world.wanted(robot) is none { gave_up.add((run[0].time, robot)) }
    }
  }

  expect told == gave_up
}

test "second grants change nothing in any history" (seed: u32, is_faulty: Bool) {
  events = roomy_log(seed, is_faulty, each(1s, 8s))
  expect histories(with_retries(events, :second_grant, seed)) == histories(events)
}

fn squares_and_faults(events: [Event]) -> (Text, List<Fault>) {
  var traffic = Traffic.new()
  findings = replay_all(events, (replay, run, changes) => traffic.observe(replay, run, changes))
  (traffic.worst_squares(findings.ledger, Set(), square_count), findings.faults)
}

// The log is kept short, or every square would have traffic on all of its sides.
test "second grants change no square's figures, and no fault" (seed: u32, is_faulty: Bool) {
  events = roomy_log(seed, is_faulty, 1s).first_items(each(20, 40))
  retried = with_retries(events, :second_grant, seed)
  expect squares_and_faults(retried) == squares_and_faults(events)
}

test "a history tells each release of a square that was wanted" (seed: u32, is_faulty: Bool) {
  events = with_retries(roomy_log(seed, is_faulty, each(1s, 8s)), :withdraw_and_ask, seed)
  var world = World {}, expected = Set<Text>()
  for run in moments(events) {
    for event in run {
      if event.action is :release(place) and world.wants.any(want => want.1 == place) {
        expected.add("{place} [line {event.line}]")
      }
    }

    for event in run { world.apply(event) }
  }

  told = histories(events)
  expect Set.of(
    told.lines().filter_map(line => line.cut_text(" releases ").1.map(rest => Text(rest)))
  ) == expected
}
