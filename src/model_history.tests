// Checks the sentences of random logs' histories against the slow model of the floor.
import time
import ./events { Event, Robot }
import ./history { pieces_told }
import ./model { World, world_at }
import ./narration { Scene }
import ./random_logs { random_log, roomy_log, with_retries, wording_for }
import ./replay { moments, replay_all }
import ./samples { at }

pub fn histories(events: [Event]) -> Text { pieces_told(events, wording_for(events)).join("") }

test "every circle that a history prints stood at the time beside it" (seed: u32, is_faulty: Bool) {
  events = random_log(seed, is_faulty)
  var now = at(0), circles = 0
  for line in histories(events).lines() {
    now = time.parse("2027-01-05T{line.first_bytes(8)}Z") else now
    circle = line.cut_text("Standoff: ").1 else continue
    robots = circle.words().filter_map(word => word.to_int()).map(number => Robot(number))
    world = world_at(events, now)
    expect robots.size > 2 and robots.first() == robots.last()
    for i in 1..robots.size { expect world.ahead_of(robots[i - 1]).first() == robots[i] }
    circles += 1
  }

  expect circles >= replay_all(events).jams.count(jam => jam.listed_under.head is :standoff(_))
}

test "no change to a jam's head or members goes untold" (seed: u32, is_faulty: Bool) {
  events = random_log(seed, is_faulty)
  words = wording_for(events)
  _ = replay_all(events, (replay, step) => {
    scene = Scene(replay, step, words, _ => true)
    for change in step.changes {
      is_same = change.before?.head == change.after?.head
        and change.arrivals.is_empty()
        and change.departures.is_empty()
      expect is_same or not scene.narrate(change.jam).is_empty()
    }
  })
}

test "a request that's still waiting is told just if it's no repeat" (seed: u32, is_faulty: Bool) {
  events = random_log(seed, is_faulty, each(1s, 8s))
  words = wording_for(events)
  var world = World {}
  _ = replay_all(events, (replay, step) => {
    moment = events.filter(event => event.time == replay.now)
    var repeats = Set<Int>()
    for event in moment {
      if event.action is :request(place) and world.wanted(event.robot) == place {
        repeats.add(event.line)
      }

      world.apply(event)
    }

    scene = Scene(replay, step, words, _ => true)
    told = scene.jams().flat_map(jam => scene.narrate(jam)).join("\n")
    for event in moment {
      :request(place) = event.action else continue
      is_news = world.wanted(event.robot) == place and not repeats.has(event.line)
      expect told.contains("[line {event.line}]") == is_news
    }
  })
}

test "a history tells each release of a square that was wanted" (seed: u32, is_faulty: Bool) {
  events = with_retries(roomy_log(seed, is_faulty, each(1s, 8s)), :withdraw_and_ask, seed)
  var world = World {}, expected = Set<Text>()
  for run in moments(events) {
    for event in run {
      if event.action is :release(place) and world.wants.any(want => want.1 == place) {
        expected.add("{place} [line {event.line}]")
      }
    }

    for event in run { world.apply(event) }
  }

  told = histories(events)
  expect Set.of(
    told.lines().filter_map(line => line.cut_text(" releases ").1.map(rest => Text(rest)))
  ) == expected
}

test "a history says that a robot stops waiting just when it gives up" (
  seed: u32,
  is_faulty: Bool,
) {
  events = with_retries(roomy_log(seed, is_faulty, each(1s, 8s)), :withdraw_and_ask, seed)
  var told = Set<(Moment, Robot)>(), now = at(0)
  for line in histories(events).lines() {
    now = time.parse("2027-01-05T{line.cut(' ').0}Z") else now
    name = line.strip_suffix(" stops waiting")?.words().last() else continue
    told.add((now, Robot(name.to_int() else panic("a robot's name is its number"))))
  }

  // If the robot also gets a square or is rescued, the history tells that instead.
  var world = World {}, gave_up = Set<(Moment, Robot)>()
  for run in moments(events) {
    var waiting = Set.of(world.wants.map(want => want.0))
    for event in run {
      gets_a_square = event.action is :grant(place) and world.holder(place) != event.robot
      if gets_a_square or event.action is :rescue(_) { waiting.swap_remove(event.robot) }
      world.apply(event)
    }

    for robot in waiting {
      if world.wanted(robot) is none { gave_up.add((run[0].time, robot)) }
    }
  }

  expect told == gave_up
}
