// Adds retries to random logs, and compares what comes of each log with and without them.
import random
import ./events { Action, Event, Robot }
import ./model { World, random_log, robot_count }
import ./replay { replay_all }

type Retry = repeat | withdraw_and_ask

// The lines with which the robot could retry in this world.
fn Retry.actions(self, world: World, robot: Robot) -> List<Action> {
  place = world.wanted(robot) else return []
  match self {
    :repeat => [:request(place)]
    :withdraw_and_ask => [:release(place), :request(place)]
  }
}

// A random log with room between its line numbers. A coarse clock crowds its events into moments.
fn roomy_log(seed: u32, is_faulty: Bool, tick: Duration) -> List<Event> {
  random_log(seed, is_faulty).map(event => {
    Event { ..event, time: event.time.round_down(tick), line: event.line * 100 }
  })
}

// Between any two lines, about half of the robots retry: at the time of either, or between them.
fn with_retries(events: [Event], retry: Retry, seed: u32) -> List<Event> {
  var rng = random.new(seed), world = World {}, log = List<Event>()
  for at, event in events {
    world.apply(event)
    log.push(event)
    next = events.get(at + 1) else break
    time = event.time + (next.time - event.time) * rng.below(3) / 2
    for number in 0..robot_count {
      if rng.below(2) == 0 { continue }
      for action in retry.actions(world, Robot(number)) {
        log.push(Event { time, line: log[log.size - 1].line + 1, robot: Robot(number), action })
      }
    }
  }

  log
}

test "retries change no jam, cause or waiting" (seed: u32, is_faulty: Bool) {
  events = roomy_log(seed, is_faulty, each(1s, 8s))
  plain = replay_all(events, (_, _, _) => {})
  retried = replay_all(with_retries(events, each(Retry.all), seed), (_, _, _) => {})
  expect retried.jams == plain.jams and retried.causes == plain.causes
  expect retried.ledger == plain.ledger
}
