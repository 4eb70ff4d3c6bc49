// Makes the random logs on which the program is compared with the slow models.
import random
import ./events { Action, Event, Evidence, Names, Robot }
import ./model { World, robot_count }
import ./replay { replay_all }
import ./samples { at, square }
import ./wording { Wording }

pub const square_count = 8

// A crowded floor, with several events at most moments. A faulty log may grant any square. A
// coarser `tick` of the clock crowds more events into each moment, which makes for ties, and for
// jams that join and break in several ways at once.
pub fn random_log(seed: u32, is_faulty: Bool, tick: Duration = 1s) -> List<Event> {
  var rng = random.new(seed), events = List<Event>(), world = World {}, second = 0
  for line in 0..120 {
    second += rng.below(3)
    robot = Robot(rng.below(robot_count))
    place = square(i32(rng.below(square_count)))
    wanted = world.wanted(robot) else place
    held = world.holds.filter(hold => hold.0 == robot)
    action: Action = match rng.below(20) {
      _ if held.is_empty() and world.holder(place) is none => :grant(place)
      0..=9 => :request(place)
      10..=14 if is_faulty or world.holder(wanted) is none => :grant(wanted)
      15 => :rescue(if is_faulty and rng.below(2) == 0 { place } else { none })
      16 if is_faulty or world.wanted(robot) is not none => :release(wanted)
      _ if held.size > 1 => :release(held[0].1)
      else => continue
    }

    event = Event { time: at(second).round_down(tick), line, robot, action }
    world.apply(event)
    events.push(event)
  }

  events
}

// Each robot's name is its number.
pub fn wording_for(events: [Event]) -> Wording {
  Wording(Evidence { events, names: Names { by_robot: List.filled_by(robot_count, n => "{n}") } })
}

test "the random logs have standoffs, joins and splits in them" {
  logs = List.filled_by(20, seed => random_log(u32(seed), false))
  jams = logs.flat_map(events => replay_all(events).jams)
  expect jams.count(jam => jam.listed_under.head is :standoff(_)) > 20
  expect jams.count(jam => jam.ending is :joined(_)) > 20

  var splits = 0
  for events in logs {
    _ = replay_all(events, (_, step) => {
      splits += step.changes.count(change => {
        change.before is none and change.arrivals.any(move => move.other is not none)
      })
    })
  }

  expect splits > 20
}

pub type Retry = repeat | withdraw_and_ask | second_grant

// The lines with which the robot could retry in this world.
fn Retry.actions(self, world: World, robot: Robot) -> List<Action> {
  match (self, world.wanted(robot)) {
    (:repeat, some(place)) => [:request(place)]
    (:withdraw_and_ask, some(place)) => [:release(place), :request(place)]
    (:second_grant, _) => {
      held = world.holds.filter(hold => hold.0 == robot and not world.overtaken.has(hold))
      held.first_items(2).map(hold => Action.grant(hold.1))
    }
    else => []
  }
}

// A random log with room between its line numbers, for `with_retries` to fill.
pub fn roomy_log(seed: u32, is_faulty: Bool, tick: Duration) -> List<Event> {
  random_log(seed, is_faulty, tick).map(event => Event { ..event, line: event.line * 100 })
}

// Between any two lines, about half of the robots retry: at the time of either, or between them.
pub fn with_retries(events: [Event], retry: Retry, seed: u32) -> List<Event> {
  var rng = random.new(seed), world = World {}, log = List<Event>()
  for position, event in events {
    world.apply(event)
    log.push(event)
    next = events.get(position + 1) else break
    now = event.time + (next.time - event.time) * rng.below(3) / 2
    for number in 0..robot_count {
      if rng.below(2) == 0 { continue }
      for action in retry.actions(world, Robot(number)) {
        log.push(Event {
          time: now,
          line: log[log.size - 1].line + 1,
          robot: Robot(number),
          action,
        })
      }
    }
  }

  log
}
