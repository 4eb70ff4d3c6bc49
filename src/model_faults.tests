// Compares the faults that are found in random logs with those of the slow model.
import ./events { Event, Robot, Square }
import ./faults { fault_line, list_faults }
import ./model { World, world_at }
import ./random_logs { random_log, wording_for }
import ./replay { replay_all }

test "the double holds are exactly the model's" (seed: u32, is_faulty: Bool) {
  events = random_log(seed, is_faulty)
  var world = World {}, lines = List<Int>()
  for event in events {
    had = world.holds.filter(hold => hold.0 != event.robot or event.action is not :rescue(_))
    is_back = event.action is :grant(place) and world.overtaken.has((event.robot, place))
    world.apply(event)
    is_shared =
      world.holds.any(hold => { not had.has(hold) and had.any(other => other.1 == hold.1) })
    is_shared_again =
      is_back and had.any(hold => hold.0 != event.robot and hold.1 == event.action.square())
    if is_shared or is_shared_again { lines.push(event.line) }
  }

  findings = replay_all(events)
  faults = findings.faults
  expect faults.filter(fault => fault.flaw is :held_twice(_)).map(fault => fault.event.line)
    == lines
  expect is_faulty or faults.is_empty()

  listing = list_faults(findings, wording_for(events))
  printed = listing.lines().filter(line => line.contains(" got it while "))
  expect printed.map(line => line.cut(',').0.trim_prefix("  line ").to_int() else -1) == lines
}

// This takes no account of overtaking, which mustn't change which releases are faults.
test "a release is a fault just if its robot had nothing to give up" (seed: u32) {
  events = random_log(seed, true).flat_map(event => {
    again = Event { ..event, line: event.line + 1000 }
    if event.action is :release(_) and event.line % 2 == 0 { [event, again] } else { [event] }
  })

  var got = Set<(Robot, Square)>(), asked = Map<Robot, Square>(), lines = List<Int>()
  for event in events {
    robot = event.robot
    match event.action {
      :request(place) => asked[robot] = place
      :grant(place) => got.add((robot, place))
      :release(place) => {
        if not got.has((robot, place)) and asked.get(robot) != place { lines.push(event.line) }
        got.swap_remove((robot, place))
        if asked.get(robot) == place { asked.swap_remove(robot) }
      }
      :rescue(set_down) => {
        got.retain(hold => hold.0 != robot)
        asked.swap_remove(robot)
        if set_down is some(place) { got.add((robot, place)) }
      }
    }
  }

  faults = replay_all(events).faults
  expect faults.filter(fault => fault.flaw is :not_held).map(fault => fault.event.line) == lines
}

test "a double hold is called a handover just if it's over at once" (seed: u32) {
  events = random_log(seed, true, 4s)
  findings = replay_all(events)
  for fault in findings.faults.filter(fault => fault.flaw is :held_twice(_)) {
    holds = world_at(events, fault.event.time).holds
    is_over = holds.all(((robot, place)) => place != fault.square or robot == fault.event.robot)
    line = fault_line(fault, findings.handovers, wording_for(events))
    expect line.contains("let go at the same time") == is_over
  }
}
