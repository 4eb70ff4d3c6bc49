// What a log says, in README.md's words. This is only for claims: it works from the events alone,
// and shares only `Action.square` with the code that replays them.
import ./events { Event, Robot, Square }

// Whether the robot holds the square after the event, given whether it did before.
pub spec fn holds_after(held: Bool, event: Event, robot: Robot, square: Square) -> Bool {
  if robot != event.robot { return held }
  match event.action {
    :request(_) => held
    :grant(granted) => held or square == granted
    :release(released) => held and square != released
    :rescue(set_down) => set_down == square
  }
}

// What the robot waits for after the event. `holds_it` is whether it held the event's square.
pub spec fn wanted_after(wanted: Square?, holds_it: Bool, event: Event, robot: Robot) -> Square? {
  if robot != event.robot { return wanted }
  match event.action {
    :request(square) => if holds_it { none } else { square }
    :grant(square) | :release(square) => if wanted == square { none } else { wanted }
    :rescue(_) => none
  }
}

// Whether the robot holds the square at the end of the log.
pub spec fn held_in(log: [Event], robot: Robot, square: Square) -> Bool {
  event = log.last() else return false
  holds_after(held_in(log[..log.size - 1], robot, square), event, robot, square)
}

// The square that the robot is waiting for at the end of the log.
pub spec fn wanted_in(log: [Event], robot: Robot) -> Square? {
  event = try log.last()
  earlier = log[..log.size - 1]
  holds_it = event.action.square() is some(square) and held_in(earlier, robot, square)
  wanted_after(wanted_in(earlier, robot), holds_it, event, robot)
}

// The log as far as this time, with all of the events at that time.
pub spec fn up_to(log: [Event], time: Moment) -> [Event] { log.filter(event => event.time <= time) }

// Whether, at the end of the log, the robot is waiting for a square that the other holds.
pub spec fn waits_for_in(log: [Event], robot: Robot, other: Robot) -> Bool {
  wanted_in(log, robot) is some(square) and held_in(log, other, square)
}

// Whether, at the end of the log, each robot waits for the next, and the last for the first.
pub spec fn is_circle_in(log: [Event], robots: [Robot]) -> Bool {
  robots.size > 0
    and waits_for_in(log, robots[robots.size - 1], robots[0])
    and every i in 1..robots.size { waits_for_in(log, robots[i - 1], robots[i]) }
}

// Whether the log's last event makes its robot share the square with another.
pub spec fn ends_in_double_hold(log: [Event], square: Square) -> Bool {
  event = log.last() else return false
  held_in(log, event.robot, square)
    and not held_in(log[..log.size - 1], event.robot, square)
    and any other: Robot { other != event.robot and held_in(log, other, square) }
}

// How many robots are waiting at the end of the log. An event only affects its own robot's wait.
pub spec fn waiting_count(log: [Event]) -> Int {
  event = log.last() else return 0
  earlier = log[..log.size - 1]
  was_waiting = if wanted_in(earlier, event.robot) is none { 0 } else { 1 }
  is_waiting = if wanted_in(log, event.robot) is none { 0 } else { 1 }
  waiting_count(earlier) - was_waiting + is_waiting
}

// The microseconds that robots waited, up to the log's last event.
pub spec fn waiting_micros(log: [Event]) -> Int {
  if log.size < 2 { return 0 }
  earlier = log[..log.size - 1]
  gap = log[log.size - 1].time.micros() - log[log.size - 2].time.micros()
  waiting_micros(earlier) + waiting_count(earlier) * gap
}
