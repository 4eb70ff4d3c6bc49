// What a log says, in README.md's words. This is only for claims: it works from the events alone,
// and shares only `Action.square` with the code that replays them.
import ./events { Event, Robot, Square }

// Whether the event gives its robot the square.
pub spec fn gives(event: Event, square: Square) -> Bool {
  event.action == :grant(square) or event.action == :rescue(square)
}

// Whether the robot holds the square after the event, given whether it did before. This is what
// counts for faults, so the hold may be overtaken.
pub spec fn holds_after(held: Bool, event: Event, robot: Robot, square: Square) -> Bool {
  if robot != event.robot { return held }
  match event.action {
    :request(_) => held
    :grant(granted) => held or square == granted
    :release(released) => held and square != released
    :rescue(set_down) => set_down == square
  }
}

// The square's holder after the event, given its holder before. That's the robot whose hold isn't
// overtaken, which is the only one that counts for jams.
pub spec fn holder_after(holder: Robot?, event: Event, square: Square) -> Robot? {
  if gives(event, square) { return event.robot }
  if holder is some(robot) and holds_after(true, event, robot, square) { robot } else { none }
}

// What the robot waits for after the event. `is_holder` is whether it was the holder of the event's
// square.
pub spec fn wanted_after(wanted: Square?, is_holder: Bool, event: Event, robot: Robot) -> Square? {
  if robot != event.robot { return wanted }
  match event.action {
    :request(square) => if is_holder { none } else { square }
    :grant(square) | :release(square) => if wanted == square { none } else { wanted }
    :rescue(_) => none
  }
}

// Whether the event rescues the robot, or grants it the square that it's waiting for.
pub spec fn relieves(wanted: Square?, event: Event, robot: Robot) -> Bool {
  robot == event.robot
    and (event.action is :rescue(_) or (event.action is :grant(square) and wanted == square))
}

// Whether the robot holds the square at the end of the log.
pub spec fn held_in(log: [Event], robot: Robot, square: Square) -> Bool {
  event = log.last() else return false
  holds_after(held_in(log[..log.size - 1], robot, square), event, robot, square)
}

// The square's holder at the end of the log.
pub spec fn holder_in(log: [Event], square: Square) -> Robot? {
  event = try log.last()
  holder_after(holder_in(log[..log.size - 1], square), event, square)
}

// The square that the robot is waiting for at the end of the log.
pub spec fn wanted_in(log: [Event], robot: Robot) -> Square? {
  event = try log.last()
  earlier = log[..log.size - 1]
  is_holder = event.action.square() is some(square) and holder_in(earlier, square) == robot
  wanted_after(wanted_in(earlier, robot), is_holder, event, robot)
}

// Whether any of the events that come after the log relieves the robot.
pub spec fn is_relieved(log: [Event], events: [Event], robot: Robot) -> Bool {
  event = events.last() else return false
  earlier = events[..events.size - 1]
  is_relieved(log, earlier, robot) or relieves(wanted_in(log + earlier, robot), event, robot)
}

// The log as far as this time, with all of the events at that time.
pub spec fn up_to(log: [Event], time: Moment) -> [Event] { log.filter(event => event.time <= time) }

// Whether, at the end of the log, the robot is waiting for a square whose holder is the other.
pub spec fn waits_for_in(log: [Event], robot: Robot, other: Robot) -> Bool {
  wanted_in(log, robot) is some(square) and holder_in(log, square) == other
}

// Whether, at the end of the log, each robot waits for the next, and the last for the first.
pub spec fn is_circle_in(log: [Event], robots: [Robot]) -> Bool {
  robots.size > 0
    and waits_for_in(log, robots[robots.size - 1], robots[0])
    and every i in 1..robots.size { waits_for_in(log, robots[i - 1], robots[i]) }
}

// Nobody waits for a robot at a square that another has been given since it last got that square.
pub proof fn overtaken_hold_blocks_nobody(log: [Event], robot: Robot, square: Square, at: Int) {
  require 0 <= at < log.size and gives(log[at], square) and log[at].robot != robot
  require every i in at..log.size { not (log[i].robot == robot and gives(log[i], square)) }
  claim every waiter: Robot {
    if wanted_in(log, waiter) == square { not waits_for_in(log, waiter, robot) }
  }

  claim holder_in(log, square) != robot

  if at < log.size - 1 {
    overtaken_hold_blocks_nobody(log[..log.size - 1], robot, square, at)
  }
}

// Whether the log's last event gives its robot a new hold on a square that another holds.
pub spec fn ends_in_double_hold(log: [Event], square: Square) -> Bool {
  event = log.last() else return false
  earlier = log[..log.size - 1]
  gives(event, square)
    and (not held_in(earlier, event.robot, square) or holder_in(earlier, square) != event.robot)
    and any other: Robot { other != event.robot and held_in(log, other, square) }
}

// How many robots are waiting at the end of the log. An event only affects its own robot's wait.
pub spec fn waiting_count(log: [Event]) -> Int {
  event = log.last() else return 0
  earlier = log[..log.size - 1]
  was_waiting = if wanted_in(earlier, event.robot) is none { 0 } else { 1 }
  is_waiting = if wanted_in(log, event.robot) is none { 0 } else { 1 }
  waiting_count(earlier) - was_waiting + is_waiting
}

// The microseconds that robots waited, up to the log's last event.
pub spec fn waiting_micros(log: [Event]) -> Int {
  if log.size < 2 { return 0 }
  earlier = log[..log.size - 1]
  gap = log[log.size - 1].time.micros() - log[log.size - 2].time.micros()
  waiting_micros(earlier) + waiting_count(earlier) * gap
}
