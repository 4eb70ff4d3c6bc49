// The floor at one moment: who holds each square, and which square each robot is waiting for.
import ./events { Action, Event, Robot, Square }
import ./meaning {
  ends_in_double_hold, gives, held_in, holder_after, holder_in, holds_after, relieves,
  waiting_count, wanted_after, wanted_in,
}

// `line` is the request that began the wait. It stays the same if the robot is rerouted, or
// withdraws and asks again at the same time.
pub data Wait { square: Square, line: Int }

// When a robot gave up a wait, and that wait's line.
data Withdrawal { time: Moment, line: Int }

// `line` is the grant or the rescue that began the hold.
pub data Hold { robot: Robot, line: Int }

pub type Flaw =
  | held_twice(other: Hold)  // The event gave its robot a square that another still held.
  | not_held                 // The event released a square that its robot didn't hold.

// Something in the log that can't have happened.
pub data Fault { event: Event, square: Square, flaw: Flaw }

// When a robot gets a square that another holds, the older hold is overtaken. The likeliest cause
// is a lost release, and then its robot is long gone. So it counts for faults, but not for jams.
pub type Floor {
  pub readonly waits: Map<Robot, Wait>,
  withdrawals: Map<Robot, Withdrawal>,    // until the robot next waits or is rescued
  pub readonly holds: Map<Square, Hold>,  // those that aren't overtaken
  overtaken: Map<Square, List<Hold>>,     // oldest first
  pub readonly faults: List<Fault>,
}

pub fn Floor.new() -> Floor {
  Floor { waits: Map(), withdrawals: Map(), holds: Map(), overtaken: Map(), faults: [] }
}

// The square that the robot has asked for and hasn't been given.
pub fn Floor.wanted(self, robot: Robot) -> Square? { @waits.get(robot)?.square }

// The robot that the square's waiters wait for.
pub fn Floor.holder(self, square: Square) -> Robot? { @holds.get(square)?.robot }

// This and the next two count overtaken holds.
pub fn Floor.is_held_by(self, square: Square, robot: Robot) -> Bool {
  @holder(square) == robot
    or (@overtaken.get(square) is some(holds) and holds.any(hold => hold.robot == robot))
}

// Whether any other robot holds the square.
pub fn Floor.is_held_against(self, square: Square, robot: Robot) -> Bool {
  (@holder(square) is some(holder) and holder != robot)
    or (@overtaken.get(square) is some(holds) and holds.any(hold => hold.robot != robot))
}

pub fn Floor.is_disputed(self, square: Square) -> Bool {
  @overtaken.get(square) is some(holds) and (holds.size > 1 or @holds.has(square))
}

// The robot that this one is waiting for.
pub fn Floor.blocker(self, robot: Robot) -> Robot? { @holder(try @wanted(robot)) }

// The line of the wait that a request at this time would be part of, unless it would begin one.
pub fn Floor.open_wait(self, robot: Robot, time: Moment) -> Int? {
  if @waits.get(robot) is some(wait) { return wait.line }
  withdrawal = try @withdrawals.get(robot)
  if withdrawal.time == time { withdrawal.line } else { none }
}

spec fn lists_double_hold(faults: [Fault], event: Event, square: Square) -> Bool {
  faults.last() is some(fault)
    and fault.event == event
    and fault.square == square
    and fault.flaw is :held_twice(_)
}

pub fn Floor.apply(edit self, event: Event) {
  spec is_holder =
    event.action.square() is some(square) and (old self).holder(square) == event.robot
  claim every robot: Robot {
    @wanted(robot) == wanted_after((old self).wanted(robot), is_holder, event, robot)
  }

  claim every square: Square {
    @holder(square) == holder_after((old self).holder(square), event, square)
  }

  claim every robot: Robot {
    every square: Square {
      @is_held_by(square, robot)
        == holds_after((old self).is_held_by(square, robot), event, robot, square)
    }
  }

  // However a robot comes to share a square with another, that's a fault, and none is forgotten.
  claim every other: Robot {
    every square: Square {
      if other != event.robot
          and @is_held_by(square, other)
          and gives(event, square)
          and not is_holder {
        lists_double_hold(@faults, event, square)
      }
    }
  }

  // So is the release of a square that the robot neither holds nor wants.
  claim if event.action is :release(square)
      and not (old self).is_held_by(square, event.robot)
      and (old self).wanted(event.robot) != square {
    @faults == old @faults + [Fault { event, square, flaw: :not_held }]
  }

  claim @faults.size >= (old @faults).size and @faults[..(old @faults).size] == old @faults

  // No fault is made up.
  claim every fault in @faults[(old @faults).size..] {
    fault.event == event and event.action.square() == fault.square and match fault.flaw {
      :held_twice(other) => other.robot != event.robot
        and @is_held_by(fault.square, other.robot)
        and @is_held_by(fault.square, event.robot)
      :not_held => event.action is :release(_)
        and not (old self).is_held_by(fault.square, event.robot)
        and (old self).wanted(event.robot) != fault.square
    }
  }

  // Only the event's own wait changes.
  claim every robot: Robot {
    robot == event.robot or @waits.get(robot) == (old @waits).get(robot)
  }

  claim @waits.size - (if @waits.has(event.robot) { 1 } else { 0 })
    == (old @waits).size - (if (old @waits).has(event.robot) { 1 } else { 0 })

  // A wait stays open for the rest of the moment, unless its robot is relieved.
  claim every robot: Robot {
    if (old self).open_wait(robot, event.time) is some(line) {
      @open_wait(robot, event.time) == line or relieves((old self).wanted(robot), event, robot)
    }
  }

  match event.action {
    :request(square) => @request(event, square)
    :grant(square) => @grant(event, square)
    :release(square) => @release(event, square)
    :rescue(set_down) => {
      @waits.swap_remove(event.robot)
      @withdrawals.swap_remove(event.robot)
      @vacate_all(event.robot)
      if set_down is some(square) { @grant(event, square) }
    }
  }
}

pub spec fn has_double_hold(faults: [Fault], event: Event, square: Square) -> Bool {
  any fault in faults {
    fault.event == event and fault.square == square and fault.flaw is :held_twice(_)
  }
}

// Whether there's a fault for each event of the log that makes two robots share a square.
pub spec fn has_every_double_hold(faults: [Fault], log: [Event]) -> Bool {
  every at in 0..log.size {
    every square: Square {
      if ends_in_double_hold(log[..at + 1], square) { has_double_hold(faults, log[at], square) }
    }
  }
}

// Whether the floor is as the log says that it is.
pub spec fn Floor.follows(self, log: [Event]) -> Bool {
  (every robot: Robot { @wanted(robot) == wanted_in(log, robot) })
    and (every robot: Robot {
      every square: Square { @is_held_by(square, robot) == held_in(log, robot, square) }
    })
    and (every square: Square { @holder(square) == holder_in(log, square) })
    and @waits.size == waiting_count(log)
    and has_every_double_hold(@faults, log)
}

fn Floor.request(edit self, event: Event, square: Square) {
  if @holder(square) == event.robot {
    @withdraw(event)
  } else {
    line = @open_wait(event.robot, event.time) else event.line
    @withdrawals.swap_remove(event.robot)
    @waits[event.robot] = Wait { square, line }
  }
}

fn Floor.withdraw(edit self, event: Event) {
  wait = @waits.swap_remove(event.robot) else return
  @withdrawals[event.robot] = Withdrawal { time: event.time, line: wait.line }
}

fn Floor.grant(edit self, event: Event, square: Square) {
  if @wanted(event.robot) == square { @waits.swap_remove(event.robot) }
  if @holder(square) == event.robot { return }

  @vacate(square, event.robot)  // The new hold takes the place of any that was overtaken.
  if @holds.put(square, Hold { robot: event.robot, line: event.line }) is some(older) {
    @overtaken.get_or_insert(square, []).push(older)
  }

  if @overtaken.get(square)?.last() is some(other) {
    @faults.push(Fault { event, square, flaw: :held_twice(other) })
  }
}

// Releasing a square that was only asked for withdraws the request.
fn Floor.release(edit self, event: Event, square: Square) {
  if @wanted(event.robot) == square {
    @withdraw(event)
  } else if not @is_held_by(square, event.robot) {
    @faults.push(Fault { event, square, flaw: :not_held })
  }

  @vacate(square, event.robot)
}

fn Floor.vacate(edit self, square: Square, robot: Robot) {
  claim identical(self, Floor { ..old self, holds: @holds, overtaken: @overtaken })
  claim every other: Robot {
    every place: Square {
      @is_held_by(place, other)
        == ((old self).is_held_by(place, other) and (place != square or other != robot))
    }
  }

  claim every place: Square {
    @holder(place)
      == if place == square and (old self).holder(place) == robot {
        none
      } else {
        (old self).holder(place)
      }
  }

  if @holder(square) == robot { @holds.swap_remove(square) }
  edit holds = @overtaken.get(square) else return
  holds.retain(hold => hold.robot != robot)
  if holds.is_empty() { @overtaken.swap_remove(square) }
}

fn Floor.vacate_all(edit self, robot: Robot) {
  claim identical(self, Floor { ..old self, holds: @holds, overtaken: @overtaken })
  claim every other: Robot {
    every place: Square {
      @is_held_by(place, other) == ((old self).is_held_by(place, other) and other != robot)
    }
  }

  claim every place: Square {
    @holder(place)
      == if (old self).holder(place) == robot { none } else { (old self).holder(place) }
  }

  squares = @holds.keys() + @overtaken.keys()
  for at, square in squares {
    invariant every other: Robot {
      every place: Square {
        @is_held_by(place, other)
          == ((old self).is_held_by(place, other)
            and (other != robot or not squares[..at].has(place)))
      }
    }

    invariant every place: Square {
      @holder(place) == (old self).holder(place)
        or (@holder(place) is none and (old self).holder(place) == robot)
    }

    @vacate(square, robot)
  }
}
