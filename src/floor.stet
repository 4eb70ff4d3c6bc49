// The floor at one moment: who holds each square, and which square each robot is waiting for.
import ./events { Action, Event, Robot, Square }

// `line` is the request that began the wait. It stays the same if the robot is rerouted.
pub data Wait { square: Square, line: Int }

// `line` is the grant or the rescue that began the hold.
pub data Hold { robot: Robot, line: Int }

pub type Flaw =
  | held_twice(other: Hold)  // The event gave its robot a square that another still held.
  | not_held                 // The event released a square that its robot didn't hold.

// Something in the log that can't have happened.
pub data Fault { event: Event, square: Square, flaw: Flaw }

pub type Floor {
  pub readonly waits: Map<Robot, Wait>,
  pub readonly holds: Map<Square, List<Hold>>,  // oldest first, and more than one is a fault
  pub readonly faults: List<Fault>,
}

pub fn Floor.new() -> Floor { Floor { waits: Map(), holds: Map(), faults: [] } }

// The square that the robot has asked for and hasn't been given.
pub fn Floor.wanted(self, robot: Robot) -> Square? { @waits.get(robot)?.square }

pub fn Floor.is_held_by(self, square: Square, robot: Robot) -> Bool {
  @holds.get(square) is some(holds) and holds.any(hold => hold.robot == robot)
}

pub fn Floor.is_disputed(self, square: Square) -> Bool {
  @holds.get(square) is some(holds) and holds.size > 1
}

// If a square is held twice, this is the robot that got it last. The likeliest cause is a lost
// release, and then the earlier robot is long gone.
pub fn Floor.holder(self, square: Square) -> Robot? {
  claim if result is some(robot) { @is_held_by(square, robot) }
  claim if result is none {
    every robot: Robot { not @is_held_by(square, robot) }
  }

  holds = try @holds.get(square)
  holds.last()?.robot
}

// The robot that this one is waiting for.
pub fn Floor.blocker(self, robot: Robot) -> Robot? { @holder(try @wanted(robot)) }

// Whether the robot holds the square after the event, in README.md's words.
spec fn holds_after(floor: Floor, event: Event, robot: Robot, square: Square) -> Bool {
  held = floor.is_held_by(square, robot)
  if robot != event.robot { return held }
  match event.action {
    :request(_) => held
    :grant(granted) => held or square == granted
    :release(released) => held and square != released
    :rescue(set_down) => set_down == square
  }
}

// The square that the robot is waiting for after the event, in README.md's words.
spec fn wanted_after(floor: Floor, event: Event, robot: Robot) -> Square? {
  wanted = floor.wanted(robot)
  if robot != event.robot { return wanted }
  match event.action {
    :request(square) => if floor.is_held_by(square, robot) { none } else { square }
    :grant(square) | :release(square) => if wanted == square { none } else { wanted }
    :rescue(_) => none
  }
}

spec fn lists_double_hold(faults: [Fault], event: Event, square: Square) -> Bool {
  faults.last() is some(fault)
    and fault.event == event
    and fault.square == square
    and fault.flaw is :held_twice(_)
}

pub fn Floor.apply(edit self, event: Event) {
  claim every robot: Robot { @wanted(robot) == wanted_after(old self, event, robot) }
  claim every robot: Robot {
    every square: Square {
      @is_held_by(square, robot) == holds_after(old self, event, robot, square)
    }
  }

  // However a robot comes to share a square with another, that's a fault, and none is forgotten.
  claim every other: Robot {
    every square: Square {
      if other != event.robot
          and @is_held_by(square, other)
          and @is_held_by(square, event.robot)
          and not (old self).is_held_by(square, event.robot) {
        lists_double_hold(@faults, event, square)
      }
    }
  }

  claim @faults.size >= (old @faults).size and @faults[..(old @faults).size] == old @faults

  match event.action {
    :request(square) => @request(event, square)
    :grant(square) => @grant(event, square)
    :release(square) => @release(event, square)
    :rescue(set_down) => {
      @waits.swap_remove(event.robot)
      @vacate_all(event.robot)
      if set_down is some(square) { @grant(event, square) }
    }
  }
}

fn Floor.request(edit self, event: Event, square: Square) {
  if @is_held_by(square, event.robot) {
    @waits.swap_remove(event.robot)
  } else {
    line = @waits.get(event.robot)?.line else event.line
    @waits[event.robot] = Wait { square, line }
  }
}

fn Floor.grant(edit self, event: Event, square: Square) {
  if @wanted(event.robot) == square { @waits.swap_remove(event.robot) }
  if @is_held_by(square, event.robot) { return }

  edit holds = @holds.get_or_insert(square, [])
  if holds.last() is some(other) {
    @faults.push(Fault { event, square, flaw: :held_twice(other) })
  }

  holds.push(Hold { robot: event.robot, line: event.line })
}

// Releasing a square that was only asked for withdraws the request.
fn Floor.release(edit self, event: Event, square: Square) {
  if @wanted(event.robot) == square {
    @waits.swap_remove(event.robot)
  } else if not @is_held_by(square, event.robot) {
    @faults.push(Fault { event, square, flaw: :not_held })
  }

  @vacate(square, event.robot)
}

fn Floor.vacate(edit self, square: Square, robot: Robot) {
  claim identical(self, Floor { ..old self, holds: @holds })
  claim every other: Robot {
    every place: Square {
      @is_held_by(place, other)
        == ((old self).is_held_by(place, other) and (place != square or other != robot))
    }
  }

  edit holds = @holds.get(square) else return
  holds.retain(hold => hold.robot != robot)
  if holds.is_empty() { @holds.swap_remove(square) }
}

fn Floor.vacate_all(edit self, robot: Robot) {
  claim identical(self, Floor { ..old self, holds: @holds })
  claim every other: Robot {
    every place: Square {
      @is_held_by(place, other) == ((old self).is_held_by(place, other) and other != robot)
    }
  }

  squares = @holds.keys()
  for at, square in squares {
    invariant every other: Robot {
      every place: Square {
        @is_held_by(place, other)
          == ((old self).is_held_by(place, other)
            and (other != robot or not squares[..at].has(place)))
      }
    }

    @vacate(square, robot)
  }
}
