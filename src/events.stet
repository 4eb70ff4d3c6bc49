// What a log is made of: robots, floor squares and the things that happen to them.

// A position in the log's list of robot names.
pub type Robot = distinct Int

pub data Square { x: i32, y: i32 }

pub Square is Shown {
  fn text(self) -> Text { "({@x},{@y})" }
}

// How many steps along rows and columns it takes to get there.
pub fn Square.distance_to(self, other: Square) -> Int {
  (Int(@x) - other.x).abs() + (Int(@y) - other.y).abs()
}

pub type Action =
  | request(Square)
  | grant(Square)
  | release(Square)
  | rescue(Square?)  // The square is where the robot was set down, if it stayed on the floor.

// The square that the action names.
pub fn Action.square(self) -> Square? {
  match self {
    :request(square) | :grant(square) | :release(square) => square
    :rescue(set_down) => set_down
  }
}

pub data Event {
  time: Moment,
  nanos: i32 = 0,  // how long after `time` it was stamped, which only decides the order
  line: Int,       // its line number in the log, so no two events share one
  robot: Robot,
  action: Action,
}

// Events happened in the order of their stamps, and those that tie in the order of their lines.
pub fn Event.order(self) -> (Moment, i32, Int) { (@time, @nanos, @line) }

pub data Names { by_robot: List<Text> }

pub fn Names.of(self, robot: Robot) -> Str { @by_robot[Int(robot)] }

// The events are sorted by `Event.order`.
pub data Evidence { events: List<Event>, names: Names }
