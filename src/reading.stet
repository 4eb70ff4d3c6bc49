// Reads a log, which is CSV, into events. It stops at the first line that it can't understand,
// because a skipped release or grant could make a standoff out of nothing.
import csv
import ./events { Action, Event, Evidence, Names, Robot, Square }
import ./stamps

pub type Problem =
  | not_csv(csv.ErrorKind)
  | swallowed_event
  | no_header
  | missing_column(Text)
  | repeated_column(Text)
  | wrong_cell_count(found: Int, expected: Int)
  | bad_time
  | bad_event
  | bad_robot
  | bad_square

pub fn Problem.message(self) -> Text {
  match self {
    :not_csv(kind) => "{kind.message()}"
    :swallowed_event => "a quoted cell runs over several lines, and seems to have an event in it"
    :no_header => "expected a header with the columns time, event, robot, x and y"
    :missing_column(name) => "the header has no column named {name}"
    :repeated_column(name) => "the header has more than one column named {name}"
    :wrong_cell_count(found, expected) => "expected {expected} cells, but found {found}"
    :bad_time => "the time must look like 2027-01-05T08:00:00Z"
    :bad_event => "the event must be request, grant, release or rescue"
    :bad_robot => "the robot needs a name, with no control characters"
    :bad_square => "x and y must be whole numbers that fit in 32 bits"
  }
}

pub data InvalidLine { line: Int, problem: Problem }

// How many cells a row has, and where each one that we need is.
data Columns { count: Int, time: Int, event: Int, robot: Int, x: Int, y: Int }

fn find_column(header: [Text], name: Str) -> Int {
  names = header.map(cell => cell.trim().lower_ascii())
  if names.count(other => other == name) > 1 { fail Problem.repeated_column(name) }
  names.find_where(other => other == name) else fail Problem.missing_column(name)
}

fn parse_header(header: [Text]) -> Columns {
  Columns {
    count: header.size,
    time: find_column(header, "time"),
    event: find_column(header, "event"),
    robot: find_column(header, "robot"),
    x: find_column(header, "x"),
    y: find_column(header, "y"),
  }
}

fn parse_coordinate(cell: Str) -> i32 {
  number = cell.to_int() else fail Problem.bad_square
  i32.of(number) else fail Problem.bad_square
}

pub fn parse_square(x: Str, y: Str) -> Square {
  Square { x: parse_coordinate(x), y: parse_coordinate(y) }
}

fn parse_action(event: Str, x: Str, y: Str) -> Action {
  match event {
    "request" => :request(parse_square(x, y))
    "grant" => :grant(parse_square(x, y))
    "release" => :release(parse_square(x, y))
    "rescue" if x.is_empty() and y.is_empty() => :rescue(none)
    "rescue" => :rescue(parse_square(x, y))
    else => fail Problem.bad_event
  }
}

fn is_event_name(name: Str) -> Bool { name is "request" | "grant" | "release" | "rescue" }

fn is_robot_name(name: Str) -> Bool {
  not name.is_empty() and not name.chars.any(char => char.is_unsafe_to_print())
}

// Numbers the robots in the order that they first appear.
fn number_robot(edit robots: Set<Text>, name: Str) -> Robot {
  if robots.position(name) is some(position) { return Robot(position) }
  if not is_robot_name(name) { fail Problem.bad_robot }
  robot = Robot(robots.size)
  robots.add(name)
  robot
}

fn parse_event(row: [Text], line: Int, columns: Columns, edit robots: Set<Text>) -> Event {
  if row.size != columns.count { fail Problem.wrong_cell_count(row.size, columns.count) }
  stamp = stamps.parse(row[columns.time].trim()) else fail Problem.bad_time
  Event {
    time: stamp.moment,
    nanos: stamp.nanos,
    line,
    robot: number_robot(edit robots, row[columns.robot].trim()),
    action: parse_action(row[columns.event].trim(), row[columns.x].trim(), row[columns.y].trim()),
  }
}

const line_breaks = ascii_set("\r\n")

// A row has at least five cells.
const min_row_commas = 4

// Two stray quotes in a column of notes are valid CSV, but make one cell of all the events between
// them. Those are told from a real note of several lines by their times, or, in case a time is
// damaged, by their events' names.
fn swallows_event(cell: Str) -> Bool {
  if cell.find_in(line_breaks) is none { return false }
  has_whole_row = cell.count(",") >= min_row_commas
  cell.split_in(line_breaks).any(line => {
    line.has(',') and line.split(',').any(part => {
      stamps.parse(part.trim()) is not none or (has_whole_row and is_event_name(part.trim()))
    })
  })
}

// Takes a log a line at a time, so that a whole shift's text never has to be in memory.
pub type Reader {
  rows: csv.LineReader,
  columns: Columns? = none,
  robots: Set<Text> = Set(),
  events: List<Event> = [],
}

pub fn Reader.new() -> Reader { Reader { rows: csv.line_reader(',') } }

pub fn Reader.add_line(edit self, line: [u8]) {
  claim if succeeds { Reader.accept returned _ and Reader.accept never failed }

  @accept(@rows.add_line(line))
}

fn Reader.accept(edit self, outcome: csv.LineResult) {
  // A row after the header becomes one event, or else stops the run, as does anything that isn't
  // CSV.
  claim if outcome is :invalid(_) { fails }
  claim if succeeds and outcome is :row and old @columns is not none {
    @events.last() is some(event) and event.line == @rows.line and @events == old @events + [event]
  } else {
    @events == old @events
  }

  match outcome {
    :need_input => {}
    :invalid(kind) => fail InvalidLine { line: @rows.error_line(), problem: :not_csv(kind) }
    :row => @add_row() catch problem { fail InvalidLine { line: @rows.line, problem } }
  }
}

fn Reader.add_row(edit self) {
  if @rows.row.any(cell => swallows_event(cell)) { fail Problem.swallowed_event }
  if @columns is some(columns) {
    @events.push(parse_event(@rows.row, @rows.line, columns, edit @robots))
  } else {
    @columns = parse_header(@rows.row)
  }
}

pub fn Reader.finish(take self) -> Evidence {
  claim if succeeds { Reader.accept returned _ and Reader.accept never failed }

  // Sorting loses no event, and adds none.
  claim if succeeds {
    (every event in (old self).events { result.events.has(event) })
      and result.events.size <= (old self).events.size + Reader.add_row.calls.size
  }

  claim if succeeds {
    every i in 1..result.events.size {
      (earlier, later) = (result.events[i - 1], result.events[i])
      (earlier.time, earlier.nanos, earlier.line) <= (later.time, later.nanos, later.line)
    }
  }

  @accept(@rows.end())
  if @columns is none { fail InvalidLine { line: 1, problem: :no_header } }

  // A log that was merged from several controllers may be out of order.
  @events.sort_by(event => event.order())
  Evidence { events: take @events, names: Names { by_robot: @robots.keys() } }
}
