import random

const header = "time,event,robot,x,y\n"

fn read_all(text: [u8]) -> Evidence {
  var reader = Reader.new()
  for line in text.split('\n') { reader.add_line(line) }
  reader.finish()
}

fn refusal(row: Str) -> Problem? {
  _ = read_all("{header}{row}") catch e { return e.problem }
  none
}

test "reads each kind of event" {
  evidence = read_all("""
    time,event,robot,x,y
    1970-01-01T00:00:01Z,request,ann,1,-2
    1970-01-01T00:00:02Z,grant,ann,1,-2
    1970-01-01T00:00:03Z,release,bo,1,-2
    1970-01-01T00:00:04Z,rescue,ann,,
    1970-01-01T00:00:05.25Z,rescue,bo,1,-2
    """)
  square = Square { x: 1, y: -2 }
  expect evidence.names.by_robot == ["ann", "bo"]
  expect evidence.events == [
    Event { time: Moment.from_ms(1000), line: 2, robot: Robot(0), action: :request(square) },
    Event { time: Moment.from_ms(2000), line: 3, robot: Robot(0), action: :grant(square) },
    Event { time: Moment.from_ms(3000), line: 4, robot: Robot(1), action: :release(square) },
    Event { time: Moment.from_ms(4000), line: 5, robot: Robot(0), action: :rescue(none) },
    Event { time: Moment.from_ms(5250), line: 6, robot: Robot(1), action: :rescue(square) },
  ]
}

test "columns are found by name, and blank lines still count in line numbers" {
  evidence = read_all("""
    Y, X, note, Robot, Event, Time

    2, 1,"slow, hot", ann, grant, 1970-01-01T00:00:00Z
    """)
  expect evidence.names.by_robot == ["ann"]
  expect evidence.events[0].action == :grant(Square { x: 1, y: 2 })
  expect evidence.events[0].line == 3
}

test "events are sorted by time, whatever its offset, and ties keep their order" {
  evidence = read_all("""
    time,event,robot,x,y
    2027-01-05T08:00:09Z,grant,a,0,0
    2027-01-05T09:00:05+01:00,grant,b,1,0
    2027-01-05T08:00:05Z,release,b,1,0
    1960-01-05T08:00:01Z,grant,c,2,0
    """)
  expect evidence.events.map(event => event.line) == [5, 3, 4, 2]
}

test "a line that can't be understood is refused" {
  expect refusal("08:00:00,grant,a,0,0") == :bad_time
  expect refusal("2027-01-05T08:00:00Z,teleport,a,0,0") == :bad_event
  expect refusal("2027-01-05T08:00:00Z,grant, ,0,0") == :bad_robot
  expect refusal("2027-01-05T08:00:00Z,grant,a\u{1b}[2J,0,0") == :bad_robot
  expect refusal("2027-01-05T08:00:00Z,grant,a,,") == :bad_square
  expect refusal("2027-01-05T08:00:00Z,rescue,a,1,") == :bad_square
  expect refusal("2027-01-05T08:00:00Z,grant,a,0,2147483648") == :bad_square
  expect refusal("2027-01-05T08:00:00Z,gra") == :wrong_cell_count(2, 5)
  expect refusal("2027-01-05T08:00:00Z,grant,\"a,0,0") == :not_csv(:unclosed_quote)
}

test "stray quotes in a column of notes can't hide the events between them" {
  expect read_all("""
    time,event,robot,x,y,note
    2027-01-05T08:00:00Z,grant,a,0,0,"slow
    2027-01-05T08:00:01Z,grant,b,0,0,gap of 5"
    """) fails InvalidLine { line: 2, problem: :swallowed_event }
  expect read_all("""
    note,time,event,robot,x,y
    "slow,2027-01-05T08:00:00Z,grant,a,0,0
    gap of 5",2027-01-05T08:00:01Z,grant,b,0,0
    """) fails InvalidLine { line: 2, problem: :swallowed_event }
  expect read_all("""
    time,event,robot,x,y,"note
    2027-01-05T08:00:01Z,grant,b,0,0,gap of 5"
    """) fails InvalidLine { line: 1, problem: :swallowed_event }
}

test "a note may have several lines" {
  evidence = read_all("""
    note,time,event,robot,x,y
    "wheel jammed,
    since 2027-01-05T07:00:00Z",2027-01-05T08:00:00Z,rescue,a,,
    "2027-01-05T07:00:00Z",2027-01-05T08:00:01Z,grant,b,0,0
    """)
  expect evidence.events.map(event => event.line) == [2, 4]
}

test "a log needs a header with each column once" {
  expect read_all("") fails InvalidLine { line: 1, problem: :no_header }
  expect read_all("time,event,x,y") fails InvalidLine { line: 1, problem: :missing_column("robot") }
  expect read_all("time,event,robot,x,y,X") fails InvalidLine {
    line: 1,
    problem: :repeated_column("x"),
  }

  expect read_all(header).events.is_empty()
}

test "a damaged line is read or refused, and never skipped" (position: u8, new_byte: u8) {
  var row = copy "2027-01-05T08:00:00.5Z,request,\"R 1\",-10,20".bytes
  row[Int(position) % row.size] = new_byte
  evidence = read_all(concat([header, row])) catch _ { return }
  expect evidence.events.size == 1
}

test "every event of a long log is kept, and those that tie stay in the order of their lines" {
  var log = copy header
  for n in 0..3000 { log.add("2027-01-05T08:00:0{n * 7 % 10}Z,grant,a,0,0\n") }
  expect read_all(log).events.map(event => event.line)
    == List.filled_by(3000, n => n).sorted_by(n => (n * 7 % 10, n)).map(n => n + 2)
}

// Times around a leap second, from earliest to latest.
fn close_times() -> List<Text> {
  seconds = ["06-30T23:59:59", "06-30T23:59:60", "07-01T00:00:00"]
  fractions = ["", ".000000001", ".000000999", ".000001", ".5", ".999999", ".999999999"]
  seconds.flat_map(second => fractions.map(fraction => "2027-{second}{fraction}Z"))
}

test "events come in the order of their times as written, and then of their lines" (
  picks: List<u8>,
) {
  times = close_times()
  ranks = picks.map(pick => Int(pick) % times.size)
  rows = ranks.map(rank => "{times[rank]},grant,a,0,0\n")
  expect read_all("{header}{rows.join("")}").events.map(event => event.line)
    == List.filled_by(ranks.size, n => n).sorted_by(n => (ranks[n], n)).map(n => n + 2)
}

test "stray quotes can't hide an event with a bad time, or one after a lone CR" {
  rest = each("\n2027-01-05 08:00:01", "\r2027-01-05T08:00:01Z")
  first = "time,event,robot,x,y,note\n2027-01-05T08:00:00Z,grant,a,0,0,\"slow"
  expect read_all("{first}{rest},grant,b,0,0,gap of 5\"") fails InvalidLine {
    line: 2,
    problem: :swallowed_event,
  }
}

test "a note may have a time or an event's name in it" {
  note = each("stuck since\n2027-01-05T07:00:00Z", "wheel jammed, so\nrescue, then restart")
  evidence = read_all("time,event,robot,x,y,note\n2027-01-05T08:00:00Z,grant,a,0,0,\"{note}\"")
  expect evidence.events.size == 1
}

test "stray quotes never join two rows into one, even if a cell is damaged" (seed: u32) {
  var rng = random.new(seed), columns = [0, 1, 2, 3, 4, 5]
  rng.shuffle(edit columns)
  names = ["time", "event", "robot", "x", "y", "note"]
  action = ["request", "grant", "release", "rescue"][rng.below(4)]
  cells = ["2027-01-05T08:00:00Z", action, "a", "0", "0"]
  damaged = each(0..5)
  line_break = each("\n", "\r\n", "\r")

  // Only a cell that ends up between the quotes is damaged, since any other is read as usual.
  note_at = columns.find(5) else panic("there's a note")
  var first = List<Text>(), second = List<Text>()
  for at, column in columns {
    first.push(if at == note_at { "\"slow" } else { cells[column] })
    second.push(if at == note_at { "gap of 5\"" } else { cells[column] })
    if column == damaged {
      if at > note_at { first[at] = "?" } else { second[at] = "?" }
    }
  }

  titles = columns.map(column => names[column])
  expect read_all(
    "{titles.join(",")}\n{first.join(",")}{line_break}{second.join(",")}"
  ) fails InvalidLine { line: 2, problem: :swallowed_event }
}
