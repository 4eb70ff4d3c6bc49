// Short ways for tests to write logs.
import ./events { Action, Event, Evidence, Robot, Square }
import ./floor { Floor }
import ./reading

// Turns lines such as "5 A request 1,0" into CSV. Each begins with the seconds since 08:00:00.
pub fn csv_of(script: Str) -> Text {
  var csv = "time,event,robot,x,y\n"
  for line in script.lines() {
    [seconds, robot, event, ..] = line.words().list() else panic("too few words: {line}")
    square = line.words().get(3) else ","
    csv.add("{at(seconds.to_int() else panic("no time: {line}"))},{event},{robot},{square}\n")
  }

  csv
}

// The time this many seconds after 08:00:00 on 2027-01-05.
pub fn at(seconds: Int) -> Moment { Moment.from_seconds(1_799_136_000 + seconds) }

pub fn evidence_of(script: Str) -> Evidence {
  var reader = reading.Reader.new()
  for line in csv_of(script).lines() { reader.add_line(line) }
  reader.finish()
}

pub fn floor_of(script: Str) -> Floor {
  var floor = Floor.new()
  for event in evidence_of(script).events { floor.apply(event) }
  floor
}

// Robots are numbered as they first appear, so a script introduces them in this order.
pub const a = Robot(0)
pub const b = Robot(1)
pub const c = Robot(2)
pub const d = Robot(3)

// Those four robots in a row. A script that follows this starts on line 6.
pub const parked = "0 A grant 0,0\n0 B grant 1,0\n0 C grant 2,0\n0 D grant 3,0\n"

pub fn square(x: i32, y: i32 = 0) -> Square { Square { x, y } }

// Both robots of a standoff time out, and ask again at once.
pub const timeouts = """
  0 R1 grant 1,0
  0 R2 grant 2,0
  1 R1 request 2,0
  1 R2 request 1,0
  300 R1 release 2,0
  300 R1 request 2,0
  300 R2 release 1,0
  300 R2 request 1,0
  600 R2 rescue
  600 R1 grant 2,0
  """

// R1's release of (1,1) is lost, and it comes back while R2 is there.
pub const hidden_standoff = """
  0 R1 grant 1,1
  1 R1 grant 2,1
  10 R2 grant 1,1
  20 R2 request 2,1
  20 R1 request 1,1
  320 R2 rescue
  321 R1 grant 1,1
  """

// R1's release of (1,1) is lost, and R2 has come and gone by the time that R3 wants it.
pub const false_circle = """
  0 R1 grant 1,1
  0 R3 grant 1,2
  1 R1 grant 2,1
  2 R1 grant 2,2
  3 R1 release 2,1
  10 R2 grant 1,1
  11 R2 grant 0,1
  12 R2 release 1,1
  20 R3 request 1,1
  20 R1 request 1,2
  22 R3 grant 1,1
  23 R3 release 1,2
  23 R1 grant 1,2
  """

pub const example: [u8] = embed "../examples/crossing.csv"
