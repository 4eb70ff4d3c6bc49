// What caused the waiting. It goes by stretches, in each of which one jam has one head.
import ./events { Event, Robot }
import ./groups { Circle, Head }
import ./jams { Jam, Stretch }
import ./ledger { Cause, JamId }

// Whether the cause is the head that the jam has had since that time.
pub spec fn is_cause_of(cause: Cause, jam: JamId, head: Head, since: Moment) -> Bool {
  match cause {
    :circle(of_jam, start) => head is :standoff(_) and of_jam == jam and start == since
    :stalled(robot) => head == :stalled(robot)
    :free => head is :free(_)
  }
}

pub fn cause_of(jam: JamId, head: Head, since: Moment) -> Cause {
  claim is_cause_of(result, jam, head, since)

  match head {
    :standoff(_) => :circle(jam, since)
    :stalled(robot) => :stalled(robot)
    :free(_) => :free
  }
}

// A stretch with a circle at its head. If it isn't over, it ends at the log's last time.
pub type Standoff {
  pub readonly jam: JamId,
  pub readonly stretch: Stretch,
  pub readonly is_over: Bool,
}
  claim @stretch.head is :standoff(_)

pub fn Standoff.circle(self) -> read Circle {
  claim @stretch.head == :standoff(result)

  :standoff(circle) = @stretch.head else panic("a standoff has a circle")
  circle
}

// How many stretches a robot was the stalled head of, and the longest of them, with its jam.
pub data Stalls { count: Int, jam: JamId, longest: Stretch }

pub type Role = in_circle | stalled | in_line

// Where a robot was in a jam, and how long that jam's stretch had lasted.
pub data Place { jam: JamId, role: Role, after: Duration }

// `place` is as it was before any line of the rescue's time, and is none for a robot in no jam.
pub data Rescue { event: Event, place: Place? }

// The place of the event's robot, which is in this jam or is stalled at its head.
pub fn place_in(jam: Jam, head: Head, event: Event) -> Place {
  role: Role = match head {
    :standoff(circle) if circle.robots.has(event.robot) => :in_circle
    :stalled(robot) if robot == event.robot => :stalled
    else => :in_line
  }

  Place { jam: jam.id, role, after: event.time - jam.head_since }
}

// The waiting itself is in the ledger. A shift has millions of stalls, so they're only summed up.
pub type Causes {
  pub readonly standoffs: List<Standoff> = [],  // in the order that they ended
  pub readonly stalls: Map<Robot, Stalls> = Map(),
  pub readonly rescues: List<Rescue> = [],  // in the order that they happened
}

pub fn Causes.new() -> Causes { Causes {} }

// Stretches come in the order that they end, and those that outlast the log come last.
pub fn Causes.add_stretch(edit self, jam: JamId, stretch: Stretch, is_over: Bool) {
  match stretch.head {
    :standoff(_) => @standoffs.push(Standoff { jam, stretch, is_over })
    :stalled(robot) => @add_stall(robot, jam, stretch)
    :free(_) => {}
  }
}

// The earlier of two stalls wins a tie.
fn Causes.add_stall(edit self, robot: Robot, jam: JamId, stretch: Stretch) {
  edit stalls = @stalls.get_or_insert_by(robot, () => Stalls { count: 0, jam, longest: stretch })
  stalls.count += 1
  if stretch.lasted > stalls.longest.lasted { (stalls.jam, stalls.longest) = (jam, stretch) }
}

pub fn Causes.add_rescue(edit self, event: Event, place: Place?) {
  @rescues.push(Rescue { event, place })
}

// How a standoff ended, and what came after it.
pub data Aftermath {
  standoff: read Standoff,
  rescued: Robot?,   // the first robot of its circle that was rescued at the time that it ended
  again: Duration?,  // from its end until a robot of its circle is next in one
}

// By jam and time, the first robot that was rescued from that jam's circle.
fn Causes.first_rescued(self) -> Map<(JamId, Moment), Robot> {
  var first = Map<(JamId, Moment), Robot>()
  for rescue in @rescues {
    if rescue.place is some(place) and place.role is :in_circle {
      _ = first.get_or_insert((place.jam, rescue.event.time), rescue.event.robot)
    }
  }

  first
}

// There's one for each standoff, with the last to end first. A robot is in one circle at a time, so
// its next circle is the next in `standoffs` that has it.
pub fn Causes.aftermaths(self) -> List<Aftermath> {
  first_rescued = @first_rescued()
  var aftermaths = List<Aftermath>(), next_start = Map<Robot, Moment>()
  for standoff in reverse @standoffs {
    (start, end) = (standoff.stretch.start, standoff.stretch.end())
    rescued = if standoff.is_over { first_rescued.get((standoff.jam, end)) } else { none }
    next = standoff.circle().robots.filter_map(robot => next_start.put(robot, start)).min()
    aftermaths.push(Aftermath { standoff, rescued, again: next.map(time => time - end) })
  }

  aftermaths
}
