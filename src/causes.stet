// What caused the waiting. It goes by stretches, in each of which one jam has one head.
import ./events { Event, Robot }
import ./groups { Head }
import ./jams { Jam, Spell }
import ./ledger { Cause, JamId }

// The cause of the waiting in a jam that has had this head since that time.
pub fn cause_of(jam: JamId, head: Head, since: Moment) -> Cause {
  match head {
    :standoff(_) => :circle(jam, since)
    :stalled(robot) => :stalled(robot)
    :free(_) => :free
  }
}

// How many stretches a robot was the stalled head of, and the longest of them, with its jam.
pub data Stalls { count: Int, jam: JamId, longest: Spell }

pub type Role = in_circle | stalled | in_line

// Where a robot was in a jam, and how long that jam's stretch had lasted.
pub data Place { jam: JamId, role: Role, after: Duration }

// `place` is as it was before any line of the rescue's time, and is none for a robot in no jam.
pub data Rescue { event: Event, place: Place? }

// The place of the event's robot, which is in this jam or is stalled at its head.
pub fn place_in(jam: Jam, head: Head, event: Event) -> Place {
  role: Role = match head {
    :standoff(circle) if circle.robots.has(event.robot) => :in_circle
    :stalled(robot) if robot == event.robot => :stalled
    else => :in_line
  }

  Place { jam: jam.id, role, after: event.time - jam.head_since }
}

// The waiting itself is in the ledger. A shift has millions of stalls, so they're only summed up.
pub type Causes {
  pub readonly stalls: Map<Robot, Stalls> = Map(),
  pub readonly rescues: List<Rescue> = [],  // in the order that they happened
}

pub fn Causes.new() -> Causes { Causes {} }

// Stretches come in the order that they end, so the earlier of a robot's stalls wins a tie.
pub fn Causes.add_stretch(edit self, jam: JamId, spell: Spell) {
  :stalled(robot) = spell.head else return
  edit stalls = @stalls.get_or_insert_by(robot, () => Stalls { count: 0, jam, longest: spell })
  stalls.count += 1
  if spell.lasted > stalls.longest.lasted { (stalls.jam, stalls.longest) = (jam, spell) }
}

pub fn Causes.add_rescue(edit self, event: Event, place: Place?) {
  @rescues.push(Rescue { event, place })
}
