// What caused the waiting. It goes by stretches, in each of which one jam has one head.
import ./events { Robot }
import ./groups { Head }
import ./jams { Spell }
import ./ledger { Cause, JamId }

// The cause of the waiting in a jam that has had this head since that time.
pub fn cause_of(jam: JamId, head: Head, since: Moment) -> Cause {
  match head {
    :standoff(_) => :circle(jam, since)
    :stalled(robot) => :stalled(robot)
    :free(_) => :free
  }
}

// How many stretches a robot was the stalled head of, and the longest of them, with its jam.
pub data Stalls { count: Int, jam: JamId, longest: Spell }

// The waiting itself is in the ledger. A shift has millions of stalls, so they're only summed up.
pub type Causes { pub readonly stalls: Map<Robot, Stalls> = Map() }

pub fn Causes.new() -> Causes { Causes {} }

// Stretches come in the order that they end, so the earlier of a robot's stalls wins a tie.
pub fn Causes.add_stretch(edit self, jam: JamId, spell: Spell) {
  :stalled(robot) = spell.head else return
  edit stalls = @stalls.get_or_insert_by(robot, () => Stalls { count: 0, jam, longest: spell })
  stalls.count += 1
  if spell.lasted > stalls.longest.lasted { (stalls.jam, stalls.longest) = (jam, spell) }
}
