// Works out which jam is which from one moment to the next, as jams grow, join and break apart.
import ./events { Robot }
import ./groups { Group }
import ./ledger { JamId }

// A robot came into a jam or left it. `other` is the jam that it came from or went to, and is none
// if its wait began or ended.
pub data Move { robot: Robot, other: JamId? }

// What became of one jam at one moment. A new jam has no `before`, and one that ended no `after`.
pub data Change {
  jam: JamId,
  before: Group?,
  after: Group?,
  arrivals: List<Move>,
  departures: List<Move>,
}

// The jam that each wait is in. Waits go by their lines, so a robot that gets its square and asks
// for the next at the same moment doesn't carry its jam along.
fn jams_by_wait(jams: Map<JamId, Group>) -> Map<Int, JamId> {
  var by_wait = Map<Int, JamId>()
  for jam, group in jams {
    for member in group.members { by_wait[member.wait.line] = jam }
  }

  by_wait
}

// A jam that shares waits with one of the new groups, and so might go on as that group.
data Candidate { jam: JamId, group: Int, shared_waits: Int, has_same_head: Bool }

fn find_candidates(before: Map<JamId, Group>, groups: [Group]) -> List<Candidate> {
  was_in = jams_by_wait(before)
  var candidates = List<Candidate>()
  for position, group in groups {
    var shared = Map<JamId, Int>()
    for member in group.members { shared.increment(was_in.get(member.wait.line) else continue) }
    for jam, shared_waits in shared {
      has_same_head = before[jam].head == group.head
      candidates.push(Candidate { jam, group: position, shared_waits, has_same_head })
    }
  }

  candidates
}

// Gives each group its jam. A jam's number stays with its head if it can, or else with most of its
// robots, and the older jam wins a tie. The groups that are left are new jams.
fn number_groups(
  before: Map<JamId, Group>,
  take groups: List<Group>,
  jam_count: Int,
) -> Map<JamId, Group> {
  var candidates = find_candidates(before, groups)
  candidates.sort_by(pair => (not pair.has_same_head, -pair.shared_waits, Int(pair.jam)))

  var inherited = Map<Int, JamId>(), taken = Set<JamId>()
  for pair in candidates {
    if not inherited.has(pair.group) and taken.add(pair.jam) { inherited[pair.group] = pair.jam }
  }

  var after = Map<JamId, Group>(), next_new = jam_count
  for position, group in take groups {
    if inherited.get(position) is some(jam) {
      after[jam] = group
    } else {
      after[JamId(next_new)] = group
      next_new += 1
    }
  }

  after
}

// The group's members that aren't in `jam` at the other moment, which `jams_then` describes.
fn moves(jam: JamId, group: Group, jams_then: Map<Int, JamId>) -> List<Move> {
  group.members.filter_map(member => {
    other = jams_then.get(member.wait.line)
    if other == jam { none } else { Move { robot: member.robot, other } }
  })
}

// Compares some jams with the groups that their robots, and any newcomers, now form. New jams are
// numbered from `jam_count`, and the changes are in order of their jams.
pub fn compare(
  take before: Map<JamId, Group>,
  take groups: List<Group>,
  jam_count: Int,
) -> List<Change> {
  var after = number_groups(before, groups, jam_count)
  was_in = jams_by_wait(before)
  is_in = jams_by_wait(after)

  var jams = before.keys() + after.keys()
  jams.sort_by(jam => Int(jam))
  jams.dedup()

  var changes = List<Change>()
  for jam in jams {
    arrivals = after.get(jam).map(group => moves(jam, group, was_in)) else []
    departures = before.get(jam).map(group => moves(jam, group, is_in)) else []
    changes.push(Change {
      jam,
      before: before.swap_remove(jam),
      after: after.swap_remove(jam),
      arrivals,
      departures,
    })
  }

  changes
}

// The other jam that most of these robots came from or went to, if any did.
pub fn main_partner(moved: [Move]) -> JamId? {
  var counts = Map<JamId, Int>()
  for move in moved { counts.increment(move.other else continue) }
  counts.entry_list().min_by(entry => (-entry.value, Int(entry.key)))?.key
}
