// Works out which jam is which from one moment to the next, as jams grow, join and break apart.
import ./events { Robot }
import ./groups { Group }
import ./ledger { JamId }

// A robot came into a jam or left it. `other` is the jam that it came from or went to, and is none
// if its wait began or ended.
pub data Move { robot: Robot, other: JamId? }

// What became of one jam at one moment. A new jam has no `before`, and one that ended no `after`.
pub data Change {
  jam: JamId,
  before: Group?,
  after: Group?,
  arrivals: List<Move>,
  departures: List<Move>,
}

// The jam that each wait is in. Waits go by their lines, so a robot that gets its square and asks
// for the next at the same moment doesn't carry its jam along.
fn jams_by_wait(jams: Map<JamId, Group>) -> Map<Int, JamId> {
  var by_wait = Map<Int, JamId>()
  for jam, group in jams {
    for member in group.members { by_wait[member.wait.line] = jam }
  }

  by_wait
}

// A jam that shares waits with one of the new groups, and so might go on as that group.
data Candidate { jam: JamId, group: Int, shared_waits: Int, has_same_head: Bool }

fn find_candidates(before: Map<JamId, Group>, groups: [Group]) -> List<Candidate> {
  claim every pair in result { before.has(pair.jam) }

  was_in = jams_by_wait(before)
  var candidates = List<Candidate>()
  for position, group in groups {
    var shared = Map<JamId, Int>()
    for member in group.members { shared.increment(was_in.get(member.wait.line) else continue) }
    for jam, shared_waits in shared {
      has_same_head = before[jam].head == group.head
      candidates.push(Candidate { jam, group: position, shared_waits, has_same_head })
    }
  }

  candidates
}

// Whether the jam is one of those before, or the next new one after another in `after`.
spec fn is_old_or_next(
  before: Map<JamId, Group>,
  after: Map<JamId, Group>,
  jam_count: Int,
  jam: JamId,
) -> Bool {
  before.has(jam)
    or Int(jam) == jam_count
    or (Int(jam) > jam_count and after.has(JamId(Int(jam) - 1)))
}

// Gives each group its jam. A jam's number stays with its head if it can, or else with most of its
// robots, and the older jam wins a tie. The groups that are left are new jams.
fn number_groups(
  before: Map<JamId, Group>,
  take groups: List<Group>,
  jam_count: Int,
) -> Map<JamId, Group> {
  proved require every jam, _ in before { Int(jam) < jam_count }
  claim result.values() == old groups
  claim every jam, _ in result { is_old_or_next(before, result, jam_count, jam) }

  var candidates = find_candidates(before, groups)
  candidates.sort_by(pair => (not pair.has_same_head, -pair.shared_waits, Int(pair.jam)))

  var inherited = Map<Int, JamId>(), taken = Set<JamId>()
  for pair in candidates {
    invariant every _, jam in inherited { taken.has(jam) and before.has(jam) }
    invariant every one, jam in inherited {
      every other, other_jam in inherited { one == other or jam != other_jam }
    }

    if not inherited.has(pair.group) and taken.add(pair.jam) { inherited[pair.group] = pair.jam }
  }

  var after = Map<JamId, Group>(), next_new = jam_count
  for position, group in take groups {
    invariant next_new == jam_count or (next_new > jam_count and after.has(JamId(next_new - 1)))
    invariant every jam, _ in after {
      Int(jam) < next_new and is_old_or_next(before, after, jam_count, jam)
    }

    invariant every later, jam in inherited { later < position or not after.has(jam) }

    if inherited.get(position) is some(jam) {
      after[jam] = group
    } else {
      after[JamId(next_new)] = group
      next_new += 1
    }
  }

  after
}

// The group's members that aren't in `jam` at the other moment, which `jams_then` describes.
fn moves(jam: JamId, group: Group, jams_then: Map<Int, JamId>) -> List<Move> {
  group.members.filter_map(member => {
    other = jams_then.get(member.wait.line)
    if other == jam { none } else { Move { robot: member.robot, other } }
  })
}

// Whether the changes are in order of their jams, and the new jams are numbered on from
// `jam_count`.
pub spec fn are_numbered(changes: [Change], jam_count: Int) -> Bool {
  (every i in 0..changes.size {
    every j in 0..i { Int(changes[j].jam) < Int(changes[i].jam) }
  })
    and every i, change in changes {
      (change.before is none) == (Int(change.jam) >= jam_count)
        and (Int(change.jam) <= jam_count
          or (i > 0 and Int(changes[i - 1].jam) == Int(change.jam) - 1))
    }
}

// Whether each of the groups goes on as one jam, and no jam goes on as anything else.
pub spec fn hands_on(changes: [Change], groups: [Group]) -> Bool {
  (every group in groups {
    any change in changes { change.after == group }
  })
    and (every change in changes {
      if change.after is some(group) { groups.has(group) }
    })
    and every i in 0..changes.size {
      every j in 0..i {
        changes[i].after is none or changes[i].after != changes[j].after
      }
    }
}

// Compares some jams with the groups that their robots, and any newcomers, now form. New jams are
// numbered from `jam_count`, and the changes are in order of their jams.
pub fn compare(
  take before: Map<JamId, Group>,
  take groups: List<Group>,
  jam_count: Int,
) -> List<Change> {
  proved require every jam, _ in before { Int(jam) < jam_count }
  claim are_numbered(result, jam_count)
  claim every change in result { change.before == (old before).get(change.jam) }
  claim every jam, _ in old before {
    any change in result { change.jam == jam }
  }

  claim if (old groups).all_distinct(group => group) { hands_on(result, old groups) }

  var after = number_groups(before, groups, jam_count)
  spec numbered = after
  was_in = jams_by_wait(before)
  is_in = jams_by_wait(after)

  var jams = before.keys() + after.keys()
  jams.sort_by(jam => Int(jam))
  jams.dedup()

  var changes = List<Change>()
  prove every jam: JamId { jams.has(jam) == (before.has(jam) or after.has(jam)) }
  prove every i in 0..jams.size {
    every j in 0..i { Int(jams[j]) < Int(jams[i]) }
  }

  prove every i, jam in jams {
    Int(jam) <= jam_count or (i > 0 and Int(jams[i - 1]) == Int(jam) - 1)
  } by {
    prove Int(jam) <= jam_count or jams.has(JamId(Int(jam) - 1))
  }

  for at, jam in jams {
    invariant changes.size == at and every i, change in changes {
      change.jam == jams[i]
        and change.before == (old before).get(jams[i])
        and change.after == numbered.get(jams[i])
    }

    invariant every i in at..jams.size {
      before.get(jams[i]) == (old before).get(jams[i])
        and after.get(jams[i]) == numbered.get(jams[i])
    }

    arrivals = after.get(jam).map(group => moves(jam, group, was_in)) else []
    departures = before.get(jam).map(group => moves(jam, group, is_in)) else []
    changes.push(Change {
      jam,
      before: before.swap_remove(jam),
      after: after.swap_remove(jam),
      arrivals,
      departures,
    })
  }

  changes
}

spec fn share(moved: [Move], jam: JamId) -> Int { moved.count(move => move.other == jam) }

// The other jam that most of these robots went to, if any did.
pub fn main_partner(moved: [Move]) -> JamId? {
  claim (result is none) == every move in moved { move.other is none }

  // No jam got more of them, and no older jam got as many.
  claim if result is some(partner) {
    every jam: JamId {
      share(moved, jam) < share(moved, partner)
        or (share(moved, jam) == share(moved, partner) and Int(jam) >= Int(partner))
    }
  }

  var counts = Map<JamId, Int>()
  for at, move in moved {
    invariant every jam: JamId {
      (counts.get(jam) else 0) == share(moved[..at], jam) and counts.get(jam) != 0
    }

    invariant counts.is_empty() == every done in moved[..at] { done.other is none }

    counts.increment(move.other else continue)
  }

  counts.entry_list().min_by(entry => (-entry.value, Int(entry.key)))?.key
}
