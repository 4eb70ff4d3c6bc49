// Replays a log one moment at a time, and follows its jams. Jams are only looked for once all of a
// moment's events are in, so a state that the floor passes through between them counts for nothing.
import ./changes { Change, compare }
import ./events { Event, Robot }
import ./floor { Fault, Floor, has_every_double_hold }
import ./groups { Group, Link, find_groups }
import ./jams { Jam }
import ./ledger { JamId, Ledger }

pub type Replay {
  pub readonly floor: Floor,
  pub readonly current: Map<JamId, Group> = Map(),
  jam_of: Map<Link, JamId> = Map(),  // for each robot and wanted square in `current`
  jams: List<Jam> = [],
  handovers: Set<Int> = Set(),
  ledger: Ledger,
  now: Moment,
  pub readonly log: ProofOnly<List<Event>> = proof_only([]),  // the events so far
}

// What a whole log comes to. The ledger has no open tabs. `handovers` has the lines of the double
// holds that the earlier robot ended at the same moment, which may only be lines out of order.
pub data Findings { jams: List<Jam>, ledger: Ledger, faults: List<Fault>, handovers: Set<Int> }

// Splits events that are in order of time into the runs that share a time.
pub fn moments(events: [Event]) -> List<[Event]> {
  claim result.flat_map(run => run) == events

  events.chunks_by(event => event.time)
}

// What holds between one moment and the next.
pub spec fn Replay.is_sound(self) -> Bool { @floor.follows(@log) }

pub fn Replay.new(start: Moment) -> Replay {
  claim result.is_sound() and result.log.is_empty()

  Replay { floor: Floor.new(), ledger: Ledger.new(start), now: start }
}

// Applies all the events of one moment, and returns what became of the jams that they touched.
pub fn Replay.step(edit self, events: [Event]) -> List<Change> {
  require not events.is_empty()
  proved require @is_sound()
  claim @is_sound() and @log == old @log + events

  @now = events[0].time
  @ledger.advance(@now)
  @apply(events)

  var touched = Map<JamId, Group>()
  robots = @take_touched(events, edit touched)
  changes = compare(touched, find_groups(@floor, robots), @jams.size)
  for change in changes { @record(change) }

  // The ledger refuses a second tab for a robot, and this catches a robot that has none.
  if @ledger.tabs.size != @floor.waits.size { panic("every waiting robot is in a jam") }
  changes
}

fn Replay.apply(edit self, events: [Event]) {
  proved require @floor.follows(@log)
  claim @log == old @log + events and @floor.follows(@log)

  earlier_faults = @floor.faults.size
  for at, event in events {
    invariant @log == old @log + events[..at] and @floor.follows(@log)

    @floor.apply(event)
    @log = proof_only(@log + [event])
    if event.action is :rescue(_) and @jam_of.get(:robot(event.robot)) is some(jam) {
      @jams[Int(jam)].count_rescue()
    }
  }

  for fault in @floor.faults[earlier_faults..] {
    if fault.flaw is :held_twice(hold) and not @floor.is_held_by(fault.square, hold.robot) {
      @handovers.add(fault.event.line)
    }
  }
}

// Moves the jams that these events could have changed into `touched`, and returns the robots that
// have to be grouped again. Leaving the other jams alone is what makes a long log quick.
fn Replay.take_touched(edit self, events: [Event], edit touched: Map<JamId, Group>) -> List<Robot> {
  var robots = events.map(event => event.robot)
  for event in events {
    @take_jam(:robot(event.robot), edit touched, edit robots)
    if event.action.square() is some(square) {
      @take_jam(:square(square), edit touched, edit robots)
    }
  }

  // Those robots may now be behind other jams. No wait in such a jam has changed, so the search can
  // stop there.
  for blocker in robots.filter_map(robot => @floor.blocker(robot)) {
    @take_jam(:robot(blocker), edit touched, edit robots)
  }

  robots.retain(robot => @floor.waits.has(robot))
  robots.sort_by(robot => Int(robot))
  robots.dedup()
  robots
}

// If the link is in a current jam, moves that jam to `touched`, and adds its members to `robots`.
fn Replay.take_jam(
  edit self,
  link: Link,
  edit touched: Map<JamId, Group>,
  edit robots: List<Robot>,
) {
  jam = @jam_of.get(link) else return
  group = @current.swap_remove(jam) else panic("only current jams have links")
  for each_link in group.links() { @jam_of.swap_remove(each_link) }
  for member in group.members {
    @ledger.close(member.robot)
    robots.push(member.robot)
  }

  touched[jam] = group
}

fn Replay.record(edit self, change: Change) {
  if change.before is none {
    @jams.push(Jam.new(change, @now))
  } else {
    @jams[Int(change.jam)].record(change, @now)
  }

  group = change.after else return
  for link in group.links() { @jam_of[link] = change.jam }
  for member in group.members { @ledger.open(member.robot, change.jam, member.bottleneck) }
  @current[change.jam] = group
}

// Jams that are still there are measured up to the last moment.
pub fn Replay.finish(take self) -> Findings {
  claim result.faults == (old self).floor.faults

  for jam, group in @current {
    @jams[Int(jam)].end_spell(group, @now)
    for member in group.members { @ledger.close(member.robot) }
  }

  if not @ledger.tabs.is_empty() { panic("every tab belongs to a current jam") }
  Findings {
    jams: take @jams,
    ledger: take @ledger,
    faults: @floor.faults,
    handovers: take @handovers,
  }
}

// Replays all the events, and shows `watch` the floor, the events and the changes of each moment.
pub fn replay_all<E>(events: [Event], watch: fn(Floor, [Event], [Change]) fails E) -> Findings {
  // The jams' waiting adds up to all the waiting that there was, and so does the squares'.
  claim if succeeds { result.ledger.by_jam.values().sum() == result.ledger.total }
  claim if succeeds {
    result.ledger.by_square.values().sum() == result.ledger.total
  }

  // Each time that the log puts two robots on one square, that's among the faults.
  claim if succeeds { has_every_double_hold(result.faults, events) }

  var replay = Replay.new(events.first()?.time else Moment.epoch())
  runs = moments(events)
  for at, moment in runs {
    invariant replay.is_sound() and replay.log == runs[..at].flat_map(run => run)

    changes = replay.step(moment)
    watch(replay.floor, moment, changes)
  }

  replay.finish()
}
