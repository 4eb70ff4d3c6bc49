// Replays a log one moment at a time, and follows its jams. Jams are only looked for once all of a
// moment's events are in, so a state that the floor passes through between them counts for nothing.
part proofs/past, proofs/replay, proofs/waiting

import ./causes { Causes, Standoff, cause_of, is_cause_of, place_in }
import ./changes { Change, are_numbered, compare, hands_on }
import ./effects { Effect, effective_events, repeat_of }
import ./events { Event, Robot, Square }
import ./floor { Fault, Floor, Wait, has_every_double_hold }
import ./groups {
  Group, Head, Link, ahead_of, are_adjacent, are_apart, circle_stays_in_head, find_groups,
  has_robot, is_among, is_complete, is_grouped, is_in_line, is_jam, is_lined_up, is_true_of,
  jam_is_closed,
}
import ./jams { Blockages, Jam }
import ./ledger { Cause, JamId, Ledger, Tab }
import ./meaning {
  holder_in, is_circle_in, is_relieved, up_to, waiting_count, waiting_micros, wanted_in,
}

pub type Replay {
  pub readonly floor: Floor,
  pub readonly current: Map<JamId, Group> = Map(),
  jam_of: Map<Link, JamId> = Map(),  // for each robot and wanted square in `current`
  jams: List<Jam> = [],
  blockages: Blockages = Map(),
  causes: Causes,
  handovers: Set<Int> = Set(),
  ledger: Ledger,
  pub readonly now: Moment,
  pub readonly log: ProofOnly<List<Event>> = proof_only([]),  // the events so far
}

// What one moment did: an effect for each of its lines, and a change for each jam that was grouped
// again. The effects are in the order of the events, and the changes in the order of their jams.
pub data Step { effects: List<Effect>, changes: List<Change> }

// A jam that wasn't grouped again has no change, and is as it was before the moment.
pub fn Step.change_to(self, jam: JamId) -> read Change? {
  change = try @changes.get(@changes.partition_point(change => Int(change.jam) < Int(jam)))
  if change.jam == jam { change } else { none }
}

// What a whole log comes to. The ledger has no open tabs. `handovers` has the lines of the double
// holds that every other robot ended at the same moment, which may only be lines out of order.
pub data Findings {
  jams: List<Jam>,
  causes: Causes,
  ledger: Ledger,
  faults: List<Fault>,
  handovers: Set<Int>,
}

// Splits events that are in order of time into the runs that share a time.
pub fn moments(events: [Event]) -> List<[Event]> {
  claim result.flat_map(run => run) == events
  claim every run in result {
    run.size > 0 and every event in run { event.time == run[0].time }
  }

  claim every i in 1..result.size { result[i - 1][0].time != result[i][0].time }

  events.chunks_by(event => event.time)
}

// What holds between one moment and the next.
pub spec fn Replay.is_sound(self) -> Bool {
  @floor.follows(@log)
    and are_jams(@floor, @current)
    and (every robot: Robot { @ledger.tabs.has(robot) == @floor.waits.has(robot) })
    and @ledger.tabs.size == @floor.waits.size
    and @ledger.total == waiting_micros(@log)
    and are_tabs_of(@ledger.tabs, @current)
    and @blames_its_heads()
    and is_index_of(@jam_of, @current)
    and @is_up_to_date()
    and @has_true_past()
    and @knows_its_jams()
}

// Whether what the head says was so in the log, after all of the events at that time.
pub spec fn was_true(log: [Event], head: Head, time: Moment) -> Bool {
  then = up_to(log, time)
  match head {
    :standoff(circle) => is_circle_in(then, circle.robots)
    :stalled(robot) => wanted_in(then, robot) is none
    :free(square) => holder_in(then, square) is none
  }
}

// Whether it was so at every time from `start` until just before `end`.
pub spec fn stayed_true(log: [Event], head: Head, start: Moment, end: Moment) -> Bool {
  every time: Moment {
    if start <= time < end { was_true(log, head, time) }
  }
}

// Whether the circle was whole as it closed and until its end, and at its end too if it isn't over.
pub spec fn stood_whole(log: [Event], standoff: Standoff) -> Bool {
  stretch = standoff.stretch
  end = stretch.start + stretch.lasted
  stretch.head is :standoff(_)
    and was_true(log, stretch.head, stretch.start)
    and stayed_true(log, stretch.head, stretch.start, end)
    and (standoff.is_over or was_true(log, stretch.head, end))
}

// Whether each group is a true head on this floor, and exactly the robots whose waits lead to it.
pub spec fn are_jams(floor: Floor, current: Map<JamId, Group>) -> Bool {
  every jam: JamId {
    if current.get(jam) is some(group) { is_jam(floor, group) }
  }
}

pub spec fn size_of(current: Map<JamId, Group>, jam: JamId) -> Int {
  current.get(jam)?.members.size else 0
}

// Whether each member's tab names its jam and its bottleneck, and nobody else has a tab. A robot
// has only one tab, so it's in only one jam.
spec fn are_tabs_of(tabs: Map<Robot, Tab>, current: Map<JamId, Group>) -> Bool {
  (every jam: JamId {
    if current.get(jam) is some(group) {
      every member in group.members {
        tabs.get(member.robot) is some(tab) and tab.jam == jam and tab.square == member.bottleneck
      }
    }
  })
    and every robot: Robot {
      if tabs.get(robot) is some(tab) {
        current.get(tab.jam) is some(group) and has_robot(group.members, robot)
      }
    }
}

// Whether each tab's cause is the head that its jam has now.
spec fn Replay.blames_its_heads(self) -> Bool {
  every robot: Robot {
    if @ledger.tabs.get(robot) is some(tab) {
      @current.get(tab.jam) is some(group)
        and @jams.get(Int(tab.jam)) is some(jam)
        and is_cause_of(tab.cause, tab.jam, group.head, jam.head_since)
    }
  }
}

pub fn Replay.new(start: Moment) -> Replay {
  claim result.is_sound() and result.log.is_empty()

  Replay { floor: Floor.new(), causes: Causes.new(), ledger: Ledger.new(start), now: start }
}

// The current jam that this robot or wanted square is in.
pub fn Replay.jam_with(self, link: Link) -> JamId? { @jam_of.get(link) }

// Applies all the events of one moment.
pub fn Replay.step(edit self, events: [Event]) -> Step {
  require not events.is_empty()
  proved require @is_sound() and (@log.is_empty() or events[0].time != @now)
  proved require every event in events { event.time == events[0].time }
  claim @is_sound() and @log == old @log + events and @now == events[0].time

  claim result.effects.map(effect => effect.event) == events
  claim every change in result.changes {
    if change.after is some(group) { is_jam(@floor, group) }
  }

  // Each jam is charged for the robots that were in it since the last moment, and for no others.
  claim every jam: JamId {
    @ledger.owed_by(jam) - (old @ledger).owed_by(jam)
      == size_of(old @current, jam) * (@now.micros() - (old @now).micros())
  }

  // So is each cause, for the robots that were behind it.
  claim every cause: Cause {
    @ledger.owed_for(cause) - (old @ledger).owed_for(cause)
      == (old @ledger).robots_behind(cause) * (@now.micros() - (old @now).micros())
  }

  prove every jam: JamId { @ledger.tab_count(jam) == size_of(@current, jam) } by {
    one_tab_each(@ledger, @current, jam)
  }

  proof waiting_grows(@log, events)
  @now = events[0].time
  @ledger.advance(@now)
  earlier_faults = @floor.faults.size
  effects = @move_floor(events)
  @note_handovers(earlier_faults)
  @note_rescues(events)
  proof the_past_stays_true(old self, self, events)

  effective = effective_events(@floor, effects)
  var touched = Map<JamId, Group>()
  robots = @take_touched(effective, edit touched)
  proof the_rest_still_stand(old self, self, effective, robots)
  proof the_rest_are_complete(@floor, @current, @ledger.tabs, robots)

  groups = find_groups(@floor, robots)
  spec found = groups
  proof jams_differ(@floor, found)
  changes = compare(touched, groups, @jams.size)
  proof are_ready(@floor, @ledger.tabs, found, changes)
  prove every group in found {
    has_stood(@log, @now, group.head, @now) and has_lasted(@log, @now, group.head, @now, @now)
  } by {
    head_is_true_now(self, group.head)
  }

  @record_all(changes)

  // The check below is a backstop, and no proof relies on it.
  prove @ledger.tabs.size == @floor.waits.size by {
    same_keys_same_size(@ledger.tabs, @floor.waits)
  }

  if @ledger.tabs.size != @floor.waits.size { panic("every waiting robot is in a jam") }
  Step { effects, changes }
}

fn Replay.move_floor(edit self, events: [Event]) -> List<Effect> {
  proved require @floor.follows(@log) and every event in events { event.time == @now }
  claim @log == old @log + events and @floor.follows(@log)
  claim result.map(effect => effect.event) == events
  claim changes_only(old @floor, @floor, effective_events(@floor, result))

  // A robot that's waiting both before and after is in the same wait, unless it was relieved.
  claim every robot: Robot {
    if (old @floor).waits.get(robot) is some(before) and @floor.waits.get(robot) is some(after) {
      after.line == before.line or is_relieved(old @log, events, robot)
    }
  }

  var effects = events.map(event => Effect(@floor, event))
  for at, event in events {
    invariant @log == old @log + events[..at] and @floor.follows(@log)
    invariant changes_only(old @floor, @floor, events[..at])
    invariant effects.size == events.size and every i, effect in effects {
      effect == Effect { ..Effect(old @floor, events[i]), repeat: effect.repeat }
    }

    invariant every robot: Robot {
      if (old @floor).waits.get(robot) is some(before) {
        @floor.open_wait(robot, @now) == before.line or is_relieved(old @log, events[..at], robot)
      }
    }

    effects[at].repeat = repeat_of(@floor, event)
    @floor.apply(event)
    @log = proof_only(@log + [event])
  }

  effects
}

// Looks at the faults of the moment that the floor has just been through.
fn Replay.note_handovers(edit self, earlier_faults: Int) {
  for fault in @floor.faults[earlier_faults..] {
    if fault.flaw is :held_twice(_)
        and not @floor.is_held_against(fault.square, fault.event.robot) {
      @handovers.add(fault.event.line)
    }
  }
}

// The jams are still as they stood before this moment, whatever its lines did to the floor.
fn Replay.note_rescues(edit self, events: [Event]) {
  claim has_same_heads(old @jams, @jams) and @causes.standoffs == old @causes.standoffs

  for event in events {
    if event.action is not :rescue(_) { continue }
    jam = @jam_of.get(:robot(event.robot))
    @causes.add_rescue(event, jam.map(id => place_in(@jams[Int(id)], @current[id].head, event)))
    if jam is some(id) { @jams[Int(id)].count_rescue() }
  }
}

// Moves the jams that these events could have changed into `touched`, and returns the robots that
// have to be grouped again. Leaving the other jams alone is what makes a long log quick.
fn Replay.take_touched(edit self, events: [Event], edit touched: Map<JamId, Group>) -> List<Robot> {
  proved require touched.is_empty() and @is_tidy()
  claim @is_tidy() and is_split(old @current, @current, touched)
  claim @ledger.owes_the_same(old @ledger)
  claim is_regrouping(old @current, @current, @floor, events)
  claim result.all_distinct(robot => robot)
  claim every robot: Robot {
    result.has(robot)
      == (@floor.waits.has(robot)
        and (names_robot(events, robot) or was_closed(old @ledger, @ledger, robot)))
  }

  var robots = events.map(event => event.robot)
  for at, event in events {
    invariant @is_tidy() and is_split(old @current, @current, touched)
    invariant @ledger.owes_the_same(old @ledger)
    invariant every robot: Robot {
      robots.has(robot) == (names_robot(events, robot) or was_closed(old @ledger, @ledger, robot))
    }

    invariant every jam: JamId {
      if @current.get(jam) is some(group) { not is_touched(group, events[..at]) }
    }

    @take_jam(:robot(event.robot), edit touched, edit robots)
    if event.action.square() is some(square) {
      @take_jam(:square(square), edit touched, edit robots)
    }
  }

  prove every robot: Robot {
    if is_stirred(old @current, events, robot) { robots.has(robot) }
  }

  // Those robots may now be behind other jams. No wait in such a jam has changed, so the search can
  // stop there.
  blockers = robots.filter_map(robot => @floor.blocker(robot))
  prove every robot: Robot {
    if is_stirred(old @current, events, robot) and @floor.blocker(robot) is some(blocker) {
      blockers.has(blocker)
    }
  }

  for at, blocker in blockers {
    invariant @is_tidy() and is_split(old @current, @current, touched)
    invariant @ledger.owes_the_same(old @ledger)
    invariant every robot: Robot {
      robots.has(robot) == (names_robot(events, robot) or was_closed(old @ledger, @ledger, robot))
    }

    invariant every jam: JamId {
      if @current.get(jam) is some(group) {
        not is_touched(group, events)
          and every done in blockers[..at] { not group.has(:robot(done)) }
      }
    }

    @take_jam(:robot(blocker), edit touched, edit robots)
  }

  robots.retain(robot => @floor.waits.has(robot))
  robots.sort_by(robot => Int(robot))
  robots.dedup()
  robots
}

// If the link is in a current jam, moves that jam to `touched`, and adds its members to `robots`.
fn Replay.take_jam(
  edit self,
  link: Link,
  edit touched: Map<JamId, Group>,
  edit robots: List<Robot>,
) {
  proved require @is_tidy()
  claim @is_tidy()
  claim @ledger.owes_the_same(old @ledger)
  claim every jam: JamId {
    if (old @current).get(jam) is some(group) and group.has(link) {
      not @current.has(jam) and touched.get(jam) == group
    } else {
      @current.get(jam) == (old @current).get(jam) and touched.get(jam) == (old touched).get(jam)
    }
  }

  claim every robot: Robot {
    (not @ledger.tabs.has(robot) or (old @ledger).tabs.has(robot))
      and robots.has(robot) == ((old robots).has(robot) or was_closed(old @ledger, @ledger, robot))
  }

  jam = @jam_of.get(link) else return
  group = @current.swap_remove(jam) else panic("only current jams have links")
  links = group.links()
  for at, each_link in links {
    invariant every other: Link {
      @jam_of.get(other) == if links[..at].has(other) { none } else { (old @jam_of).get(other) }
    }

    @jam_of.swap_remove(each_link)
  }

  for at, member in group.members {
    invariant @ledger.owes_the_same(old @ledger)
    invariant every robot: Robot {
      @ledger.tabs.get(robot)
          == (if has_robot(group.members[..at], robot) {
            none
          } else {
            (old @ledger).tabs.get(robot)
          })
        and robots.has(robot) == ((old robots).has(robot) or has_robot(group.members[..at], robot))
    }

    @ledger.close(member.robot)
    robots.push(member.robot)
  }

  touched[jam] = group
}

fn Replay.record_all(edit self, changes: [Change]) {
  proved require @is_tidy() and are_jams(@floor, @current) and are_numbered(changes, @jams.size)
  proved require @knows_its_jams()

  proved require every change in changes { not @current.has(change.jam) }
  proved require can_be_added(@floor, @ledger.tabs, changes)
  proved require @has_true_past() and every change in changes { @is_true_change(change) }
  claim @has_true_past()
  claim @ledger.owes_the_same(old @ledger)
  claim @is_tidy() and are_jams(@floor, @current)
  claim @knows_its_jams()

  claim every robot: Robot {
    @ledger.tabs.has(robot) == ((old @ledger).tabs.has(robot) or is_in_any(changes, robot))
  }

  for at, change in changes {
    invariant every i in at..changes.size { @is_true_change(changes[i]) }
    invariant @jams.size
      == if at == 0 { old @jams.size } else { max(old @jams.size, Int(changes[at - 1].jam) + 1) }

    invariant every i in at..changes.size { not @current.has(changes[i].jam) }
    invariant every robot: Robot {
      @ledger.tabs.has(robot) == ((old @ledger).tabs.has(robot) or is_in_any(changes[..at], robot))
    }

    @record(change)
  }
}

fn Replay.record(edit self, change: Change) {
  proved require @is_tidy() and are_jams(@floor, @current) and not @current.has(change.jam)
  proved require if change.after is some(group) { is_new_jam(@floor, @ledger.tabs, group) }
  proved require @has_true_past() and @is_true_change(change)
  proved require change.before is not none or Int(change.jam) == @jams.size
  claim @has_true_past()
  claim @ledger.owes_the_same(old @ledger)
  claim every i in 0..old @jams.size { i == Int(change.jam) or @jams[i] == (old @jams)[i] }
  claim @is_tidy() and @current.get(change.jam) == change.after
  claim every jam: JamId {
    jam == change.jam or @current.get(jam) == (old @current).get(jam)
  }

  claim @jams.size == old @jams.size + if change.before is none { 1 } else { 0 }
  claim every robot: Robot {
    @ledger.tabs.has(robot)
      == ((old @ledger).tabs.has(robot)
        or (change.after is some(group) and has_robot(group.members, robot)))
  }

  if change.before is none {
    @jams.push(Jam.new(change, @now))
  } else if @jams[Int(change.jam)].record(change, @now, edit @blockages) is some(stretch) {
    @causes.add_stretch(change.jam, stretch, is_over: true)
  }

  group = change.after else return
  proof has_no_indexed_link(@floor, @current, @ledger.tabs, @jam_of, group)
  links = group.links()
  for at, link in links {
    invariant every other: Link {
      @jam_of.get(other)
        == if links[..at].has(other) { some(change.jam) } else { (old @jam_of).get(other) }
    }

    @jam_of[link] = change.jam
  }

  cause = cause_of(change.jam, group.head, @jams[Int(change.jam)].head_since)
  for at, member in group.members {
    invariant @ledger.owes_the_same(old @ledger)
    invariant every robot: Robot {
      has_robot(group.members[..at], robot)
        or @ledger.tabs.get(robot) == (old @ledger).tabs.get(robot)
    }

    invariant every done in group.members[..at] {
      @ledger.tabs.get(done.robot) is some(tab)
        and tab.jam == change.jam
        and tab.square == done.bottleneck
        and tab.cause == cause
    }

    @ledger.open(member.robot, change.jam, member.bottleneck, cause)
  }

  @current[change.jam] = group
}

// Jams that are still there are measured up to the last moment.
pub fn Replay.finish(take self) -> Findings {
  proved require @is_sound()
  claim result.faults == (old self).floor.faults
  claim result.ledger.total == (old self).ledger.total
  claim result.ledger.by_jam.values().sum() == result.ledger.total
  claim result.ledger.by_square.values().sum() == result.ledger.total
  claim every jam: JamId {
    result.ledger.charged_to(jam) == (old self).ledger.owed_by(jam)
  }

  claim result.ledger.by_cause.values().sum() == result.ledger.total
  claim every cause: Cause {
    result.ledger.put_down_to(cause) == (old self).ledger.owed_for(cause)
  }

  claim every jam in result.jams {
    was_true((old self).log, jam.listed_under.head, jam.listed_under.start)
  }

  claim every standoff in result.causes.standoffs { stood_whole((old self).log, standoff) }

  for jam, group in @current {
    invariant every standoff in @causes.standoffs { has_stood_whole(@log, @now, standoff) }
    invariant @ledger.owes_the_same((old self).ledger)
    invariant @jams.size == (old self).jams.size
    invariant every each_jam in @jams {
      has_stood(@log, @now, each_jam.listed_under.head, each_jam.listed_under.start)
    }

    invariant every i in 0..@jams.size { not _rest.has(JamId(i)) or @jams[i] == (old self).jams[i] }

    invariant every robot: Robot {
      if @ledger.tabs.has(robot) {
        (old self).ledger.tabs.get(robot) is some(tab) and _rest.has(tab.jam)
      }
    }

    proof head_is_true_now(self, group.head)
    stretch = @jams[Int(jam)].end_stretch(group, @now, edit @blockages)
    @causes.add_stretch(jam, stretch, is_over: false)
    spec tabs = @ledger.tabs
    for at, member in group.members {
      invariant every robot: Robot {
        @ledger.tabs.has(robot) == (tabs.has(robot) and not has_robot(group.members[..at], robot))
      }

      invariant @ledger.owes_the_same((old self).ledger)

      @ledger.close(member.robot)
    }
  }

  // The check below is a backstop, and no proof relies on it.
  prove @ledger.tabs.is_empty()
  if not @ledger.tabs.is_empty() { panic("every tab belongs to a current jam") }
  Findings {
    jams: take @jams,
    causes: take @causes,
    ledger: take @ledger,
    faults: @floor.faults,
    handovers: take @handovers,
  }
}

pub fn ignore_moment(_replay: Replay, _step: Step) {}

// Replays all the events, and shows `watch` the replay after each moment, and what that moment did.
pub fn replay_all<E>(events: [Event], watch: fn(Replay, Step) fails E = ignore_moment) -> Findings {
  // The jams' waiting adds up to all the waiting that there was, and so do the squares' and
  // the causes'.
  claim if succeeds { result.ledger.by_jam.values().sum() == result.ledger.total }
  claim if succeeds {
    result.ledger.by_square.values().sum() == result.ledger.total
  }

  claim if succeeds { result.ledger.by_cause.values().sum() == result.ledger.total }

  // That total is the log's own.
  claim if succeeds { result.ledger.total == waiting_micros(events) }

  // Each time that the log puts two robots on one square, that's among the faults.
  claim if succeeds { has_every_double_hold(result.faults, events) }

  // All the waits in a standoff's circle existed together, at the time when it's said to begin.
  claim if succeeds {
    every jam in result.jams {
      was_true(events, jam.listed_under.head, jam.listed_under.start)
    }
  }

  // Each circle in the list of standoffs stood whole for all of the time that's given for it.
  claim if succeeds {
    every standoff in result.causes.standoffs { stood_whole(events, standoff) }
  }

  var replay = Replay.new(events.first()?.time else Moment.epoch())
  runs = moments(events)
  for at, moment in runs {
    invariant replay.is_sound() and replay.log == runs[..at].flat_map(run => run)
    invariant at == 0 or replay.now == runs[at - 1][0].time

    step = replay.step(moment)
    watch(replay, step)
  }

  replay.finish()
}
