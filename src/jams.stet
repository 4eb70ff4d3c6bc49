// The few facts that are kept about every jam. A shift can have millions of brief ones, so a jam's
// full history is only put together when it's asked for.
import ./changes { Change, main_partner }
import ./events { Square }
import ./groups { Group, Head }
import ./ledger { JamId, Waiting }

pub type Ending = released | joined(JamId) | unfinished

// An unbroken time for which a jam had one head. `square` is a bottleneck at that head.
pub data Stretch { head: Head, square: Square, start: Moment, lasted: Duration }

pub fn Stretch.end(self) -> Moment { @start + @lasted }

pub type Jam {
  pub readonly id: JamId,
  pub readonly start: Moment,
  pub readonly end: Moment,
  pub readonly ending: Ending = :unfinished,
  pub readonly rescues: Int = 0,
  pub readonly peak: Int,              // the most robots that waited at once
  pub readonly peak_time: Moment,      // when that was first reached
  pub readonly listed_under: Stretch,  // the one that gives its table, head and square
  pub readonly head_since: Moment,     // when its current stretch began
}

// For each jam that's now behind a stalled robot, its waiting at each of that robot's squares since
// it got that head. It's kept apart so that jams that are over take no room for it.
pub type Blockages = Map<JamId, Map<Square, Waiting>>

fn worst_square(blocked: Map<Square, Waiting>) -> Square {
  // No square had more waiting, and none with a lower x, or the same x and a lower y, had as much.
  claim blocked.get(result) is some(most) and every square, waiting in blocked {
    waiting < most or (waiting == most and (result.x, result.y) <= (square.x, square.y))
  }

  worst = blocked.entry_list().min_by(entry => (-entry.value, entry.key.x, entry.key.y))
  worst?.key else panic("someone is behind the stalled robot")
}

fn stretch_of(group: Group, blocked: Map<Square, Waiting>, start: Moment, end: Moment) -> Stretch {
  // A standoff is never placed at a square that its circle doesn't want.
  claim if result.head is :standoff(circle) {
    any member in group.members {
      circle.robots.has(member.robot) and member.wait.square == result.square
    }
  }

  square = if group.head is :stalled(_) { worst_square(blocked) } else { group.square() }
  Stretch { head: group.head, square, start, lasted: end - start }
}

// A jam is listed under its longest standoff or, if it had none, under the head that it had
// longest.
fn Stretch.explains_more_than(self, other: Stretch) -> Bool {
  claim if @head is :standoff(_) and other.head is not :standoff(_) { result }
  claim if @head is not :standoff(_) and other.head is :standoff(_) { not result }

  // Between two of a kind, a tie leaves the jam with the earlier one, which is `other`.
  claim if (@head is :standoff(_)) == (other.head is :standoff(_)) {
    result == (@lasted > other.lasted)
  }

  (@head is :standoff(_), @lasted) > (other.head is :standoff(_), other.lasted)
}

pub fn Jam.new(change: Change, time: Moment) -> Jam {
  claim result.listed_under.head == change.after?.head
    and result.listed_under.start == time
    and result.head_since == time

  group = change.after else panic("a new jam has robots")
  blocked = Map.of(group.members, member => (member.bottleneck, Waiting(0)))
  Jam {
    id: change.jam,
    start: time,
    end: time,
    peak: group.members.size,
    peak_time: time,
    listed_under: stretch_of(group, blocked, time, time),
    head_since: time,
  }
}

// Brings the jam up to `time`. It has been this group since it last changed.
fn Jam.advance(edit self, group: Group, time: Moment, edit blockages: Blockages) {
  if group.head is :stalled(_) {
    edit blocked = blockages.get_or_insert(@id, Map())
    for member in group.members {
      blocked.get_or_insert(member.bottleneck, 0) += (time - @end).micros()
    }
  }

  @end = time
}

// Brings the jam up to `time`, at which it stops having this group's head or the log ends.
pub fn Jam.end_stretch(
  edit self,
  group: Group,
  time: Moment,
  edit blockages: Blockages,
) -> Stretch {
  claim @head_since == time
  claim result.head == group.head
    and result.start == old @head_since
    and result.lasted == time - result.start
  claim @listed_under == old @listed_under
    or (@listed_under.head == group.head and @listed_under.start == old @head_since)

  // A jam that ever had a circle is listed under one.
  claim if group.head is :standoff(_) or (old @listed_under).head is :standoff(_) {
    @listed_under.head is :standoff(_)
  }

  @advance(group, time, edit blockages)
  stretch = stretch_of(group, blockages.swap_remove(@id) else Map(), @head_since, time)
  if stretch.explains_more_than(@listed_under) { @listed_under = stretch }
  @head_since = time
  stretch
}

// Returns the stretch that the change ends, if it ends one.
pub fn Jam.record(edit self, change: Change, time: Moment, edit blockages: Blockages) -> Stretch? {
  claim @head_since
    == if change.after?.head == change.before?.head { old @head_since } else { time }
  claim @listed_under == old @listed_under
    or (@listed_under.head == change.before?.head and @listed_under.start == old @head_since)
  claim (result is none) == (change.after?.head == change.before?.head)
  claim if result is some(stretch) {
    stretch.head == change.before?.head
      and stretch.start == old @head_since
      and stretch.lasted == time - stretch.start
  }

  before = change.before else panic("only a new jam has no past")
  if change.after is some(after) {
    if after.members.size > @peak { (@peak, @peak_time) = (after.members.size, time) }
    if after.head == before.head {
      @advance(before, time, edit blockages)
      return none
    }
  } else {
    @ending = if main_partner(change.departures) is some(jam) { :joined(jam) } else { :released }
  }

  @end_stretch(before, time, edit blockages)
}

pub fn Jam.lasted(self) -> Duration { @end - @start }

pub fn Jam.count_rescue(edit self) { @rescues += 1 }
