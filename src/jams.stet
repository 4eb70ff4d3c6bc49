// The few facts that are kept about every jam. A shift can have millions of brief ones, so a jam's
// full history is only put together when it's asked for.
import ./changes { Change, main_partner }
import ./events { Square }
import ./groups { Group, Head }
import ./ledger { JamId }
import ./wording { jam_number }

pub type Ending = released | joined(JamId) | unfinished

// A stretch of time for which a jam had one head. `square` is a bottleneck at that head.
pub data Spell { head: Head, square: Square, start: Moment, lasted: Duration }

pub type Jam {
  pub readonly id: JamId,
  pub readonly start: Moment,
  pub readonly end: Moment,
  pub readonly ending: Ending = :unfinished,
  pub readonly rescues: Int = 0,
  pub readonly peak: Int,          // the most robots that waited at once
  pub readonly peak_time: Moment,  // when that was first reached
  pub readonly cause: Spell,
  pub readonly head_since: Moment,
}

fn spell_of(group: Group, start: Moment, end: Moment) -> Spell {
  // A standoff is never placed at a square that its circle doesn't want.
  claim if result.head is :standoff(circle) {
    any member in group.members {
      circle.robots.has(member.robot) and member.wait.square == result.square
    }
  }

  Spell { head: group.head, square: group.square(), start, lasted: end - start }
}

// A jam is put down to its longest standoff or, if it had none, to the head that it had longest.
fn Spell.explains_more_than(self, other: Spell) -> Bool {
  claim if @head is :standoff(_) and other.head is not :standoff(_) { result }
  claim if @head is not :standoff(_) and other.head is :standoff(_) { not result }

  // Between two of a kind, a tie leaves the jam with the earlier one, which is `other`.
  claim if (@head is :standoff(_)) == (other.head is :standoff(_)) {
    result == (@lasted > other.lasted)
  }

  (@head is :standoff(_), @lasted) > (other.head is :standoff(_), other.lasted)
}

pub fn Jam.new(change: Change, time: Moment) -> Jam {
  claim result.cause.head == change.after?.head
    and result.cause.start == time
    and result.head_since == time

  group = change.after else panic("a new jam has robots")
  Jam {
    id: change.jam,
    start: time,
    end: time,
    peak: group.members.size,
    peak_time: time,
    cause: spell_of(group, time, time),
    head_since: time,
  }
}

// Brings the jam up to `time`, at which it stops having this group's head or the log ends.
pub fn Jam.end_spell(edit self, group: Group, time: Moment) {
  claim @head_since == time
  claim @cause == old @cause or (@cause.head == group.head and @cause.start == old @head_since)

  // A jam that ever had a circle is put down to one.
  claim if group.head is :standoff(_) or (old @cause).head is :standoff(_) {
    @cause.head is :standoff(_)
  }

  spell = spell_of(group, @head_since, time)
  if spell.explains_more_than(@cause) { @cause = spell }
  @head_since = time
  @end = time
}

pub fn Jam.record(edit self, change: Change, time: Moment) {
  claim @head_since
    == if change.after?.head == change.before?.head { old @head_since } else { time }
  claim @cause == old @cause
    or (@cause.head == change.before?.head and @cause.start == old @head_since)

  before = change.before else panic("only a new jam has no past")
  if change.after is some(after) {
    if after.head != before.head { @end_spell(before, time) }
    if after.members.size > @peak { (@peak, @peak_time) = (after.members.size, time) }
  } else {
    @end_spell(before, time)
    @ending = if main_partner(change.departures) is some(jam) { :joined(jam) } else { :released }
  }
}

pub fn Jam.count_rescue(edit self) { @rescues += 1 }

pub fn Jam.outcome(self) -> Text {
  ending: Text = match @ending {
    :released => "released"
    :joined(other) => "joined jam {jam_number(other)}"
    :unfinished => "unreleased"
  }

  if @rescues == 0 { ending } else { "{ending} after {@rescues.with_noun("rescue")}" }
}
