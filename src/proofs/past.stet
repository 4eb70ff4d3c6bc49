// The reasons why what's recorded of a jam stays true of the log as the log grows.
part of replay

spec fn Replay.is_up_to_date(self) -> Bool {
  @ledger.now_micros == @now.micros()
    and (if @log.last() is some(event) {
      event.time == @now
    } else {
      @jams.is_empty() and @current.is_empty()
    })
    and every event in @log { event.time <= @now }
}

spec fn has_stood(log: [Event], now: Moment, head: Head, since: Moment) -> Bool {
  opaque
  since <= now and was_true(log, head, since)
}

spec fn Replay.has_had(self, jam: JamId, group: Group) -> Bool {
  @jams.get(Int(jam)) is some(facts) and has_stood(@log, @now, group.head, facts.head_since)
}

// Whether each jam's cause, and each current jam's head, were true when they're said to begin.
spec fn Replay.has_true_past(self) -> Bool {
  (every jam in @jams { has_stood(@log, @now, jam.cause.head, jam.cause.start) })
    and every jam: JamId {
      if @current.get(jam) is some(group) { @has_had(jam, group) }
    }
}

spec fn Replay.is_true_change(self, change: Change) -> Bool {
  (if change.before is some(group) { @has_had(change.jam, group) })
    and if change.after is some(group) { has_stood(@log, @now, group.head, @now) }
}

spec fn has_same_heads(before: [Jam], after: [Jam]) -> Bool {
  before.size == after.size and every i in 0..before.size {
    after[i].cause == before[i].cause and after[i].head_since == before[i].head_since
  }
}

proof fn the_past_stays_true(before: Replay, after: Replay, events: [Event]) {
  require before.has_true_past(),
    has_same_heads(before.jams, after.jams),
    identical(before.current, after.current)
  require after.log == before.log + events, every event in events { event.time == after.now }
  require before.now < after.now or (before.jams.is_empty() and before.current.is_empty())
  claim after.has_true_past()
}

proof fn head_is_true_now(replay: Replay, head: Head) {
  require replay.floor.follows(replay.log), is_true_of(replay.floor, head)
  require every event in replay.log { event.time <= replay.now }
  claim has_stood(replay.log, replay.now, head, replay.now)

  prove identical(up_to(replay.log, replay.now), replay.log)
}
