// The reasons why what's recorded of a jam stays true of the log as the log grows.
part of replay

spec fn Replay.is_up_to_date(self) -> Bool {
  @ledger.now_micros == @now.micros()
    and (if @log.last() is some(event) {
      event.time == @now
    } else {
      @jams.is_empty() and @current.is_empty() and @causes.standoffs.is_empty()
    })
    and every event in @log { event.time <= @now }
}

spec fn has_stood(log: [Event], now: Moment, head: Head, since: Moment) -> Bool {
  opaque
  since <= now and was_true(log, head, since)
}

spec fn has_lasted(log: [Event], now: Moment, head: Head, start: Moment, end: Moment) -> Bool {
  opaque
  end <= now and stayed_true(log, head, start, end)
}

spec fn Replay.has_had(self, jam: JamId, group: Group) -> Bool {
  @jams.get(Int(jam)) is some(facts)
    and has_stood(@log, @now, group.head, facts.head_since)
    and has_lasted(@log, @now, group.head, facts.head_since, @now)
}

spec fn has_stood_whole(log: [Event], now: Moment, standoff: Standoff) -> Bool {
  stretch = standoff.stretch
  has_stood(log, now, stretch.head, stretch.start)
    and has_lasted(log, now, stretch.head, stretch.start, stretch.end())
    and (standoff.is_over or has_stood(log, now, stretch.head, stretch.end()))
}

// Whether the head that each jam is listed under, and each current jam's head, were true when
// they're said to begin, and each current head and past standoff for as long as it's said to have
// lasted.
spec fn Replay.has_true_past(self) -> Bool {
  (every jam in @jams {
    has_stood(@log, @now, jam.listed_under.head, jam.listed_under.start)
  })
    and (every standoff in @causes.standoffs { has_stood_whole(@log, @now, standoff) })
    and every jam: JamId {
      if @current.get(jam) is some(group) { @has_had(jam, group) }
    }
}

spec fn Replay.is_true_change(self, change: Change) -> Bool {
  (if change.before is some(group) { @has_had(change.jam, group) })
    and if change.after is some(group) {
      has_stood(@log, @now, group.head, @now) and has_lasted(@log, @now, group.head, @now, @now)
    }
}

spec fn has_same_heads(before: [Jam], after: [Jam]) -> Bool {
  before.size == after.size and every i in 0..before.size {
    after[i].listed_under == before[i].listed_under and after[i].head_since == before[i].head_since
  }
}

proof fn the_past_stays_true(before: Replay, after: Replay, events: [Event]) {
  require before.is_sound(),
    before.causes.standoffs == after.causes.standoffs,
    has_same_heads(before.jams, after.jams),
    identical(before.current, after.current)
  require after.log == before.log + events, every event in events { event.time == after.now }
  require before.now < after.now or before.log.is_empty()
  claim after.has_true_past()

  prove every jam: JamId {
    if after.current.get(jam) is some(group) { after.has_had(jam, group) }
  } by {
    if before.current.get(jam) is some(group) and before.jams.get(Int(jam)) is some(facts) {
      head_is_true_now(before, group.head)
      head_lasts(before.log, events, group.head, facts.head_since, before.now, after.now)
    }
  }

  prove every standoff in after.causes.standoffs {
    has_stood_whole(after.log, after.now, standoff)
  } by {
    what_lasted_stays(
      before.log,
      events,
      standoff.stretch.head,
      standoff.stretch.start,
      standoff.stretch.end(),
      before.now,
      after.now,
    )
  }
}

// Nothing happens between two moments, so a head that's true at one is true until the next.
proof fn head_lasts(
  log: [Event],
  events: [Event],
  head: Head,
  start: Moment,
  now: Moment,
  next: Moment,
) {
  require has_lasted(log, now, head, start, now), has_stood(log, now, head, now), now < next
  require every event in log { event.time <= now }
  require every event in events { event.time == next }
  claim has_lasted(log + events, next, head, start, next)

  prove every time: Moment {
    if start <= time < next { was_true(log + events, head, time) }
  }
}

proof fn what_lasted_stays(
  log: [Event],
  events: [Event],
  head: Head,
  start: Moment,
  end: Moment,
  now: Moment,
  next: Moment,
) {
  require has_lasted(log, now, head, start, end), now < next
  require every event in events { event.time == next }
  claim has_lasted(log + events, next, head, start, end)
}

proof fn head_is_true_now(replay: Replay, head: Head) {
  require replay.floor.follows(replay.log), is_true_of(replay.floor, head)
  require every event in replay.log { event.time <= replay.now }
  claim has_stood(replay.log, replay.now, head, replay.now)
  claim has_lasted(replay.log, replay.now, head, replay.now, replay.now)

  prove identical(up_to(replay.log, replay.now), replay.log)
}
