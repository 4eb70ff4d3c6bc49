// Keeps count of waiting time. A waiting robot has one open tab, which names one jam, one square
// and one cause, so each of its seconds is charged once to each.
import ./events { Robot, Square }

// A position in the list of jams.
pub type JamId = distinct Int

// Microseconds, added up over robots. With one mistyped year in a log, that can overflow an Int.
pub type Waiting = i128

// What a robot's waiting is put down to. A jam may have many circles, but only one at a time.
pub type Cause = circle(jam: JamId, start: Moment) | stalled(Robot) | free

pub data Tab { jam: JamId, square: Square, cause: Cause, since_micros: Int }

// `total` runs with the clock, and knows nothing of jams. The others grow as tabs are closed.
pub type Ledger {
  pub readonly now_micros: Int,
  pub readonly tabs: Map<Robot, Tab>,
  pub readonly total: Waiting,
  pub readonly by_jam: Map<JamId, Waiting>,
  pub readonly by_square: Map<Square, Waiting>,
  pub readonly by_cause: Map<Cause, Waiting>,
}
  claim @total == @by_jam.values().sum() + unsettled(@tabs, @now_micros)
  claim @total == @by_square.values().sum() + unsettled(@tabs, @now_micros)
  claim @total == @by_cause.values().sum() + unsettled(@tabs, @now_micros)

// The time that has run up on the open tabs.
spec fn unsettled(tabs: Map<Robot, Tab>, now_micros: Int) -> Int {
  tabs.size * now_micros - tabs.values().sum(tab => tab.since_micros)
}

pub fn Ledger.new(start: Moment) -> Ledger {
  claim result.total == 0 and result.tabs.is_empty() and result.now_micros == start.micros()

  Ledger {
    now_micros: start.micros(),
    tabs: Map(),
    total: 0,
    by_jam: Map(),
    by_square: Map(),
    by_cause: Map(),
  }
}

pub fn Ledger.charged_to(self, jam: JamId) -> Waiting { @by_jam.get(jam) else 0 }

pub fn Ledger.put_down_to(self, cause: Cause) -> Waiting { @by_cause.get(cause) else 0 }

// All of the jam's waiting so far, including what has run up on its open tabs.
pub spec fn Ledger.owed_by(self, jam: JamId) -> Int {
  opened = @tabs.values().sum(tab => if tab.jam == jam { tab.since_micros } else { 0 })
  @charged_to(jam) + @tab_count(jam) * @now_micros - opened
}

pub spec fn Ledger.tab_count(self, jam: JamId) -> Int {
  @tabs.values().count(tab => tab.jam == jam)
}

// All of the waiting that the cause has led to so far, including that on open tabs.
pub spec fn Ledger.owed_for(self, cause: Cause) -> Int {
  opened = @tabs.values().sum(tab => if tab.cause == cause { tab.since_micros } else { 0 })
  @put_down_to(cause) + @robots_behind(cause) * @now_micros - opened
}

pub spec fn Ledger.robots_behind(self, cause: Cause) -> Int {
  @tabs.values().count(tab => tab.cause == cause)
}

pub spec fn Ledger.owes_the_same(self, other: Ledger) -> Bool {
  @total == other.total
    and @now_micros == other.now_micros
    and (every jam: JamId { @owed_by(jam) == other.owed_by(jam) })
    and every cause: Cause { @owed_for(cause) == other.owed_for(cause) }
}

pub fn Ledger.advance(edit self, to: Moment) {
  require to.micros() >= @now_micros
  claim @total == old @total + @tabs.size * (to.micros() - old @now_micros)
  claim identical(self, Ledger { ..old self, total: @total, now_micros: to.micros() })
  claim every jam: JamId {
    @owed_by(jam) == (old self).owed_by(jam) + @tab_count(jam) * (to.micros() - old @now_micros)
  }

  claim every cause: Cause {
    @owed_for(cause)
      == (old self).owed_for(cause) + @robots_behind(cause) * (to.micros() - old @now_micros)
  }

  @total += i128(@tabs.size) * (to.micros() - @now_micros)
  @now_micros = to.micros()
}

pub fn Ledger.open(edit self, robot: Robot, jam: JamId, square: Square, cause: Cause) {
  require not @tabs.has(robot)
  claim @tabs.get(robot) == Tab { jam, square, cause, since_micros: @now_micros }
  claim every other: Robot { other == robot or @tabs.get(other) == (old @tabs).get(other) }
  claim identical(self, Ledger { ..old self, tabs: @tabs })
  claim @owes_the_same(old self)

  @tabs[robot] = Tab { jam, square, cause, since_micros: @now_micros }
}

pub fn Ledger.close(edit self, robot: Robot) {
  require @tabs.has(robot)
  claim not @tabs.has(robot) and @total == old @total and @now_micros == old @now_micros
  claim every other: Robot { other == robot or @tabs.get(other) == (old @tabs).get(other) }

  // The tab's jam gets all of its time, and no other jam gets any.
  spec closed = (old @tabs)[robot]
  claim every jam: JamId {
    @charged_to(jam) - (old self).charged_to(jam)
      == if jam == closed.jam { @now_micros - closed.since_micros } else { 0 }
  }

  // So does its square.
  claim every square: Square {
    (@by_square.get(square) else 0) - ((old @by_square).get(square) else 0)
      == if square == closed.square { @now_micros - closed.since_micros } else { 0 }
  }

  // So does its cause.
  claim every cause: Cause {
    @put_down_to(cause) - (old self).put_down_to(cause)
      == if cause == closed.cause { @now_micros - closed.since_micros } else { 0 }
  }

  claim @owes_the_same(old self)

  tab = @tabs.swap_remove(robot) else panic("the tab is open")
  waited = @now_micros - tab.since_micros
  @by_jam.get_or_insert(tab.jam, 0) += waited
  @by_square.get_or_insert(tab.square, 0) += waited
  @by_cause.get_or_insert(tab.cause, 0) += waited
}
