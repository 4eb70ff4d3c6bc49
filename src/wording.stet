// How times, durations, robots and jams are written for people.
import time
import ./events { Evidence, Names, Robot }
import ./groups { Circle }
import ./jams { Jam }
import ./ledger { JamId, Waiting }

// Jams are shown counting from 1.
pub fn jam_number(jam: JamId) -> Int { Int(jam) + 1 }

// The digits after the seconds, such as ".250", or nothing if there's no fraction.
fn fraction(micros: Int) -> Text {
  if micros == 0 { return "" }
  if micros % 1000 == 0 { ".{(micros / 1000).zero_pad(3)}" } else { ".{micros.zero_pad(6)}" }
}

// Nothing is rounded, so the figures in a report add up exactly.
pub fn amount(micros: Waiting) -> Text {
  seconds = Int(micros / 1_000_000)
  rest = "{fraction(Int(micros % 1_000_000))}s"
  if seconds < 60 { return "{seconds}{rest}" }
  last = "{(seconds % 60).zero_pad(2)}{rest}"
  if seconds < 3600 { return "{seconds / 60}m{last}" }
  "{seconds / 3600}h{(seconds / 60 % 60).zero_pad(2)}m{last}"
}

pub fn span(duration: Duration) -> Text { amount(duration.micros()) }

fn time_of_day(moment: Moment) -> Text {
  clock = time.time_of_day(moment)
  micros = moment.micros().floor_mod(1_000_000)
  [clock.hour, clock.minute, clock.second].map(part => part.zero_pad(2)).join(":")
    + fraction(micros)
}

pub fn full_time(moment: Moment) -> Text { "{time.date(moment)}T{time_of_day(moment)}Z" }

// Joins the items as in "A, B and C".
pub fn series(items: [Text]) -> Text {
  if items.size <= 1 { return items.join("") }
  "{items[..items.size - 1].join(", ")} and {items[items.size - 1]}"
}

pub fn outcome(jam: Jam) -> Text {
  ending: Text = match jam.ending {
    :released => "released"
    :joined(other) => "joined jam {jam_number(other)}"
    :unfinished => "unreleased"
  }

  if jam.rescues == 0 { ending } else { "{ending} after {jam.rescues.with_noun("rescue")}" }
}

// The wording that depends on the log.
pub type Wording { names: Names, pub readonly only_day: time.Date? }

pub fn Wording.new(evidence: Evidence) -> Wording {
  first_day = evidence.events.first().map(event => time.date(event.time))
  last_day = evidence.events.last().map(event => time.date(event.time))
  Wording { names: evidence.names, only_day: if first_day == last_day { first_day } else { none } }
}

// Leaves out the date if the whole log is on one day.
pub fn Wording.time(self, moment: Moment) -> Text {
  if @only_day == time.date(moment) { time_of_day(moment) } else { full_time(moment) }
}

pub fn Wording.robot(self, robot: Robot) -> Str { @names.of(robot) }

pub fn Wording.robots(self, robots: [Robot]) -> Text {
  series(robots.map(robot => Text(@robot(robot))))
}

// A longer circle is cut short in a table, and is given in full in the jam's history.
const max_circle_names = 4

pub fn Wording.short_circle(self, circle: Circle) -> Text {
  names = circle.robots.first_items(max_circle_names).map(robot => @robot(robot))
  more = circle.robots.size - names.size
  if more > 0 { "{names.join(" ")} +{more}" } else { names.join(" ") }
}
