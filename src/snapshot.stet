// Draws every jam as it stood at a chosen time.
import ./events { Event }
import ./floor_map
import ./replay { Replay, moments }
import ./stamps
import ./wording { Wording, jam_number }

pub table TimeProblem | message: Str {
  unreadable          | "the time must look like 2027-01-05T08:00:00Z, or 08:00:00 if the log is of one day"
  outside_log         | "the log doesn't cover that time"
}

// Accepts a time in either of the ways that the output gives them.
pub fn parse_time(text: Str, events: [Event], words: Wording) -> Moment {
  on_only_day = if words.only_day is some(day) { stamps.parse("{day}T{text}Z") } else { none }
  stamp = stamps.parse(text) else on_only_day else fail TimeProblem.unreadable
  moment = stamp.moment
  is_covered = not events.is_empty() and events[0].time <= moment <= events[events.size - 1].time
  if not is_covered { fail TimeProblem.outside_log }
  moment
}

// The maps show the floor after all of the events at that time.
pub fn draw_all(events: [Event], moment: Moment, words: Wording) -> Text {
  var replay = Replay.new(events[0].time)
  runs = moments(events[..events.partition_point(event => event.time <= moment)])
  for at, run in runs {
    invariant if at == 0 { replay.log.is_empty() } else { replay.now == runs[at - 1][0].time }

    _ = replay.step(run)
  }

  if replay.current.is_empty() { return "No robot is waiting at {words.time(moment)}.\n" }
  var text = ""
  for jam in replay.current.keys().sorted_by(jam => Int(jam)) {
    picture = floor_map.draw(replay.floor, replay.current[jam], words)
    text.add("Jam {jam_number(jam)} at {words.time(moment)}\n{picture}\n")
  }

  text + floor_map.legend
}
