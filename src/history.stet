// Tells the history of chosen jams. It replays the log a second time, since the first replay is
// what says which jams there are.
import unicode
import ./events { Event }
import ./floor { Floor }
import ./floor_map
import ./groups { Group, is_jam }
import ./jams { Jam }
import ./ledger { JamId, Ledger }
import ./narration { Scene }
import ./replay { Findings, Replay, replay_all }
import ./wording { Wording, amount, jam_number, series, span }

pub data NoSuchJam { number: Int }

// The jams with these numbers, or all of them if there are none, that had this much waiting. They
// come in order, and once each.
pub fn choose(findings: Findings, numbers: [Int], min_waiting: Duration) -> List<JamId> {
  for number in numbers {
    if not 1 <= number <= findings.jams.size { fail NoSuchJam { number } }
  }

  asked = Set.of(numbers)
  findings.jams.filter_map(jam => {
    is_asked = asked.is_empty() or asked.has(jam_number(jam.id))
    if is_asked and findings.ledger.charged_to(jam.id) >= min_waiting.micros() {
      jam.id
    } else {
      none
    }
  })
}

fn heading(jam: Jam, ledger: Ledger, words: Wording) -> Text {
  cause: Text = match jam.cause.head {
    :standoff(circle) => "a standoff of {words.robots(circle.robots)}"
    :stalled(robot) => "a line behind {words.robot(robot)}"
    :free(_) => "a wait for a free square"
  }

  period = "{words.time(jam.start)} to {words.time(jam.end)} ({span(jam.lasted())})"
  size = "up to {jam.peak.with_noun("robot")}, {amount(ledger.charged_to(jam.id))} of waiting"
  "Jam {jam_number(jam.id)}: {cause} at {jam.cause.square}\n{period}, {size}, {jam.outcome()}\n"
}

fn head_cell(group: Group, words: Wording) -> Text {
  match group.head {
    :standoff(_) => "circle"
    :stalled(robot) => words.robot(robot)
    :free(square) => "{square}"
  }
}

// A history that's still being put together.
type Story {
  rows: List<List<Text>> = [["Time", "Robots", "Behind", "What happened"]],
  maps: Text = "",
}

// `after` is the jam as it stands after that time, unless it's over.
fn Story.add_rows(edit self, sentences: [Text], after: read Group?, time: Moment, words: Wording) {
  for i, sentence in sentences {
    if i > 0 {
      @rows.push(["", "", "", sentence])
    } else if after is some(group) {
      @rows.push([words.time(time), "{group.members.size}", head_cell(group, words), sentence])
    } else {
      @rows.push([words.time(time), "0", "", sentence])
    }
  }
}

// The moments that get a map.
fn occasions(jam: Jam, time: Moment) -> List<Text> {
  var names = List<Text>()
  if time == jam.start { names.push("as it formed") }
  if time == jam.cause.start and time != jam.start {
    is_standoff = jam.cause.head is :standoff(_)
    names.push(if is_standoff { "as its circle closed" } else { "as its longest hold-up began" })
  }

  if time == jam.peak_time { names.push("at its largest") }
  names
}

fn Story.add_map(edit self, jam: Jam, group: Group, time: Moment, floor: Floor, words: Wording) {
  proved require is_jam(floor, group)

  names = occasions(jam, time)
  if names.is_empty() { return }
  @maps.add("\n{words.time(time)}, {series(names)}\n{floor_map.draw(floor, group, words)}")
}

fn Story.finish(self, jam: Jam, ledger: Ledger, words: Wording) -> Text {
  var text = "{heading(jam, ledger, words)}\n{unicode.format_table(@rows, [:left, :right])}"
  if jam.ending is :unfinished { text.add("The log ends with this jam still there.\n") }
  text + @maps
}

// Whether the event's robot or square is now in one of these jams.
fn names_any(replay: Replay, event: Event, jams: Set<JamId>) -> Bool {
  if replay.jam_with(:robot(event.robot)) is some(jam) and jams.has(jam) { return true }
  square = event.action.square() else return false
  replay.jam_with(:square(square)) is some(jam) and jams.has(jam)
}

// Passes `write` the history of each chosen jam, in order. Each goes out as soon as it can, so that
// they're never all in memory.
pub fn tell<E>(
  events: [Event],
  findings: Findings,
  chosen: [JamId],
  words: Wording,
  write: fn(Str) fails E,
) {
  is_chosen = Set.of(chosen)
  var stories = Map<JamId, Story>(), written = 0
  _ = replay_all(events, (replay, step) => {
    now = replay.now
    if step.changes.any(change => is_chosen.has(change.jam))
        or step.effects.any(effect => names_any(replay, effect.event, is_chosen)) {
      scene = Scene(replay, step, words)
      for change in step.changes {
        if not is_chosen.has(change.jam) { continue }
        edit story = stories.get_or_insert_by(change.jam, () => Story {})
        story.add_rows(scene.narrate(change), change.after, now, words)
        group = change.after else continue
        story.add_map(findings.jams[Int(change.jam)], group, now, replay.floor, words)
      }

      for jam, _ in scene.unchanged {
        if not is_chosen.has(jam) { continue }
        stories[jam].add_rows(scene.narrate_unchanged(jam), replay.current.get(jam), now, words)
      }
    }

    while chosen.get(written) is some(id) and findings.jams[Int(id)].end <= now {
      story = stories.swap_remove(id) else panic("a jam begins before it ends")
      if written > 0 { write("\n\n") }
      write(story.finish(findings.jams[Int(id)], findings.ledger, words))
      written += 1
    }
  })
}
