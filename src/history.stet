// Tells the history of chosen jams. It replays the log a second time, since the first replay is
// what says which jams there are.
import unicode
import ./events { Event }
import ./floor { Floor }
import ./floor_map
import ./groups { Group, is_jam }
import ./jams { Jam }
import ./ledger { JamId, Ledger }
import ./narration { Scene }
import ./replay { Findings, replay_all }
import ./wording { Wording, amount, jam_number, outcome, series, span }

pub data NoSuchJam { number: Int }

// The jams with these numbers, or all of them if there are none, that had this much waiting. They
// come in order, and once each.
pub fn choose(findings: Findings, numbers: [Int], min_waiting: Duration) -> List<JamId> {
  for number in numbers {
    if not 1 <= number <= findings.jams.size { fail NoSuchJam { number } }
  }

  asked = Set.of(numbers)
  findings.jams.filter_map(jam => {
    is_asked = asked.is_empty() or asked.has(jam_number(jam.id))
    if is_asked and findings.ledger.charged_to(jam.id) >= min_waiting.micros() {
      jam.id
    } else {
      none
    }
  })
}

fn heading(jam: Jam, ledger: Ledger, words: Wording) -> Text {
  what: Text = match jam.listed_under.head {
    :standoff(circle) => "a standoff of {words.robots(circle.robots)}"
    :stalled(robot) => "a line behind {words.robot(robot)}"
    :free(_) => "a wait for a free square"
  }

  period = "{words.time(jam.start)} to {words.time(jam.end)} ({span(jam.lasted())})"
  size = "up to {jam.peak.with_noun("robot")}, {amount(ledger.charged_to(jam.id))} of waiting"
  "Jam {jam_number(jam.id)}: {what} at {jam.listed_under.square}\n{period}, {size}, {outcome(jam)}\n"
}

fn head_cell(group: Group, words: Wording) -> Text {
  match group.head {
    :standoff(_) => "circle"
    :stalled(robot) => words.robot(robot)
    :free(square) => "{square}"
  }
}

// A history that's still being put together.
type Story {
  rows: List<List<Text>> = [["Time", "Robots", "Behind", "What happened"]],
  maps: Text = "",
}

// `after` is the jam as it stands after that time, unless it's over.
fn Story.add_rows(edit self, sentences: [Text], after: read Group?, time: Moment, words: Wording) {
  for i, sentence in sentences {
    if i > 0 {
      @rows.push(["", "", "", sentence])
    } else if after is some(group) {
      @rows.push([words.time(time), "{group.members.size}", head_cell(group, words), sentence])
    } else {
      @rows.push([words.time(time), "0", "", sentence])
    }
  }
}

// The moments that get a map.
fn occasions(jam: Jam, time: Moment) -> List<Text> {
  var names = List<Text>()
  if time == jam.start { names.push("as it formed") }
  if time == jam.listed_under.start and time != jam.start {
    is_standoff = jam.listed_under.head is :standoff(_)
    names.push(if is_standoff { "as its circle closed" } else { "as its longest hold-up began" })
  }

  if time == jam.peak_time { names.push("at its largest") }
  names
}

fn Story.add_map(edit self, jam: Jam, group: Group, time: Moment, floor: Floor, words: Wording) {
  proved require is_jam(floor, group)

  names = occasions(jam, time)
  if names.is_empty() { return }
  @maps.add("\n{words.time(time)}, {series(names)}\n{floor_map.draw(floor, group, words)}")
}

fn Story.finish(self, jam: Jam, ledger: Ledger, words: Wording) -> Text {
  var text = "{heading(jam, ledger, words)}\n{unicode.format_table(@rows, [:left, :right])}"
  if jam.ending is :unfinished { text.add("The log ends with this jam still there.\n") }
  text + @maps
}

// The histories of the chosen jams, as far as the replay has got.
type Teller {
  findings: read Findings,
  words: read Wording,
  chosen: [JamId],
  stories: Map<JamId, Story> = Map(),  // those that have begun, and haven't been written
  written: Int = 0,                    // how many of `chosen` have been
}

fn Teller.add_scene(edit self, scene: Scene) {
  proved require scene.replay.is_sound()
  proved require every change in scene.step.changes {
    if change.after is some(group) { is_jam(scene.replay.floor, group) }
  }

  replay = scene.replay
  for jam in scene.jams() {
    after = replay.current.get(jam)
    edit story = @stories.get_or_insert_by(jam, () => Story {})
    story.add_rows(scene.narrate(jam), after, replay.now, @words)
    group = after else continue
    story.add_map(@findings.jams[Int(jam)], group, replay.now, replay.floor, @words)
  }
}

// A jam that's over still has to wait for those before it.
fn Teller.write_finished<E>(edit self, now: Moment, write: fn(Str) fails E) {
  while @chosen.get(@written) is some(id) and @findings.jams[Int(id)].end <= now {
    story = @stories.swap_remove(id) else panic("a jam begins before it ends")
    if @written > 0 { write("\n\n") }
    write(story.finish(@findings.jams[Int(id)], @findings.ledger, @words))
    @written += 1
  }
}

// Passes `write` the history of each chosen jam, in order. Each goes out as soon as it can, so that
// they're never all in memory.
pub fn tell<E>(
  events: [Event],
  findings: Findings,
  chosen: [JamId],
  words: Wording,
  write: fn(Str) fails E,
) {
  is_chosen = Set.of(chosen)
  var teller = Teller { findings, words, chosen }
  _ = replay_all(events, (replay, step) => {
    teller.add_scene(Scene(replay, step, words, jam => is_chosen.has(jam)))
    teller.write_finished(replay.now, write)
  })
}
