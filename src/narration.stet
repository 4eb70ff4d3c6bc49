// Puts what happened to a jam at one moment into sentences.
import ./changes { Change, Move }
import ./events { Event, Robot }
import ./floor { Floor }
import ./groups { Group, Link, is_jam }
import ./ledger { JamId }
import ./replay { Replay, Step }
import ./wording { Wording, jam_number, series }

// One moment of the replay, as it bears on some chosen jams. The replay is as it stands after all
// of the moment's events.
pub type Scene {
  pub readonly replay: read Replay,
  pub readonly step: read Step,
  words: read Wording,

  // The chosen jams that the moment touched, each with the events that name its robots or squares.
  events: Map<JamId, List<Event>> = Map(),

  // Where links were before the moment, for those of the chosen jams that changed.
  former_jams: Map<Link, JamId> = Map(),
}

// This only goes through the links of jams that changed. So a line that leaves its jam as it was is
// as quick to tell in a jam of any size. It's inline because it runs for every moment, and most
// moments touch no chosen jam.
pub inline fn Scene.new(
  replay: Replay,
  step: Step,
  words: Wording,
  is_chosen: fn(JamId) -> Bool,
) -> Scene {
  claim identical(result.replay, replay) and identical(result.step, step)

  var scene = Scene { replay, step, words }
  for change in step.changes {
    if not is_chosen(change.jam) { continue }
    scene.events[change.jam] = []
    group = change.before else continue
    for link in group.links() { scene.former_jams[link] = change.jam }
  }

  for effect in step.effects {
    // Robots that retry every second would bury the story.
    if effect.repeat is not none { continue }
    event = effect.event
    scene.add_by_link(event, :robot(event.robot), is_chosen)
    if event.action.square() is some(square) {
      scene.add_by_link(event, :square(square), is_chosen)
    }
  }

  scene
}

// Gives the event to the jam that the link was in before the moment, and the one that it's in
// after.
inline fn Scene.add_by_link(edit self, event: Event, link: Link, is_chosen: fn(JamId) -> Bool) {
  if @former_jams.get(link) is some(jam) { @add_to_jam(event, jam) }
  if @replay.jam_with(link) is some(jam) and is_chosen(jam) { @add_to_jam(event, jam) }
}

fn Scene.add_to_jam(edit self, event: Event, jam: JamId) {
  edit events = @events.get_or_insert(jam, [])
  if events.last() != event { events.push(event) }
}

// The chosen jams that changed, or whose robots or squares were named by a line that's no repeat.
pub fn Scene.jams(self) -> List<JamId> { @events.keys() }

fn Scene.is_in(self, jam: JamId, link: Link) -> Bool { @replay.jam_with(link) == jam }

fn Scene.was_in(self, jam: JamId, link: Link) -> Bool {
  if @step.change_to(jam) is none { @is_in(jam, link) } else { @former_jams.get(link) == jam }
}

// Takes one of the scene's jams. There are no sentences if nothing that matters to it has happened.
pub fn Scene.narrate(self, jam: JamId) -> List<Text> {
  proved require every change in @step.changes {
    if change.after is some(group) { is_jam(@replay.floor, group) }
  }

  change = @step.change_to(jam) else return @events_told(jam, Set())
  finished = Set.of(change.departures.filter_map(move => {
    if move.other is none { move.robot } else { none }
  }))

  @events_told(jam, finished) + @moves_told(change) + @standoffs_told(change)
}

// `finished` has the jam's robots whose waits ended.
fn Scene.events_told(self, jam: JamId, finished: Set<Robot>) -> List<Text> {
  var sentences = List<Text>(), explained = Set<Robot>()
  for event in @events[jam] {
    name = @words.robot(event.robot)
    was_in_jam = @was_in(jam, :robot(event.robot))
    names_wanted_square = event.action.square() is some(square) and @was_in(jam, :square(square))
    sentence = match event.action {
      :request(square)
        if @replay.floor.wanted(event.robot) == square
          and (@is_in(jam, :robot(event.robot))
            or (was_in_jam and not finished.has(event.robot))) =>
              describe_wait(@replay.floor, event.robot, @words)
      :grant(square) if names_wanted_square or finished.has(event.robot) => "{name} gets {square}"
      :release(square) if names_wanted_square => "{name} releases {square}"
      :rescue(some(square)) if was_in_jam or names_wanted_square =>
        "{name} is rescued, and set down on {square}"
      :rescue(none) if was_in_jam => "{name} is rescued"
      else => continue
    }

    if event.action is :grant(_) | :rescue(_) { explained.add(event.robot) }
    sentences.push("{sentence} [line {event.line}]")
  }

  for robot in finished.difference(explained) {
    sentences.push("{@words.robot(robot)} stops waiting")
  }

  sentences
}

pub fn describe_wait(floor: Floor, robot: Robot, words: Wording) -> Text {
  square = floor.wanted(robot) else panic("the robot is waiting")
  wait = "{words.robot(robot)} waits for {square}"
  doubt = if floor.is_disputed(square) { " (fault: held twice)" } else { "" }
  holder = floor.holder(square) else return "{wait}, which nobody holds{doubt}"
  "{wait}, held by {words.robot(holder)}{doubt}"
}

fn by_other_jam(moves: [Move]) -> Map<JamId, List<Robot>> {
  var robots = Map<JamId, List<Robot>>()
  for move in moves {
    robots.get_or_insert(move.other else continue, []).push(move.robot)
  }

  robots
}

fn Scene.moves_told(self, change: Change) -> List<Text> {
  var sentences = List<Text>()
  for other, robots in by_other_jam(change.arrivals) {
    how: Text = if change.before is none {
      "Breaks away from jam {jam_number(other)}"
    } else if @step.change_to(other) is some(theirs) and theirs.after is none {
      "Joined by jam {jam_number(other)}"
    } else {
      "Gains from jam {jam_number(other)}"
    }

    sentences.push("{how}: {@words.robots(robots)}")
  }

  for other, robots in by_other_jam(change.departures) {
    how: Text = if change.after is none {
      "Joins jam {jam_number(other)}"
    } else if @step.change_to(other) is some(theirs) and theirs.before is none {
      "Jam {jam_number(other)} breaks away"
    } else {
      "Loses to jam {jam_number(other)}"
    }

    sentences.push("{how}: {@words.robots(robots)}")
  }

  if change.after is none and sentences.is_empty() { sentences.push("The jam is released") }
  sentences
}

fn Scene.standoffs_told(self, change: Change) -> List<Text> {
  proved require if change.after is some(group) { is_jam(@replay.floor, group) }

  var sentences = List<Text>()
  after = change.after else return sentences
  if change.before?.head == after.head { return sentences }
  if change.before?.head is some(:standoff(_)) { sentences.push("The standoff is broken") }
  if after.head is :standoff(_) { sentences.push(describe_head(@replay.floor, after, @words)) }
  sentences
}

// Every circle in a history's steps or in a map is put into words here.
pub fn describe_head(floor: Floor, group: Group, words: Wording) -> Text {
  proved require is_jam(floor, group)

  match group.head {
    :standoff(circle) => {
      names = (circle.robots + [circle.robots[0]]).map(robot => words.robot(robot))
      standoff = "Standoff: {names.join(" -> ")}"
      disputed = group.circle_squares().filter(square => floor.is_disputed(square))
      if disputed.is_empty() { return standoff }
      "{standoff} (in doubt: two robots hold {series(disputed.map(square => "{square}"))})"
    }
    :stalled(robot) => "Line behind {words.robot(robot)}, which isn't waiting for a square"
    :free(square) => "Waiting for {square}, which nobody holds"
  }
}
