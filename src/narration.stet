// Puts what happened to a jam at one moment into sentences.
import ./changes { Change, Move }
import ./events { Event, Robot }
import ./floor { Floor }
import ./groups { Group, Link, is_jam }
import ./ledger { JamId }
import ./replay { Replay, Step }
import ./wording { Wording, jam_number, series }

// One moment of the replay. The floor is as it stands after all of the moment's events.
pub type Scene {
  pub readonly floor: read Floor,
  events: Map<Link, List<Event>>,
  new_jams: Set<JamId>,
  ended_jams: Set<JamId>,

  // The jams that are in no change, each with those of its links that the events name.
  pub readonly unchanged: Map<JamId, Set<Link>>,
  words: read Wording,
}

pub fn Scene.new(replay: Replay, step: Step, words: Wording) -> Scene {
  claim identical(result.floor, replay.floor)

  // Robots that retry every second would bury the story.
  news = step.effects.filter(effect => effect.repeat is none).map(effect => effect.event)
  var by_link = news.group_by(event => Link.robot(event.robot))
  for event in news {
    by_link.get_or_insert(:square(event.action.square() else continue), []).push(event)
  }

  changes = step.changes
  new_jams = Set.of(changes.filter(change => change.before is none).map(change => change.jam))
  ended_jams = Set.of(changes.filter(change => change.after is none).map(change => change.jam))

  var unchanged = Map<JamId, Set<Link>>()
  for link, _ in by_link {
    unchanged.get_or_insert(replay.jam_with(link) else continue, Set()).add(link)
  }

  for change in changes { unchanged.swap_remove(change.jam) }

  Scene { floor: replay.floor, events: by_link, new_jams, ended_jams, unchanged, words }
}

// There are no sentences if nothing that matters to the jam has happened.
pub fn Scene.narrate(self, change: Change) -> List<Text> {
  proved require if change.after is some(group) { is_jam(@floor, group) }

  before = Set.of(change.before.map(group => group.links()) else [])
  after = Set.of(change.after.map(group => group.links()) else [])
  finished = Set.of(change.departures.filter_map(move => {
    if move.other is none { move.robot } else { none }
  }))

  @events_told(before, after, finished) + @moves_told(change) + @standoffs_told(change)
}

// This only looks at the links that the events name, so it's as quick for a jam of any size.
pub fn Scene.narrate_unchanged(self, jam: JamId) -> List<Text> {
  @events_told(@unchanged[jam], @unchanged[jam], Set())
}

// The events that name any of the jam's robots or squares, in the order that they happened.
fn Scene.events_near(self, links: Set<Link>) -> List<Event> {
  var near = List<Event>()
  for link in links { near.extend(@events.get(link) else continue) }
  near.sort_by(event => event.order())
  near.dedup()
  near
}

// Takes the jam's links before and after the moment, and its robots whose waits ended.
fn Scene.events_told(
  self,
  before: Set<Link>,
  after: Set<Link>,
  finished: Set<Robot>,
) -> List<Text> {
  var sentences = List<Text>(), explained = Set<Robot>()
  for event in @events_near(after.union(before)) {
    name = @words.robot(event.robot)
    was_in_jam = before.has(:robot(event.robot))
    names_wanted_square = event.action.square() is some(square) and before.has(:square(square))
    sentence = match event.action {
      :request(square)
        if @floor.wanted(event.robot) == square
          and (after.has(:robot(event.robot)) or (was_in_jam and not finished.has(event.robot))) =>
            describe_wait(@floor, event.robot, @words)
      :grant(square) if names_wanted_square or finished.has(event.robot) => "{name} gets {square}"
      :release(square) if names_wanted_square => "{name} releases {square}"
      :rescue(some(square)) if was_in_jam or names_wanted_square =>
        "{name} is rescued, and set down on {square}"
      :rescue(none) if was_in_jam => "{name} is rescued"
      else => continue
    }

    if event.action is :grant(_) | :rescue(_) { explained.add(event.robot) }
    sentences.push("{sentence} [line {event.line}]")
  }

  for robot in finished.difference(explained) {
    sentences.push("{@words.robot(robot)} stops waiting")
  }

  sentences
}

pub fn describe_wait(floor: Floor, robot: Robot, words: Wording) -> Text {
  square = floor.wanted(robot) else panic("the robot is waiting")
  wait = "{words.robot(robot)} waits for {square}"
  doubt = if floor.is_disputed(square) { " (fault: held twice)" } else { "" }
  holder = floor.holder(square) else return "{wait}, which nobody holds{doubt}"
  "{wait}, held by {words.robot(holder)}{doubt}"
}

fn by_other_jam(moves: [Move]) -> Map<JamId, List<Robot>> {
  var robots = Map<JamId, List<Robot>>()
  for move in moves {
    robots.get_or_insert(move.other else continue, []).push(move.robot)
  }

  robots
}

fn Scene.moves_told(self, change: Change) -> List<Text> {
  var sentences = List<Text>()
  for other, robots in by_other_jam(change.arrivals) {
    how: Text = if change.before is none {
      "Breaks away from jam {jam_number(other)}"
    } else if @ended_jams.has(other) {
      "Joined by jam {jam_number(other)}"
    } else {
      "Gains from jam {jam_number(other)}"
    }

    sentences.push("{how}: {@words.robots(robots)}")
  }

  for other, robots in by_other_jam(change.departures) {
    how: Text = if change.after is none {
      "Joins jam {jam_number(other)}"
    } else if @new_jams.has(other) {
      "Jam {jam_number(other)} breaks away"
    } else {
      "Loses to jam {jam_number(other)}"
    }

    sentences.push("{how}: {@words.robots(robots)}")
  }

  if change.after is none and sentences.is_empty() { sentences.push("The jam is released") }
  sentences
}

fn Scene.standoffs_told(self, change: Change) -> List<Text> {
  proved require if change.after is some(group) { is_jam(@floor, group) }

  var sentences = List<Text>()
  after = change.after else return sentences
  if change.before?.head == after.head { return sentences }
  if change.before?.head is some(:standoff(_)) { sentences.push("The standoff is broken") }
  if after.head is :standoff(_) { sentences.push(describe_head(@floor, after, @words)) }
  sentences
}

// Every circle in a history's steps or in a map is put into words here.
pub fn describe_head(floor: Floor, group: Group, words: Wording) -> Text {
  proved require is_jam(floor, group)

  match group.head {
    :standoff(circle) => {
      names = (circle.robots + [circle.robots[0]]).map(robot => words.robot(robot))
      standoff = "Standoff: {names.join(" -> ")}"
      disputed = group.circle_squares().filter(square => floor.is_disputed(square))
      if disputed.is_empty() { return standoff }
      "{standoff} (in doubt: two robots hold {series(disputed.map(square => "{square}"))})"
    }
    :stalled(robot) => "Line behind {words.robot(robot)}, which isn't waiting for a square"
    :free(square) => "Waiting for {square}, which nobody holds"
  }
}
