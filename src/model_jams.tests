// Compares all that is said of each jam with a slow model, which numbers and follows the jams
// itself. It is written from NOTES.md, and looks at the whole floor afresh at every moment.
import ./events { Event, Evidence, Names, Robot, Square }
import ./groups { Head }
import ./history { pieces_told }
import ./jams { Jam }
import ./model { World, world_at }
import ./random_logs { random_log, wording_for }
import ./replay { replay_all }
import ./report
import ./snapshot
import ./wording { amount, series, span }

pub type Front = circle(List<Robot>) | behind(Robot) | free(Square)

// The robots of one jam at one moment, in order. A wait goes by the line that began it.
pub data Crowd { robots: List<Robot>, waits: List<Int>, front: Front, squares: List<Square> }

fn front_of(world: World, robots: [Robot]) -> Front {
  if robots.first_where(robot => world.is_in_circle(robot)) is some(first) {
    return :circle([first] + world.ahead_of(first).split_where(robot => robot == first)[0])
  }

  last = world.ahead_of(robots[0]).last() else robots[0]
  if world.wanted(last) is some(place) { :free(place) } else { :behind(last) }
}

// The squares that the jam could be said to be at. A line has one for each of its robots.
fn squares_at(world: World, robots: [Robot], front: Front) -> List<Square> {
  match front {
    :circle(circle) => [world.wanted(circle[circle.size - 1]) else panic("it's waiting")]
    :behind(_) => robots.map(robot => world.bottleneck(robot))
    :free(place) => [place]
  }
}

fn crowds_of(world: World, began: Map<Robot, Int>) -> List<Crowd> {
  waiting = began.keys().sorted_by(robot => Int(robot))
  waiting.filter_map(first => {
    robots = waiting.filter(other => world.are_linked(first, other))
    if robots[0] != first { return none }
    front = front_of(world, robots)
    waits = robots.map(robot => began[robot])
    Crowd { robots, waits, front, squares: squares_at(world, robots, front) }
  })
}

fn Crowd.shared_waits(self, other: Crowd) -> Int { @waits.count(wait => other.waits.has(wait)) }

// The jam that shares the most waits with the crowd, or the oldest of those that tie.
fn partner(crowd: Crowd, jams: Map<Int, Crowd>) -> Int? {
  var best: Int? = none, most = 0
  for jam in jams.keys().sorted() {
    shared = crowd.shared_waits(jams[jam])
    if shared > most { (best, most) = (jam, shared) }
  }

  best
}

// Hands on one number at a time, to the crowd with the best right to it, and then makes new ones.
fn number(before: Map<Int, Crowd>, crowds: [Crowd], jam_count: Int) -> Map<Int, Crowd> {
  var after = Map<Int, Crowd>(), left = copy crowds
  loop {
    var rights = List<(Bool, Int, Int, Int)>()
    for jam, was in before {
      for position, crowd in left {
        if not after.has(jam) and crowd.shared_waits(was) > 0 {
          rights.push((crowd.front == was.front, crowd.shared_waits(was), -jam, -position))
        }
      }
    }

    (_, _, jam, position) = rights.max() else break
    after[-jam] = left.remove(-position)
  }

  for position, crowd in left { after[jam_count + position] = crowd }
  after
}

// `waited` has an entry for each of the crowd's squares at each moment, with the time until the
// next.
pub data Stretch {
  front: Front,
  start: Moment,
  end: Moment,
  waited: List<(Square, Duration)>,
  waiting: Duration = 0s,
}

pub fn Stretch.at(self) -> Square {
  if @front is not :behind(_) { return @waited[@waited.size - 1].0 }
  ranked = @waited.map(((place, _)) => place).sorted_by(place => {
    (-@waited.filter(entry => entry.0 == place).sum(entry => entry.1.micros()), place.x, place.y)
  })

  ranked[0]
}

// Jams go by their positions, which count from 0.
pub data Record {
  joined: Int? = none,
  is_over: Bool = false,
  rescues: Int = 0,
  waiting: Duration = 0s,
  crowds: List<(Moment, Crowd)> = [],
  stretches: List<Stretch> = [],
}

pub fn Record.start(self) -> Moment { @stretches[0].start }

pub fn Record.end(self) -> Moment { @stretches[@stretches.size - 1].end }

fn Record.peak(self) -> (Moment, Int) {
  sizes = @crowds.map(((time, crowd)) => (time, crowd.robots.size))
  most = sizes.map(size => size.1).max()
  sizes.first_where(size => size.1 == most) else panic("it had a size")
}

pub fn Record.listed_under(self) -> Stretch {
  circles = @stretches.filter(stretch => stretch.front is :circle(_))
  rivals = if circles.is_empty() { @stretches } else { circles }
  longest = rivals.map(stretch => stretch.end - stretch.start).max()
  rivals.first_where(stretch => stretch.end - stretch.start == longest) else panic("it had a head")
}

// The jam is this crowd from `now` until `next`.
fn Record.extend(edit self, crowd: Crowd, now: Moment, next: Moment) {
  if @stretches.last()?.front != crowd.front {
    @stretches.push(Stretch { front: crowd.front, start: now, end: now, waited: [] })
  }

  edit stretch = @stretches[@stretches.size - 1]
  stretch.end = next
  stretch.waited.extend(crowd.squares.map(place => (place, next - now)))
  stretch.waiting += (next - now) * crowd.robots.size
  @crowds.push((now, crowd))
  @waiting += (next - now) * crowd.robots.size
}

pub fn records_of(events: [Event]) -> List<Record> {
  var times = events.map(event => event.time)
  times.dedup()

  var world = World {}, began = Map<Robot, Int>()
  var records = List<Record>(), before = Map<Int, Crowd>()
  for position, now in times {
    for event in events.filter(event => event.time == now) {
      gets_its_square = event.action is :grant(place) and world.wanted(event.robot) == place
      if gets_its_square or event.action is :rescue(_) { began.swap_remove(event.robot) }
      world.apply(event)
      if world.wanted(event.robot) is not none { _ = began.get_or_insert(event.robot, event.line) }
      for jam, crowd in before {
        is_in_jam = crowd.robots.has(event.robot) or crowd.front == :behind(event.robot)
        if event.action is :rescue(_) and is_in_jam { records[jam].rescues += 1 }
      }
    }

    began.retain((robot, _) => world.wanted(robot) is not none)
    after = number(before, crowds_of(world, began), records.size)
    for jam, crowd in before {
      if not after.has(jam) {
        (records[jam].is_over, records[jam].joined) = (true, partner(crowd, after))
      }
    }

    for jam, crowd in after {
      if jam == records.size { records.push(Record {}) }
      records[jam].extend(crowd, now, times.get(position + 1) else now)
    }

    before = after
  }

  records
}

fn as_front(head: Head) -> Front {
  match head {
    :standoff(circle) => :circle(circle.robots)
    :stalled(robot) => :behind(robot)
    :free(place) => :free(place)
  }
}

fn check_jam(jam: Jam, record: Record) {
  expect (jam.start, jam.end) == (record.start(), record.end())
  expect (jam.peak_time, jam.peak) == record.peak()
  expect jam.rescues == record.rescues
  match jam.ending {
    :unfinished => expect not record.is_over
    :released => expect record.is_over and record.joined is none
    :joined(other) => expect record.joined == Int(other)
  }

  stretch = record.listed_under()
  expect (as_front(jam.listed_under.head), jam.listed_under.square) == (stretch.front, stretch.at())
  expect (jam.listed_under.start, jam.listed_under.end()) == (stretch.start, stretch.end)
}

test "each jam's number, head, square, rescues and outcome are the model's" (
  seed: u32,
  is_faulty: Bool,
) {
  events = random_log(seed, is_faulty, each(1s, 8s))
  findings = replay_all(events)
  records = records_of(events)
  expect findings.jams.size == records.size
  for position, jam in findings.jams {
    expect Int(jam.id) == position
    expect findings.ledger.charged_to(jam.id) == records[position].waiting.micros()
    check_jam(jam, records[position])
  }
}

fn Record.outcome(self) -> Text {
  ending: Text = match @joined {
    some(other) => "joined jam {other + 1}"
    none => if @is_over { "released" } else { "unreleased" }
  }

  match @rescues {
    0 => ending
    1 => "{ending} after 1 rescue"
    else => "{ending} after {@rescues} rescues"
  }
}

fn names(robots: [Robot]) -> List<Text> { robots.map(robot => "{Int(robot)}") }

// The title of the report's table that a jam with this head is in, and its cell there.
pub fn Front.listing(self) -> (Text, Text) {
  match self {
    :circle(robots) => {
      more = if robots.size > 4 { " +{robots.size - 4}" } else { "" }
      ("Standoffs", names(robots).first_items(4).join(" ") + more)
    }
    :behind(robot) => ("Lines behind a stalled robot", "{Int(robot)}")
    :free(_) => ("Waits for a free square", "a grant")
  }
}

test "the report has each jam once, in the model's table and with its figures" (
  seed: u32,
  is_faulty: Bool,
) {
  events = random_log(seed, is_faulty)
  words = wording_for(events)
  evidence = events.Evidence { events, names: events.Names { by_robot: [] } }
  text = report.summary(evidence, replay_all(events), Set(), events.size, words)
  var printed = List<Text>()
  for table in text.split_text("\n\n").list()[1..] {
    for row in table.lines()[2..] {
      printed.push("{table.cut(':').0}: {row.words().list().join(" ")}")
    }
  }

  var expected = List<Text>()
  for position, jam in records_of(events) {
    (title, head) = jam.listed_under().front.listing()
    period = "{words.time(jam.start())} {span(jam.end() - jam.start())}"
    size = "{jam.peak().1} {amount(jam.waiting.micros())}"
    expected.push(
      "{title}: {position + 1} {period} {size} {jam.listed_under().at()} {head} {jam.outcome()}"
    )
  }

  expect printed.sorted() == expected.sorted()
}

test "each history is headed with the model's jam" (seed: u32, is_faulty: Bool) {
  events = random_log(seed, is_faulty)
  words = wording_for(events)
  histories = pieces_told(events, words).filter(piece => not piece.is_blank())
  printed = histories.map(history => Text(history.cut_text("\n\n").0))

  var expected = List<Text>()
  for position, jam in records_of(events) {
    what: Text = match jam.listed_under().front {
      :circle(robots) => "a standoff of {series(names(robots))}"
      :behind(robot) => "a line behind {Int(robot)}"
      :free(_) => "a wait for a free square"
    }

    lasted = span(jam.end() - jam.start())
    period = "{words.time(jam.start())} to {words.time(jam.end())} ({lasted})"
    size = "up to {jam.peak().1.with_noun("robot")}, {amount(jam.waiting.micros())} of waiting"
    title = "Jam {position + 1}: {what} at {jam.listed_under().at()}"
    expected.push("{title}\n{period}, {size}, {jam.outcome()}")
  }

  expect printed == expected
}

// How a map of this crowd begins, in this world.
fn Crowd.caption(self, world: World) -> Text {
  match @front {
    :circle(robots) => {
      wanted = robots.filter_map(robot => world.wanted(robot))
      is_in_doubt = wanted.any(place => world.is_held_twice(place))
      circle = names(robots + [robots[0]]).join(" -> ")
      "Standoff: {circle}{if is_in_doubt { " (in doubt" } else { "\n" }}"
    }
    :behind(robot) => "Line behind {Int(robot)},"
    :free(place) => "Waiting for {place},"
  }
}

test "the maps of any time have the model's jams, heads and waits" (seed: u32, is_faulty: Bool) {
  events = random_log(seed, is_faulty)
  words = wording_for(events)
  records = records_of(events)
  for second in 0..120 by 8 {
    now = events[0].time + Duration.from_seconds(second)
    world = world_at(events, now)
    var maps = snapshot.draw_all(events, now, words).split_text("Jam ").list()
    for position, jam in records {
      if jam.is_over and jam.end() <= now { continue }
      (_, crowd) = jam.crowds.last_where(((time, _)) => time <= now) else continue
      map = maps.remove(1)
      expect map.starts_with("{position + 1} at {words.time(now)}\n{crowd.caption(world)}")
      expect map.count(" waits for (") == crowd.robots.size
      for (robot, place) in world.wants {
        expect map.contains("{Int(robot)} waits for {place}") == crowd.robots.has(robot)
      }
    }

    expect maps.size == 1
  }
}
