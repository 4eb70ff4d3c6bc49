// Compares the report on causes with a slow model, which is written from README.md's words and
// takes its stretches from the model of jams.
import ./causes_report
import ./events { Event, Robot }
import ./model { robot_count, world_at }
import ./model_jams { Record, Stretch, records_of }
import ./random_logs { random_log, wording_for }
import ./replay { replay_all }
import ./wording { amount, span }

// The lines of the part of the causes' report that has this title, without their padding.
fn printed_causes(events: [Event], title: Str, top: Int = 1000) -> List<Text> {
  text = causes_report.summary(replay_all(events), top, wording_for(events))
  section =
    text.split_text("\n\n").first_where(section => section.starts_with(title)) else return []
  section.lines().map(line => line.words().list().join(" "))
}

fn waiting_in(stretches: [Stretch]) -> Text {
  amount(stretches.sum(stretch => stretch.waiting.micros()))
}

test "the waiting behind each kind of head is the model's" (seed: u32, is_faulty: Bool) {
  events = random_log(seed, is_faulty, each(1s, 8s))
  all = records_of(events).flat_map(jam => jam.stretches)
  expect printed_causes(events, "Behind circles") == [
    "Behind circles {waiting_in(all.filter(stretch => stretch.front is :circle(_)))}",
    "Behind stalled robots {waiting_in(all.filter(stretch => stretch.front is :behind(_)))}",
    "For free squares {waiting_in(all.filter(stretch => stretch.front is :free(_)))}",
    "All waiting {waiting_in(all)}",
  ]
}

// Every stretch with its jam's number, in the order that they began and then of their jams.
fn stretches_of(events: [Event]) -> List<(Int, Stretch)> {
  var all = List<(Int, Stretch)>()
  for position, jam in records_of(events) {
    for stretch in jam.stretches { all.push((position + 1, stretch)) }
  }

  all.sorted_by(((_, stretch)) => stretch.start)
}

// A row's text, and the waiting that it stands for.
data Row { text: Text, waiting: Int = 0 }

fn tally(rows: [Row], noun: Str) -> Text {
  if noun == "rescue" { return rows.size.with_noun(noun) }
  "{rows.size.with_noun(noun)}, {amount(rows.sum(row => row.waiting))} of waiting"
}

fn expected_table(title: Str, headings: Str, noun: Str, rows: [Row], top: Int) -> List<Text> {
  if rows.is_empty() { return [] }
  var lines: List<Text> = ["{title}: {tally(rows, noun)}", headings]
  lines.extend(rows.first_items(top).map(row => row.text))
  if rows.size > top { lines.push("Not shown: {tally(rows[top..], noun)}") }
  lines
}

test "the stalled robots are the model's" (seed: u32, is_faulty: Bool) {
  events = random_log(seed, is_faulty, each(1s, 8s))
  all = stretches_of(events)
  var rows = List<Row>()
  for number in 0..robot_count {
    stalls = all.filter(((_, stretch)) => stretch.front == :behind(Robot(number)))
    most = stalls.map(((_, stretch)) => stretch.end - stretch.start).max() else continue
    (jam, longest) = stalls.filter(((_, stretch)) => stretch.end - stretch.start == most)[0]
    waiting = stalls.sum(((_, stretch)) => stretch.waiting.micros())
    where_and_when = "{jam} {wording_for(events).time(longest.start)} {longest.at()}"
    text = "{number} {stalls.size} {amount(waiting)} {span(most)} {where_and_when}"
    rows.push(Row { text, waiting })
  }

  rows.sort_by(row => -row.waiting)
  headings = "Robot Stalls Waiting Longest Jam Began At"
  for top in [2, 1000] {
    expect printed_causes(events, "Stalled robots", top)
      == expected_table("Stalled robots", headings, "robot", rows, top)
  }
}

// The number of the jam that the robot was in just before the time, and when its stretch began.
fn jam_before(records: [Record], robot: Robot, time: Moment) -> (Int, Moment)? {
  for position, jam in records {
    stretch =
      jam.stretches.first_where(stretch => stretch.start < time <= stretch.end) else continue
    (_, crowd) = jam.crowds.last_where(((since, _)) => since < time) else continue
    if crowd.robots.has(robot) or crowd.front == :behind(robot) {
      return (position + 1, stretch.start)
    }
  }

  none
}

test "the rescues are the model's" (seed: u32, is_faulty: Bool) {
  events = random_log(seed, is_faulty, each(1s, 8s))
  records = records_of(events)
  var in_jams = List<(Duration, Row)>(), in_none = List<Row>()
  for event in events.filter(event => event.action is :rescue(_)) {
    who = "{event.line} {wording_for(events).time(event.time)} {Int(event.robot)}"
    (jam, start) = jam_before(records, event.robot, event.time) else {
      in_none.push(Row { text: "{who} - - in no jam" })
      continue
    }

    world = world_at(events, event.time - 1us)
    was: Str = if world.is_in_circle(event.robot) {
      "in the circle"
    } else if world.wanted(event.robot) is none {
      "stalled"
    } else {
      "in line"
    }

    after = event.time - start
    in_jams.push((after, Row { text: "{who} {jam} {span(after)} {was}" }))
  }

  rows = in_jams.sorted_by(((after, _)) => -after.micros()).map(((_, row)) => row) + in_none
  for top in [2, 1000] {
    expect printed_causes(events, "Rescues", top)
      == expected_table("Rescues", "Line Time Robot Jam After Was", "rescue", rows, top)
  }
}

test "the standoffs are the model's" (seed: u32, is_faulty: Bool) {
  events = random_log(seed, is_faulty, each(1s, 8s))
  records = records_of(events)
  all = stretches_of(events)
  var rows = List<Row>()
  for position, (jam, stretch) in all {
    :circle(robots) = stretch.front else continue
    is_going = not records[jam - 1].is_over and records[jam - 1].stretches.last() == stretch
    rescue = events.first_where(event => {
      event.action is :rescue(_) and event.time == stretch.end and robots.has(event.robot)
    })

    ended: Text = match rescue {
      _ if is_going => "not yet"
      some(event) => "rescue of {Int(event.robot)}"
      none => "otherwise"
    }

    next = all[position + 1..].first_where(((_, later)) => {
      later.front is :circle(others) and others.any(robot => robots.has(robot))
    })

    again: Text = if next is some((_, later)) { span(later.start - stretch.end) } else { "-" }
    period = "{wording_for(events).time(stretch.start)} {span(stretch.end - stretch.start)}"
    circle = "{stretch.at()} {stretch.front.listing().1}"
    text = "{jam} {period} {span(stretch.waiting)} {circle} {ended} {again}"
    rows.push(Row { text, waiting: stretch.waiting.micros() })
  }

  rows.sort_by(row => -row.waiting)
  headings = "Jam Closed Stood Waiting At Circle Ended Again"
  for top in [2, 1000] {
    expect printed_causes(events, "Standoffs", top)
      == expected_table("Standoffs", headings, "circle", rows, top)
  }
}
