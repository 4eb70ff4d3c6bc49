// Compares the report's tables of jams, given some stations, with a slow model. It is written from
// "Stations" in README.md and rule 4 of NOTES.md, and takes its jams from the model of jams.
import ./events { Event, Evidence, Names, Square }
import ./model_jams { Record, records_of }
import ./random_logs { random_log, square_count, wording_for }
import ./replay { replay_all }
import ./report
import ./samples { square }
import ./wording { amount, span }

// The lines of each part of the report, without their padding.
fn printed_parts(events: [Event], stations: [Square], top: Int) -> List<List<Text>> {
  evidence = Evidence { events, names: Names { by_robot: [] } }
  findings = replay_all(events)
  text = report.summary(evidence, findings, Set.of(stations), top, wording_for(events))
  text.split_text("\n\n").map(part => part.lines().map(line => line.words().list().join(" ")))
}

// Bit x says whether the square at x is a station.
fn stations_of(bits: u8) -> List<Square> {
  List.filled_by(square_count, x => square(i32(x))).filter(place => ((bits >> place.x) & 1) == 1)
}

fn is_line_at(jam: Record, stations: [Square]) -> Bool {
  stations.has(jam.listed_under().at())
    and not jam.stretches.any(stretch => stretch.front is :circle(_))
}

fn micros_in(jams: [Record]) -> Int { jams.sum(jam => jam.waiting.micros()) }

fn tally(jams: [Record]) -> Text {
  "{jams.size.with_noun("jam")}, {amount(micros_in(jams))} of waiting"
}

fn station_row(jams: [Record], station: Square) -> Text {
  lines = jams.filter(jam => is_line_at(jam, [station]))
  longest = lines.map(jam => jam.end() - jam.start()).max() else panic("it has a line")
  first = jams.find_where(jam => is_line_at(jam, [station]) and jam.end() - jam.start() == longest)
    else panic("one is the longest")
  "{station} {lines.size} {amount(micros_in(lines))} {span(longest)} {first + 1}"
}

test "the table of stations is the model's" (seed: u32, is_faulty: Bool, bits: u8) {
  (tick, top) = each((1s, 1000), (8s, 1000), (8s, 2))
  events = random_log(seed, is_faulty, tick)
  jams = records_of(events)
  stations = stations_of(bits)
  ranked = stations
    .filter(station => jams.any(jam => is_line_at(jam, [station])))
    .sorted_by(station => (-micros_in(jams.filter(jam => is_line_at(jam, [station]))), station.x))

  parts = printed_parts(events, stations, top)
  if ranked.is_empty() {
    expect parts == printed_parts(events, [], top)
    return
  }

  var expected: List<Text> = [
    "Lines at stations: {tally(jams.filter(jam => is_line_at(jam, stations)))}",
    "Station Jams Waiting Longest Jam",
  ]
  expected.extend(ranked.first_items(top).map(station => station_row(jams, station)))
  if ranked.size > top {
    expected.push("Not shown: {tally(jams.filter(jam => is_line_at(jam, ranked[top..])))}")
  }

  expect parts.last() == expected
}

fn jam_of(row: Str, jams: [Record]) -> Record {
  jams[(row.cut(' ').0.to_int() else panic("a row begins with its jam's number")) - 1]
}

test "the other tables lose just the lines at stations" (seed: u32, is_faulty: Bool, bits: u8) {
  events = random_log(seed, is_faulty)
  jams = records_of(events)
  stations = stations_of(bits)
  top = each(1, 1000)
  before = printed_parts(events, [], 1000)

  var expected: List<List<Text>> = [before[0]]
  for part in before[1..] {
    kept = part[2..].filter(row => not is_line_at(jam_of(row, jams), stations))
    if kept.is_empty() { continue }
    kept_jams = kept.map(row => jam_of(row, jams))
    var lines: List<Text> = ["{part[0].cut(':').0}: {tally(kept_jams)}", part[1]]
    lines.extend(kept.first_items(top))
    if kept.size > top { lines.push("Not shown: {tally(kept_jams[top..])}") }
    expected.push(lines)
  }

  expect printed_parts(events, stations, top).filter(part => not part[0].starts_with("Lines at"))
    == expected
}
