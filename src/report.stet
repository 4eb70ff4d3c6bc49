// The report on a whole log: its totals, its worst jams of each kind, and the lines at stations.
import unicode
import ./events { Event, Evidence, Square }
import ./groups { Head }
import ./jams { Jam }
import ./ledger { JamId, Ledger, Waiting }
import ./replay { Findings }
import ./tables { ranked_table, tally, waiting_in }
import ./wording { Wording, amount, full_time, jam_number, outcome, span }

table Kind | title: Str                     | head_column: Str {
  standoff | "Standoffs"                    | "Circle"
  line     | "Lines behind a stalled robot" | "Behind"
  free     | "Waits for a free square"      | "For"
}

fn kind_of(jam: Jam) -> Kind {
  match jam.listed_under.head {
    :standoff(_) => :standoff
    :stalled(_) => :line
    :free(_) => :free
  }
}

// One of the report's tables of jams.
type Section = by_head(Kind) | at_stations

fn section_of(jam: Jam, stations: Set<Square>) -> Section {
  // A standoff is never passed off as a line, even at a station.
  claim (result == :by_head(:standoff)) == (jam.listed_under.head is :standoff(_))

  // Any other jam at a station is a line there, and the rest go by their heads.
  spec is_at_station = stations.has(jam.listed_under.square)
  claim (result == :at_stations) == (is_at_station and jam.listed_under.head is not :standoff(_))
  claim (result == :by_head(:line)) == (not is_at_station and jam.listed_under.head is :stalled(_))
  claim (result == :by_head(:free)) == (not is_at_station and jam.listed_under.head is :free(_))

  kind = kind_of(jam)
  if kind != :standoff and stations.has(jam.listed_under.square) {
    :at_stations
  } else {
    :by_head(kind)
  }
}

fn jams_in(section: Section, findings: Findings, stations: Set<Square>) -> List<(Waiting, JamId)> {
  claim result == entries_of(filed_under(section, findings.jams, stations), findings.ledger)

  findings.jams.filter_map(jam => {
    if section_of(jam, stations) != section { return none }
    (findings.ledger.charged_to(jam.id), jam.id)
  })
}

spec fn filed_under(section: Section, jams: [Jam], stations: Set<Square>) -> [Jam] {
  jams.filter(jam => section_of(jam, stations) == section)
}

spec fn entries_of(jams: [Jam], ledger: Ledger) -> [(Waiting, JamId)] {
  jams.map(jam => (ledger.charged_to(jam.id), jam.id))
}

// Whatever the stations are, the tables have each jam once between them, with all of its waiting.
pub proof fn no_jam_is_lost_or_counted_twice(findings: Findings, stations: Set<Square>) {
  spec listed = jams_in(:by_head(:standoff), findings, stations)
    + jams_in(:by_head(:line), findings, stations)
    + jams_in(:by_head(:free), findings, stations)
    + jams_in(:at_stations, findings, stations)
  claim is_permutation(listed, entries_of(findings.jams, findings.ledger))

  spec filed = filed_under(:by_head(:standoff), findings.jams, stations)
    + filed_under(:by_head(:line), findings.jams, stations)
    + filed_under(:by_head(:free), findings.jams, stations)
    + filed_under(:at_stations, findings.jams, stations)
  prove is_permutation(filed, findings.jams)
  prove listed == entries_of(filed, findings.ledger)
}

fn head_cell(head: Head, words: Wording) -> Text {
  match head {
    :standoff(circle) => words.short_circle(circle)
    :stalled(robot) => words.robot(robot)
    :free(_) => "a grant"
  }
}

fn jam_row(jam: Jam, ledger: Ledger, words: Wording) -> List<Text> {
  [
    "{jam_number(jam.id)}",
    words.time(jam.start),
    span(jam.lasted()),
    "{jam.peak}",
    amount(ledger.charged_to(jam.id)),
    "{jam.listed_under.square}",
    head_cell(jam.listed_under.head, words),
    outcome(jam),
  ]
}

fn jam_table(
  kind: Kind,
  findings: Findings,
  stations: Set<Square>,
  top: Int,
  words: Wording,
) -> Text {
  var ranked = jams_in(:by_head(kind), findings, stations)
  ranked.sort_by(((waiting, _)) => -waiting)
  ranked_table(
    kind.title,
    [
      :right("Jam"),
      :left("Began"),
      :right("Lasted"),
      :right("Peak"),
      :right("Waiting"),
      :left("At"),
      :left(kind.head_column),
      :left("Outcome"),
    ],
    ranked,
    top,
    row: ((_, id)) => jam_row(findings.jams[Int(id)], findings.ledger, words),
    sum_up: jams => tally("jam", jams),
  )
}

fn station_row(station: Square, lines: [(Waiting, JamId)], jams: [Jam]) -> List<Text> {
  (_, longest) = lines.max_by(((_, id)) => (jams[Int(id)].lasted(), -Int(id)))
    else panic("a station with a row has a jam")
  [
    "{station}",
    "{lines.size}",
    amount(waiting_in(lines)),
    span(jams[Int(longest)].lasted()),
    "{jam_number(longest)}",
  ]
}

fn station_table(findings: Findings, stations: Set<Square>, top: Int) -> Text {
  lines = jams_in(:at_stations, findings, stations)
  by_station = lines.group_by(((_, id)) => findings.jams[Int(id)].listed_under.square)
  var ranked = by_station.map((station, its_lines) => (station, waiting_in(its_lines)))
  ranked.sort_by(((station, waiting)) => (-waiting, station.x, station.y))
  ranked_table(
    "Lines at stations",
    [:left("Station"), :right("Jams"), :right("Waiting"), :right("Longest"), :right("Jam")],
    ranked,
    top,
    row: ((station, _)) => station_row(station, by_station[station], findings.jams),
    sum_up: rows => tally("jam", rows.flat_map(((station, _)) => by_station[station])),
  )
}

fn period(events: [Event]) -> Text {
  if events.is_empty() { return "none" }
  "{full_time(events[0].time)} to {full_time(events[events.size - 1].time)}"
}

fn totals(evidence: Evidence, findings: Findings) -> Text {
  robots = evidence.names.by_robot.size.with_noun("robot")
  faults = findings.faults.size.with_noun("fault")
  unicode.format_table(
    [
      ["Log", "{evidence.events.size.with_noun("event")} from {robots}"],
      ["Period", period(evidence.events)],
      ["Waiting", "{amount(findings.ledger.total)} in {findings.jams.size.with_noun("jam")}"],
      ["Evidence", if findings.faults.is_empty() { "no faults" } else { "{faults}, listed below" }],
    ],
    [],
  )
}

// Each table has at most `top` rows, and adds up the rest.
pub fn summary(
  evidence: Evidence,
  findings: Findings,
  stations: Set<Square>,
  top: Int,
  words: Wording,
) -> Text {
  var text = totals(evidence, findings)
  for kind in Kind.all { text.add(jam_table(kind, findings, stations, top, words)) }
  text + station_table(findings, stations, top)
}
