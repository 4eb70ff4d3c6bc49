// The report on a whole log: its totals, and its worst jams of each kind.
import unicode
import ./events { Event, Evidence }
import ./groups { Circle, Head }
import ./jams { Jam }
import ./ledger { JamId, Ledger, Waiting }
import ./replay { Findings }
import ./wording { Wording, amount, full_time, jam_number, span }

table Kind | title: Str                     | head_column: Str {
  standoff | "Standoffs"                    | "Circle"
  line     | "Lines behind a stalled robot" | "Behind"
  free     | "Waits for a free square"      | "For"
}

fn kind_of(jam: Jam) -> Kind {
  match jam.cause.head {
    :standoff(_) => :standoff
    :stalled(_) => :line
    :free(_) => :free
  }
}

// A longer circle is cut short in the table, and is given in full in the jam's history.
const max_circle_names = 4

pub fn circle_cell(circle: Circle, words: Wording) -> Text {
  names = circle.robots.first_items(max_circle_names).map(robot => words.robot(robot))
  more = circle.robots.size - names.size
  if more > 0 { "{names.join(" ")} +{more}" } else { names.join(" ") }
}

fn head_cell(head: Head, words: Wording) -> Text {
  match head {
    :standoff(circle) => circle_cell(circle, words)
    :stalled(robot) => words.robot(robot)
    :free(_) => "a grant"
  }
}

fn jam_row(jam: Jam, ledger: Ledger, words: Wording) -> List<Text> {
  [
    "{jam_number(jam.id)}",
    words.time(jam.start),
    span(jam.end - jam.start),
    "{jam.peak}",
    amount(ledger.charged_to(jam.id)),
    "{jam.cause.square}",
    head_cell(jam.cause.head, words),
    jam.outcome(),
  ]
}

fn jam_table(kind: Kind, findings: Findings, top: Int, words: Wording) -> Text {
  var ranked = findings.jams.filter_map(jam => {
    if kind_of(jam) == kind { (findings.ledger.charged_to(jam.id), jam.id) } else { none }
  })

  if ranked.is_empty() { return "" }
  ranked.sort_by(((waiting, _)) => -waiting)

  var rows: List<List<Text>> = [
    ["Jam", "Began", "Lasted", "Peak", "Waiting", "At", kind.head_column, "Outcome"],
  ]
  shown = min(top, ranked.size)
  for (_, id) in ranked[..shown] {
    rows.push(jam_row(findings.jams[Int(id)], findings.ledger, words))
  }

  var text = "\n{kind.title}: {tally(ranked)}\n"
  text.add(unicode.format_table(rows, [:right, :left, :right, :right, :right]))
  if shown < ranked.size { text.add("Not shown: {tally(ranked[shown..])}\n") }

  text
}

fn tally(jams: [(Waiting, JamId)]) -> Text {
  "{jams.size.with_noun("jam")}, {amount(jams.sum(((waiting, _)) => waiting))} of waiting"
}

fn period(events: [Event]) -> Text {
  if events.is_empty() { return "none" }
  "{full_time(events[0].time)} to {full_time(events[events.size - 1].time)}"
}

fn totals(evidence: Evidence, findings: Findings) -> Text {
  robots = evidence.names.by_robot.size.with_noun("robot")
  faults = findings.faults.size.with_noun("fault")
  unicode.format_table(
    [
      ["Log", "{evidence.events.size.with_noun("event")} from {robots}"],
      ["Period", period(evidence.events)],
      ["Waiting", "{amount(findings.ledger.total)} in {findings.jams.size.with_noun("jam")}"],
      ["Evidence", if findings.faults.is_empty() { "no faults" } else { "{faults}, listed below" }],
    ],
    [],
  )
}

// Each table has at most `top` rows, and adds up the rest.
pub fn summary(evidence: Evidence, findings: Findings, top: Int, words: Wording) -> Text {
  var text = totals(evidence, findings)
  for kind in Kind.all { text.add(jam_table(kind, findings, top, words)) }
  text
}
