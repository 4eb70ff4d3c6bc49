// The report on what caused a log's waiting, and on whether its rescues helped.
import unicode
import ./causes { Rescue, Role, Standoff }
import ./events { Robot }
import ./ledger { Ledger, Waiting }
import ./replay { Findings }
import ./report { circle_cell }
import ./wording { Wording, amount, jam_number, span }

data Shares { circles: Waiting = 0, stalled: Waiting = 0, free: Waiting = 0 }

fn shares_of(ledger: Ledger) -> Shares {
  // Each cause is counted once, under its own kind.
  claim result.circles + result.stalled + result.free == ledger.by_cause.values().sum()
  spec entries = ledger.by_cause.entry_list()
  claim result.circles
    == entries.sum(entry => if entry.key is :circle(_, _) { entry.value } else { 0 })
  claim result.stalled
    == entries.sum(entry => if entry.key is :stalled(_) { entry.value } else { 0 })

  var shares = Shares {}
  for cause, waiting in ledger.by_cause {
    match cause {
      :circle(_, _) => shares.circles += waiting
      :stalled(_) => shares.stalled += waiting
      :free => shares.free += waiting
    }
  }

  shares
}

fn totals(ledger: Ledger) -> Text {
  shares = shares_of(ledger)
  unicode.format_table(
    [
      ["Behind circles", amount(shares.circles)],
      ["Behind stalled robots", amount(shares.stalled)],
      ["For free squares", amount(shares.free)],
      ["All waiting", amount(ledger.total)],
    ],
    [:left, :right],
  )
}

// The title counts all of the rows. `rows` begins with the headings, and then has those that are
// shown. `tally` adds up the rows from a position on.
fn section(
  title: Str,
  size: Int,
  rows: [List<Text>],
  alignments: [unicode.Align],
  tally: fn(Int) -> Text,
) -> Text {
  if size == 0 { return "" }
  shown = rows.size - 1
  var text = "\n{title}: {tally(0)}\n{unicode.format_table(rows, alignments)}"
  if shown < size { text.add("Not shown: {tally(shown)}\n") }
  text
}

fn tally(noun: Str, amounts: [Waiting]) -> Text {
  "{amounts.size.with_noun(noun)}, {amount(amounts.sum())} of waiting"
}

fn ended_cell(standoff: Standoff, rescued: Robot?, words: Wording) -> Text {
  if rescued is some(robot) { return "rescue of {words.robot(robot)}" }
  if standoff.is_over { "otherwise" } else { "not yet" }
}

fn standoff_table(findings: Findings, top: Int, words: Wording) -> Text {
  standoffs = findings.causes.standoffs
  waiting = standoffs.map(
    standoff => findings.ledger.put_down_to(:circle(standoff.jam, standoff.stretch.start))
  )
  rescued = findings.causes.rescued_robots()
  again = findings.causes.times_until_again()

  var ranked = List.filled_by(standoffs.size, at => at)
  ranked.sort_by(at => (-waiting[at], standoffs[at].stretch.start, Int(standoffs[at].jam)))
  amounts = ranked.map(at => waiting[at])

  var rows: List<List<Text>> = [
    ["Jam", "Closed", "Stood", "Waiting", "At", "Circle", "Ended", "Again"],
  ]
  for at in ranked.first_items(top) {
    standoff = standoffs[at]
    rows.push([
      "{jam_number(standoff.jam)}",
      words.time(standoff.stretch.start),
      span(standoff.stretch.lasted),
      amount(waiting[at]),
      "{standoff.stretch.square}",
      circle_cell(standoff.circle(), words),
      ended_cell(standoff, rescued[at], words),
      again[at].map(gap => span(gap)) else "-",
    ])
  }

  alignments: List<unicode.Align> = [:right, :left, :right, :right, :left, :left, :left, :right]
  section("Standoffs", ranked.size, rows, alignments, from => tally("circle", amounts[from..]))
}

fn stalled_table(findings: Findings, top: Int, words: Wording) -> Text {
  var ranked = findings.causes.stalls.keys()
  ranked.sort_by(robot => (-findings.ledger.put_down_to(:stalled(robot)), Int(robot)))
  amounts = ranked.map(robot => findings.ledger.put_down_to(:stalled(robot)))

  var rows: List<List<Text>> = [["Robot", "Stalls", "Waiting", "Longest", "Jam", "Began", "At"]]
  for rank, robot in ranked.first_items(top) {
    stalls = findings.causes.stalls[robot]
    rows.push([
      words.robot(robot),
      "{stalls.count}",
      amount(amounts[rank]),
      span(stalls.longest.lasted),
      "{jam_number(stalls.jam)}",
      words.time(stalls.longest.start),
      "{stalls.longest.square}",
    ])
  }

  alignments: List<unicode.Align> = [:left, :right, :right, :right, :right]
  section("Stalled robots", ranked.size, rows, alignments, from => tally("robot", amounts[from..]))
}

table role_cell(role: Role) -> Str {
  :in_circle => "in the circle"
  :stalled   => "stalled"
  :in_line   => "in line"
}

fn rescue_row(rescue: Rescue, words: Wording) -> List<Text> {
  event = rescue.event
  who: List<Text> = ["{event.line}", words.time(event.time), words.robot(event.robot)]
  place = rescue.place else return who + ["-", "-", "in no jam"]
  who + ["{jam_number(place.jam)}", span(place.after), role_cell(place.role)]
}

fn rescue_table(rescues: [Rescue], top: Int, words: Wording) -> Text {
  ranked = rescues.sorted_by(rescue => {
    (rescue.place is none, -(rescue.place?.after.micros() else 0), rescue.event.line)
  })

  var rows: List<List<Text>> = [["Line", "Time", "Robot", "Jam", "After", "Was"]]
  for rescue in ranked.first_items(top) { rows.push(rescue_row(rescue, words)) }

  alignments: List<unicode.Align> = [:right, :left, :left, :right, :right]
  section("Rescues", ranked.size, rows, alignments, from => ranked[from..].size.with_noun("rescue"))
}

// Each table has at most `top` rows, and adds up the rest.
pub fn summary(findings: Findings, top: Int, words: Wording) -> Text {
  totals(findings.ledger)
    + standoff_table(findings, top, words)
    + stalled_table(findings, top, words)
    + rescue_table(findings.causes.rescues, top, words)
}
