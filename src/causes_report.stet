// The report on what caused a log's waiting, and on whether its rescues helped.
import unicode
import ./causes { Aftermath, Rescue, Role, Stalls }
import ./events { Robot }
import ./ledger { Ledger, Waiting }
import ./replay { Findings }
import ./tables { ranked_table, tally }
import ./wording { Wording, amount, jam_number, span }

data Shares { circles: Waiting = 0, stalled: Waiting = 0, free: Waiting = 0 }

fn shares_of(ledger: Ledger) -> Shares {
  // Each cause is counted once, under its own kind.
  claim result.circles + result.stalled + result.free == ledger.by_cause.values().sum()
  spec entries = ledger.by_cause.entry_list()
  claim result.circles
    == entries.sum(entry => if entry.key is :circle(_, _) { entry.value } else { 0 })
  claim result.stalled
    == entries.sum(entry => if entry.key is :stalled(_) { entry.value } else { 0 })

  var shares = Shares {}
  for cause, waiting in ledger.by_cause {
    match cause {
      :circle(_, _) => shares.circles += waiting
      :stalled(_) => shares.stalled += waiting
      :free => shares.free += waiting
    }
  }

  shares
}

fn totals(ledger: Ledger) -> Text {
  shares = shares_of(ledger)
  unicode.format_table(
    [
      ["Behind circles", amount(shares.circles)],
      ["Behind stalled robots", amount(shares.stalled)],
      ["For free squares", amount(shares.free)],
      ["All waiting", amount(ledger.total)],
    ],
    [:left, :right],
  )
}

fn ended_cell(aftermath: Aftermath, words: Wording) -> Text {
  if aftermath.rescued is some(robot) { return "rescue of {words.robot(robot)}" }
  if aftermath.standoff.is_over { "otherwise" } else { "not yet" }
}

fn standoff_row(aftermath: Aftermath, waiting: Waiting, words: Wording) -> List<Text> {
  standoff = aftermath.standoff
  [
    "{jam_number(standoff.jam)}",
    words.time(standoff.stretch.start),
    span(standoff.stretch.lasted),
    amount(waiting),
    "{standoff.stretch.square}",
    words.short_circle(standoff.circle()),
    ended_cell(aftermath, words),
    aftermath.again.map(gap => span(gap)) else "-",
  ]
}

fn standoff_table(findings: Findings, top: Int, words: Wording) -> Text {
  var ranked = findings.causes.aftermaths().map(aftermath => {
    standoff = aftermath.standoff
    (findings.ledger.put_down_to(:circle(standoff.jam, standoff.stretch.start)), aftermath)
  })

  ranked.sort_by(((waiting, aftermath)) => {
    (-waiting, aftermath.standoff.stretch.start, Int(aftermath.standoff.jam))
  })

  ranked_table(
    "Standoffs",
    [
      :right("Jam"),
      :left("Closed"),
      :right("Stood"),
      :right("Waiting"),
      :left("At"),
      :left("Circle"),
      :left("Ended"),
      :right("Again"),
    ],
    ranked,
    top,
    row: ((waiting, aftermath)) => standoff_row(aftermath, waiting, words),
    sum_up: circles => tally("circle", circles),
  )
}

fn stalled_row(robot: Robot, stalls: Stalls, waiting: Waiting, words: Wording) -> List<Text> {
  [
    words.robot(robot),
    "{stalls.count}",
    amount(waiting),
    span(stalls.longest.lasted),
    "{jam_number(stalls.jam)}",
    words.time(stalls.longest.start),
    "{stalls.longest.square}",
  ]
}

fn stalled_table(findings: Findings, top: Int, words: Wording) -> Text {
  stalls = findings.causes.stalls
  var ranked = stalls.map((robot, _) => (findings.ledger.put_down_to(:stalled(robot)), robot))
  ranked.sort_by(((waiting, robot)) => (-waiting, Int(robot)))
  ranked_table(
    "Stalled robots",
    [
      :left("Robot"),
      :right("Stalls"),
      :right("Waiting"),
      :right("Longest"),
      :right("Jam"),
      :left("Began"),
      :left("At"),
    ],
    ranked,
    top,
    row: ((waiting, robot)) => stalled_row(robot, stalls[robot], waiting, words),
    sum_up: robots => tally("robot", robots),
  )
}

table role_cell(role: Role) -> Str {
  :in_circle => "in the circle"
  :stalled   => "stalled"
  :in_line   => "in line"
}

fn rescue_row(rescue: Rescue, words: Wording) -> List<Text> {
  event = rescue.event
  who: List<Text> = ["{event.line}", words.time(event.time), words.robot(event.robot)]
  place = rescue.place else return who + ["-", "-", "in no jam"]
  who + ["{jam_number(place.jam)}", span(place.after), role_cell(place.role)]
}

fn rescue_table(rescues: [Rescue], top: Int, words: Wording) -> Text {
  ranked = rescues.sorted_by(rescue => {
    (rescue.place is none, -(rescue.place?.after.micros() else 0), rescue.event.line)
  })

  ranked_table(
    "Rescues",
    [:right("Line"), :left("Time"), :left("Robot"), :right("Jam"), :right("After"), :left("Was")],
    ranked,
    top,
    row: rescue => rescue_row(rescue, words),
    sum_up: counted => counted.size.with_noun("rescue"),
  )
}

// Each table has at most `top` rows, and adds up the rest.
pub fn summary(findings: Findings, top: Int, words: Wording) -> Text {
  totals(findings.ledger)
    + standoff_table(findings, top, words)
    + stalled_table(findings, top, words)
    + rescue_table(findings.causes.rescues, top, words)
}
