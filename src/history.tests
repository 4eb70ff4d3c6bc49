import ./samples { evidence_of }

// What `tell` writes: each history, and the blank lines between them.
pub fn pieces_told(
  events: [Event],
  words: Wording,
  numbers: [Int] = [],
  min_waiting: Duration = 0s,
) -> List<Text> {
  findings = replay_all(events)
  var pieces = List<Text>()
  tell(events, findings, choose(findings, numbers, min_waiting), words, piece => pieces.push(piece))
  pieces
}

// Jam 1 outlasts jam 2, and is still there at the end.
const two_jams = """
  0 A grant 0,0
  0 B grant 1,0
  0 C grant 5,0
  1 B request 0,0
  2 D request 5,0
  4 C release 5,0
  5 D grant 5,0
  7 A request 1,0
  9 D release 5,0
  """

fn history_of(numbers: [Int], min_waiting: Duration = 0s, script: Str = two_jams) -> Text {
  evidence = evidence_of(script)
  pieces_told(evidence.events, Wording(evidence), numbers, min_waiting).join("")
}

test "a history runs from the jam's forming to its release" {
  expect history_of([2]).starts_with("""
    Jam 2: a line behind C at (5,0)
    08:00:02 to 08:00:05 (3s), up to 1 robot, 3s of waiting, released

    Time      Robots  Behind  What happened
    08:00:02       1  C       D waits for (5,0), held by C [line 6]
    08:00:04       1  (5,0)   C releases (5,0) [line 7]
    08:00:05       0          D gets (5,0) [line 8]
                              The jam is released

    """)
}

test "a jam that outlasts the log says so" {
  expect history_of([1]).contains("08:00:01 to 08:00:09 (8s), up to 2 robots, 10s of waiting")
  expect history_of([1]).contains("A -> B -> A\nThe log ends with this jam still there.\n")
}

test "there's a map of the jam as it formed, as its circle closed and at its largest" {
  expect history_of([1]).contains("\n08:00:01, as it formed\nLine behind A,")
  expect history_of([1]).contains("\n08:00:07, as its circle closed and at its largest\nStandoff:")
}

test "histories come once each, in the order of their numbers" {
  both = "{history_of([1])}\n\n{history_of([2])}"
  expect history_of([]) == both and history_of([2, 1, 2]) == both
}

test "jams with little waiting can be left out" {
  expect history_of([], 3s) == history_of([])
  expect history_of([], 3001ms) == history_of([1])
}

test "a number that no jam has is refused" {
  number = each(-1, 0, 3)
  expect history_of([1, number]) fails NoSuchJam { .. }
}

test "a long circle is given in full, in the heading, the steps and the map" {
  var script = ""
  for n in 0..40 {
    script.add("0 R{n} grant {n},0\n1 R{n} request {(n + 1) % 40},0\n")
  }

  names = List.filled_by(40, n => "R{n}")
  text = history_of([1], script: script)
  expect text.starts_with("Jam 1: a standoff of {names[..39].join(", ")} and R39 at (0,0)\n")
  expect text.count("Standoff: {names.join(" -> ")} -> R0\n") == 2
}
