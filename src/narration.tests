import ./replay { replay_all }
import ./samples { evidence_of, parked }

// What's said of each jam that the script's last moment touches.
fn last_told(script: Str) -> List<List<Text>> {
  evidence = evidence_of("{parked}{script}")
  words = Wording(evidence)
  var told = List<List<Text>>()
  _ = replay_all(evidence.events, (replay, step) => {
    scene = Scene(replay, step, words, _ => true)
    told = scene.jams().map(jam => scene.narrate(jam))
  })

  told
}

const standoff = "1 B request 0,0\n2 A request 1,0\n"

test "a standoff is told when it closes and when it's broken" {
  expect last_told(standoff) == [["A waits for (1,0), held by B [line 7]", "Standoff: A -> B -> A"]]
  expect last_told("{standoff}3 C request 0,0") == [["C waits for (0,0), held by A [line 8]"]]
  expect last_told("{standoff}3 A rescue 9,9")
    == [["A is rescued, and set down on (9,9) [line 8]", "The standoff is broken"]]
}

test "a release is told with the lines that brought it about" {
  expect last_told("1 B request 0,0\n2 A rescue\n2 B grant 0,0")
    == [["A is rescued [line 7]", "B gets (0,0) [line 8]", "The jam is released"]]
  expect last_told("1 B request 0,0\n2 B release 0,0")
    == [["B releases (0,0) [line 7]", "B stops waiting", "The jam is released"]]
}

test "a join and a split are told in both jams" {
  two_lines = "1 B request 0,0\n1 D request 2,0\n2 C request 1,0\n"
  expect last_told(two_lines) == [
    ["C waits for (1,0), held by B [line 8]", "Joined by jam 2: D"],
    ["C waits for (1,0), held by B [line 8]", "Joins jam 1: D"],
  ]
  expect last_told("{two_lines}3 C request 9,0") == [
    ["C waits for (9,0), which nobody holds [line 9]", "Jam 3 breaks away: C and D"],
    ["C waits for (9,0), which nobody holds [line 9]", "Breaks away from jam 1: C and D"],
  ]
}

test "a robot that's rerouted from one jam to another is told in both" {
  told = last_told("1 B request 0,0\n1 E request 1,0\n1 D request 2,0\n2 E request 3,0")
  expect told.map(sentences => sentences[1]) == ["Loses to jam 2: E", "Gains from jam 1: E"]
}

test "what the stalled robot does elsewhere isn't told" {
  expect last_told("1 B request 0,0\n2 A request 0,1\n2 A grant 0,1") == [[]]
}

test "a standoff that rests on a square that's held twice says so" {
  expect last_told("1 A grant 2,0\n2 B request 2,0\n2 A request 1,0") == [
    [
      "B waits for (2,0), held by A (fault: held twice) [line 7]",
      "A waits for (1,0), held by B [line 8]",
      "Standoff: A -> B -> A (in doubt: two robots hold (2,0))",
    ],
  ]
}

test "a square with only overtaken holds is free, and is still marked if it has two" {
  overtaken = "1 B grant 0,0\n1 C grant 0,0\n1 C release 0,0\n"
  expect last_told("{overtaken}2 D request 0,0")
    == [["D waits for (0,0), which nobody holds (fault: held twice) [line 9]"]]
  expect last_told("{overtaken}2 A release 0,0\n2 D request 0,0")
    == [["D waits for (0,0), which nobody holds [line 10]"]]
}

test "a repeated request isn't told, but one that follows a withdrawal or a reroute is" {
  told = "B waits for (0,0), held by A"
  expect last_told("1 B request 0,0\n2 B request 0,0").is_empty()
  expect last_told("1 B request 0,0\n1 B request 0,0") == [["{told} [line 6]"]]
  expect last_told("1 B request 0,0\n2 B request 2,0\n2 B request 0,0") == [["{told} [line 8]"]]
  expect last_told("1 B request 0,0\n2 B release 0,0\n2 B request 0,0")
    == [["B releases (0,0) [line 7]", "{told} [line 8]"]]
}

test "a robot that withdraws and asks for another square takes its line along, and waits on" {
  line = "1 B request 0,0\n1 C request 1,0\n"
  expect last_told("{line}2 B release 0,0\n2 B request 3,0")
    == [["B releases (0,0) [line 8]", "B waits for (3,0), held by D [line 9]"]]
}
