import ./replay { replay_all }
import ./samples { evidence_of }

fn faults_of(script: Str) -> Text {
  evidence = evidence_of(script)
  list_faults(replay_all(evidence.events), Wording(evidence))
}

test "a sound log has no list of faults" {
  expect faults_of("0 A grant 0,0\n1 A release 0,0\n1 B grant 0,0") == ""
}

test "double holds come first, and name both robots and both lines" {
  expect faults_of("0 C release 5,5\n1 A grant 0,0\n2 B grant 0,0\n3 C rescue 0,0") == """

    Fault in the evidence: two robots held one square (2 times)
      line 4, 08:00:02, square (0,0): B got it while A held it (since line 3)
      line 5, 08:00:03, square (0,0): C got it while B held it (since line 4)

    Fault in the evidence: a robot released a square that it didn't hold (1 time)
      line 2, 08:00:00, square (5,5): C released it

    """
}

test "a double hold that's over within its own moment is still a fault" {
  expect faults_of("0 A grant 0,0\n1 B grant 0,0\n1 A release 0,0")
    .contains("B got it while A held it (since line 2), though A let go at the same time\n")
}

// Each of B's passes over a square that A never released is a double hold.
test "every fault is listed, however many there are" {
  var script = "0 A grant 0,0\n", double_holds = "", strays = ""
  for n in 0..1200 {
    script.add("1 B grant 0,0\n1 B release 0,0\n1 C release {n},1\n")
    double_holds.add("  line {3 * n + 3}, 08:00:01, square (0,0): ")
    double_holds.add("B got it while A held it (since line 2)\n")
    strays.add("  line {3 * n + 5}, 08:00:01, square ({n},1): C released it\n")
  }

  expect faults_of(script) == """

    Fault in the evidence: two robots held one square (1,200 times)
    {double_holds}
    Fault in the evidence: a robot released a square that it didn't hold (1,200 times)
    {strays}
    """
}

test "a handover doesn't excuse another double hold" {
  expect faults_of("0 A grant 0,0\n1 B grant 0,0\n1 A release 0,0\n2 C grant 0,0\n3 B release 0,0")
    .ends_with("C got it while B held it (since line 3)\n")
}

test "a handover doesn't excuse a double hold with a third robot" {
  expect faults_of("0 A grant 0,0\n1 B grant 0,0\n5 C grant 0,0\n5 B release 0,0")
    .ends_with("C got it while B held it (since line 3)\n")
}
