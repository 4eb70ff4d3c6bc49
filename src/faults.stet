// The list of faults in the evidence, which ends the output of every command. It's never cut short.
import ./floor { Fault }
import ./replay { Findings }
import ./wording { Wording }

fn describe(fault: Fault, is_handover: Bool, words: Wording) -> Text {
  robot = words.robot(fault.event.robot)
  match fault.flaw {
    :not_held => "{robot} released it"
    :held_twice(hold) => {
      other = words.robot(hold.robot)
      overlap = "{robot} got it while {other} held it (since line {hold.line})"
      if is_handover { "{overlap}, though {other} let go at the same time" } else { overlap }
    }
  }
}

fn section(title: Str, faults: [Fault], handovers: Set<Int>, words: Wording) -> Text {
  if faults.is_empty() { return "" }
  var text = "\nFault in the evidence: {title} ({faults.size.with_noun("time")})\n"
  for fault in faults {
    event = fault.event
    what = describe(fault, handovers.has(event.line), words)
    text.add("  line {event.line}, {words.time(event.time)}, square {fault.square}: {what}\n")
  }

  text
}

pub fn list_faults(findings: Findings, words: Wording) -> Text {
  double_holds = findings.faults.filter(fault => fault.flaw is :held_twice(_))
  strays = findings.faults.filter(fault => fault.flaw is :not_held)
  section("two robots held one square", double_holds, findings.handovers, words)
    + section("a robot released a square that it didn't hold", strays, findings.handovers, words)
}
