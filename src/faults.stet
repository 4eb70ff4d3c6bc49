// The list of faults in the evidence, which ends the output of every command. It's never cut short.
import ./floor { Fault }
import ./replay { Findings }
import ./wording { Wording }

fn describe(fault: Fault, is_handover: Bool, words: Wording) -> Text {
  robot = words.robot(fault.event.robot)
  match fault.flaw {
    :not_held => "{robot} released it"
    :held_twice(hold) => {
      other = words.robot(hold.robot)
      overlap = "{robot} got it while {other} held it (since line {hold.line})"
      if is_handover { "{overlap}, though {other} let go at the same time" } else { overlap }
    }
  }
}

pub fn fault_line(fault: Fault, handovers: Set<Int>, words: Wording) -> Text {
  event = fault.event
  what = describe(fault, handovers.has(event.line), words)
  "  line {event.line}, {words.time(event.time)}, square {fault.square}: {what}\n"
}

fn section(title: Str, faults: [Fault], handovers: Set<Int>, words: Wording) -> Text {
  claim every fault in faults { result.contains(fault_line(fault, handovers, words)) }

  if faults.is_empty() { return "" }
  var text = "\nFault in the evidence: {title} ({faults.size.with_noun("time")})\n"
  for at, fault in faults {
    invariant every done in faults[..at] { text.contains(fault_line(done, handovers, words)) }

    text.add(fault_line(fault, handovers, words))
  }

  text
}

pub fn list_faults(findings: Findings, words: Wording) -> Text {
  claim every fault in findings.faults {
    result.contains(fault_line(fault, findings.handovers, words))
  }

  claim result.is_empty() == findings.faults.is_empty()

  double_holds = findings.faults.filter(fault => fault.flaw is :held_twice(_))
  strays = findings.faults.filter(fault => fault.flaw is :not_held)
  section("two robots held one square", double_holds, findings.handovers, words)
    + section("a robot released a square that it didn't hold", strays, findings.handovers, words)
}
