import ./replay { replay_all }
import ./samples { evidence_of }

fn summary_of(script: Str) -> Text {
  evidence = evidence_of("0 A grant 0,0\n0 B grant 1,0\n0 C grant 2,0\n0 D grant 3,0\n{script}")
  summary(replay_all(evidence.events, (_, _, _) => {}))
}

test "one jam's waiting is divided among the heads that it had" {
  expect summary_of("1 B request 0,0\n61 A request 1,0\n71 A rescue\n74 B grant 0,0")
    .starts_with("""
      Behind circles           20s
      Behind stalled robots  1m00s
      For free squares          3s
      All waiting            1m23s

      """)
}
