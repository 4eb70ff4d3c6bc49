import ./replay { replay_all }
import ./samples { evidence_of }

// For each line at the script's last time, whether it's a repeat and whether it may change a jam.
// Before the script, B is waiting for A's square.
fn last_effects(script: Str) -> List<(Repeat?, Bool)> {
  var last = List<(Repeat?, Bool)>()
  _ = replay_all(evidence_of("0 A grant 0,0\n1 B request 0,0\n{script}").events, (replay, step) => {
    last = step.effects.map(effect => (effect.repeat, effect.may_change_jams(replay.floor)))
  })

  last
}

test "a repeated request or a second grant changes no jam" {
  expect last_effects("2 B request 0,0") == [(:repeated_request, false)]
  expect last_effects("2 A grant 0,0") == [(:second_grant, false)]
}

test "a withdrawal and a request at one time are no repeats, but change no jam" {
  expect last_effects("2 B release 0,0\n2 B request 0,0") == [(none, false), (none, false)]
}

test "a repeat goes by the lines before it, even those of its own time" {
  expect last_effects("2 B request 5,0\n2 B request 5,0")
    == [(none, true), (:repeated_request, true)]
}

test "a rescue may change a jam, though its robot wasn't waiting and it names no square" {
  expect last_effects("2 A rescue") == [(none, true)]
}
