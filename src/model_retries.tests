// Adds retries to random logs, and compares what comes of each log with and without them.
import ./events { Event }
import ./floor { Fault }
import ./intersections { Traffic }
import ./ledger { JamId }
import ./model_history { histories }
import ./random_logs { Retry, roomy_log, square_count, with_retries }
import ./replay { replay_all }

test "retries change no jam, cause or waiting" (seed: u32, is_faulty: Bool) {
  events = roomy_log(seed, is_faulty, each(1s, 8s))
  plain = replay_all(events)
  retried = replay_all(with_retries(events, each(Retry.all), seed))
  expect retried.jams == plain.jams and retried.causes == plain.causes
  expect retried.ledger == plain.ledger
}

// Each jam that's grouped again, and when. That takes time in proportion to the jam's size.
fn regroupings(events: [Event]) -> List<(Moment, JamId)> {
  var all = List<(Moment, JamId)>()
  _ = replay_all(events, (replay, step) => {
    all.extend(step.changes.map(change => (replay.now, change.jam)))
  })

  all
}

test "in a sound log, no jam is grouped again for a retry, whatever else happens then" (seed: u32) {
  events = roomy_log(seed, false, each(1s, 8s))
  expect regroupings(with_retries(events, each(Retry.all), seed)) == regroupings(events)
}

test "second grants change nothing in any history" (seed: u32, is_faulty: Bool) {
  events = roomy_log(seed, is_faulty, each(1s, 8s))
  expect histories(with_retries(events, :second_grant, seed)) == histories(events)
}

fn squares_and_faults(events: [Event]) -> (Text, List<Fault>) {
  var traffic = Traffic.new()
  findings = replay_all(events, (_, step) => traffic.observe(step))
  (traffic.worst_squares(findings.ledger, Set(), square_count), findings.faults)
}

// The log is kept short, or every square would have traffic on all of its sides.
test "second grants change no square's figures, and no fault" (seed: u32, is_faulty: Bool) {
  events = roomy_log(seed, is_faulty, 1s).first_items(each(20, 40))
  retried = with_retries(events, :second_grant, seed)
  expect squares_and_faults(retried) == squares_and_faults(events)
}
