// Compares the report on causes with a slow model, which is written from README.md's words and
// takes its stretches from the model of jams.
import ./causes_report
import ./events { Event }
import ./model { random_log }
import ./model_jams { Stretch, records_of }
import ./replay { replay_all }
import ./wording { amount }

// A coarse clock crowds events into moments, so that rescues and circles share their times.
fn coarse_log(seed: u32, is_faulty: Bool, tick: Duration) -> List<Event> {
  random_log(seed, is_faulty).map(event => Event { ..event, time: event.time.round_down(tick) })
}

// The lines of the part of the causes' report that has this title, without their padding.
fn printed_causes(events: [Event], title: Str) -> List<Text> {
  text = causes_report.summary(replay_all(events, (_, _, _) => {}))
  section =
    text.split_text("\n\n").first_where(section => section.starts_with(title)) else return []
  section.lines().map(line => line.words().list().join(" "))
}

fn waiting_in(stretches: [Stretch]) -> Text {
  amount(stretches.sum(stretch => stretch.waiting.micros()))
}

test "the waiting behind each kind of head is the model's" (seed: u32, is_faulty: Bool) {
  events = coarse_log(seed, is_faulty, each(1s, 8s))
  all = records_of(events).flat_map(jam => jam.stretches)
  expect printed_causes(events, "Behind circles") == [
    "Behind circles {waiting_in(all.filter(stretch => stretch.front is :circle(_)))}",
    "Behind stalled robots {waiting_in(all.filter(stretch => stretch.front is :behind(_)))}",
    "For free squares {waiting_in(all.filter(stretch => stretch.front is :free(_)))}",
    "All waiting {waiting_in(all)}",
  ]
}
