// What each line of a moment did. A retry is spotted in two ways, which answer different questions.
//
// - `repeat` is about one line, on the floor as that line found it. It decides what's told in a
//   history, and what's traffic.
// - `may_change_jams` compares the floor before and after the whole moment. It only decides which
//   jams are grouped again, so it's there for speed.
//
// Neither can stand in for the other. A withdrawal and a request for the same square are no
// repeats, and are told, but together they change no jam.
import ./events { Event, Robot }
import ./floor { Floor, Wait }

// A line that only says again what's already so.
pub type Repeat =
  | repeated_request  // for the square that its robot is already waiting for
  | second_grant      // to a robot whose hold on the square isn't overtaken

pub fn repeat_of(floor: Floor, event: Event) -> Repeat? {
  match event.action {
    :request(square) if floor.wanted(event.robot) == square => :repeated_request
    :grant(square) if floor.holder(square) == event.robot => :second_grant
    else => none
  }
}

// The holder of the square that the event names.
fn named_holder(floor: Floor, event: Event) -> Robot? { floor.holder(try event.action.square()) }

pub data Effect {
  event: Event,
  wait_before: Wait?,     // that of the event's robot, before any line of the moment
  holder_before: Robot?,  // that of the event's square, likewise
  repeat: Repeat? = none,
}

pub fn Effect.new(floor: Floor, event: Event) -> Effect {
  Effect {
    event,
    wait_before: floor.waits.get(event.robot),
    holder_before: named_holder(floor, event),
  }
}

// Takes the floor after the moment. A rescue always may, since it frees squares that it doesn't
// name.
fn Effect.may_change_jams(self, floor: Floor) -> Bool {
  @event.action is :rescue(_)
    or floor.waits.get(@event.robot) != @wait_before
    or named_holder(floor, @event) != @holder_before
}

// Leaves out the events whose robot and square end the moment as they began it, so that a retry
// costs the same in a jam of any size.
pub fn effective_events(floor: Floor, effects: [Effect]) -> List<Event> {
  claim every effect in effects {
    if effect.event.action is :rescue(_)
        or floor.waits.get(effect.event.robot) != effect.wait_before
        or named_holder(floor, effect.event) != effect.holder_before {
      result.has(effect.event)
    }
  }

  effects.filter_map(effect => if effect.may_change_jams(floor) { effect.event } else { none })
}
