// What caused the waiting. It goes by stretches, in each of which one jam has one head.
import ./groups { Head }
import ./ledger { Cause, JamId }

// The cause of the waiting in a jam that has had this head since that time.
pub fn cause_of(jam: JamId, head: Head, since: Moment) -> Cause {
  match head {
    :standoff(_) => :circle(jam, since)
    :stalled(robot) => :stalled(robot)
    :free(_) => :free
  }
}
