// Ranks the squares that held up the most waiting. The log has no floor plan, so intersections are
// told from other squares by the traffic that runs through them.
import unicode
import ./changes { Change }
import ./events { Event, Robot, Square }
import ./ledger { JamId, Ledger, Waiting }
import ./wording { amount }

const min_intersection_sides = 3

pub type Traffic {
  last_granted: Map<Robot, Square> = Map(),
  neighbors: Map<Square, List<Square>> = Map(),  // that robots have moved between, or asked to
  standoffs: Map<Square, Int> = Map(),           // how many circles each square has been in
  counted: Map<JamId, Set<Square>> = Map(),      // the squares of each circle that still stands
}

pub fn Traffic.new() -> Traffic { Traffic {} }

pub fn Traffic.observe(edit self, events: [Event], changes: [Change]) {
  for event in events {
    match event.action {
      :request(square) => @connect(event.robot, square)
      :grant(square) => {
        @connect(event.robot, square)
        @last_granted[event.robot] = square
      }
      :release(_) => {}
      :rescue(some(set_down)) => @last_granted[event.robot] = set_down
      :rescue(none) => @last_granted.swap_remove(event.robot)
    }
  }

  for change in changes { @count_standoff(change) }
}

// A circle can come to want other squares while it stands, if its robots are rerouted.
fn Traffic.count_standoff(edit self, change: Change) {
  if change.before?.head != change.after?.head { @counted.swap_remove(change.jam) }
  group = change.after else return
  for square in group.circle_squares() {
    if @counted.get_or_insert(change.jam, Set()).add(square) { @standoffs.increment(square) }
  }
}

fn Traffic.connect(edit self, robot: Robot, to: Square) {
  from = @last_granted.get(robot) else return
  if from.distance_to(to) != 1 { return }
  @neighbors.get_or_insert(from, []).push_unique(to)
  @neighbors.get_or_insert(to, []).push_unique(from)
}

// On how many of its sides the square has had traffic.
fn Traffic.sides(self, square: Square) -> Int { @neighbors.get(square)?.size else 0 }

fn Traffic.ranking(
  self,
  title: Str,
  ranked: [(Square, Waiting)],
  total: Waiting,
  top: Int,
) -> Text {
  if ranked.is_empty() { return "" }
  var rows: List<List<Text>> = [["Square", "Sides", "Waiting", "Share", "Standoffs"]]
  for (square, waiting) in ranked[..min(top, ranked.size)] {
    percent = (waiting * 200 + total) / (total * 2)
    standoffs = @standoffs.get(square) else 0
    rows.push(["{square}", "{@sides(square)}", amount(waiting), "{percent}%", "{standoffs}"])
  }

  "\n{title}\n{unicode.format_table(rows, [:left, :right, :right, :right, :right])}"
}

pub fn Traffic.worst_squares(self, ledger: Ledger, top: Int) -> Text {
  var ranked = ledger.by_square.filter((_, waiting) => waiting > 0).into_list()
  ranked.sort_by(((square, waiting)) => (-waiting, square.x, square.y))
  crossings = ranked.filter(((square, _)) => @sides(square) >= min_intersection_sides)
  others = ranked.filter(((square, _)) => @sides(square) < min_intersection_sides)
  @ranking("Worst intersections", crossings, ledger.total, top)
    + @ranking("Worst squares elsewhere", others, ledger.total, top)
}
