// Ranks the squares that held up the most waiting. The log has no floor plan, so intersections are
// told from other squares by the traffic that runs through them.
import unicode
import ./changes { Change }
import ./events { Action, Robot, Square }
import ./ledger { JamId, Ledger, Waiting }
import ./replay { Step }
import ./wording { amount }

const min_intersection_sides = 3

// The squares that a robot holds, in the order that it got them, and the last that it let go.
type Trail { held: List<Square> = [], last_left: Square? = none }

fn Trail.follow(edit self, action: Action) {
  match action {
    :request(_) => {}
    :grant(square) => {
      @held.retain(other => other != square)
      @held.push(square)
    }
    :release(square) => if @held.find(square) is some(at) { @last_left = @held.remove(at) }
    :rescue(none) => self = Trail {}
    :rescue(some(set_down)) => self = Trail { held: [set_down] }
  }
}

// The square beside `to` that the robot would come from. That's the newest one that it holds,
// unless the log releases a robot's square before it grants the next.
fn Trail.way_to(self, to: Square) -> Square? {
  if @held.last() is some(newest) and newest.distance_to(to) == 1 { return newest }
  if @last_left?.distance_to(to) == 1 { @last_left } else { none }
}

pub type Traffic {
  trails: Map<Robot, Trail> = Map(),
  neighbors: Map<Square, List<Square>> = Map(),  // that robots have moved between, or asked to
  standoffs: Map<Square, Int> = Map(),           // how many circles each square has been in
  counted: Map<JamId, Set<Square>> = Map(),      // the squares of each circle that still stands
}

pub fn Traffic.new() -> Traffic { Traffic {} }

// Takes in one moment of the replay.
pub fn Traffic.observe(edit self, step: Step) {
  for effect in step.effects {
    // A second grant would make an old square its robot's newest, though the robot hasn't moved. A
    // repeated request does count, since its robot may have moved and be asking from another side.
    if effect.repeat == :second_grant { continue }
    event = effect.event
    if event.action is :request(square) | :grant(square) { @connect(event.robot, square) }
    @trails.get_or_insert_by(event.robot, () => Trail {}).follow(event.action)
  }

  for change in step.changes { @count_standoff(change) }
}

// A circle can come to want other squares while it stands, if its robots are rerouted.
fn Traffic.count_standoff(edit self, change: Change) {
  if change.before?.head != change.after?.head { @counted.swap_remove(change.jam) }
  group = change.after else return
  for square in group.circle_squares() {
    if @counted.get_or_insert(change.jam, Set()).add(square) { @standoffs.increment(square) }
  }
}

fn Traffic.connect(edit self, robot: Robot, to: Square) {
  from = @trails.get(robot)?.way_to(to) else return
  @neighbors.get_or_insert(from, []).push_unique(to)
  @neighbors.get_or_insert(to, []).push_unique(from)
}

// On how many of its sides the square has had traffic.
fn Traffic.sides(self, square: Square) -> Int { @neighbors.get(square)?.size else 0 }

fn Traffic.ranking(
  self,
  title: Str,
  ranked: [(Square, Waiting)],
  total: Waiting,
  top: Int,
) -> Text {
  if ranked.is_empty() { return "" }
  var rows: List<List<Text>> = [["Square", "Sides", "Waiting", "Share", "Standoffs"]]
  for (square, waiting) in ranked[..min(top, ranked.size)] {
    percent = (waiting * 200 + total) / (total * 2)
    standoffs = @standoffs.get(square) else 0
    rows.push(["{square}", "{@sides(square)}", amount(waiting), "{percent}%", "{standoffs}"])
  }

  "\n{title}\n{unicode.format_table(rows, [:left, :right, :right, :right, :right])}"
}

// Stations aren't ranked, but their waiting is still part of the total that each share is of.
pub fn Traffic.worst_squares(self, ledger: Ledger, stations: Set<Square>, top: Int) -> Text {
  var ranked = ledger.by_square
    .filter((square, waiting) => waiting > 0 and not stations.has(square))
    .into_list()
  ranked.sort_by(((square, waiting)) => (-waiting, square.x, square.y))
  crossings = ranked.filter(((square, _)) => @sides(square) >= min_intersection_sides)
  others = ranked.filter(((square, _)) => @sides(square) < min_intersection_sides)
  @ranking("Worst intersections", crossings, ledger.total, top)
    + @ranking("Worst squares elsewhere", others, ledger.total, top)
}
