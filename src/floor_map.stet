// Draws a small map of the floor around one jam, with a key that says who waits for whom.
import unicode
import ./events { Robot, Square }
import ./floor { Floor }
import ./groups { Group, is_jam }
import ./narration { describe_head, describe_wait }
import ./wording { Wording }

// A larger jam is cropped, so that its map can be taken in at a glance.
const max_columns = 14
const max_rows = 14

pub const legend = """
  Maps: a letter marks each square that a robot holds, and an arrow points to the
  square that it waits for. [A] is in the circle, (A) is stalled, ? is wanted but
  free, o is held by a robot outside the jam, and ! is held twice.

  """

// A, B and so on to Z, and then AA, AB and so on.
fn letters(position: Int) -> Text {
  last = "{Char(u8('A' + position % 26))}"
  if position < 26 { last } else { "{letters(position / 26 - 1)}{last}" }
}

// The robots at the head come first.
fn label_robots(group: Group) -> Map<Robot, Text> {
  var robots = match group.head {
    :standoff(circle) => Set.of(circle.robots)
    :stalled(robot) => Set.of([robot])
    :free(_) => Set<Robot>()
  }

  for member in group.members { robots.add(member.robot) }

  var labels = Map<Robot, Text>()
  for position, robot in robots.keys() { labels[robot] = letters(position) }
  labels
}

// Points along whichever axis has further to go. y grows down the page.
fn arrow(from: Square, to: Square) -> Str {
  across = Int(to.x) - from.x
  down = Int(to.y) - from.y
  if across.abs() >= down.abs() {
    if across > 0 { ">" } else { "<" }
  } else {
    if down > 0 { "v" } else { "^" }
  }
}

// What's drawn on each square that the jam's robots hold or want.
fn mark_squares(floor: Floor, group: Group, labels: Map<Robot, Text>) -> Map<Square, Text> {
  var held = Map<Robot, List<Square>>(), marks = Map<Square, Text>()
  for square, hold in floor.holds {
    if labels.has(hold.robot) { held.get_or_insert(hold.robot, []).push(square) }
  }

  in_circle = if group.head is :standoff(circle) { Set.of(circle.robots) } else { Set<Robot>() }
  for member in group.members { marks[member.wait.square] = "?" }
  for robot, squares in held {
    label = labels[robot]
    wanted = floor.wanted(robot)
    front = wanted.map(
      goal => squares.min_by(square => square.distance_to(goal)) else panic("it holds one")
    )
    for square in squares {
      mark = if wanted is some(goal) and front == square {
        "{label}{arrow(square, goal)}"
      } else {
        label
      }

      marks[square] = if in_circle.has(robot) {
        "[{mark}]"
      } else if wanted is none {
        "({mark})"
      } else {
        mark
      }
    }
  }

  marks
}

// The columns or the rows that a map shows, including both ends.
data Extent { first: Int, last: Int }

fn Extent.has(self, coordinate: Int) -> Bool { @first <= coordinate <= @last }

// Covers the coordinates, with a margin. If that's too wide, it keeps the part around `focus`.
fn extent(coordinates: [i32], focus: Int, max_size: Int) -> Extent {
  low = max(Int(coordinates.min() else panic("a jam has squares")) - 1, i32.min_value())
  high = min(Int(coordinates.max() else panic("a jam has squares")) + 1, i32.max_value())
  if high - low < max_size { return Extent { first: low, last: high } }
  first = (focus - max_size / 2).clamp(low, high - max_size + 1)
  Extent { first, last: first + max_size - 1 }
}

fn cell(floor: Floor, marks: Map<Square, Text>, square: Square) -> Text {
  mark = marks.get(square) else if floor.holder(square) is none { "." } else { "o" }
  if floor.is_disputed(square) { "{mark}!" } else { mark }
}

// Pads the cells so that each one's first letter or sign is in line with the others in its column.
fn lay_out(rows: [List<Text>]) -> Text {
  padded = rows.map(row => row.map(text => {
    if text.starts_with("[") or text.starts_with("(") { text } else { " {text}" }
  }))

  margin = padded.map(row => row[0].size).max() else 0
  width = max(4, padded.flat_map(row => row[1..].map(text => text.size + 1)).max() else 0)

  var text = ""
  for row in padded {
    line = row[0].pad_start(margin + 1) + " " + row[1..].map(entry => entry.pad_end(width)).join("")
    text.add("{line.trim_end()}\n")
  }

  text
}

fn grid(floor: Floor, marks: Map<Square, Text>, focus: Square) -> Text {
  squares = marks.keys()
  xs = extent(squares.map(square => square.x), focus.x, max_columns)
  ys = extent(squares.map(square => square.y), focus.y, max_rows)

  var rows: List<List<Text>> = [[""]]
  for x in xs.first..=xs.last { rows[0].push("{x}") }
  for y in ys.first..=ys.last {
    var row: List<Text> = ["{y}"]
    for x in xs.first..=xs.last {
      row.push(cell(floor, marks, Square { x: i32(x), y: i32(y) }))
    }

    rows.push(row)
  }

  var text = lay_out(rows)
  outside = squares.count(square => not (xs.has(square.x) and ys.has(square.y)))
  if outside > 0 {
    text.add("  The jam has {outside.with_noun("more square")} off the map.\n")
  }

  text
}

fn key(floor: Floor, labels: Map<Robot, Text>, words: Wording) -> Text {
  rows: List<List<Text>> = labels.map((robot, label) => {
    is_waiting = floor.wanted(robot) is not none
    [
      "  {label}",
      if is_waiting {
        describe_wait(floor, robot, words)
      } else {
        "{words.robot(robot)} is stalled"
      },
    ]
  })

  unicode.format_table(rows, [])
}

// The first line says what's at the jam's head.
pub fn draw(floor: Floor, group: Group, words: Wording) -> Text {
  proved require is_jam(floor, group)

  labels = label_robots(group)
  picture = grid(floor, mark_squares(floor, group, labels), group.square())
  "{describe_head(floor, group, words)}\n\n{picture}\n{key(floor, labels, words)}"
}
