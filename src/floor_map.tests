import ./groups { find_groups }
import ./model { world_at }
import ./random_logs { random_log, wording_for }
import ./replay { replay_all }
import ./samples { evidence_of, floor_of, square }

fn map_of(script: Str) -> Text {
  floor = floor_of(script)
  draw(floor, find_groups(floor, floor.waits.keys())[0], Wording(evidence_of(script)))
}

test "a standoff's circle is bracketed, and its line isn't" {
  script = """
    0 R1 grant 0,0
    0 R2 grant 0,1
    0 R3 grant 1,1
    0 R3 grant 2,1
    0 R4 grant 2,0
    1 R1 request 0,1
    1 R2 request 0,0
    1 R3 request 0,1
    """
  expect map_of(script) == """
    Standoff: R1 -> R2 -> R1

          -1   0    1    2    3
      -1  .    .    .    .    .
       0  .   [Av]  .    o    .
       1  .   [B^]  C<   C    .
       2  .    .    .    .    .

      A  R1 waits for (0,1), held by R2
      B  R2 waits for (0,0), held by R1
      C  R3 waits for (0,1), held by R2

    """
}

test "stalled robots, free squares and double holds have their own marks" {
  expect map_of("0 R1 grant 1,0\n0 R2 grant 0,0\n1 R2 request 1,0").contains(" B> (A) ")
  expect map_of("0 R1 grant 0,0\n1 R1 request 1,0").contains(" A>  ? ")
  expect map_of("0 R1 grant 1,0\n0 R2 grant 1,0\n1 R3 request 1,0").contains("(A)!")
}

test "a long line is cropped around its head, and the key still has every robot" {
  var script = "0 R0 grant 0,0\n"
  for n in 1..30 { script.add("0 R{n} grant {n},0\n1 R{n} request {n - 1},0\n") }
  drawn = map_of(script)
  expect drawn.contains("(A)  B<") and drawn.contains("M<\n")
  expect drawn.contains("The jam has 17 more squares off the map.")
  expect drawn.ends_with("  AD  R29 waits for (28,0), held by R28\n")
}

test "a standoff's map shows its circle, even if one of its robots holds a square far away" {
  drawn = map_of("""
    0 R1 grant 91,0
    0 R2 grant 90,0
    1 R2 grant 0,0
    1 R3 grant 1,0
    2 R1 request 90,0
    2 R2 request 1,0
    2 R3 request 0,0
    """)
  expect drawn.contains("[A>] [B<]")
}

test "a jam can reach the far corners of the floor" {
  drawn = map_of("0 R1 grant -2147483648,-2147483648\n1 R1 request 2147483647,2147483647")
  expect drawn.contains("?\n") and drawn.contains("1 more square off the map")
}

const signs = ascii_set("[]()<>.?!")

test "a map and its key show each square's holder, and mark it if it's held twice" (seed: u32) {
  events = random_log(seed, true)
  words = wording_for(events)
  _ = replay_all(events, (replay, step) => {
    world = world_at(events, replay.now)
    for change in step.changes {
      group = change.after else continue
      [_, picture, listing] = draw(replay.floor, group, words).split_text("\n\n").list()
        else panic("a map has three parts")
      var letter_of = Map<Robot, Text>()
      for line in listing.lines() {
        [letter, name, ..] = line.words().list() else panic("no robot: {line}")
        robot = Robot(name.to_int() else panic("no robot: {line}"))
        letter_of[robot] = letter
        place = world.wanted(robot) else continue
        expect line.contains("nobody holds") == (world.holder(place) is none)
        expect line.contains("held twice") == world.is_held_twice(place)
      }

      // All of the log's squares are in one row.
      rows = picture.lines().map(line => line.words().list())
      for column, x in rows[0] {
        place = square(i32(x.to_int() else panic("no column: {x}")))
        mark = rows[2][column + 1]
        expected = world.holder(place).map(robot => letter_of.get(robot) else "o") else ""
        expect mark.trim_chars(signs) == expected
        expect mark.ends_with("!") == world.is_held_twice(place)
      }
    }
  })
}

expect letters(0) == "A" and letters(25) == "Z" and letters(26) == "AA" and letters(702) == "AAA"
