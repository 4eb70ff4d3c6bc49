import ./samples { a, b, c, floor_of, square }

const b_behind_a = "0 A grant 0,0\n1 B request 0,0\n"

test "a robot waits for the holder of the square that it asked for" {
  floor = floor_of(b_behind_a)
  expect floor.blocker(b) == a and floor.blocker(a) is none
  expect floor.faults.is_empty()
}

test "a robot still waits once the square is free, until it's granted" {
  freed = floor_of("{b_behind_a}2 A release 0,0")
  expect freed.wanted(b) == square(0) and freed.blocker(b) is none

  granted = floor_of("{b_behind_a}2 A release 0,0\n3 B grant 0,0")
  expect granted.wanted(b) is none and granted.holder(square(0)) == b
  expect granted.faults.is_empty()
}

test "a new request replaces the last, as part of the same wait" {
  expect floor_of("{b_behind_a}2 B request 5,0").waits[b] == Wait { square: square(5), line: 3 }
}

test "a grant of some other square leaves the request standing" {
  expect floor_of("{b_behind_a}2 B grant 5,0").blocker(b) == a
}

test "releasing a square that was only asked for withdraws the request" {
  floor = floor_of("{b_behind_a}2 B release 0,0")
  expect floor.wanted(b) is none and floor.holder(square(0)) == a and floor.faults.is_empty()
}

test "a robot doesn't wait for itself, or dispute a square with itself" {
  floor = floor_of("0 A grant 0,0\n1 A grant 0,0\n2 A request 0,0")
  expect floor.wanted(a) is none and floor.faults.is_empty()
}

test "a rescue ends the robot's wait and frees all of its squares" {
  floor = floor_of("{b_behind_a}2 B grant 1,0\n2 B grant 2,0\n3 B rescue 9,0")
  expect floor.wanted(b) is none
  expect floor.holds.keys().sorted_by(held => held.x) == [square(0), square(9)]
}

test "a square that's held twice is a fault, and waiters wait for whoever got it last" (
  is_rescue: Bool,
) {
  how = if is_rescue { "rescue" } else { "grant" }
  floor = floor_of("0 A grant 0,0\n1 B {how} 0,0\n2 C request 0,0")
  expect floor.faults.map(fault => (fault.event.line, fault.flaw))
    == [(3, :held_twice(Hold { robot: a, line: 2 }))]
  expect floor.is_disputed(square(0)) and floor.blocker(c) == b
}

test "a release with no grant is a fault, and leaves the real holder alone" {
  floor = floor_of("0 A grant 0,0\n1 B release 0,0")
  expect floor.faults.map(fault => fault.flaw) == [:not_held]
  expect floor.holder(square(0)) == a
}

const a_overtaken = "0 A grant 0,0\n1 B grant 0,0\n"

fn Floor.flaws(self) -> List<(Int, Flaw)> { @faults.map(fault => (fault.event.line, fault.flaw)) }

test "an overtaken hold blocks nobody once the newer robot leaves, but is still a hold" {
  leaves = each("release 0,0", "rescue", "rescue 5,0")
  script = "{a_overtaken}2 B {leaves}\n3 C request 0,0\n"
  expect floor_of(script).blocker(c) is none
  expect floor_of("{script}4 C grant 0,0").flaws()[1..]
    == [(6, :held_twice(Hold { robot: a, line: 2 }))]
}

test "the older holder waits for its square, and a release ends both its wait and its hold" {
  expect floor_of("{a_overtaken}2 A request 0,0").blocker(a) == b

  floor = floor_of("{a_overtaken}2 A request 0,0\n3 A release 0,0\n4 A release 0,0")
  expect floor.wanted(a) is none and floor.holder(square(0)) == b
  expect floor.flaws()[1..] == [(6, :not_held)]
}

test "the older holder's return is a new hold, and no fault if it has the square to itself" {
  floor = floor_of("{a_overtaken}2 B release 0,0\n3 A grant 0,0\n4 C grant 0,0")
  expect floor.flaws()[1..] == [(6, :held_twice(Hold { robot: a, line: 5 }))]
}

test "a request from before the hold was overtaken is no wait, until it's repeated" {
  script = "0 A grant 0,0\n1 A request 0,0\n2 B grant 0,0\n"
  expect floor_of(script).wanted(a) is none
  expect floor_of("{script}3 A request 0,0").blocker(a) == b
}

test "a second grant to the newer robot changes nothing" {
  expect floor_of("{a_overtaken}2 B grant 0,0") == floor_of(a_overtaken)
}

test "a rescue ends an overtaken hold" {
  expect floor_of("{a_overtaken}2 B release 0,0\n3 A rescue\n4 C grant 0,0").faults.size == 1
}

test "a hold is overtaken even by one that's over at the same time" {
  expect floor_of("1 B grant 0,0\n1 A grant 0,0\n1 A rescue").holder(square(0)) is none
}

fn line_of_wait_after(script: Str) -> Int { floor_of("{b_behind_a}{script}").waits[b].line }

test "a wait goes on if its robot gives it up and asks again at the same time" {
  gives_up = each(
    "2 B release 0,0",
    "2 B release 0,0\n2 B grant 0,0",
    "1 B grant 1,0\n2 B request 1,0\n2 B request 1,0",
  )
  expect line_of_wait_after("{gives_up}\n2 B request 5,0") == 3
}

test "a wait is over after a pause, a rescue or a grant of the square that's then wanted" {
  expect line_of_wait_after("2 B release 0,0\n3 B request 0,0") == 5
  expect line_of_wait_after("2 B release 0,0\n2 B rescue\n2 B request 0,0") == 6
  expect line_of_wait_after("2 B release 0,0\n2 B request 5,0\n2 B grant 5,0\n2 B request 0,0") == 7
}
