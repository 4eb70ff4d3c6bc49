import ./samples { a, b, c, d, floor_of, parked, square }

fn groups_of(script: Str) -> List<Group> {
  floor = floor_of("{parked}{script}")
  find_groups(floor, floor.waits.keys())
}

fn Group.bottlenecks(self) -> List<(Robot, Square)> {
  @members.map(member => (member.robot, member.bottleneck))
}

test "a line behind a stalled robot is listed from its front" {
  [line] = groups_of("1 C request 1,0\n2 B request 0,0") else panic("expected one group")
  expect line.head == :stalled(a)
  expect line.bottlenecks() == [(b, square(0)), (c, square(0))]
}

test "lines for two squares of one stalled robot are one group" {
  [lines] =
    groups_of("1 A grant 0,1\n2 B request 0,0\n3 C request 0,1") else panic("expected one group")
  expect lines.bottlenecks() == [(b, square(0)), (c, square(0, 1))]
}

test "robots that want the same free square are one group, and others are apart" {
  groups = groups_of("1 A request 9,0\n1 B request 9,0\n1 C request 3,0")
  expect groups.map(group => (group.head, group.members.size))
    == [(:free(square(9)), 2), (:stalled(d), 1)]
}

test "a standoff's circle leaves out the line behind it, and starts at its lowest robot" {
  [jam] = groups_of("1 A request 3,0\n1 D request 2,0\n1 C request 1,0\n1 B request 3,0")
    else panic("expected one group")
  expect jam.head == :standoff(Circle { robots: [b, d, c] })
  expect jam.bottlenecks() == [(c, square(1)), (a, square(3)), (b, square(3)), (d, square(2))]
}

test "waits that never overlapped make no standoff" {
  groups = groups_of("1 A request 1,0\n2 A release 1,0\n3 B request 0,0")
  expect groups.map(group => group.head) == [:stalled(a)]
}

test "a very long circle is found" {
  var script = ""
  for n in 0..5000 {
    script.add("0 R{n} grant {n},0\n1 R{n} request {(n + 1) % 5000},0\n")
  }

  floor = floor_of(script)
  [jam] = find_groups(floor, floor.waits.keys()) else panic("expected one group")
  expect jam.head is :standoff(circle) and circle.robots.size == 5000
}
