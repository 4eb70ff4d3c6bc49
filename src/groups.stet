// Sorts the robots that are waiting at one moment into groups whose waits link them. A robot waits
// for one square, and a square has one holder, so following the waits from any robot in a group
// leads to the same head: a circle, a robot that isn't waiting, or a square that nobody holds.
import ./events { Robot, Square }
import ./floor { Floor, Wait }

// Only `circle_through` makes one, and it looks at a single floor, so a circle can't be pieced
// together from waits at different times.
pub type Circle { pub readonly robots: List<Robot> }

pub type Head = standoff(Circle) | stalled(Robot) | free(Square)

// `bottleneck` is the square at the front of this robot's line: the first one along its waits that
// is free, or that the stalled robot or a robot in the circle holds.
pub data Member { robot: Robot, wait: Wait, bottleneck: Square }

// The members that are nearest to the head come first.
pub data Group { head: Head, members: List<Member> }

spec fn waits_for(floor: Floor, robot: Robot, other: Robot) -> Bool {
  floor.wanted(robot) is some(square) and floor.is_held_by(square, other)
}

spec fn is_chain(floor: Floor, robots: [Robot]) -> Bool {
  every i in 1..robots.size { waits_for(floor, robots[i - 1], robots[i]) }
}

// Whether what the head says is so on this floor.
pub spec fn is_true_of(floor: Floor, head: Head) -> Bool {
  match head {
    :standoff(circle) => circle.robots.size > 0
      and is_chain(floor, circle.robots)
      and waits_for(floor, circle.robots[circle.robots.size - 1], circle.robots[0])
    :stalled(robot) => floor.wanted(robot) is none
    :free(square) => every robot: Robot { not floor.is_held_by(square, robot) }
  }
}

fn circle_through(floor: Floor, first: Robot) -> Circle {
  claim is_true_of(floor, :standoff(result))

  var robots: List<Robot> = [first]
  loop {
    // Each robot so far waits for the next, so getting back to the first closes the circle.
    invariant robots.size > 0 and robots[0] == first and is_chain(floor, robots)

    next = floor.blocker(robots[robots.size - 1]) else panic("the first robot is on a circle")
    if next == first { return Circle { robots } }
    robots.push(next)
  }
}

fn head_of(floor: Floor, start: Robot) -> Head {
  claim is_true_of(floor, result)

  var passed = Set<Robot>(), robot = start
  while passed.add(robot) {
    square = floor.wanted(robot) else return :stalled(robot)
    robot = floor.holder(square) else return :free(square)
  }

  // Starting at the lowest robot makes a circle the same value wherever the walk entered it.
  lowest = circle_through(floor, robot).robots.min() else panic("a circle has robots")
  :standoff(circle_through(floor, lowest))
}

// A robot or a square: one of the things that waits link together.
pub type Link = robot(Robot) | square(Square)

fn wait_of(floor: Floor, robot: Robot) -> Wait {
  floor.waits.get(robot) else panic("only waiting robots are grouped")
}

// What the robot is directly behind.
fn obstacle(floor: Floor, robot: Robot) -> Link {
  square = wait_of(floor, robot).square
  if floor.holder(square) is some(holder) { :robot(holder) } else { :square(square) }
}

fn Head.links(self) -> List<Link> {
  match self {
    :standoff(circle) => circle.robots.map(robot => Link.robot(robot))
    :stalled(robot) => [:robot(robot)]
    :free(square) => [:square(square)]
  }
}

// The group's head, its members and the squares that they want. Some come more than once.
pub fn Group.links(self) -> List<Link> {
  var links = @head.links()
  for member in @members {
    links.extend([:robot(member.robot), :square(member.wait.square)])
  }

  links
}

// The squares that the robots in the group's circle want, if it has one.
pub fn Group.circle_squares(self) -> List<Square> {
  :standoff(circle) = @head else return []
  in_circle = Set.of(circle.robots)
  @members.filter(member => in_circle.has(member.robot)).map(member => member.wait.square)
}

// Takes everyone who's behind the head out of `queues`, which lists robots by their obstacle.
fn line_up(floor: Floor, head: Head, edit queues: Map<Link, List<Robot>>) -> List<Member> {
  var members = List<Member>()
  for link in head.links() {
    for robot in queues.swap_remove(link) else continue {
      wait = wait_of(floor, robot)
      members.push(Member { robot, wait, bottleneck: wait.square })
    }
  }

  var next = 0
  while next < members.size {
    ahead = members[next]
    next += 1
    for robot in queues.swap_remove(:robot(ahead.robot)) else continue {
      members.push(Member { robot, wait: wait_of(floor, robot), bottleneck: ahead.bottleneck })
    }
  }

  members
}

// `robots` have to be waiting, and have to include every waiting robot that's linked to them.
pub fn find_groups(floor: Floor, robots: [Robot]) -> List<Group> {
  claim every group in result { is_true_of(floor, group.head) }

  var queues = robots.group_by(robot => obstacle(floor, robot)), groups = List<Group>()
  for robot in robots {
    if not queues.has(obstacle(floor, robot)) { continue }  // It's in a group already.
    head = head_of(floor, robot)
    members = line_up(floor, head, edit queues)
    groups.push(Group { head, members })
  }

  groups
}
