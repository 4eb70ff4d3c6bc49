// Sorts the robots that are waiting at one moment into groups whose waits link them. A robot waits
// for one square, and a square has one holder, so following the waits from any robot in a group
// leads to the same head: a circle, a robot that isn't waiting, or a square that nobody holds.
part proofs/groups

import ./events { Robot, Square }
import ./floor { Floor, Wait }

// Only `circle_through` makes one, and it looks at a single floor, so a circle can't be pieced
// together from waits at different times.
pub type Circle { pub readonly robots: List<Robot> }

pub type Head = standoff(Circle) | stalled(Robot) | free(Square)

// `bottleneck` is the square at the front of this robot's line: the first one along its waits that
// is free, or that the stalled robot or a robot in the circle holds.
pub data Member { robot: Robot, wait: Wait, bottleneck: Square }

// The members that are nearest to the head come first.
pub data Group { head: Head, members: List<Member> }

// A robot or a square: one of the things that waits link together.
pub type Link = robot(Robot) | square(Square)

// What the robot is directly behind, if it's waiting: the holder of its square, or a free square.
pub spec fn ahead_of(floor: Floor, robot: Robot) -> Link? {
  square = try floor.wanted(robot)
  if floor.holder(square) is some(holder) { Link.robot(holder) } else { Link.square(square) }
}

spec fn is_chain(floor: Floor, robots: [Robot]) -> Bool {
  every i in 1..robots.size { ahead_of(floor, robots[i - 1]) == Link.robot(robots[i]) }
}

// Whether what the head says is so on this floor.
pub spec fn is_true_of(floor: Floor, head: Head) -> Bool {
  match head {
    :standoff(circle) => circle.robots.size > 0
      and is_chain(floor, circle.robots)
      and ahead_of(floor, circle.robots[circle.robots.size - 1]) == Link.robot(circle.robots[0])
    :stalled(robot) => floor.wanted(robot) is none
    :free(square) => floor.holder(square) is none
  }
}

pub spec fn Head.has(self, link: Link) -> Bool {
  match self {
    :standoff(circle) => link is :robot(robot) and circle.robots.has(robot)
    :stalled(robot) => link == :robot(robot)
    :free(square) => link == :square(square)
  }
}

pub spec fn has_robot(members: [Member], robot: Robot) -> Bool {
  any member in members { member.robot == robot }
}

// Whether the link is the head, a part of it or one of the members.
pub spec fn is_among(head: Head, members: [Member], link: Link) -> Bool {
  head.has(link) or (link is :robot(robot) and has_robot(members, robot))
}

// Whether the member is directly behind the head, or behind an earlier member with its bottleneck.
pub spec fn is_in_line(floor: Floor, head: Head, members: [Member], at: Int) -> Bool {
  member = members.get(at) else return false
  ahead = ahead_of(floor, member.robot) else return false
  if head.has(ahead) { return member.bottleneck == member.wait.square }
  any i in 0..at {
    ahead == :robot(members[i].robot) and member.bottleneck == members[i].bottleneck
  }
}

// Whether each member is really waiting, is listed once, and has waits that lead to the head.
pub spec fn is_lined_up(floor: Floor, head: Head, members: [Member]) -> Bool {
  members.all_distinct(member => member.robot)
    and (every member in members { floor.waits.get(member.robot) == member.wait })
    and every at in 0..members.size { is_in_line(floor, head, members, at) }
}

// Whether everyone who's directly behind the head or a member is a member too.
pub spec fn is_whole(floor: Floor, head: Head, members: [Member]) -> Bool {
  every robot: Robot {
    if ahead_of(floor, robot) is some(ahead) and is_among(head, members, ahead) {
      has_robot(members, robot)
    }
  }
}

// Whether the group is a true head, and exactly the robots whose waits lead to it.
pub spec fn is_jam(floor: Floor, group: Group) -> Bool {
  group.members.size > 0
    and is_true_of(floor, group.head)
    and is_lined_up(floor, group.head, group.members)
    and is_whole(floor, group.head, group.members)
}

// A jam with a circle in it is never passed off as a line, or as a wait for a free square.
pub proof fn circle_is_never_hidden(floor: Floor, group: Group, circle: Circle) {
  require is_jam(floor, group), is_true_of(floor, :standoff(circle))
  require any member in group.members { circle.robots.has(member.robot) }
  claim group.head is :standoff(_)

  // The circle's member that's nearest to the head waits for no earlier member.
  if group.members.find_where(member => circle.robots.has(member.robot)) is some(at) {
    prove is_in_line(floor, group.head, group.members, at)
    circle_stays_in_head(floor, :standoff(circle), group.members[at].robot)
    prove every robot in circle.robots { floor.waits.has(robot) } by {
      circle_stays_in_head(floor, :standoff(circle), robot)
    }
  }
}

fn circle_through(floor: Floor, first: Robot) -> Circle {
  claim is_true_of(floor, :standoff(result))
  claim every robot in result.robots { leads_to(floor, :robot(first), :robot(robot)) }

  var robots: List<Robot> = [first]
  loop {
    // Each robot so far waits for the next, so getting back to the first closes the circle.
    invariant robots.size > 0 and robots[0] == first and is_chain(floor, robots)

    next = floor.blocker(robots[robots.size - 1]) else panic("the first robot is on a circle")
    if next == first { return Circle { robots } }
    proof leads_further(floor, :robot(first), robots[robots.size - 1])
    robots.push(next)
  }
}

fn head_of(floor: Floor, start: Robot) -> Head {
  claim is_true_of(floor, result)
  claim every link: Link {
    if result.has(link) { leads_to(floor, :robot(start), link) }
  }

  var passed = Set<Robot>(), robot = start
  while passed.add(robot) {
    invariant leads_to(floor, :robot(start), :robot(robot))

    proof leads_further(floor, :robot(start), robot)
    square = floor.wanted(robot) else return :stalled(robot)
    robot = floor.holder(square) else return :free(square)
  }

  // Starting at the lowest robot makes a circle the same value wherever the walk entered it.
  lowest = circle_through(floor, robot).robots.min() else panic("a circle has robots")
  proof leads_through(floor, :robot(start), :robot(lowest))
  :standoff(circle_through(floor, lowest))
}

fn wait_of(floor: Floor, robot: Robot) -> Wait {
  floor.waits.get(robot) else panic("only waiting robots are grouped")
}

// What the robot is directly behind.
fn obstacle(floor: Floor, robot: Robot) -> Link {
  claim ahead_of(floor, robot) == result

  square = wait_of(floor, robot).square
  if floor.holder(square) is some(holder) { :robot(holder) } else { :square(square) }
}

fn Head.links(self) -> List<Link> {
  claim every link: Link { result.has(link) == @has(link) }

  match self {
    :standoff(circle) => circle.robots.map(robot => Link.robot(robot))
    :stalled(robot) => [:robot(robot)]
    :free(square) => [:square(square)]
  }
}

pub spec fn is_wanted_by(members: [Member], link: Link) -> Bool {
  link is :square(square) and any member in members { member.wait.square == square }
}

pub spec fn Group.has(self, link: Link) -> Bool {
  is_among(@head, @members, link) or is_wanted_by(@members, link)
}

// The group's head, its members and the squares that they want. Some come more than once.
pub fn Group.links(self) -> List<Link> {
  claim every link: Link { result.has(link) == @has(link) }

  var links = @head.links()
  for member in @members {
    links.extend([:robot(member.robot), :square(member.wait.square)])
  }

  links
}

// The squares that the robots in the group's circle want, if it has one.
pub fn Group.circle_squares(self) -> List<Square> {
  :standoff(circle) = @head else return []
  in_circle = Set.of(circle.robots)
  @members.filter(member => in_circle.has(member.robot)).map(member => member.wait.square)
}

// A square that's wanted directly at the head. Maps are cropped around it, and a jam is said to be
// there unless it's a line.
pub fn Group.square(self) -> Square {
  claim if @head is :standoff(circle) {
    any member in @members {
      circle.robots.has(member.robot) and member.wait.square == result
    }
  }

  :standoff(circle) = @head else return @members[0].bottleneck
  in_circle = @members.first_where(member => circle.robots.has(member.robot))
  in_circle?.wait.square else panic("a circle's robots are members")
}

// Robots that aren't in a group yet, by their obstacles.
type Queues = Map<Link, List<Robot>>

// Moves the queue behind `link` to the end of `members`. Without a bottleneck, it's at the front.
fn take_queue(
  floor: Floor,
  link: Link,
  bottleneck: Square?,
  edit queues: Queues,
  edit members: List<Member>,
) {
  spec queue = (old queues).get(link) else []
  spec had = (old members).size
  claim not queues.has(link)
  claim every other: Link {
    other == link or queues.get(other) == (old queues).get(other)
  }

  claim members.size == had + queue.size and members[..had] == old members
  claim every i in had..members.size {
    members[i].robot == queue[i - had]
      and floor.waits.get(members[i].robot) == members[i].wait
      and members[i].bottleneck == (bottleneck else members[i].wait.square)
  }

  for robot in queues.swap_remove(link) else return {
    wait = wait_of(floor, robot)
    members.push(Member { robot, wait, bottleneck: bottleneck else wait.square })
  }
}

// Takes everyone who's behind the head out of `queues`.
fn line_up(floor: Floor, head: Head, edit queues: Queues) -> List<Member> {
  proved require are_queues(floor, queues)
  claim is_lined_up(floor, head, result) and is_taken_from(floor, old queues, queues, result)
  claim every link: Link {
    queues.has(link) == ((old queues).has(link) and not is_among(head, result, link))
  }

  var members = List<Member>()
  links = head.links()
  for at, link in links {
    invariant is_lined_up(floor, head, members)
    invariant is_taken_from(floor, old queues, queues, members)
    invariant every other: Link {
      queues.has(other) == ((old queues).has(other) and not links[..at].has(other))
    }

    take_queue(floor, link, none, edit queues, edit members)
  }

  var next = 0
  while next < members.size {
    invariant 0 <= next <= members.size and is_lined_up(floor, head, members)
    invariant is_taken_from(floor, old queues, queues, members)
    invariant every link: Link {
      queues.has(link) == ((old queues).has(link) and not is_among(head, members[..next], link))
    }

    ahead = members[next]
    next += 1
    take_queue(floor, :robot(ahead.robot), ahead.bottleneck, edit queues, edit members)
  }

  members
}

// Whether both robots are waiting, and one waits for the other or both have the same obstacle.
pub spec fn are_adjacent(floor: Floor, one: Robot, other: Robot) -> Bool {
  ahead = ahead_of(floor, one) else return false
  other_ahead = ahead_of(floor, other) else return false
  ahead == other_ahead or ahead == :robot(other) or other_ahead == :robot(one)
}

// Whether the robots are waiting, and include every waiting robot that's linked to them.
pub spec fn is_complete(floor: Floor, robots: [Robot]) -> Bool {
  every robot in robots {
    floor.waits.has(robot) and every other: Robot {
      if are_adjacent(floor, robot, other) { robots.has(other) }
    }
  }
}

pub spec fn is_grouped(groups: [Group], robot: Robot) -> Bool {
  any group in groups { has_robot(group.members, robot) }
}

// Whether no robot is in two of the groups.
pub spec fn are_apart(groups: [Group]) -> Bool {
  every i in 0..groups.size {
    every j in 0..groups.size {
      every member in groups[i].members { i == j or not has_robot(groups[j].members, member.robot) }
    }
  }
}

pub fn find_groups(floor: Floor, robots: [Robot]) -> List<Group> {
  proved require robots.all_distinct(robot => robot)
  proved require every robot in robots { floor.waits.has(robot) }
  claim every group in result { is_true_of(floor, group.head) }

  // Each of the robots is in exactly one group, and each group is a whole jam.
  claim if is_complete(floor, robots) {
    are_apart(result)
      and (every group in result { is_jam(floor, group) })
      and every robot: Robot { is_grouped(result, robot) == robots.has(robot) }
  }

  var queues = robots.group_by(robot => obstacle(floor, robot)), groups = List<Group>()
  prove every link: Link {
    if queues.get(link) is some(queue) {
      queue == robots.filter(robot => ahead_of(floor, robot) == link)
    }
  }

  for at, robot in robots {
    invariant if is_complete(floor, robots) {
      is_partly_grouped(floor, robots, queues, groups)
        and every done in robots[..at] { not is_queued(floor, queues, done) }
    }

    if not queues.has(obstacle(floor, robot)) { continue }  // It's in a group already.
    head = head_of(floor, robot)
    spec before = queues
    members = line_up(floor, head, edit queues)
    prove if is_complete(floor, robots) {
      is_partly_grouped(floor, robots, queues, groups + [Group { head, members }])
        and has_robot(members, robot)
    } by {
      one_more_group(floor, robots, before, queues, groups, robot, head, members)
    }

    groups.push(Group { head, members })
  }

  groups
}
