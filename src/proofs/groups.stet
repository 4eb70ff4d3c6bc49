// The reasons why `find_groups` is right.
part of groups

spec data Steps { count: Int }

// Where following this many waits gets to. It stops at a stalled robot or a free square.
spec fn follow(floor: Floor, from: Link, count: Int) -> Link {
  if count <= 0 { return from }
  link = follow(floor, from, count - 1)
  if link is :robot(robot) { ahead_of(floor, robot) else link } else { link }
}

spec fn leads_to(floor: Floor, from: Link, to: Link) -> Bool {
  opaque
  any steps: Steps { steps.count >= 0 and follow(floor, from, steps.count) == to }
}

proof fn leads_in(floor: Floor, from: Link, steps: Steps) {
  require steps.count >= 0
  claim leads_to(floor, from, follow(floor, from, steps.count))
}

proof fn leads_to_itself(floor: Floor, link: Link) { claim leads_to(floor, link, link) }

proof fn leads_further(floor: Floor, from: Link, robot: Robot) {
  require leads_to(floor, from, :robot(robot))
  claim if ahead_of(floor, robot) is some(ahead) { leads_to(floor, from, ahead) }

  prove every steps: Steps {
    if steps.count >= 0 and follow(floor, from, steps.count) == :robot(robot) {
      leads_to(floor, from, ahead_of(floor, robot) else :robot(robot))
    }
  } by {
    leads_in(floor, from, Steps { count: steps.count + 1 })
  }
}

proof fn leads_through_steps(floor: Floor, from: Link, middle: Link, count: Int) {
  require leads_to(floor, from, middle)
  claim leads_to(floor, from, follow(floor, middle, count))

  if count > 0 {
    leads_through_steps(floor, from, middle, count - 1)
    if follow(floor, middle, count - 1) is :robot(robot) { leads_further(floor, from, robot) }
  }
}

proof fn leads_through(floor: Floor, from: Link, middle: Link) {
  require leads_to(floor, from, middle)
  claim every to: Link {
    if leads_to(floor, middle, to) { leads_to(floor, from, to) }
  }

  prove every steps: Steps { leads_to(floor, from, follow(floor, middle, steps.count)) } by {
    leads_through_steps(floor, from, middle, steps.count)
  }
}

spec fn are_queues(floor: Floor, queues: Queues) -> Bool {
  every link: Link {
    if queues.get(link) is some(queue) {
      queue.all_distinct(robot => robot) and every robot in queue { ahead_of(floor, robot) == link }
    }
  }
}

spec fn is_queued(floor: Floor, queues: Queues, robot: Robot) -> Bool {
  ahead_of(floor, robot) is some(link) and queues.get(link) is some(queue) and queue.has(robot)
}

// Whether `left` is `queues` without some whole queues, whose robots are the members.
spec fn is_taken_from(floor: Floor, queues: Queues, left: Queues, members: [Member]) -> Bool {
  (every link: Link { not left.has(link) or left.get(link) == queues.get(link) })
    and every robot: Robot {
      has_robot(members, robot)
        == (is_queued(floor, queues, robot) and not is_queued(floor, left, robot))
    }
}

// The state of `find_groups`: each robot is still in its queue, or else in one finished jam.
spec fn is_partly_grouped(floor: Floor, robots: [Robot], queues: Queues, groups: [Group]) -> Bool {
  are_apart(groups)
    and (every group in groups { is_jam(floor, group) })
    and (every robot: Robot {
      is_grouped(groups, robot) == (robots.has(robot) and not is_queued(floor, queues, robot))
    })
    and (every robot: Robot {
      if is_queued(floor, queues, robot) { robots.has(robot) }
    })
    and every robot in robots {
      if ahead_of(floor, robot) is some(link) and queues.has(link) {
        is_queued(floor, queues, robot)
      }
    }
}

// A jam has all that its members wait for, and all of its head's robots that wait.
pub proof fn jam_is_closed(floor: Floor, group: Group, robot: Robot) {
  require is_jam(floor, group)
  claim if ahead_of(floor, robot) is some(ahead) {
    has_robot(group.members, robot) == is_among(group.head, group.members, ahead)
      and has_robot(group.members, robot) == is_among(group.head, group.members, :robot(robot))
  }
}

pub proof fn circle_stays_in_head(floor: Floor, head: Head, robot: Robot) {
  require is_true_of(floor, head)
  claim if head.has(:robot(robot)) and ahead_of(floor, robot) is some(ahead) { head.has(ahead) }
  claim if head is :standoff(_) and head.has(:robot(robot)) { floor.waits.has(robot) }
}

proof fn whole_group_has_follower(
  floor: Floor,
  head: Head,
  members: [Member],
  from: Link,
  count: Int,
) {
  require is_whole(floor, head, members), is_among(head, members, follow(floor, from, count))
  claim is_among(head, members, from)

  if count > 0 {
    whole_group_has_follower(floor, head, members, from, count - 1)
  }
}

proof fn whole_group_has_start(
  floor: Floor,
  head: Head,
  members: [Member],
  start: Robot,
  to: Link,
) {
  require is_true_of(floor, head), is_whole(floor, head, members), is_among(head, members, to)
  require leads_to(floor, :robot(start), to), floor.waits.has(start)
  claim has_robot(members, start)

  prove every steps: Steps {
    if follow(floor, :robot(start), steps.count) == to { is_among(head, members, :robot(start)) }
  } by {
    whole_group_has_follower(floor, head, members, :robot(start), steps.count)
  }
}

spec fn is_near(floor: Floor, robots: [Robot], link: Link) -> Bool {
  any robot in robots { link == :robot(robot) or ahead_of(floor, robot) == link }
}

proof fn follow_stays_near(floor: Floor, robots: [Robot], start: Robot, count: Int) {
  require is_complete(floor, robots), robots.has(start)
  claim is_near(floor, robots, follow(floor, :robot(start), count))

  if count > 0 { follow_stays_near(floor, robots, start, count - 1) }
}

// A robot that's behind something that `start` leads to is in any complete list that `start` is in.
proof fn complete_list_has(floor: Floor, robots: [Robot], start: Robot, to: Link, robot: Robot) {
  require is_complete(floor, robots), robots.has(start)
  require leads_to(floor, :robot(start), to), ahead_of(floor, robot) == to
  claim robots.has(robot)

  prove every steps: Steps {
    is_near(floor, robots, follow(floor, :robot(start), steps.count))
  } by {
    follow_stays_near(floor, robots, start, steps.count)
  }
}

// A robot that's behind the new head, or behind a robot that's still queued, is still queued too.
proof fn is_still_queued(
  floor: Floor,
  robots: [Robot],
  queues: Queues,
  groups: [Group],
  start: Robot,
  robot: Robot,
  ahead: Link,
) {
  require is_complete(floor, robots), is_partly_grouped(floor, robots, queues, groups)
  require is_queued(floor, queues, start), leads_to(floor, :robot(start), ahead)
  require ahead_of(floor, robot) == ahead
  claim is_queued(floor, queues, robot)

  complete_list_has(floor, robots, start, ahead, robot)
  if groups.first_where(group => has_robot(group.members, robot)) is some(group) {
    jam_is_closed(floor, group, robot)
    whole_group_has_start(floor, group.head, group.members, start, ahead)
  }
}

proof fn one_more_group(
  floor: Floor,
  robots: [Robot],
  before: Queues,
  after: Queues,
  groups: [Group],
  start: Robot,
  head: Head,
  members: List<Member>,
) {
  require is_complete(floor, robots), is_partly_grouped(floor, robots, before, groups)
  require is_queued(floor, before, start), is_true_of(floor, head)
  require every link: Link {
    if head.has(link) { leads_to(floor, :robot(start), link) }
  }

  require is_lined_up(floor, head, members), is_taken_from(floor, before, after, members)
  require every link: Link {
    after.has(link) == (before.has(link) and not is_among(head, members, link))
  }

  claim is_partly_grouped(floor, robots, after, groups + [Group { head, members }])
  claim has_robot(members, start)

  prove every robot: Robot {
    if ahead_of(floor, robot) is some(ahead) and is_among(head, members, ahead) {
      is_queued(floor, before, robot)
    }
  } by {
    if ahead_of(floor, robot) is some(ahead) {
      if head.has(ahead) {
        // An earlier jam that had this robot would have the head, and so would have `start`.
        is_still_queued(floor, robots, before, groups, start, robot, ahead)
      } else if ahead is :robot(leader) {
        leads_to_itself(floor, ahead)
        is_still_queued(floor, robots, before, groups, leader, robot, ahead)
      }
    }
  }

  link: Link = match head {
    :standoff(circle) => :robot(circle.robots[0])
    :stalled(robot) => :robot(robot)
    :free(square) => :square(square)
  }

  whole_group_has_start(floor, head, members, start, link)
  prove every member in members { not is_grouped(groups, member.robot) }
  prove are_apart(groups + [Group { head, members }])
}
