// The reasons why a moment may leave most jams alone, and only group the other robots again.
part of replay

spec fn is_index_of(jam_of: Map<Link, JamId>, current: Map<JamId, Group>) -> Bool {
  every link: Link {
    every jam: JamId {
      (jam_of.get(link) == jam) == (current.get(jam) is some(group) and group.has(link))
    }
  }
}

spec fn Replay.knows_its_jams(self) -> Bool {
  every jam: JamId {
    if @current.has(jam) { Int(jam) < @jams.size }
  }
}

spec fn was_closed(before: Ledger, after: Ledger, robot: Robot) -> Bool {
  before.tabs.has(robot) and not after.tabs.has(robot)
}

// Whether the tabs and the index agree with the current jams, as they do even partway through a
// step.
spec fn Replay.is_tidy(self) -> Bool {
  are_tabs_of(@ledger.tabs, @current) and @blames_its_heads() and is_index_of(@jam_of, @current)
}

spec fn names_robot(events: [Event], robot: Robot) -> Bool {
  any event in events { event.robot == robot }
}

spec fn names_square(events: [Event], square: Square) -> Bool {
  any event in events { event.action.square() == square }
}

// Whether the floors only differ in what the events name, and in the squares of rescued robots.
spec fn changes_only(before: Floor, after: Floor, events: [Event]) -> Bool {
  (every robot: Robot {
    names_robot(events, robot) or after.waits.get(robot) == before.waits.get(robot)
  })
    and (every robot: Robot {
      if after.wanted(robot) is some(square) {
        before.wanted(robot) == square
          or any event in events { event.robot == robot and event.action.square() == square }
      }
    })
    and every square: Square {
      after.holder(square) == before.holder(square)
        or names_square(events, square)
        or any event in events {
          event.action is :rescue(_) and before.holder(square) == event.robot
        }
    }
}

spec fn is_touched(group: Group, events: [Event]) -> Bool {
  any event in events {
    group.has(:robot(event.robot))
      or (event.action.square() is some(square) and group.has(:square(square)))
  }
}

// Whether the events could have changed what the robot is behind.
spec fn is_stirred(jams: Map<JamId, Group>, events: [Event], robot: Robot) -> Bool {
  names_robot(events, robot) or any jam: JamId {
    jams.get(jam) is some(group) and is_touched(group, events) and has_robot(group.members, robot)
  }
}

// Whether each jam of `whole` is in just one of the parts.
spec fn is_split(
  whole: Map<JamId, Group>,
  kept: Map<JamId, Group>,
  taken: Map<JamId, Group>,
) -> Bool {
  every jam: JamId {
    whole.get(jam) == (kept.get(jam) else taken.get(jam)) and not (kept.has(jam) and taken.has(jam))
  }
}

// Whether no jam that's kept is touched by the events, or is in the way of a robot that's stirred.
spec fn is_regrouping(
  whole: Map<JamId, Group>,
  kept: Map<JamId, Group>,
  floor: Floor,
  events: [Event],
) -> Bool {
  every jam: JamId {
    if kept.get(jam) is some(group) {
      whole.get(jam) == group and not is_touched(group, events) and every robot: Robot {
        if is_stirred(whole, events, robot) and floor.blocker(robot) is some(blocker) {
          not group.has(:robot(blocker))
        }
      }
    }
  }
}

proof fn member_stays_put(
  before: Floor,
  after: Floor,
  events: [Event],
  group: Group,
  robot: Robot,
) {
  require changes_only(before, after, events), is_jam(before, group), not is_touched(group, events)
  require has_robot(group.members, robot)
  claim after.waits.get(robot) == before.waits.get(robot)
  claim ahead_of(after, robot) == ahead_of(before, robot)
}

proof fn head_stays_true(before: Floor, after: Floor, events: [Event], group: Group) {
  require changes_only(before, after, events), is_jam(before, group), not is_touched(group, events)
  claim is_true_of(after, group.head)

  if group.head is :standoff(circle) {
    prove every robot in circle.robots { ahead_of(after, robot) == ahead_of(before, robot) } by {
      if has_robot(group.members, robot) { member_stays_put(before, after, events, group, robot) }
      circle_stays_in_head(before, group.head, robot)
    }
  }
}

proof fn line_stays_true(before: Floor, after: Floor, events: [Event], group: Group) {
  require changes_only(before, after, events), is_jam(before, group), not is_touched(group, events)
  claim is_lined_up(after, group.head, group.members)

  prove every member in group.members {
    after.waits.get(member.robot) == before.waits.get(member.robot)
      and ahead_of(after, member.robot) == ahead_of(before, member.robot)
  }
}

// A robot that's now behind a jam that's kept was behind it already.
proof fn nobody_joins(
  before: Replay,
  floor: Floor,
  kept: Map<JamId, Group>,
  events: [Event],
  jam: JamId,
  group: Group,
  robot: Robot,
) {
  require before.is_sound(), changes_only(before.floor, floor, events)
  require is_regrouping(before.current, kept, floor, events), kept.get(jam) == group
  require ahead_of(floor, robot) is some(ahead) and is_among(group.head, group.members, ahead)
  claim has_robot(group.members, robot)

  prove is_jam(before.floor, group)

  if floor.blocker(robot) is some(blocker) {
    prove not is_stirred(before.current, events, robot)
    if before.ledger.tabs.get(robot) is some(tab) and before.current.get(tab.jam) is some(own) {
      member_stays_put(before.floor, floor, events, own, robot)
    }
  } else if floor.wanted(robot) is some(square) {
    // The square is the jam's head, so a new request for it would have touched the jam.
    prove before.floor.wanted(robot) == square
  }
}

// A jam that the moment leaves alone is still true of the floor, and everyone else is in `robots`.
proof fn the_rest_still_stand(before: Replay, after: Replay, events: [Event], robots: [Robot]) {
  require before.is_sound(), changes_only(before.floor, after.floor, events)
  require is_regrouping(before.current, after.current, after.floor, events),
    are_tabs_of(after.ledger.tabs, after.current)
  require every robot: Robot {
    robots.has(robot)
      == (after.floor.waits.has(robot)
        and (names_robot(events, robot) or was_closed(before.ledger, after.ledger, robot)))
  }

  claim are_jams(after.floor, after.current)
  claim every robot: Robot {
    robots.has(robot) == (after.floor.waits.has(robot) and not after.ledger.tabs.has(robot))
  }

  claim every robot: Robot {
    if after.ledger.tabs.has(robot) { after.floor.waits.has(robot) }
  }

  prove every jam: JamId {
    if after.current.get(jam) is some(group) { is_jam(after.floor, group) }
  } by {
    if after.current.get(jam) is some(group) {
      head_stays_true(before.floor, after.floor, events, group)
      line_stays_true(before.floor, after.floor, events, group)
      prove every robot: Robot {
        if ahead_of(after.floor, robot) is some(ahead)
            and is_among(group.head, group.members, ahead) {
          has_robot(group.members, robot)
        }
      } by {
        nobody_joins(before, after.floor, after.current, events, jam, group, robot)
      }
    }
  }

  prove every robot: Robot {
    if after.ledger.tabs.has(robot) {
      after.floor.waits.has(robot) and not names_robot(events, robot)
    }
  }
}

// The robots that are in no jam aren't linked to any that are.
proof fn the_rest_are_complete(
  floor: Floor,
  current: Map<JamId, Group>,
  tabs: Map<Robot, Tab>,
  robots: [Robot],
) {
  require are_jams(floor, current), are_tabs_of(tabs, current)
  require every robot: Robot {
    robots.has(robot) == (floor.waits.has(robot) and not tabs.has(robot))
  }

  claim is_complete(floor, robots)

  prove every robot in robots {
    every other: Robot {
      if are_adjacent(floor, robot, other) { not tabs.has(other) }
    }
  } by {
    if tabs.get(other) is some(tab) and current.get(tab.jam) is some(group) {
      jam_is_closed(floor, group, robot)
    }
  }
}

proof fn jams_differ(floor: Floor, groups: [Group]) {
  require are_apart(groups), every group in groups { is_jam(floor, group) }
  claim groups.all_distinct(group => group)

  prove every group in groups {
    group.members.size > 0 and has_robot(group.members, group.members[0].robot)
  }
}

spec fn is_in_any(changes: [Change], robot: Robot) -> Bool {
  any change in changes {
    change.after is some(group) and has_robot(group.members, robot)
  }
}

spec fn is_new_jam(floor: Floor, tabs: Map<Robot, Tab>, group: Group) -> Bool {
  is_jam(floor, group) and every member in group.members { not tabs.has(member.robot) }
}

// Whether what the jams have become are whole jams, of robots that are in no other.
spec fn can_be_added(floor: Floor, tabs: Map<Robot, Tab>, changes: [Change]) -> Bool {
  every at, change in changes {
    if change.after is some(group) {
      is_new_jam(floor, tabs, group)
        and every member in group.members { not is_in_any(changes[..at], member.robot) }
    }
  }
}

proof fn are_ready(floor: Floor, tabs: Map<Robot, Tab>, groups: [Group], changes: [Change]) {
  require hands_on(changes, groups),
    are_apart(groups),
    every group in groups { is_jam(floor, group) }
  require every robot: Robot {
    if is_grouped(groups, robot) { not tabs.has(robot) }
  }

  claim can_be_added(floor, tabs, changes)
  claim every robot: Robot { is_in_any(changes, robot) == is_grouped(groups, robot) }
}

// Jams that have a link in common have a member in common.
proof fn shared_link(floor: Floor, one: Group, other: Group, link: Link) {
  require is_jam(floor, one), is_jam(floor, other), one.has(link), other.has(link)
  claim any member in one.members { has_robot(other.members, member.robot) }

  first = one.members[0].robot
  prove is_in_line(floor, one.head, one.members, 0) and has_robot(one.members, first)
  match link {
    :robot(robot) => { circle_stays_in_head(floor, one.head, robot) }
    :square(square) => {
      square_has_waiter(floor, other, square)
      if other.members.first_where(member => member.wait.square == square) is some(member) {
        jam_is_closed(floor, other, member.robot)
      }
    }
  }
}

proof fn square_has_waiter(floor: Floor, group: Group, square: Square) {
  require is_jam(floor, group), group.has(:square(square))
  claim any member in group.members { member.wait.square == square }

  prove is_in_line(floor, group.head, group.members, 0)
}

proof fn has_no_indexed_link(
  floor: Floor,
  current: Map<JamId, Group>,
  tabs: Map<Robot, Tab>,
  jam_of: Map<Link, JamId>,
  group: Group,
) {
  require are_jams(floor, current), are_tabs_of(tabs, current), is_index_of(jam_of, current)
  require is_new_jam(floor, tabs, group)
  claim every link: Link {
    if group.has(link) { not jam_of.has(link) }
  }

  prove every link: Link {
    if group.has(link) { not jam_of.has(link) }
  } by {
    if jam_of.get(link) is some(jam) and current.get(jam) is some(other) {
      shared_link(floor, group, other, link)
    }
  }
}
