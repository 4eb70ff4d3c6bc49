// A slow model of the floor, which works out any second from the start of the log. It's written
// from README.md's words, and calls none of the program's logic. The model_*.tests files compare
// the two.
import ./events { Event, Robot, Square }

pub const robot_count = 6

pub data World {
  holds: List<(Robot, Square)> = [],
  overtaken: List<(Robot, Square)> = [],  // some of `holds`
  wants: List<(Robot, Square)> = [],
}

pub fn World.apply(edit self, event: Event) {
  robot = event.robot
  match event.action {
    :request(place) => {
      @wants.retain(want => want.0 != robot)
      if @holder(place) != robot { @wants.push((robot, place)) }
    }
    :grant(place) => {
      @wants.retain(want => want != (robot, place))
      @give(robot, place)
    }
    :release(place) => {
      @wants.retain(want => want != (robot, place))
      @holds.retain(hold => hold != (robot, place))
    }
    :rescue(set_down) => {
      @wants.retain(want => want.0 != robot)
      @holds.retain(hold => hold.0 != robot)
      if set_down is some(place) { @give(robot, place) }
    }
  }

  @overtaken = @overtaken.filter(hold => @holds.has(hold))
}

fn World.give(edit self, robot: Robot, place: Square) {
  @holds.push_unique((robot, place))
  @overtaken.extend(@holds.filter(hold => hold.1 == place and not @overtaken.has(hold)))
  @overtaken.retain(hold => hold != (robot, place))
}

pub fn World.wanted(self, robot: Robot) -> Square? {
  @wants.first_where(want => want.0 == robot)?.1
}

pub fn World.holder(self, place: Square) -> Robot? {
  @holds.first_where(hold => hold.1 == place and not @overtaken.has(hold))?.0
}

pub fn World.is_held_twice(self, place: Square) -> Bool {
  @holds.count(hold => hold.1 == place) > 1
}

// The robots that this one waits for, directly or not, nearest first.
pub fn World.ahead_of(self, start: Robot) -> List<Robot> {
  var ahead = List<Robot>(), robot = start
  for _ in 0..robot_count {
    robot = @holder(@wanted(robot) else break) else break
    ahead.push(robot)
  }

  ahead
}

pub fn World.is_in_circle(self, robot: Robot) -> Bool { @ahead_of(robot).has(robot) }

pub fn World.are_linked(self, one: Robot, other: Robot) -> Bool {
  ([one] + @ahead_of(one)).any(left => {
    ([other] + @ahead_of(other)).any(right => {
      left == right or (@wanted(left) is not none and @wanted(left) == @wanted(right))
    })
  })
}

pub fn World.bottleneck(self, robot: Robot) -> Square {
  place = @wanted(robot) else panic("it's waiting")
  holder = @holder(place) else return place
  if @wanted(holder) is none or @is_in_circle(holder) { place } else { @bottleneck(holder) }
}

pub fn world_at(events: [Event], time: Moment) -> World {
  var world = World {}
  for event in events {
    if event.time <= time { world.apply(event) }
  }

  world
}
