import ../tour/planner
import ../tour/week { Day }

const frame = 40

test "nobody jumps from one point to another, except up or down the stairs" (day: Day, seed: u32) {
  visit = planner.plan(day, seed)
  var before = poses(visit, 0, true).sorted_by(pose => pose.tourist)
  for time in frame..visit.finishes + frame by frame {
    after = poses(visit, time, true).sorted_by(pose => pose.tourist)
    expect after.size == visit.group
    for tourist, pose in after {
      is_on_stairs = pose.opacity < 0.2 and before[tourist].opacity < 0.2
      expect is_on_stairs or pose.feet.distance_to(before[tourist].feet) < 15.0
    }

    before = after
  }
}

test "the tourists who are drawn in a room are the ones who were counted there" (
  day: Day,
  seed: u32,
) {
  visit = planner.plan(day, seed)
  everyone = poses(visit, visit.finishes, true)
  for tower in visit.castle.towers {
    floor = layout.room(visit.castle, tower)
    in_room = everyone.count(pose => pose.feet.distance_to(floor) < layout.room_radius)
    expect in_room == visit.remaining(tower)
  }

  expect poses(visit, visit.finishes, false).size == visit.remaining(:lawn)
}

test "by the end, those who were on the lawn are on the bus, and nobody else is" (
  day: Day,
  seed: u32,
) {
  visit = planner.plan(day, seed)
  end = timing.whole_visit(visit)
  expect bus_offset(visit, visit.finishes - 1) is none and bus_offset(visit, end) == 0.0
  expect poses(visit, end, false).is_empty()
  for tourist in 0..visit.group {
    expect is_aboard(visit, tourist, end) == (visit.locate(tourist, end) == :at(:lawn))
  }
}

test "a walker faces the way that they're going" (day: Day, seed: u32) {
  visit = planner.plan(day, seed)
  for next in visit.crossings {
    way = layout.trail(visit.castle, next.from, next.to)
    halfway = (next.starts + next.ends - (next.party.size - 1) * timing.gap_in_file) / 2
    pose = walking(visit.castle, next, next.party[0], halfway)
    expect pose.faces_left == (way.end().x < way.start().x)
  }
}
