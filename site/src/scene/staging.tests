import ../tour/planner
import ../tour/week { Day }

const frame = 40

test "nobody jumps from one point to another, except up or down the stairs" (day: Day, seed: u32) {
  outing = planner.plan(day, seed)
  var before = poses(outing, 0, true).sorted_by(pose => pose.tourist)
  for time in frame..outing.finishes + frame by frame {
    after = poses(outing, time, true).sorted_by(pose => pose.tourist)
    expect after.size == outing.group
    for tourist, pose in after {
      is_on_stairs = pose.opacity < 0.2 and before[tourist].opacity < 0.2
      expect is_on_stairs or pose.feet.distance_to(before[tourist].feet) < 15.0
    }

    before = after
  }
}

test "the tourists who are drawn in a room are the ones who were counted there" (
  day: Day,
  seed: u32,
) {
  outing = planner.plan(day, seed)
  everyone = poses(outing, outing.finishes, true)
  for tower in outing.castle.towers {
    floor = layout.room(outing.castle, tower)
    in_room = everyone.count(pose => pose.feet.distance_to(floor) < layout.room_radius)
    expect in_room == outing.remaining(tower)
  }

  expect poses(outing, outing.finishes, false).size == outing.remaining(:lawn)
}

test "by the end, those who were on the lawn are on the bus, and nobody else is" (
  day: Day,
  seed: u32,
) {
  outing = planner.plan(day, seed)
  end = timing.whole_visit(outing)
  expect bus_offset(outing, outing.finishes - 1) is none and bus_offset(outing, end) == 0.0
  expect poses(outing, end, false).is_empty()
  for tourist in 0..outing.group {
    expect is_aboard(outing, tourist, end) == (outing.locate(tourist, end) == :at(:lawn))
  }
}

test "a walker faces the way that they're going" (day: Day, seed: u32) {
  outing = planner.plan(day, seed)
  for next in outing.crossings {
    way = layout.trail(outing.castle, next.from, next.to)
    halfway = (next.starts + next.ends - (next.party.size - 1) * timing.gap_in_file) / 2
    pose = walking(outing.castle, next, next.party[0], halfway)
    expect pose.faces_left == (way.end().x < way.start().x)
  }
}
