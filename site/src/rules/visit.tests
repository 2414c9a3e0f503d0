import ./castle { Route }

// The lawn has a door to Rose, and Rose has a bridge to Sun.
fn small_visit(group: GroupSize) -> Visit {
  routes: List<Route> = [Route { a: :lawn, b: :rose }, Route { a: :rose, b: :sun }]
  Visit(Castle { name: "Test", towers: [:rose, :sun], tall_towers: [], routes }, group)
}

fn walk(from: Place, to: Place, party: crossing.Party, starts: Time) -> Crossing {
  Crossing { from, to, party, starts, ends: starts + 2000 }
}

test "a visit follows its tourists in, across and out again" {
  var visit = small_visit(5)
  expect visit.send(walk(:lawn, :rose, [0, 1, 2], 100))
  expect visit.send(walk(:lawn, :rose, [4], 1000))
  expect visit.send(walk(:rose, :sun, [2, 0], 2101))
  expect visit.send(walk(:rose, :lawn, [1], 2500))

  expect visit.last_places == [:sun, :lawn, :sun, :lawn, :rose]
  expect Place.all.map(place => visit.remaining(place)) == [2, 1, 2, 0, 0]
  expect visit.finishes == 4500
}

test "a crossing that breaks a rule is refused" {
  var visit = small_visit(5)
  expect visit.send(walk(:lawn, :rose, [0, 1], 100))

  expect not visit.send(walk(:lawn, :sun, [2], 5000))  // There's no such door.
  expect not visit.send(walk(:sun, :rose, [0], 5000))  // Sun is empty.
  expect not visit.send(walk(:rose, :sun, [0, 2], 5000))  // One of them is on the lawn.
  expect not visit.send(walk(:rose, :sun, [0, 0], 5000))  // One tourist can't be a pair.
  expect not visit.send(walk(:lawn, :rose, [5], 5000))  // That's not one of the group.
  expect not visit.send(walk(:rose, :sun, [0], 2100))  // They've only just arrived.
  expect not visit.send(walk(:lawn, :rose, [2], 50))  // It's out of order.
  expect not visit.send(Crossing { ..walk(:rose, :sun, [0], 5000), ends: 5999 })  // It's too quick.
  expect visit.send(walk(:rose, :sun, [0], 5000))
}

test "a tower takes nine tourists, but not ten" {
  var visit = small_visit(12)
  expect visit.send(walk(:lawn, :rose, [0, 1, 2, 3, 4, 5, 6, 7], 0))
  expect not visit.send(walk(:lawn, :rose, [8, 9], 10))
  expect visit.send(walk(:lawn, :rose, [8], 10))
}
