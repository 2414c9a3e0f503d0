test "a tally follows each party from the place that it left to the place that it reached" {
  crossings = [
    Crossing { from: :lawn, to: :rose, party: [0, 1, 2], starts: 0, ends: 10 },
    Crossing { from: :rose, to: :sun, party: [0, 2], starts: 20, ends: 30 },
    Crossing { from: :sun, to: :lawn, party: [2], starts: 40, ends: 50 },
  ]

  expect Place.all.map(place => tally(7, crossings[..0], place)) == [7, 0, 0, 0, 0]
  expect Place.all.map(place => tally(7, crossings[..2], place)) == [4, 1, 2, 0, 0]
  expect Place.all.map(place => tally(7, crossings, place)) == [5, 1, 1, 0, 0]
}

test "crossings overlap only if both are under way at some time" {
  first = Crossing { from: :lawn, to: :rose, party: [0], starts: 10, ends: 20 }
  expect first.overlaps(Crossing { ..first, starts: 19, ends: 30 })
  expect first.overlaps(Crossing { ..first, starts: 0, ends: 30 })
  expect not first.overlaps(Crossing { ..first, starts: 20, ends: 30 })
  expect not first.overlaps(Crossing { ..first, starts: 0, ends: 10 })
}
