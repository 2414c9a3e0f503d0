test "a visit is what its day's briefing promises" (day: Day, seed: u32) {
  outing = plan(day, seed)
  expect outing.crossings.size == day.crossings
  expect outing.crossings.map(next => next.party.size).max() == day.largest_party
  expect is_lively(outing, day)

  for next in outing.crossings {
    under_way = outing.crossings.count(other => other.starts <= next.starts < other.ends)
    expect under_way <= day.at_once
  }
}

test "a visit is over within a minute and a quarter" (day: Day, seed: u32) {
  expect plan(day, seed).finishes < 75_000
}

test "a seed repeats its visit, and another seed gives another" {
  expect plan(:friday, 7) == plan(:friday, 7)
  expect plan(:friday, 7) != plan(:friday, 8)
}

test "no one answer is right for most of a day's visits" {
  day = each(Day.all)
  var times_right = Map<List<Int>, Int>()
  for seed in 0..100 {
    outing = plan(day, seed)
    times_right.get_or_insert(Place.all.map(place => outing.remaining(place)), 0) += 1
  }

  expect times_right.all((_, times) => times <= 40)
}
