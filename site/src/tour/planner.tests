test "a visit is what its day's briefing promises" (day: Day, seed: u32) {
  visit = plan(day, seed)
  expect visit.crossings.size == day.crossings
  expect visit.crossings.map(next => next.party.size).max() == day.largest_party
  expect is_lively(visit, day)

  for next in visit.crossings {
    under_way = visit.crossings.count(other => other.starts <= next.starts < other.ends)
    expect under_way <= day.at_once
  }
}

// This doesn't ask is_lively, so that loosening that can't loosen the test too.
test "people cross bridges, some come out again, and from Thursday on they overlap" {
  day = each(Day.all)
  for seed in 0..100 {
    crossings = plan(day, seed).crossings
    expect crossings.any(next => next.from != :lawn and next.to != :lawn)
    expect crossings.any(next => next.to == :lawn)

    in_company = crossings.count(next => {
      crossings.count(other => other.starts < next.ends and next.starts < other.ends) > 1
    })

    expect if day is :monday | :tuesday | :wednesday {
      in_company == 0
    } else {
      in_company * 2 >= crossings.size
    }
  }
}

test "a visit is over within a minute and a quarter" (day: Day, seed: u32) {
  expect plan(day, seed).finishes < 75_000
}

test "a seed repeats its visit, and another seed gives another" {
  expect plan(:friday, 7) == plan(:friday, 7)
  expect plan(:friday, 7) != plan(:friday, 8)
}

test "no one answer is right for most of a day's visits" {
  day = each(Day.all)
  var times_right = Map<List<Int>, Int>()
  for seed in 0..100 {
    visit = plan(day, seed)
    times_right.get_or_insert(Place.all.map(place => visit.remaining(place)), 0) += 1
  }

  expect times_right.all((_, times) => times <= 40)
}
