import ../tour/pace { Pace }
import ../tour/planner
import ../tour/week { Day }

// helpers.tests lists this group's crossings as they're planned.
test "a check comes as the last walker arrives, and the next stretch follows a second later" {
  schedule = Schedule.with_checks(planner.plan(:thursday, 1))
  expect schedule.checks == [Check { after: 3, time: 11356 }, Check { after: 7, time: 26131 }]
  expect schedule.visit.crossings.map(next => next.starts)
    == [700, 4715, 6161, 12356, 15253, 20488, 21196, 27131, 31414, 32464, 35136]
}

test "the checks follow a third and two thirds of each day's crossings, rounded down" {
  afters = Day.all.map(day => {
    Schedule.with_checks(planner.plan(day, 1)).checks.map(check => Int(check.after))
  })

  expect afters == [[3, 6], [3, 6], [3, 6], [3, 7], [4, 8], [5, 10], [6, 12]]
}

test "any visit can wait for its checks, and no longer than it has to" (day: Day, seed: u32) {
  planned = planner.plan(day, seed)
  schedule = Schedule.with_checks(planned)
  expect schedule.visit.last_places == planned.last_places
  for check in schedule.checks {
    expect schedule.visit.crossings[..check.after].map(next => next.ends).max() == check.time
    wait = schedule.visit.crossings[check.after].starts - check.time
    for pace in Pace.all { expect 500.0 <= F64(wait) / pace.speed <= 1000.0 }
  }
}
