// A visit as it's watched, with the places where the driver radios in for a count.
import ./crossing { Crossing, GroupSize, Time, most_crossings, tally, tally_at }
import ./place { Place }
import ./visit { Visit }

// How long the next party waits after a check, in the visit's milliseconds. That's over half a
// second of the player's at the fastest pace.
const breather = 1000

// `after` is how many crossings come before it.
pub data Check { after: Size, time: Time }

pub type Schedule { pub readonly visit: Visit, pub readonly checks: List<Check> }
  claim every check in @checks {
    0 < check.after < @visit.crossings.size and is_clear(check, @visit.crossings)
  }
  claim every i in 1..@checks.size {
    @checks[i - 1].after < @checks[i].after and @checks[i - 1].time < @checks[i].time
  }

// The crossings before a check are over, and the rest don't begin for another second.
spec fn is_clear(check: Check, crossings: [Crossing]) -> Bool {
  every index, crossing in crossings {
    if index < check.after {
      crossing.ends <= check.time
    } else {
      check.time + 1000 <= crossing.starts
    }
  }
}

pub fn Schedule.without_checks(take planned: Visit) -> Schedule {
  claim identical(result.visit, planned) and result.checks.is_empty()

  Schedule { visit: planned, checks: [] }
}

// Each stretch is held back as a whole, so its parties overlap each other just as was planned.
pub fn Schedule.with_checks(planned: Visit) -> Schedule {
  require planned.crossings.size >= 3

  spec count = planned.crossings.size
  claim result.checks.size == 2
  claim result.checks[0].after == count / 3 and result.checks[1].after == count * 2 / 3

  // The same people walk the same ways in the same order, and take as long over it.
  claim result.visit.castle == planned.castle and result.visit.group == planned.group
  claim result.visit.crossings.size == count and every index, crossing in planned.crossings {
    is_same_walk(crossing, result.visit.crossings[index])
  }

  thirds = [planned.crossings.size / 3, planned.crossings.size * 2 / 3]
  var held = Visit(planned.castle, planned.group), checks = List<Check>(), delay = 0
  for index, crossing in planned.crossings {
    invariant checks.size == Int(index > thirds[0]) + Int(index > thirds[1])
    invariant every i, check in checks { check.after == thirds[i] }

    if thirds.has(index) {
      checks.push(Check { after: index, time: held.finishes })
      delay = held.finishes + breather - crossing.starts
    }

    later = Crossing { ..crossing, starts: crossing.starts + delay, ends: crossing.ends + delay }
    if not held.send(later) { panic("waiting for a check broke a rule") }
  }

  Schedule { visit: held, checks }
}

spec fn is_same_walk(a: Crossing, b: Crossing) -> Bool {
  a.from == b.from
    and a.to == b.to
    and a.party == b.party
    and a.ends - a.starts == b.ends - b.starts
}

// A check is a fair question. Until the next party sets off, nobody is crossing, the bus hasn't
// come, and each place holds just what the crossings before it add up to.
pub proof fn all_is_still(schedule: Schedule, check: Check, time: Int) {
  require schedule.checks.has(check) and check.time <= time < check.time + 1000

  spec visit = schedule.visit
  claim every tourist: Int { visit.locate(tourist, time) is :at(_) }
  claim time < visit.finishes
  claim every place: Place {
    tally_at(visit.group, visit.crossings, place, time)
      == tally(visit.group, visit.crossings[..check.after], place)
  }

  prove every place: Place {
    tally_at(visit.group, visit.crossings, place, time)
      == tally(visit.group, visit.crossings[..check.after], place)
  } by {
    only_earlier_ones_count(visit.group, visit.crossings, check.after, place, time)
  }
}

proof fn only_earlier_ones_count(
  group: GroupSize,
  crossings: [Crossing],
  over: Size,
  place: Place,
  time: Int,
) {
  require over <= crossings.size <= most_crossings
  require every index, crossing in crossings {
    if index < over { crossing.ends <= time } else { time < crossing.starts }
  }

  claim tally_at(group, crossings, place, time) == tally(group, crossings[..over], place)

  if crossings.size > 0 {
    last = crossings.size - 1
    only_earlier_ones_count(group, crossings[..last], min(over, last), place, time)
  }
}
