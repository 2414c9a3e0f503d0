// Makes up a visit. This only proposes crossings, and the Visit refuses any that break a rule.
import random { Rng }
import ../rules/crossing { Crossing, Time }
import ../rules/place { Place }
import ../rules/visit { Visit }
import ../scene/timing
import ./week { Day }

const first_departure = 700
const most_drafts = 100

// The same day and seed always give the same visit.
pub fn plan(day: Day, seed: Int) -> Visit {
  var rng = random.new(seed)
  for _ in 1..most_drafts {
    proposal = draft(day, edit rng)
    if is_lively(proposal, day) { return proposal }
  }

  // A dull visit still keeps the rules.
  draft(day, edit rng)
}

fn draft(day: Day, edit rng: Rng) -> Visit {
  var visit = Visit(day.castle(), day.group)
  var time = first_departure
  while visit.crossings.size < day.crossings {
    has_room = visit.crossings.count(earlier => earlier.ends >= time) < day.at_once
    if has_room and propose(visit, day, time, edit rng) is some(next) and visit.send(next) {
      // Now and then there's a lull, in which the player can catch up.
      time = if rng.chance(0.3) { visit.finishes + 300 } else { time + rng.between(700, 1500) }
    } else {
      time += 200
    }
  }

  visit
}

fn propose(visit: Visit, day: Day, time: Time, edit rng: Rng) -> Crossing? {
  ways = visit.castle.routes.flat_map(route => [(route.a, route.b), (route.b, route.a)])
  (from, to) = ways[try rng.weighted(ways.map(((a, b)) => appeal(visit, a, b, time)))]
  party = rng.sample(ready_in(visit, from, time), rng.between(1, day.largest_party))
  ends = time + timing.whole_crossing(visit.castle, from, to, party.size)
  Crossing { from, to, party, starts: time, ends }
}

fn ready_in(visit: Visit, place: Place, time: Time) -> List<crossing.Tourist> {
  var ready = List<crossing.Tourist>()
  for tourist in 0..visit.group {
    if visit.is_ready(tourist, place, time) { ready.push(tourist) }
  }

  ready
}

// How likely the next party is to go this way.
fn appeal(visit: Visit, from: Place, to: Place, time: Time) -> F64 {
  waiting = ready_in(visit, from, time).size
  earlier = visit.crossings.filter(other => other.from == from and other.to == to)
  oncoming = visit.crossings.filter(other => other.from == to and other.to == from)

  // Two parties on one bridge or path would hide each other, or be taken for one.
  if waiting == 0 or (earlier + oncoming).any(other => other.ends >= time) { return 0.0 }

  interest = if from == :lawn {
    4.0 * F64(waiting) / F64(visit.group)
  } else if to == :lawn {
    0.5
  } else {
    1.0
  }

  // People prefer a way that's new, and seldom turn straight back.
  turns_back = visit.crossings.last() is some(last) and last.from == to and last.to == from
  interest / F64(earlier.size + 1) * if turns_back { 0.3 } else { 1.0 }
}

// Whether a visit has all that its day promises, and leaves something to count.
fn is_lively(visit: Visit, day: Day) -> Bool {
  (crossings, towers) = (visit.crossings, visit.castle.towers)
  over_bridges = crossings.count(each => each.from.is_tower() and each.to.is_tower())
  overlaps = crossings.count(each => crossings.any(other => other != each and other.overlaps(each)))

  towers.all(tower => crossings.any(each => each.to == tower))
    and crossings.any(each => each.to == :lawn)
    and crossings.any(each => each.party.size == day.largest_party)
    and over_bridges * 4 >= crossings.size
    and (day.at_once == 1 or overlaps * 2 >= crossings.size)
    and towers.count(tower => visit.remaining(tower) > 0) >= 2
}
