import ../tour/planner
import ../tour/week { Day }
import ./answer { Digit }
import ./castle { Castle, Route }

// This leaves 3 on the lawn, 3 in Rose, 3 in Sun and 1 in Fern.
fn sample() -> Visit {
  routes: List<Route> = [
    Route { a: :lawn, b: :rose },
    Route { a: :rose, b: :sun },
    Route { a: :sun, b: :fern },
  ]
  var visit =
    Visit(Castle { name: "Test", towers: [:rose, :sun, :fern], tall_towers: [], routes }, 10)
  moves: List<(Place, Place, crossing.Party)> = [
    (:lawn, :rose, [0, 1, 2, 3, 4, 5, 6, 7]),
    (:rose, :sun, [0]),
    (:rose, :sun, [1, 2]),
    (:sun, :fern, [1]),
    (:rose, :sun, [3]),
    (:rose, :lawn, [4]),
  ]
  for index, (from, to, party) in moves {
    starts = index * 3000
    expect visit.send(Crossing { from, to, party, starts, ends: starts + 2000 })
  }

  visit
}

fn slips_for(rose: Digit, sun: Digit, fern: Digit) -> List<(Int, SlipKind)> {
  said = Answer.of(10, [rose, sun, fern, 0]) else panic("that's more than the group")
  as_pairs(explain_counts(Schedule.without_checks(sample()), [said]).listed)
}

fn as_pairs(slips: [Slip]) -> List<(Int, SlipKind)> { slips.map(slip => (slip.index, slip.kind)) }

test "a right answer needs no explanation" { expect slips_for(3, 3, 1) == [] }

test "a missed crossing is found, at a bridge or at a door" {
  expect slips_for(3, 4, 0) == [(3, :missed)]
  expect slips_for(4, 3, 1) == [(0, :one_more), (5, :missed)]
}

test "a crossing that was counted backward is found" {
  expect slips_for(5, 3, 1) == [(5, :reversed)]
}

test "a party that was taken for one more or one fewer is found" {
  expect slips_for(2, 3, 1) == [(0, :one_fewer)]
  expect slips_for(2, 4, 1) == [(2, :one_more)]
}

test "a lone tourist isn't taken for a pair, or a party for two fewer than it was" {
  expect slips_for(3, 2, 2) == []
  expect slips_for(1, 3, 1) == []
}

test "all the slips that give the same error are offered" {
  expect slips_for(4, 2, 1) == [(1, :missed), (2, :one_fewer), (4, :missed)]
  expect slips_for(5, 1, 1) == [(1, :reversed), (2, :missed), (4, :reversed)]
}

// The true counts at the checks are 7 1 0 and 5 2 1.
fn explain_4_2_1(first: [Digit; 4], second: [Digit; 4]) -> Explanation {
  counts = [first, second, [4, 2, 1, 0]].map(digits => {
    Answer.of(10, digits) else panic("that's more than the group")
  })

  explain_counts(Schedule.with_checks(sample()), counts)
}

test "only a listed slip that accounts for the whole error explains an answer" {
  // Missing crossing 4 gives this answer too, but no stretch lists it.
  two_of_three = explain_4_2_1([8, 0, 0, 0], [7, 0, 1, 0])
  expect as_pairs(two_of_three.top_line) == [(1, :missed), (2, :one_fewer)]

  beside_the_point = [
    explain_4_2_1([7, 1, 0, 0], [7, 0, 1, 0]),
    explain_4_2_1([7, 1, 0, 0], [5, 3, 0, 0]),
  ]
  expect beside_the_point.map(one => as_pairs(one.listed)) == [[(2, :missed)], [(3, :missed)]]
  expect beside_the_point.all(one => one.top_line == [])

  none_listed = explain_4_2_1([0, 0, 0, 0], [0, 0, 0, 0])
  expect none_listed.listed == [] and none_listed.top_line == []
}

test "a crossing that explains only part of the error isn't offered" {
  expect slips_for(4, 4, 0) == []  // Two were missed.
  expect slips_for(4, 2, 2) == []  // One was missed, and Fern is wrong as well.
  expect slips_for(1, 5, 1) == []  // The error is the wrong way round.
}

// Counts a stretch in one's head, from the previous count. The lawn comes first, and then the
// towers.
fn count_on(visit: Visit, stretch: Stretch, slip: Slip?) -> List<Int> {
  var heads = Place.all.map(place => stretch.previous.at(place))
  for index in stretch.first..stretch.end {
    real = visit.crossings[index]
    var from = real.from, to = real.to, party: Int = real.party.size
    if slip is some(made) and made.index == index {
      match made.kind {
        :missed => continue
        :reversed => (from, to) = (real.to, real.from)
        :one_fewer => if party > 1 { party -= 1 }
        :one_more => if party > 1 { party += 1 }
      }
    }

    heads[Int(from)] -= party
    heads[Int(to)] += party
  }

  heads
}

fn as_answer(visit: Visit, heads: [Int]) -> Answer? {
  digits = heads[1..].filter_map(count => Digit.of(count))
  [rose, sun, fern, moon] = digits else return none
  Answer.of(visit.group, [rose, sun, fern, moon])
}

test "a player who makes one slip in any stretch is offered it there, and blamed nowhere else" (
  day: Day,
  seed: u32,
  position: u8,
  kind: SlipKind,
) {
  schedule = Schedule.with_checks(planner.plan(day, seed))
  visit = schedule.visit
  slip = Slip { index: Int(position) % visit.crossings.size, kind }
  if kind is :one_fewer | :one_more and visit.crossings[slip.index].party.size == 1 { return }

  // A player whose count goes below zero can't give it.
  empty = Answer.empty_towers(visit.group)
  var counts = List<Answer>()
  for end in [day.crossings / 3, day.crossings * 2 / 3, day.crossings] {
    so_far = Stretch { first: 0, end, previous: empty, closing: empty }
    counts.push(as_answer(visit, count_on(visit, so_far, slip)) else return)
  }

  explanation = explain_counts(schedule, counts)
  for i, stretch in explanation.stretches {
    finding = explanation.findings[i]
    if slip.index >= stretch.end {
      expect finding == :right
    } else if slip.index < stretch.first {
      expect finding == :carried
    } else {
      closing = Place.all.map(place => stretch.closing.at(place))
      expect finding.slips().has(slip)
      expect finding.slips().all(other => count_on(visit, stretch, other) == closing)
    }
  }
}

test "the slips that explain an answer are the listed ones that give it, with no true count since" (
  day: Day,
  seed: u32,
  mistakes: [(u8, SlipKind?); 3],
  recovers: Bool,
) {
  schedule = Schedule.with_checks(planner.plan(day, seed))
  visit = schedule.visit
  empty = Answer.empty_towers(visit.group)

  // The player counts on from their own numbers, and may slip once in each stretch.
  ends = [0, day.crossings / 3, day.crossings * 2 / 3, day.crossings]
  var counts = List<Answer>()
  for i, (position, made) in mistakes {
    previous = counts.last() else empty
    stretch = Stretch { first: ends[i], end: ends[i + 1], previous, closing: empty }
    index = stretch.first + Int(position) % (stretch.end - stretch.first)
    heads = count_on(visit, stretch, made.map(kind => Slip { index, kind }))
    counts.push(as_answer(visit, heads) else previous)
  }

  truths = ends[1..].map(end => {
    so_far = Stretch { first: 0, end, previous: empty, closing: empty }
    as_answer(visit, count_on(visit, so_far, none)) else panic("the truth fits the sheet")
  })

  // Or they're right at the second check, whatever they say before and after it.
  if recovers { counts[1] = truths[1] }

  said = counts[2]
  explanation = explain_counts(schedule, counts)
  listed = stretch.stretches(schedule, counts).flat_map(stretch => explain(visit, stretch).slips())
  expect explanation.listed == listed

  whole = Stretch { first: 0, end: day.crossings, previous: empty, closing: said }
  expect explanation.top_line == listed.filter(
    slip => count_on(visit, whole, slip) == Place.all.map(place => said.at(place))
      and [0, 1].all(check => slip.index >= ends[check + 1] or counts[check] != truths[check])
  )
}
