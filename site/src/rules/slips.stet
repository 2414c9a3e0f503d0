// Looks for the one slip of attention that would explain a wrong count. `explain_counts` goes from
// the player's counts to all that the verdict says about them.
import ./answer { Answer }
import ./crossing { Crossing, tally }
import ./place { Place }
import ./schedule { Schedule }
import ./stretch { Stretch }
import ./visit { Visit }

// The last two are a party of two or more that was taken for one fewer, or one more, than it was.
pub type SlipKind = missed | reversed | one_fewer | one_more

// `index` is the crossing's position in the visit.
pub data Slip { index: Int, kind: SlipKind }

// A count is `carried` if it's wrong only because the previous one was.
pub type Finding = right | carried | slipped(List<Slip>) | unexplained

pub fn Finding.slips(self) -> List<Slip> {
  if self is :slipped(found) { found } else { [] }
}

pub data Explanation {
  stretches: List<Stretch> = [],
  // There's one for each stretch.
  findings: List<Finding> = [],
  // The slips of all those findings.
  listed: List<Slip> = [],
  // Those that explain the final answer, earliest first. A slip that explains its own stretch may
  // account for only part of the final error, or have been put right since.
  top_line: List<Slip> = [],
}

// `counts` has what was said at each check, and then the final answer.
pub fn explain_counts(schedule: Schedule, counts: [Answer]) -> Explanation {
  require counts.size == schedule.checks.size + 1

  claim result.stretches == stretch.stretches(schedule, counts)
  claim result.findings.size == result.stretches.size and every i, stretch in result.stretches {
    result.findings[i] == explain(schedule.visit, stretch)
  }

  claim result.listed == result.findings.flat_map(finding => finding.slips())

  // The top line has just the listed slips that alone give the final answer, in order.
  spec answer = counts[counts.size - 1]
  claim every slip in result.top_line {
    result.listed.has(slip) and leads_to(schedule.visit, whole_go(schedule.visit, answer), slip)
  }

  claim if not answer.is_right(schedule.visit) {
    every slip in result.listed {
      if leads_to(schedule.visit, whole_go(schedule.visit, answer), slip)
          and not was_right_after(schedule.visit, result.stretches, slip.index) {
        result.top_line.has(slip)
      }
    }
  }

  claim every i in 1..result.top_line.size {
    result.top_line[i - 1].index < result.top_line[i].index
  }

  // Nobody is sent to study a crossing after which they gave a true count.
  claim every slip in result.top_line {
    not was_right_after(schedule.visit, result.stretches, slip.index)
  }

  // Whatever went wrong on the way, nothing is blamed for an answer that's right.
  claim if answer.is_right(schedule.visit) { result.top_line.is_empty() }

  visit = schedule.visit
  stretches = stretch.stretches(schedule, counts)
  findings = stretches.map(stretch => explain(visit, stretch))
  listed = findings.flat_map(finding => finding.slips())
  fitting = slips_giving(visit, counts[counts.size - 1])
  top_line = fitting.filter(slip => listed.has(slip) and not is_put_right(visit, stretches, slip))
  prove every slip in listed {
    if fitting.has(slip) and not was_right_after(visit, stretches, slip.index) {
      top_line.has(slip)
    }
  }

  Explanation { stretches, findings, listed, top_line }
}

fn explain(visit: Visit, stretch: Stretch) -> Finding {
  require stretch.end <= visit.crossings.size

  // Nobody who was right is told that they slipped, whatever they said before.
  claim (result == :right) == stretch.is_right(visit)
  claim (result == :carried)
    == (not stretch.is_right(visit) and is_counted_correctly(visit, stretch))

  // Otherwise, a slip is offered exactly when it alone leads from the one count to the other.
  claim every slip in result.slips() { leads_to(visit, stretch, slip) }
  claim if not stretch.is_right(visit) {
    every index in stretch.first..stretch.end {
      every kind: SlipKind {
        if leads_to(visit, stretch, Slip { index, kind }) {
          result.slips().has(Slip { index, kind })
        }
      }
    }
  }

  // No crossing is offered twice, so the page can say how many there are.
  claim if result is :slipped(found) {
    not found.is_empty() and every i in 1..found.size { found[i - 1].index < found[i].index }
  }

  if stretch.is_right(visit) { return :right }
  if Place.all.all(place => stretch.new_error(visit, place) == 0) { return :carried }

  found = fitting_slips(visit, stretch)
  if found.is_empty() { :unexplained } else { :slipped(found) }
}

// Every slip that alone gives a wrong final answer, whatever was said at the checks.
fn slips_giving(visit: Visit, answer: Answer) -> List<Slip> {
  claim every slip: Slip {
    result.has(slip)
      == (not answer.is_right(visit) and leads_to(visit, whole_go(visit, answer), slip))
  }

  claim every i in 1..result.size { result[i - 1].index < result[i].index }

  explain(visit, whole_go(visit, answer)).slips()
}

fn is_put_right(visit: Visit, stretches: [Stretch], slip: Slip) -> Bool {
  require stretches.all(stretch => stretch.end <= visit.crossings.size)
  claim result == was_right_after(visit, stretches, slip.index)

  stretches.any(stretch => slip.index < stretch.end and stretch.is_right(visit))
}

fn whole_go(visit: Visit, said: Answer) -> Stretch {
  claim result.first == 0 and result.end == visit.crossings.size and result.closing == said
  claim every place: Place {
    result.previous.at(place) == if place == :lawn { visit.group } else { 0 }
  }

  empty = Answer.empty_towers(visit.group)
  Stretch { first: 0, end: visit.crossings.size, previous: empty, closing: said }
}

// Crossings that look alike give the same error, so there may be several.
fn fitting_slips(visit: Visit, stretch: Stretch) -> List<Slip> {
  require stretch.end <= visit.crossings.size
  claim every slip in result { leads_to(visit, stretch, slip) }
  claim every i in 1..result.size { result[i - 1].index < result[i].index }
  claim every index in stretch.first..stretch.end {
    every kind: SlipKind {
      if leads_to(visit, stretch, Slip { index, kind }) { result.has(Slip { index, kind }) }
    }
  }

  var found = List<Slip>()
  for index in stretch.first..stretch.end {
    if slip_at(visit, stretch, index) is some(kind) { found.push(Slip { index, kind }) }
  }

  found
}

// Each kind of slip at a crossing gives a different error, so at most one fits.
fn slip_at(visit: Visit, stretch: Stretch, index: Int) -> SlipKind? {
  require stretch.first <= index < stretch.end <= visit.crossings.size
  claim every kind: SlipKind {
    (result == kind) == leads_to(visit, stretch, Slip { index, kind })
  }

  SlipKind.all.first_where(kind => accounts_for(visit, stretch, Slip { index, kind }))
}

// How many tourists someone who made this slip believes went the crossing's way.
pub fn SlipKind.heads_counted(self, crossing: Crossing) -> Int {
  match self {
    :missed => 0
    :reversed => -crossing.party.size
    :one_fewer => crossing.party.size - 1
    :one_more => crossing.party.size + 1
  }
}

// A slip leaves the crossing's two ends wrong by the same number, and every other place right.
fn accounts_for(visit: Visit, stretch: Stretch, slip: Slip) -> Bool {
  require stretch.first <= slip.index < stretch.end <= visit.crossings.size
  claim result == leads_to(visit, stretch, slip)

  crossing = visit.crossings[slip.index]
  if slip.kind is :one_fewer | :one_more and crossing.party.size < 2 { return false }
  extra = slip.kind.heads_counted(crossing) - crossing.party.size
  Place.all.all(place => {
    error = if place == crossing.to { extra } else if place == crossing.from { -extra } else { 0 }
    stretch.new_error(visit, place) == error
  })
}

// Whether any count that was given after this crossing was the true one.
spec fn was_right_after(visit: Visit, stretches: [Stretch], index: Int) -> Bool {
  any stretch in stretches {
    index < stretch.end <= visit.crossings.size and every place: Place {
      stretch.closing.at(place) == tally(visit.group, visit.crossings[..stretch.end], place)
    }
  }
}

spec fn is_counted_correctly(visit: Visit, stretch: Stretch) -> Bool {
  require stretch.end <= visit.crossings.size

  every place: Place {
    stretch.previous.at(place) + change(visit.crossings[stretch.first..stretch.end], place)
      == stretch.closing.at(place)
  }
}

// Whether someone who counted on from their previous count, with this slip and no other, would
// reach their closing count for every place.
spec fn leads_to(visit: Visit, stretch: Stretch, slip: Slip) -> Bool {
  stretch.first <= slip.index < stretch.end <= visit.crossings.size
    and (slip.kind is :missed | :reversed or visit.crossings[slip.index].party.size >= 2)
    and every place: Place {
      stretch.previous.at(place)
          + change(visit.crossings[stretch.first..slip.index], place)
          + as_noticed(visit.crossings[slip.index], slip.kind, place)
          + change(visit.crossings[slip.index + 1..stretch.end], place)
        == stretch.closing.at(place)
    }
}

spec fn change(crossings: [Crossing], place: Place) -> Int {
  crossings.sum(crossing => crossing.change(place))
}

// What someone who slipped at this crossing believes it did to a place's count.
spec fn as_noticed(real: Crossing, kind: SlipKind, place: Place) -> Int {
  one_tourist = Int(place == real.to) - Int(place == real.from)
  match kind {
    :missed => 0
    :reversed => Crossing { ..real, from: real.to, to: real.from }.change(place)
    :one_fewer => real.change(place) - one_tourist
    :one_more => real.change(place) + one_tourist
  }
}

// Without checks, a go is one stretch. Its verdict agrees with the marks, and is never "carried".
pub proof fn a_whole_go_is_judged_as_it_is_marked(visit: Visit, said: Answer) {
  spec whole = Stretch {
    first: 0,
    end: visit.crossings.size,
    previous: Answer.empty_towers(visit.group),
    closing: said,
  }

  claim (explain(visit, whole) == :right) == said.is_right(visit)
  claim explain(visit, whole) != :carried
}

// A slip is never blamed on a stretch that was counted correctly, and nobody is told that they only
// carried a mistake if they had none to carry.
pub proof fn blame_falls_where_the_count_went_wrong(visit: Visit, stretch: Stretch) {
  require stretch.end <= visit.crossings.size

  spec was_right = every place: Place {
    stretch.previous.at(place) == tally(visit.group, visit.crossings[..stretch.first], place)
  }

  claim if is_counted_correctly(visit, stretch) { explain(visit, stretch).slips().is_empty() }
  claim if was_right { explain(visit, stretch) != :carried }
}
