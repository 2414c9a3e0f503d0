// Looks for the one slip of attention that would explain a wrong answer.
import ./answer { Answer }
import ./crossing { Crossing, tally }
import ./place { Place }
import ./visit { Visit }

pub type SlipKind = missed | reversed

// `index` is the crossing's position in the visit.
pub data Slip { index: Int, kind: SlipKind }

// Every slip that would account for the whole of the error, in the order of their crossings.
// Crossings that look alike give the same error, so there may be several.
pub fn explanations(visit: Visit, answer: Answer) -> List<Slip> {
  claim every slip in result { leads_to(visit, slip, answer) }
  claim every index in 0..visit.crossings.size {
    every kind: SlipKind {
      if leads_to(visit, Slip { index, kind }, answer) { result.has(Slip { index, kind }) }
    }
  }

  // No crossing is offered twice, so the page can say how many there are.
  claim every i in 1..result.size { result[i - 1].index < result[i].index }

  // Nobody who was right is told that they slipped.
  claim if answer.is_right(visit) { result.is_empty() }

  var found = List<Slip>()
  for index in 0..visit.crossings.size {
    for kind in SlipKind.all {
      if accounts_for(visit, Slip { index, kind }, answer) { found.push(Slip { index, kind }) }
    }
  }

  found
}

// Missing a crossing leaves out its change, and reversing it also makes the opposite one.
fn accounts_for(visit: Visit, slip: Slip, answer: Answer) -> Bool {
  require 0 <= slip.index < visit.crossings.size
  claim result == leads_to(visit, slip, answer)

  proof size_of_error(visit, slip)
  crossing = visit.crossings[slip.index]
  times = if slip.kind == :missed { 1 } else { 2 }
  Place.all.all(
    place => visit.remaining(place) - answer.at(place) == times * crossing.change(place)
  )
}

// Whether someone who made this slip and no other would give this answer, for every place.
spec fn leads_to(visit: Visit, slip: Slip, answer: Answer) -> Bool {
  0 <= slip.index < visit.crossings.size and every place: Place {
    tally(visit.group, as_noticed(visit, slip), place) == answer.at(place)
  }
}

// The crossings that someone who made this slip believes they saw.
spec fn as_noticed(visit: Visit, slip: Slip) -> [Crossing] {
  require 0 <= slip.index < visit.crossings.size

  real = visit.crossings[slip.index]
  (before, after) = (visit.crossings[..slip.index], visit.crossings[slip.index + 1..])
  match slip.kind {
    :missed => before + after
    :reversed => before + [Crossing { ..real, from: real.to, to: real.from }] + after
  }
}

proof fn size_of_error(visit: Visit, slip: Slip) {
  require 0 <= slip.index < visit.crossings.size
  claim every place: Place {
    change = visit.crossings[slip.index].change(place)
    tally(visit.group, visit.crossings, place) - tally(visit.group, as_noticed(visit, slip), place)
      == if slip.kind == :missed { change } else { 2 * change }
  }
}
