// Looks for the one slip of attention that would explain a wrong answer.
import ./answer { Answer }
import ./crossing { Crossing, tally }
import ./place { Place }
import ./visit { Visit }

// The last two are a party of two or more that was taken for one fewer, or one more, than it was.
pub type SlipKind = missed | reversed | one_fewer | one_more

// `index` is the crossing's position in the visit.
pub data Slip { index: Int, kind: SlipKind }

// Every slip that would account for the whole of the error, in the order of their crossings.
// Crossings that look alike give the same error, so there may be several.
pub fn explanations(visit: Visit, answer: Answer) -> List<Slip> {
  claim every slip in result { leads_to(visit, slip, answer) }
  claim every index in 0..visit.crossings.size {
    every kind: SlipKind {
      if leads_to(visit, Slip { index, kind }, answer) { result.has(Slip { index, kind }) }
    }
  }

  // No crossing is offered twice, so the page can say how many there are.
  claim every i in 1..result.size { result[i - 1].index < result[i].index }

  // Nobody who was right is told that they slipped.
  claim if answer.is_right(visit) { result.is_empty() }

  var found = List<Slip>()
  for index in 0..visit.crossings.size {
    for kind in SlipKind.all {
      if accounts_for(visit, Slip { index, kind }, answer) { found.push(Slip { index, kind }) }
    }
  }

  found
}

// How many tourists someone who made this slip believes went the crossing's way.
pub fn SlipKind.heads_counted(self, crossing: Crossing) -> Int {
  match self {
    :missed => 0
    :reversed => -crossing.party.size
    :one_fewer => crossing.party.size - 1
    :one_more => crossing.party.size + 1
  }
}

// A slip leaves the crossing's two ends wrong by the same number, and every other place right.
fn accounts_for(visit: Visit, slip: Slip, answer: Answer) -> Bool {
  require 0 <= slip.index < visit.crossings.size
  claim result == leads_to(visit, slip, answer)

  crossing = visit.crossings[slip.index]
  if slip.kind is :one_fewer | :one_more and crossing.party.size < 2 { return false }
  extra = slip.kind.heads_counted(crossing) - crossing.party.size
  Place.all.all(place => {
    error = if place == crossing.to { extra } else if place == crossing.from { -extra } else { 0 }
    answer.at(place) == visit.remaining(place) + error
  })
}

// Whether someone who made this slip and no other would give this answer, for every place.
spec fn leads_to(visit: Visit, slip: Slip, answer: Answer) -> Bool {
  0 <= slip.index < visit.crossings.size
    and (slip.kind is :missed | :reversed or visit.crossings[slip.index].party.size >= 2)
    and every place: Place {
      tally(visit.group, visit.crossings[..slip.index], place)
          + as_noticed(visit.crossings[slip.index], slip.kind, place)
          + visit.crossings[slip.index + 1..].sum(later => later.change(place))
        == answer.at(place)
    }
}

// What someone who slipped at this crossing believes it did to a place's count.
spec fn as_noticed(real: Crossing, kind: SlipKind, place: Place) -> Int {
  one_tourist = Int(place == real.to) - Int(place == real.from)
  match kind {
    :missed => 0
    :reversed => Crossing { ..real, from: real.to, to: real.from }.change(place)
    :one_fewer => real.change(place) - one_tourist
    :one_more => real.change(place) + one_tourist
  }
}
