// The head count at any instant of a visit, for the replay to show.
import ./crossing { tally_at }
import ./place { Place }
import ./visit { Visit }
import ./whereabouts

// Someone on a path or a bridge is in plain sight, and so counts as outdoors.
pub data Census { standing: [Int; 5], walking: Int }

pub fn Census.at(self, place: Place) -> Int { @standing[Int(place)] }
pub fn Census.indoors(self) -> Int { @at(:rose) + @at(:sun) + @at(:fern) + @at(:moon) }
pub fn Census.outdoors(self) -> Int { @at(:lawn) + @walking }

pub fn take_census(visit: Visit, time: Int) -> Census {
  claim result.indoors() + result.outdoors() == visit.group
  claim result.walking >= 0 and every place: Place { result.at(place) >= 0 }
  claim every place: Place { place == :lawn or result.at(place) <= 9 }

  // Each count is what the crossings so far add up to, and the rest of the group is in the parties
  // that are under way.
  claim every place: Place {
    result.at(place) == tally_at(visit.group, visit.crossings, place, time)
  }

  claim result.walking
    == visit.crossings.sum(c => if c.starts <= time < c.ends { c.party.size } else { 0 })

  // Once everyone has stopped, the replay shows the very counts that an answer is marked against.
  claim if time >= visit.finishes {
    every place: Place { result.at(place) == visit.remaining(place) }
  }

  var census = Census { standing: [0; 5], walking: 0 }
  for tourist in 0..visit.group {
    invariant census.indoors() + census.outdoors() == tourist
    invariant census.walking >= 0 and every place: Place { census.at(place) >= 0 }
    invariant every place: Place {
      census.at(place) == whereabouts.heads_at(tourist, visit.crossings, place, time)
    }

    invariant if time >= visit.finishes {
      every place: Place {
        census.at(place) == visit.last_places[..tourist].count(last => last == place)
      }
    }

    match visit.locate(tourist, time) {
      :at(place) => census.standing[Int(place)] += 1
      :on_the_way(_) => census.walking += 1
    }
  }

  census
}
