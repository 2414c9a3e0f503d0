// The head count at any instant of a visit, for the replay to show.
import ./place { Place }
import ./visit { Visit }

// Someone on a path or a bridge is in plain sight, and so counts as outdoors.
pub data Census { standing: [Int; 5], walking: Int }

pub fn Census.at(self, place: Place) -> Int { @standing[Int(place)] }
pub fn Census.indoors(self) -> Int { @at(:rose) + @at(:sun) + @at(:fern) + @at(:moon) }
pub fn Census.outdoors(self) -> Int { @at(:lawn) + @walking }

pub fn take_census(visit: Visit, time: Int) -> Census {
  claim result.indoors() + result.outdoors() == visit.group
  claim result.walking >= 0 and every place: Place { result.at(place) >= 0 }

  // Once everyone has stopped, the replay shows the very counts that an answer is marked against.
  claim if time >= visit.finishes {
    every place: Place { result.at(place) == visit.remaining(place) }
  }

  var census = Census { standing: [0; 5], walking: 0 }
  for tourist in 0..visit.group {
    invariant census.indoors() + census.outdoors() == tourist
    invariant census.walking >= 0 and every place: Place { census.at(place) >= 0 }
    invariant if time >= visit.finishes {
      every place: Place {
        census.at(place) == visit.last_places[..tourist].count(last => last == place)
      }
    }

    match visit.locate(tourist, time) {
      :at(place) => census.standing[Int(place)] += 1
      :on_the_way(_) => census.walking += 1
    }
  }

  census
}
