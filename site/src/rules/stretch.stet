// The part of a visit between two of the player's counts. A go without checks is one stretch.
import ./answer { Answer }
import ./crossing { tally }
import ./place { Place }
import ./schedule { Schedule }
import ./visit { Visit }

// It has the crossings in `first..end`. The two counts are the player's, right or wrong.
pub data Stretch { first: Size, end: Size, previous: Answer, closing: Answer } where first <= end

// `counts` has what was said at each check, and then the final answer.
pub fn stretches(schedule: Schedule, counts: [Answer]) -> List<Stretch> {
  require counts.size == schedule.checks.size + 1

  // Each runs to its check, or to the end of the visit, and has the count that was given there.
  claim result.size == counts.size and every i, stretch in result {
    stretch.closing == counts[i]
      and stretch.end
        == if i < schedule.checks.size {
          schedule.checks[i].after
        } else {
          schedule.visit.crossings.size
        }
  }

  // The first starts from empty towers, and each of the others takes up where the last left off.
  claim result[0].first == 0 and every place: Place {
    result[0].previous.at(place) == if place == :lawn { schedule.visit.group } else { 0 }
  }

  claim every i in 1..result.size {
    result[i].first == result[i - 1].end and result[i].previous == result[i - 1].closing
  }

  (visit, checks) = (schedule.visit, schedule.checks)
  List.filled_by(counts.size, i => Stretch {
    first: if i == 0 { 0 } else { checks[i - 1].after },
    end: if i < checks.size { checks[i].after } else { visit.crossings.size },
    previous: if i == 0 { Answer.empty_towers(visit.group) } else { counts[i - 1] },
    closing: counts[i],
  })
}

// How many were really in a place as the stretch closed.
pub fn Stretch.really(self, visit: Visit, place: Place) -> Int {
  require @end <= visit.crossings.size

  tally(visit.group, visit.crossings[..@end], place)
}

pub fn Stretch.is_right(self, visit: Visit) -> Bool {
  require @end <= visit.crossings.size
  claim result == every place: Place {
    @closing.at(place) == tally(visit.group, visit.crossings[..@end], place)
  }

  Place.all.all(place => @closing.at(place) == @really(visit, place))
}

// How far the closing count is from a correct count of the stretch, made from the previous one.
pub fn Stretch.new_error(self, visit: Visit, place: Place) -> Int {
  require @end <= visit.crossings.size

  change = visit.crossings[@first..@end].sum(crossing => crossing.change(place))
  @closing.at(place) - @previous.at(place) - change
}
