// Where a tourist is at some time. The picture is drawn from this.
import ./crossing { Crossing, most_crossings }
import ./place { Place }

pub type Whereabouts = at(Place) | on_the_way(Crossing)

// The crossings are in the order that they start.
pub fn whereabouts(crossings: [Crossing], tourist: Int, time: Int) -> Whereabouts {
  latest = crossings.last_where(crossing => crossing.starts <= time and crossing.has(tourist))
    else return :at(:lawn)
  if time < latest.ends { :on_the_way(latest) } else { :at(latest.to) }
}

// How many of the first `group` tourists are standing in a place.
pub spec fn heads_at(group: Int, crossings: [Crossing], place: Place, time: Int) -> Int {
  range_list(0, group).count(tourist => whereabouts(crossings, tourist, time) == :at(place))
}

// A crossing that's added changes nothing before it starts, and nothing for anyone outside its
// party.
pub proof fn after_adding(crossings: [Crossing], added: Crossing) {
  require crossings.size < most_crossings
  claim every tourist: Int {
    every time: Int {
      whereabouts(crossings + [added], tourist, time)
        == if time < added.starts or not added.has(tourist) {
          whereabouts(crossings, tourist, time)
        } else if time < added.ends {
          :on_the_way(added)
        } else {
          :at(added.to)
        }
    }
  }
}

// A party that was standing where it sets off from takes its own number out of that place, and then
// into the next.
pub proof fn heads_after_adding(
  group: Int,
  crossings: [Crossing],
  added: Crossing,
  place: Place,
  time: Int,
) {
  require crossings.size < most_crossings and 0 <= group <= crossing.largest_group
  require every tourist in 0..group {
    if added.has(tourist) and time >= added.starts {
      whereabouts(crossings, tourist, time) == :at(added.from)
    }
  }

  spec party = range_list(0, group).count(tourist => added.has(tourist))
  spec arrived = if place == added.to and added.ends <= time { party } else { 0 }
  spec left = if place == added.from and added.starts <= time { party } else { 0 }
  claim heads_at(group, crossings + [added], place, time)
    == heads_at(group, crossings, place, time) + arrived - left

  after_adding(crossings, added)
  if group > 0 { heads_after_adding(group - 1, crossings, added, place, time) }
}

// Someone who's standing still stays where they are, if no crossing is yet to start.
pub proof fn stays_put(crossings: [Crossing], tourist: Int, place: Place, since: Int, time: Int) {
  require since <= time and every crossing in crossings { crossing.starts <= since }
  claim if whereabouts(crossings, tourist, since) == :at(place) {
    whereabouts(crossings, tourist, time) == :at(place)
  }
}
