// A visit is everything that one group does at one castle. Its claims are the game's rules, and
// `send` is the only way to add to it, so the code that plans a visit can't break them. They spell
// out their limits, so that changing a constant can't loosen them.
import ./castle { Castle }
import ./crossing {
  Crossing, GroupSize, Time, arrivals_come_later, most_crossings, tally, tally_at,
}
import ./place { Place }
import ./whereabouts { Whereabouts, heads_at, whereabouts }

// An answer is one digit for each tower.
pub const tower_capacity = 9

// Nobody is over a bridge or through a door in less time than this, in milliseconds.
pub const quickest_crossing = 1000

pub type Visit {
  pub readonly castle: Castle,
  pub readonly group: GroupSize,
  pub readonly crossings: List<Crossing>,
  // When the last tourist stops moving.
  pub readonly finishes: Time,
  // Where each tourist is then.
  pub readonly last_places: List<Place>,
}
  claim @crossings.size <= most_crossings and @last_places.size == @group
  // The crossings are listed in the order that they start, which is how the replay numbers them.
  claim every i in 1..@crossings.size { @crossings[i - 1].starts < @crossings[i].starts }
  // No count goes below zero, and no tower holds more than an answer can say.
  claim every n in 0..=@crossings.size {
    every place: Place { is_possible(place, tally(@group, @crossings[..n], place)) }
  }
  // Every crossing is by a door or a bridge, takes at least a second, and is over in time.
  claim every crossing in @crossings {
    @castle.joins(crossing.from, crossing.to)
      and crossing.starts + 1000 <= crossing.ends <= @finishes
  }
  // Everyone sets off from the place where they were standing.
  claim every crossing in @crossings {
    every tourist in 0..@group {
      if crossing.has(tourist) {
        whereabouts(@crossings, tourist, crossing.starts - 1) == :at(crossing.from)
      }
    }
  }
  // Every crossing is really walked, from its start to its end, by the whole of its party.
  claim every crossing in @crossings {
    every tourist in crossing.party {
      tourist < @group and every time in crossing.starts..crossing.ends {
        whereabouts(@crossings, tourist, time) == :on_the_way(crossing)
      }
    }
  }
  // At every instant, the crossings so far add up to the number who are really in each place.
  claim every place: Place {
    every time: Int { adds_up(@group, @crossings, place, time) }
  }
  // Someone who counts every crossing ends with the number of tourists who are really there.
  claim every place: Place {
    @last_places.count(last => last == place) == tally(@group, @crossings, place)
  }
  claim every tourist in 0..@group {
    every time: Int {
      if time >= @finishes {
        whereabouts(@crossings, tourist, time) == :at(@last_places[tourist])
      }
    }
  }

spec fn is_possible(place: Place, count: Int) -> Bool {
  count >= 0 and (place == :lawn or count <= 9)
}

spec fn adds_up(group: GroupSize, crossings: [Crossing], place: Place, time: Int) -> Bool {
  count = tally_at(group, crossings, place, time)
  heads_at(group, crossings, place, time) == count and is_possible(place, count)
}

pub fn Visit.new(castle: Castle, group: GroupSize) -> Visit {
  Visit { castle, group, crossings: [], finishes: 0, last_places: List.filled(group, Place.lawn) }
}

// How many tourists are in a place when the bus arrives.
pub fn Visit.remaining(self, place: Place) -> Int {
  claim result == tally(@group, @crossings, place)

  // The player has one digit for each of the castle's towers, and that's always enough.
  claim is_possible(place, result) and (@castle.has(place) or result == 0)

  @last_places.count(last => last == place)
}

pub fn Visit.locate(self, tourist: Int, time: Int) -> Whereabouts {
  whereabouts(@crossings, tourist, time)
}

// Whether a tourist is standing in a place just before `time`, with nowhere else to go yet.
pub fn Visit.is_ready(self, tourist: Int, place: Place, time: Time) -> Bool {
  @last_places.get(tourist) == place and @locate(tourist, time - 1) == :at(place)
}

// Adds a crossing, unless it would break a rule.
pub fn Visit.send(edit self, crossing: Crossing) -> Bool {
  claim if result { @crossings == old @crossings + [crossing] } else { identical(self, old self) }
  claim @castle == old @castle and @group == old @group
  claim if is_fair(old self, crossing) { result }

  proof fair_is_allowed(self, crossing)
  if not @allows(crossing) { return false }
  places = moved(@last_places, crossing) else return false

  spec before = @crossings
  proof whereabouts.after_adding(@crossings, crossing)
  proof party_is_counted(@last_places, places, crossing, @group)
  prove every place: Place {
    every time: Int { adds_up(@group, before + [crossing], place, time) }
  } by {
    still_adds_up(self, crossing, place, time)
  }

  @last_places = places
  @finishes = max(@finishes, crossing.ends)
  @crossings.push(crossing)
  prove every n in 0..=before.size { @crossings[..n] == before[..n] }
  true
}

// A party sets off after all the others, from where it's standing, by a way that exists, to a place
// that has room for it.
spec fn is_fair(visit: Visit, next: Crossing) -> Bool {
  visit.crossings.size < 100
    and every earlier in visit.crossings { earlier.starts < next.starts }
    and visit.castle.joins(next.from, next.to)
    and next.starts + 1000 <= next.ends
    and has_no_repeats(next.party)
    and every tourist in next.party {
      tourist < visit.group and visit.locate(tourist, next.starts - 1) == :at(next.from)
    }
    and is_possible(next.to, tally(visit.group, visit.crossings, next.to) + next.party.size)
}

spec fn has_no_repeats(party: [crossing.Tourist]) -> Bool {
  every later in 0..party.size {
    every earlier in 0..later { party[earlier] != party[later] }
  }
}

proof fn fair_is_allowed(visit: Visit, next: Crossing) {
  claim if is_fair(visit, next) { visit.allows(next) }

  if is_fair(visit, next) {
    prove every tourist in next.party { visit.last_places[tourist] == next.from } by {
      whereabouts.stays_put(
        visit.crossings,
        tourist,
        next.from,
        next.starts - 1,
        max(next.starts, visit.finishes),
      )
    }
  }
}

fn Visit.allows(self, crossing: Crossing) -> Bool {
  @crossings.size < most_crossings
    and @crossings.all(earlier => earlier.starts < crossing.starts)
    and @castle.joins(crossing.from, crossing.to)
    and crossing.ends - crossing.starts >= quickest_crossing
    and crossing.party.all(tourist => @is_ready(tourist, crossing.from, crossing.starts))
    and (crossing.to == :lawn or @remaining(crossing.to) + crossing.party.size <= tower_capacity)
}

// Where everyone is after a crossing. It's none if someone in the party isn't there to leave, which
// is also so for someone who's listed twice.
fn moved(places: [Place], crossing: Crossing) -> List<Place>? {
  claim if result is some(after) {
    after.size == places.size
      and every tourist, place in after {
        place == if crossing.has(tourist) { crossing.to } else { places[tourist] }
      }
      and every place: Place {
        after.count(p => p == place) == places.count(p => p == place) + crossing.change(place)
      }
  }

  claim if has_no_repeats(crossing.party)
      and every tourist in crossing.party { places.get(tourist) == crossing.from } {
    result is not none
  }

  var after: List<Place> = places
  for tourist in crossing.party {
    if after.get(tourist) != crossing.from { return none }
    after[tourist] = crossing.to
  }

  after
}

// A place gains one head for each tourist who's in the party.
proof fn party_is_counted(before: [Place], after: [Place], crossing: Crossing, group: Int) {
  require 0 <= group <= before.size and after.size == before.size
  require every tourist, place in after {
    if crossing.has(tourist) {
      before[tourist] == crossing.from and place == crossing.to
    } else {
      place == before[tourist]
    }
  }

  claim after[..group].count(p => p == crossing.to) - before[..group].count(p => p == crossing.to)
    == range_list(0, group).count(tourist => crossing.has(tourist))

  if group > 0 { party_is_counted(before, after, crossing, group - 1) }
}

// The party's own heads move from one count to another, and a tower that has room for them at the
// end has room at every instant until then.
proof fn still_adds_up(visit: Visit, added: Crossing, place: Place, time: Int) {
  require visit.allows(added)
  require range_list(0, visit.group).count(tourist => added.has(tourist)) == added.party.size
  claim adds_up(visit.group, visit.crossings + [added], place, time)

  prove adds_up(visit.group, visit.crossings, place, time)

  if time >= added.starts {
    prove every tourist in 0..visit.group {
      if added.has(tourist) {
        whereabouts(visit.crossings, tourist, time) == :at(added.from)
      }
    } by {
      whereabouts.stays_put(visit.crossings, tourist, added.from, added.starts - 1, time)
    }

    arrivals_come_later(visit.group, visit.crossings, place, time)
  }

  whereabouts.heads_after_adding(visit.group, visit.crossings, added, place, time)
}

// Nobody gets from one place to another unseen. From one millisecond to the next, a tourist stays
// put, sets off by a door or a bridge from where they stood, walks on, or arrives at its other end.
pub proof fn moves_are_seen(visit: Visit, tourist: Int, time: Time) {
  require 0 <= tourist < visit.group
  claim match (visit.locate(tourist, time - 1), visit.locate(tourist, time)) {
    (:at(before), :at(after)) => before == after
    (:at(place), :on_the_way(crossing)) =>
      crossing.from == place and crossing.starts == time and visit.castle.joins(place, crossing.to)
    (:on_the_way(before), :on_the_way(after)) => before == after
    (:on_the_way(crossing), :at(place)) => crossing.to == place and crossing.ends == time
  }
}
